// Examples of `split`, as an importer would call it.
import aliasmap { AliasMap, Part, Row, Shift }

import ./helpers { describe, nicknamed, part, sharing_m }

test "a split deals out the names, and may give a nickname to several parts" {
  var map = nicknamed()
  map.add_alias("meter", "mtr")
  whole = map.split("mtr", [part("mtr", ["meter", "m"]), part("metre", ["m"])])
  expect whole.key == "meter" and whole.value == 1000
  expect map.size() == 3 and map.value("meter") == 3 and map.value("metre") == 5
  expect describe(map, "meter") == "mtr by alias" and describe(map, "metre") == "metre by key"
  expect describe(map, "m") == "mile or mtr or metre"
}

test "a part is a new entry, even if it's the only one and has the old key" {
  var map = sharing_m(["meter", "mile"])
  map.split("meter", [part("meter", ["m"])])
  expect describe(map, "m") == "mile or meter"
}

test "a name that's listed twice in one part is dealt once" {
  var map = nicknamed()
  map.split("meter", [Part { key: "meter", names: ["metre", "meter", "m", "metre"], value: 1000 }])
  expect map.lookup("meter") == nicknamed().lookup("meter")
}

test "a split that would lose or invent a name, or share a key, changes nothing" {
  var map = nicknamed()
  meter = part("meter", ["m"])
  expect map.split("meter", []) fails :not_dealt("meter")
  expect map.split("meter", [meter]) fails :not_dealt("metre")
  expect map.split("meter", [part("meter"), part("metre")]) fails :not_dealt("m")
  expect map.split("meter", [meter, part("metre", ["meter"])]) fails :dealt_twice("meter")
  expect map.split("meter", [meter, part("metre"), part("metre")]) fails :dealt_twice("metre")
  expect map.split("meter", [meter, part("mile", ["metre"])]) fails :taken("mile", "mile")
  expect map.split("meter", [meter, part("metre", ["mi"])]) fails :not_its_name("mi", "meter")
  expect map.split("meter", [meter, part("m", ["metre"])]) fails :not_exclusive("m")
  expect map == nicknamed()
}

// "pepper" has the nickname "p", and "chili" has an alias and a nickname.
fn peppers() -> AliasMap<Text, Int> {
  var map = AliasMap<Text, Int>.new()
  map.insert("pepper", 0)
  map.add_nickname("pepper", "p")
  map.insert("chili", 0)
  map.add_alias("chili", "hot pepper")
  map.add_nickname("chili", "capsicum")
  map
}

test "an entry with no alias can be split into parts with new keys" {
  var map = peppers()
  map.remove("chili")
  map.split("pepper", [part("black pepper", ["pepper", "p"]), part("bell pepper", ["p"])])
  expect map.size() == 2
  expect describe(map, "pepper") == "black pepper by alias"
  expect describe(map, "bell pepper") == "bell pepper by key"
  expect describe(map, "p") == "black pepper or bell pepper"
}

test "a split with new keys is refused if it takes, repeats, invents or loses a name" {
  var map = peppers()
  black = part("black pepper", ["pepper", "p"])
  expect map.split("pepper", [black, part("hot pepper")]) fails :taken("hot pepper", "chili")
  expect map.split("pepper", [black, part("black pepper")]) fails :dealt_twice("black pepper")
  expect map.split("pepper", [black, part("bell pepper", ["capsicum"])]) fails :not_its_name(
    "capsicum",
    "pepper",
  )
  expect map.split("pepper", [part("black pepper", ["p"]), part("bell pepper")]) fails :not_dealt(
    "pepper"
  )
  expect map == peppers()
}

test "a new key may be listed among its own part's names, but not another's" {
  var map = peppers()
  whole = part("pepper", ["p", "bell"])
  expect map.split("pepper", [whole, part("bell")]) fails :not_its_name("bell", "pepper")
  expect map.split("pepper", [part("bell"), whole]) fails :not_its_name("bell", "pepper")
  map.split("pepper", [part("bell", ["bell", "pepper", "p"])])
  expect map.lookup("bell") is :found(bell, :key) and bell.nicknames.keys() == ["p"]
}

test "an entry's own nickname can't be a part's key, even while another entry owns it" {
  var map = peppers()
  map.add_alias("chili", "p")
  expect map.split("pepper", [part("pepper"), part("p")]) fails :not_exclusive("p")
}

test "a part's new key hides another entry's nickname" {
  var map = peppers()
  map.split("pepper", [part("pepper", ["p"]), part("capsicum")])
  expect describe(map, "capsicum") == "capsicum by key"
  expect map.lookup("chili") is :found(chili, _) and chili.nicknames.has("capsicum")
  map.remove("capsicum")
  expect describe(map, "capsicum") == "chili by nickname"
}

fn tons() -> AliasMap<Text, Int> {
  var map = AliasMap<Text, Int>.new()
  map.insert("tonne", 1000)
  map.insert("ton", 907)
  for alias in ["tons", "tn"] { map.add_alias("ton", alias) }
  for key in ["tonne", "ton"] { map.add_nickname(key, "t") }
  map
}

fn short_and_long() -> List<Part<Text, Int>> {
  [
    Part { key: "short ton", names: ["ton", "tons", "tn", "t"], value: 907 },
    Part { key: "long ton", names: ["ton", "tons", "t"], value: 1016 },
  ]
}

test "an exclusive name that's dealt to several parts becomes a nickname of each" {
  var map = tons()
  whole = map.split("ton", short_and_long())
  expect map.size() == 3 and map.value("short ton") == 907 and map.value("long ton") == 1016
  expect describe(map, each("ton", "tons")) == "short ton or long ton"
  expect describe(map, "tn") == "short ton by alias"
  expect describe(map, "t") == "tonne or short ton or long ton"
  expect map.lookup("long ton") is :found(long, :key)
    and long.aliases.is_empty()
    and long.nicknames.keys().sorted() == ["t", "ton", "tons"]
  expect whole.key == "ton" and whole.aliases.keys().sorted() == ["tn", "tons"]
  expect whole.nicknames.keys() == ["t"]
}

test "a name that a split shares no longer hides another entry's nickname" {
  var map = tons()
  map.add_nickname("tonne", "ton")
  map.split("ton", short_and_long())
  expect describe(map, "ton") == "tonne or short ton or long ton"
}

test "a name that's dealt to one part stays exclusive, even if it's listed twice" {
  var map = tons()
  map.split("ton", [
    Part { key: "ton", names: ["tn", "tn", "tons", "t"], value: 907 },
    Part { key: "long ton", names: ["tons"], value: 1016 },
    Part { key: "freight ton", value: 1133 },
  ])
  expect describe(map, "ton") == "ton by key" and describe(map, "tn") == "ton by alias"
  expect describe(map, "tons") == "ton or long ton"
  expect map.lookup("freight ton") is :found(freight, :key)
    and freight.aliases.is_empty()
    and freight.nicknames.is_empty()
}

test "a name that a split shared is an ordinary nickname to a removal and an insert" {
  var map = tons()
  map.split("ton", short_and_long())
  expect map.remove("ton") fails :ambiguous("ton", ["short ton", "long ton"])
  map.remove("long ton")
  expect describe(map, "ton") == "short ton by nickname"
  map.insert("ton", 1)
  expect describe(map, "ton") == "ton by key" and map.value("ton") == 1
}

test "a name that a split shared is an ordinary nickname to a load" {
  var map = tons()
  map.split("ton", short_and_long())
  report = map.load([Row { key: "ton", value: 5 }], (_kept, _loaded) => {})
  expect report.outcomes == [:added]
  expect report.shifts == [Shift { name: "ton", before: ["short ton", "long ton"], after: ["ton"] }]
}

test "a deal that shares a name is still refused for its other faults" {
  var map = tons()
  without_tn = [part("short ton", ["ton", "tons", "t"]), part("long ton", ["ton", "tons"])]
  expect map.split("ton", without_tn) fails :not_dealt("tn")
  with_tonne = [part("short ton", ["ton", "tons", "tn", "t"]), part("tonne", ["ton"])]
  expect map.split("ton", with_tonne) fails :taken("tonne", "tonne")
  expect map == tons() and describe(map, "ton") == "ton by key"
}

test "a part's key can't be shared, wherever that part comes" {
  var map = tons(), parts = short_and_long()
  key = each("ton", "tons", "tn")
  parts.insert(each(0..=2), part(key))
  expect map.split("ton", parts) fails :dealt_twice(key)
  expect map == tons()
}

test "a hidden nickname that's dealt to several parts stays hidden" {
  var map = tons()
  map.add_alias("tonne", "t")
  map.split("ton", short_and_long())
  expect describe(map, "t") == "tonne by alias"
  map.remove("tonne")
  expect describe(map, "t") == "short ton or long ton"
}

// This would run out of time if each part's key were compared with every other's.
test "an entry can be split into many parts with new keys" {
  count = 50_000
  var map = AliasMap<Int, Int>.new()
  map.insert(0, 0)
  map.add_nickname(0, -1)
  map.split(0, List.filled_by(count, n => Part { key: n, names: [-1], value: n }))
  expect map.lookup(-1) is :ambiguous(candidates)
    and candidates.map(held => held.key) == List.filled_by(count, n => n)
}
