fn units() -> AliasMap<Text, Int> {
  var map = AliasMap<Text, Int>.new()
  map.insert("meter", 1000)
  map.add_alias("meter", "metre")
  map.insert("mile", 1_609_344)
  map
}

// Describes a lookup in a few words, such as "meter by alias".
fn AliasMap.describe<K: Key + Copy + Owned + Shown, V: Owned>(self, name: read K) -> Text {
  match @lookup(name) {
    :found(found, role) => "{found.key} by {role.name}"
    :ambiguous(candidates) => candidates.map(candidate => "{candidate.key}").join(" or ")
    :missing => "missing"
  }
}

test "a lookup gives the entry and how it was reached" {
  map = units()
  expect map.size() == 2
  expect map.describe("meter") == "meter by key"
  expect map.describe("metre") == "meter by alias"
  expect map.describe("inch") == "missing"
}

test "a value that's changed by one name is changed for all of them" {
  var map = units()
  map.value("metre") += 1
  expect map.value("meter") == 1001
  expect map.value("inch") fails :unknown("inch")
}

test "an exclusive name can't be given to a second entry" {
  var map = units()
  expect map.insert("meter", 0) fails :taken("meter", "meter")
  expect map.insert("metre", 0) fails :taken("metre", "meter")
  expect map.add_alias("mile", "meter") fails :taken("meter", "meter")
  expect map.add_alias("mile", "metre") fails :taken("metre", "meter")
  expect map.add_alias("inch", "in") fails :unknown("inch")
  expect map == units()
}

test "an alias that the entry already owns changes nothing" {
  var map = units()
  map.add_alias("metre", each("meter", "metre"))
  expect map == units()
}

// The units, with "m" as a nickname of both.
fn nicknamed() -> AliasMap<Text, Int> {
  var map = units()
  map.add_nickname("mile", "m")
  map.add_nickname("meter", "m")
  map.add_nickname("mile", "mi")
  map
}

test "a nickname gives its one entry, or else all the candidates, oldest first" {
  map = nicknamed()
  expect map.describe("mi") == "mile by nickname"
  expect map.describe("m") == "meter or mile"
  expect map.value("mi") == 1_609_344
}

test "an ambiguous nickname can't pick an entry" {
  var map = nicknamed()
  expect map.value("m") fails :ambiguous("m", ["meter", "mile"])
  expect map.add_alias("m", "x") fails :ambiguous("m", ["meter", "mile"])
  expect map.add_nickname("m", "x") fails :ambiguous("m", ["meter", "mile"])
  expect map == nicknamed()
}

test "an exclusive name beats a nickname, whichever came first" {
  var map = nicknamed()
  map.insert("m", 1)
  map.add_nickname("mile", "metre")
  expect map.describe("m") == "m by key"
  expect map.describe("metre") == "meter by alias"
}

test "a nickname can become an alias, but adding a nickname never demotes a name" {
  var map = nicknamed()
  map.add_alias("meter", "m")
  map.add_nickname("meter", each("m", "meter", "metre"))
  expect map.describe("m") == "meter by alias"
  expect map.lookup("meter") is :found(meter, :key) and meter.nicknames.is_empty()
}
