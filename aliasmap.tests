// Examples of the calls in aliasmap.stet, which store, find and remove names. The other subjects
// each have a file in tests/.
import ./tests/helpers { describe, nicknamed, sharing_m, units }

test "a lookup gives the entry and how it was reached" {
  map = units()
  expect map.size() == 2
  expect describe(map, "meter") == "meter by key"
  expect describe(map, "metre") == "meter by alias"
  expect describe(map, "inch") == "missing"
}

test "names are compared exactly" {
  var map = AliasMap<Text, Int>.new()
  map.insert("meter", 1)
  map.insert("Meter", 2)
  expect describe(map, "meter") == "meter by key" and map.value("meter") == 1
  expect describe(map, "Meter") == "Meter by key" and map.value("Meter") == 2
  expect describe(map, "METER") == "missing"
}

test "a value that's changed by one name is changed for all of them" {
  var map = units()
  map.value("metre") += 1
  expect map.value("meter") == 1001
  expect map.value("inch") fails :unknown("inch")
}

test "an exclusive name can't be given to a second entry" {
  var map = units()
  expect map.insert("meter", 0) fails :taken("meter", "meter")
  expect map.insert("metre", 0) fails :taken("metre", "meter")
  expect map.add_alias("mile", "meter") fails :taken("meter", "meter")
  expect map.add_alias("mile", "metre") fails :taken("metre", "meter")
  expect map.add_alias("inch", "in") fails :unknown("inch")
  expect map == units()
}

test "an alias that the entry already owns changes nothing" {
  var map = units()
  map.add_alias("metre", each("meter", "metre"))
  expect map == units()
}

test "a nickname gives its one entry, or else all the candidates, oldest first" {
  map = nicknamed()
  expect describe(map, "mi") == "mile by nickname"
  expect describe(map, "m") == "meter or mile"
  expect map.value("mi") == 1_609_344
}

test "an ambiguous nickname can't pick an entry" {
  var map = nicknamed()
  expect map.value("m") fails :ambiguous("m", ["meter", "mile"])
  expect map.add_alias("m", "x") fails :ambiguous("m", ["meter", "mile"])
  expect map.add_nickname("m", "x") fails :ambiguous("m", ["meter", "mile"])
  expect map.remove_name("m", "m") fails :ambiguous("m", ["meter", "mile"])
  expect map.remove("m") fails :ambiguous("m", ["meter", "mile"])
  expect map.merge("mile", "m", (a, _) => a) fails :ambiguous("m", ["meter", "mile"])
  expect map.split("m", []) fails :ambiguous("m", ["meter", "mile"])
  expect map == nicknamed()
}

test "an unknown name can't pick an entry" {
  var map = nicknamed()
  expect map.add_nickname("inch", "x") fails :unknown("inch")
  expect map.promote("inch") fails :unknown("inch")
  expect map.remove_name("inch", "m") fails :unknown("inch")
  expect map.remove("inch") fails :unknown("inch")
  expect map.merge("inch", "m", (a, _) => a) fails :unknown("inch")
  expect map.split("inch", []) fails :unknown("inch")
  expect map == nicknamed()
}

test "an exclusive name beats a nickname, whichever came first" {
  var map = nicknamed()
  map.insert("m", 1)
  map.add_nickname("mile", "metre")
  expect describe(map, "m") == "m by key"
  expect describe(map, "metre") == "meter by alias"
}

test "a nickname can become an alias, but adding a nickname never demotes a name" {
  var map = nicknamed()
  map.add_alias("meter", "m")
  map.add_nickname("meter", each("m", "meter", "metre"))
  expect describe(map, "m") == "meter by alias"
  expect map.lookup("meter") is :found(meter, :key) and meter.nicknames.is_empty()
}

test "promotion keeps the old key as an alias" {
  var map = nicknamed()
  map.promote("metre")
  map.promote("mi")
  expect describe(map, "metre") == "metre by key" and describe(map, "meter") == "metre by alias"
  expect describe(map, "mi") == "mi by key" and describe(map, "mile") == "mi by alias"
  expect describe(map, "m") == "metre or mi"
}

test "promoting a key or an ambiguous nickname changes nothing" {
  var map = nicknamed()
  map.promote("meter")
  expect map.promote("m") fails :ambiguous("m", ["meter", "mile"])
  expect map == nicknamed()
}

test "an alias or a nickname can be removed, but not a key or another entry's name" {
  var map = nicknamed()
  expect map.remove_name("metre", "meter") fails :preferred_key("meter")
  expect map.remove_name("mile", "metre") fails :not_its_name("metre", "mile")
  expect map == nicknamed()
  map.remove_name("metre", "metre")
  map.remove_name("meter", "m")
  expect describe(map, "metre") == "missing" and describe(map, "m") == "mile by nickname"
}

test "a name is removed from the entry that's picked, which may be another one each time" {
  var map = sharing_m(["mile", "minute"])
  map.insert("meter", 0)
  map.add_alias("meter", "m")
  map.remove_name("mile", "m")
  expect describe(map, "m") == "meter by alias"
  map.remove_name("m", "m")
  expect describe(map, "m") == "minute by nickname"
  map.remove_name("m", "m")
  expect describe(map, "m") == "missing"
}

test "removal frees an entry's names" {
  var map = nicknamed()
  meter = map.remove("metre")
  expect meter.key == "meter" and meter.value == 1000 and meter.nicknames.has("m")
  expect describe(map, each("meter", "metre")) == "missing"
  expect describe(map, "m") == "mile by nickname"
  expect map.entries().map(left => left.key) == ["mile"]
  map.remove("mile")
  expect map.owners.is_empty() and map.nicknames == NicknameIndex<Text>.new()
}

test "repeating a removal doesn't remove an entry whose nickname was hidden" {
  var map = units()
  map.add_alias("meter", "m")
  map.add_nickname("mile", "m")
  expect map.remove("m").key == "meter"
  expect map.remove("m") fails :only_nickname("m", "mile")
  expect map.size() == 1 and describe(map, "m") == "mile by nickname"
  expect map.remove("mile").key == "mile"
  expect map.remove("m") fails :unknown("m")
}

test "a nickname that can't remove its entry still picks it for other calls" {
  var map = sharing_m(["mile", "minute"])
  expect map.remove("m") fails :ambiguous("m", ["mile", "minute"])
  map.remove("minute")
  expect map.remove("m") fails :only_nickname("m", "mile")
  map.add_alias("m", "mi")
  expect map.remove("mi").key == "mile"
}

test "a hidden nickname works again once the exclusive name is gone" {
  var map = nicknamed()
  map.insert("m", 1)
  map.remove("m")
  expect describe(map, "m") == "meter or mile"
}

// This is here, and not with the other merges, since it reads a private index.
test "a name that one entry owns and the other has as a nickname ends up exclusive" {
  var map = units()
  map.add_nickname("mile", "metre")
  map.add_nickname("meter", "mile")
  map.merge("mile", "meter", (mile, _) => mile)
  expect map.lookup("metre") is :found(mile, :alias) and mile.nicknames.is_empty()
  expect map.nicknames == NicknameIndex<Text>.new()
}

// This would run out of time if a change had to visit every entry, or every sharer of a nickname.
test "many entries can share a nickname, and be merged, split and removed" {
  count = 50_000
  var map = AliasMap<Int, Int>.new()
  for n in 0..count {
    map.insert(n, 1)
    map.add_nickname(n, -1)
  }

  expect map.lookup(-1) is :ambiguous(candidates) and candidates.size == count
  for n in 1..count { map.merge(0, n, (kept, absorbed) => kept + absorbed) }
  for n in 0..count { map.promote(n) }
  expect map.size() == 1 and map.value(-1) == count

  map.split(-1, List.filled_by(count, n => Part { key: n, names: [-1], value: n }))
  for n in 0..count { expect map.remove(n).value == n }
  expect map.size() == 0 and map.lookup(-1) is :missing
}

// The random runs have only six names, so they never make a large map or a large entry.
test "a large map lists every entry, and all the candidates of a nickname" {
  count = 20_000
  var map = AliasMap<Int, Int>.new()
  for n in 0..count { map.insert(n, n) }
  for n in reverse 0..count { map.add_nickname(n, -1) }
  for n in 0..count { map.value(n) *= 2 }

  keys = List.filled_by(count, n => n)
  expect map.entries().map(held => (held.key, held.value)).sorted() == keys.map(n => (n, 2 * n))
  expect map.lookup(-1) is :ambiguous(candidates) and candidates.map(held => held.key) == keys
  expect map.remove(-1) fails :ambiguous(-1, keys)
}

// This would run out of time if a call had to visit or copy all of an entry's names.
test "one entry can have many aliases and nicknames" {
  count = 50_000
  var map = AliasMap<Int, Int>.new()
  map.insert(0, 0)
  for n in 1..=count {
    map.add_alias(n - 1, n)
    map.add_nickname(n, -n)
  }

  for n in 1..=count {
    expect map.lookup(n) is :found(_, :alias) and map.lookup(-n) is :found(_, :nickname)
    map.value(-n) += 1
  }

  for n in 1..=count by 2 {
    map.remove_name(0, n)
    map.remove_name(0, -n)
  }

  whole = map.remove(0)
  expect whole.value == count and whole.aliases.size == count / 2
  expect whole.nicknames.size == count / 2
  for n in -count..=count { expect map.lookup(n) is :missing }
}
