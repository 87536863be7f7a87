// Examples of `merge` and `merge_in_place`, as an importer would call them.
import aliasmap { AliasMap }

import ./helpers { Jar, describe, nicknamed, part, sharing_m }

test "a merge keeps the first key, and every name reaches the combined entry" {
  var map = nicknamed()
  map.merge("mi", "metre", (mile, meter) => mile - meter)
  expect map.size() == 1 and map.value("mile") == 1_608_344
  expect describe(map, "mile") == "mile by key"
  expect describe(map, each("meter", "metre")) == "mile by alias"
  expect describe(map, each("m", "mi")) == "mile by nickname"
}

test "a nickname that a third entry shares is still ambiguous after a merge" {
  var map = nicknamed()
  map.insert("minute", 0)
  map.add_nickname("minute", "m")
  map.merge("mile", "meter", (mile, _) => mile)
  expect describe(map, "m") == "mile or minute"
}

test "a merged entry is as old as the one that was kept" {
  var map = sharing_m(["meter", "mile", "minute"])
  map.merge("minute", "meter", (kept, _) => kept)
  expect describe(map, "m") == "mile or minute" and describe(map, "meter") == "minute by alias"
}

data Mismatch {}

fn same_or_fail(a: Int, b: Int) -> Int {
  if a == b { a } else { fail Mismatch {} }
}

test "a merge that's refused, or whose function fails, changes nothing" {
  var map = nicknamed()
  expect map.merge("meter", "metre", (a, _) => a) fails :same_entry("meter")
  expect map.merge("meter", "inch", (a, _) => a) fails :unknown("inch")
  expect map.merge("m", "mile", (a, _) => a) fails :ambiguous("m", ["meter", "mile"])
  expect map.merge("meter", "mile", same_or_fail) fails Mismatch {}
  expect map == nicknamed()
}

// Returns the values that each call of `combine` was given, whether or not the merge succeeded.
fn combine_calls(kept: Str, absorbed: Str, should_fail: Bool) -> List<(Int, Int)> {
  var map = nicknamed(), calls = List<(Int, Int)>()
  map.merge(kept, absorbed, (a, b) => {
    calls.push((a, b))
    if should_fail { fail Mismatch {} }
    a
  }) catch _ {}

  calls
}

test "a merge calls its function once, with the kept value first" {
  expect combine_calls("metre", "mi", each(false, true)) == [(1000, 1_609_344)]
}

test "a merge that's refused doesn't call its function" {
  expect combine_calls("meter", each("meter", "metre", "m", "inch"), false).is_empty()
  expect combine_calls(each("mi", "m", "inch"), "mile", false).is_empty()
}

data NoRate {}

fn merge_at_rate(edit map: AliasMap<Text, Int>, rates: AliasMap<Text, Int>) {
  map.merge("foot", "yard", (kept, absorbed) => {
    rate = rates.value("yard") catch _ { fail NoRate {} }
    kept + absorbed * rate
  })
}

test "a merge's function can turn another map's refusal into a failure of its own" {
  var map = AliasMap<Text, Int>.new(), rates = AliasMap<Text, Int>.new()
  map.insert("foot", 2)
  map.insert("yard", 5)
  before = copy map
  expect merge_at_rate(edit map, rates) fails NoRate {}
  expect map == before

  rates.insert("yard", 3)
  merge_at_rate(edit map, rates)
  expect map.size() == 1 and map.value("foot") == 17
}

fn append(edit kept: List<Text>, take absorbed: List<Text>) { kept.append(absorbed) }

test "a merge in place folds the values, and keeps the first entry's key and age" {
  var map = AliasMap<Text, List<Text>>.new()
  for (key, item) in [("scallion", "a"), ("shallot", "c"), ("green onion", "b")] {
    map.insert(key, [item])
    map.add_nickname(key, "onion")
  }

  map.add_alias("green onion", "spring onion")
  map.merge_in_place("scallion", "spring onion", append)
  name = each("green onion", "spring onion")
  expect map.size() == 2
  expect describe(map, name) == "scallion by alias" and map.value(name) == ["a", "b"]
  expect describe(map, "onion") == "scallion or shallot"
}

test "a name that a split shared is still a nickname when its parts are merged again" {
  var map = AliasMap<Text, Int>.new()
  map.insert("ton", 0)
  map.split("ton", [part("short ton", ["ton"]), part("long ton", ["ton"])])
  map.merge_in_place("short ton", "long ton", (_, _) => {})
  expect describe(map, "ton") == "short ton by nickname"
  expect map.remove("ton") fails :only_nickname("ton", "short ton")

  map.promote("ton")
  expect map.entries() is [ton]
    and ton.key == "ton"
    and ton.aliases.keys().sorted() == ["long ton", "short ton"]
    and ton.nicknames.is_empty()
}

// Puts the absorbed jar inside the kept one, and counts the calls of `fold`.
fn nest(edit map: AliasMap<Text, Jar>, kept: Str, absorbed: Str, edit calls: Int) {
  map.merge_in_place(kept, absorbed, (outer, inner) => {
    calls += 1
    outer.inside.push(inner)
  })
}

test "a merge in place keeps a value that can't be copied, whether or not it's refused" {
  var map = AliasMap<Text, Jar>.new(), calls = 0
  map.insert("salt", Jar { label: "fine" })
  map.add_alias("salt", "halite")
  expect nest(edit map, "salt", "halite", edit calls) fails :same_entry("salt")
  expect nest(edit map, "x", "y", edit calls) fails :unknown("x")
  expect calls == 0 and map.value("salt").label == "fine"

  map.insert("sea salt", Jar { label: "coarse" })
  expect nest(edit map, "salt", "y", edit calls) fails :unknown("y")
  expect nest(edit map, "x", "sea salt", edit calls) fails :unknown("x")
  expect calls == 0 and map.value("sea salt").label == "coarse"

  nest(edit map, "salt", "sea salt", edit calls)
  expect calls == 1 and describe(map, "sea salt") == "salt by alias"
  expect map.value("sea salt").label == "fine"
  expect map.value("sea salt").inside.map(jar => jar.label) == ["coarse"]
}

// This would run out of time if each merge copied what had been gathered.
test "many lists can be merged in place into one" {
  count = 50_000
  var map = AliasMap<Int, List<Text>>.new()
  for n in 0..count { map.insert(n, ["{n}"]) }
  for n in 1..count { map.merge_in_place(0, n, append) }
  expect map.size() == 1
  expect map.lookup(0) is :found(all, :key) and all.aliases.size == count - 1
  expect map.value(0) == List.filled_by(count, n => "{n}")
}
