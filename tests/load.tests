// Examples of `load`, `preview` and `into_rows`, as an importer would call them.
import aliasmap { AliasMap, LoadRefusal, Report, Row, Shift }

import ./helpers { Jar, describe }

type Pantry = AliasMap<Text, List<Int>>
type Line = Row<Text, List<Int>>

fn row(key: Str, aliases: List<Text>, nicknames: List<Text>, number: Int) -> Line {
  Row { key, aliases, nicknames, value: [number] }
}

// This is made call by call, so that it doesn't depend on `load`.
fn pantry() -> Pantry {
  var map = Pantry.new()
  for at, key in ["eggplant", "cilantro", "coriander", "scallion"] { map.insert(key, [at + 1]) }
  map.add_alias("eggplant", "aubergine")
  map.add_alias("cilantro", "coriander leaf")
  map.add_nickname("cilantro", "dhania")
  map.add_nickname("coriander", "dhania")
  map.add_nickname("scallion", "onion")
  map
}

// The removal moves the youngest entry to the front of the map's storage.
fn rearranged_pantry() -> Pantry {
  var map = pantry()
  map.remove("eggplant")
  map.add_nickname("scallion", "dhania")
  map.add_nickname("scallion", "coriander")
  map.promote("coriander leaf")
  map
}

test "a map's rows come oldest first, with their hidden nicknames" {
  var rows = rearranged_pantry().into_rows()
  for edit line in rows { line.nicknames.sort() }
  expect rows == [
    row("coriander leaf", ["cilantro"], ["dhania"], 2),
    row("coriander", [], ["dhania"], 3),
    row("scallion", [], ["coriander", "dhania", "onion"], 4),
  ]
  expect Pantry.new().into_rows().is_empty()
}

// Loads the rows, and checks that the preview agrees and that just the joining rows are folded.
fn load(edit map: Pantry, rows: List<Line>) -> Report<Text> {
  previewed = map.preview(rows)
  var folded = List<List<Int>>(), joining = List<List<Int>>()
  report = map.load(rows, (kept, taken) => {
    folded.push(taken)
    kept.append(taken)
  })

  for at, line in rows {
    if report.outcomes[at] is :joined(_) { joining.push(line.value) }
  }

  expect report == previewed and folded == joining
  report
}

// Returns why the pantry refuses the rows, and checks that the preview agrees and nothing changes.
fn refusal_of(rows: List<Line>) -> LoadRefusal<Text> {
  var map = pantry()
  _ = map.load(rows, (_kept, _taken) => panic("a refused load doesn't fold")) catch refusal {
    expect map == pantry()
    expect map.preview(rows) fails LoadRefusal { clashes: refusal.clashes }
    return refusal
  }

  panic("the load should be refused")
}

test "rows that match nothing are added in order, with each name in its strongest role" {
  var map = Pantry.new()
  report = load(edit map, [
    row("meter", ["metre", "meter", "metre"], ["m", "metre"], 1),
    row("mile", [], ["m"], 2),
    row("minute", ["min"], ["m"], 3),
  ])
  expect report == Report { outcomes: [:added, :added, :added] }
  expect map.lookup("meter") is :found(meter, :key)
    and meter.aliases.keys() == ["metre"]
    and meter.nicknames.keys() == ["m"]
  expect describe(map, "m") == "meter or mile or minute"
  expect load(edit map, []) == Report { outcomes: [] }
}

test "several rows may join one entry, and share a new name" {
  var map = pantry()
  report = load(edit map, [
    row("aubergine", ["brinjal"], [], 5),
    row("courgette", ["zucchini"], [], 6),
    row("brinjal", ["eggplant", "baingan"], [], 7),
  ])
  expect report == Report { outcomes: [:joined("eggplant"), :added, :joined("eggplant")] }
  expect map.size() == 5
  expect describe(map, "baingan") == "eggplant by alias" and map.value("baingan") == [1, 5, 7]
}

test "a row doesn't match by a name that another row brings" {
  refusal = refusal_of([
    row("aubergine", ["brinjal"], [], 5),
    row("courgette", ["zucchini"], [], 6),
    row("brinjal", ["baingan"], [], 7),
  ])
  expect refusal.clashes == [:contested("brinjal", [0, 2])]
}

test "a refusal lists every clash, with the bridges first" {
  refusal = refusal_of([
    row("courgette", ["zucchini"], [], 5),
    row("coriander", ["coriander leaf", "kothimir"], [], 6),
    row("leek", [], [], 7),
    row("kothimir", ["zucchini"], [], 8),
    row("scallion", ["aubergine", "cilantro"], [], 9),
    row("eggplant", [], [], 10),
  ])
  expect refusal.clashes == [
    :bridges(1, ["cilantro", "coriander"]),
    :bridges(4, ["eggplant", "cilantro", "scallion"]),
    :contested("zucchini", [0, 3]),
    :contested("kothimir", [1, 3]),
  ]
}

test "rows that bridge the same entries still contest a new name" {
  bridge = row("herb", ["coriander", "cilantro", "herb"], [], 5)
  expect refusal_of([bridge, bridge]).clashes == [
    :bridges(0, ["cilantro", "coriander"]),
    :bridges(1, ["cilantro", "coriander"]),
    :contested("herb", [0, 1]),
  ]
}

test "a nickname neither contests a name nor decides its place among the clashes" {
  refusal = refusal_of([row("a", [], ["c"], 5), row("b", ["c"], [], 6), row("c", ["b"], [], 7)])
  expect refusal.clashes == [:contested("b", [1, 2]), :contested("c", [1, 2])]
}

test "a name shifts when a row hides or shares it, but not when the row's nickname is hidden" {
  var map = pantry()
  report =
    load(edit map, [row("onion", [], ["eggplant"], 5), row("cumin", [], ["dhania", "onion"], 6)])
  expect report.outcomes == [:added, :added]
  expect report.shifts == [
    Shift { name: "onion", before: ["scallion"], after: ["onion"] },
    Shift {
      name: "dhania",
      before: ["cilantro", "coriander"],
      after: ["cilantro", "coriander", "cumin"],
    },
  ]
  expect describe(map, "eggplant") == "eggplant by key"
  map.remove("eggplant")
  expect describe(map, "eggplant") == "onion by nickname"
}

test "a row's names join in the roles that a merge gives, and a new role alone isn't a shift" {
  var map = pantry()
  report = load(edit map, [
    row("dhania", ["cilantro"], ["coriander leaf"], 5),
    row("scallion", ["onion"], [], 6),
  ])
  expect report.outcomes == [:joined("cilantro"), :joined("scallion")]
  expect report.shifts
    == [Shift { name: "dhania", before: ["cilantro", "coriander"], after: ["cilantro"] }]
  expect map.lookup("cilantro") is :found(cilantro, :key)
    and cilantro.value == [2, 5]
    and cilantro.aliases.keys().sorted() == ["coriander leaf", "dhania"]
    and cilantro.nicknames.is_empty()
  expect map.lookup("coriander") is :found(coriander, :key) and coriander.nicknames.has("dhania")
  expect describe(map, "onion") == "scallion by alias"
}

test "a shift lists each entry once and by age, whatever the order of the rows" {
  var map = pantry()
  keys: List<Text> = ["leek", "coriander", "aubergine", "eggplant", "scallion", "chive"]
  report = load(edit map, keys.map(key => row(key, [], ["onion", "onion"], 5)))
  expect report.shifts == [
    Shift {
      name: "onion",
      before: ["scallion"],
      after: ["eggplant", "coriander", "scallion", "leek", "chive"],
    },
  ]
}

test "a map can be rebuilt from its rows, with its candidates in the same order" {
  var map = Pantry.new()
  report = load(edit map, rearranged_pantry().into_rows())
  expect report == Report { outcomes: [:added, :added, :added] }
  expect describe(map, "dhania") == "coriander leaf or coriander or scallion"
  map.remove("coriander")
  expect describe(map, "coriander") == "scallion by nickname"
}

test "two maps whose values can't be copied can be joined" {
  var first = AliasMap<Text, Jar>.new(), second = AliasMap<Text, Jar>.new()
  first.insert("salt", Jar { label: "fine" })
  first.add_alias("salt", "halite")
  second.insert("halite", Jar { label: "coarse" })
  second.add_alias("halite", "rock salt")
  second.insert("sugar", Jar { label: "sweet" })

  rows = second.into_rows()
  previewed = first.preview(rows)
  expect previewed == Report { outcomes: [:joined("salt"), :added] }
  expect first.load(rows, (outer, inner) => outer.inside.push(inner)) == previewed
  expect first.size() == 2 and describe(first, "rock salt") == "salt by alias"
  expect first.value("rock salt").label == "fine"
  expect first.value("rock salt").inside.map(jar => jar.label) == ["coarse"]
}

test "rows that can't be copied survive a refused preview, and can be mended and loaded" {
  var first = AliasMap<Text, Jar>.new(), second = AliasMap<Text, Jar>.new()
  first.insert("salt", Jar { label: "fine" })
  first.insert("sugar", Jar { label: "sweet" })
  second.insert("salt", Jar { label: "coarse" })
  second.add_alias("salt", "sugar")

  var rows = second.into_rows()
  expect first.preview(rows) fails LoadRefusal { clashes: [:bridges(0, ["salt", "sugar"])] }
  rows[0].aliases.clear()
  report = first.load(rows, (outer, inner) => outer.inside.push(inner))
  expect report == Report { outcomes: [:joined("salt")], shifts: [] }
  expect first.value("salt").inside.map(jar => jar.label) == ["coarse"]
}

// This would run out of time if a load visited every sharer of a nickname that doesn't shift.
test "a small table loads quickly, even if the whole map shares its nickname" {
  count = 50_000
  var map = Pantry.new()
  rows = List.filled_by(count, n => row("{n}", [], ["x", "hidden"], n))
  _ = load(edit map, rows + [row("hidden", [], [], 0)])
  for n in 0..count {
    report = load(edit map, [rows[n], row("new {n}", [], ["hidden"], n)])
    expect report == Report { outcomes: [:joined("{n}"), :added] }
  }
}

// This would run out of time if a row's cost grew with its entry's names or value, or if rows or
// matches were compared in pairs.
test "many rows can join one entry, and one row can bridge many" {
  count = 50_000
  var map = pantry()
  rows = List.filled_by(count, n => row("alias {n}", ["brinjal", "eggplant"], ["dhania"], n))
  expect load(edit map, rows).shifts.size == 1
  for line in rows { expect load(edit map, [line]).shifts.is_empty() }
  expect map.value("brinjal").size == 1 + 2 * count

  keys = List.filled_by(count, n => "key {n}")
  _ = load(edit map, keys.map(key => row(key, [], [], 0)))
  expect map.preview([row("all", keys.reversed(), [], 0)]) fails LoadRefusal {
    clashes: [:bridges(0, keys)],
  }
}
