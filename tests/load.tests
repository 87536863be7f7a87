// Examples of `load`, `preview` and `into_rows`, as an importer would call them.
import aliasmap { AliasMap, Row }

type Pantry = AliasMap<Text, List<Int>>
type Line = Row<Text, List<Int>>

fn row(key: Str, aliases: List<Text>, nicknames: List<Text>, number: Int) -> Line {
  Row { key, aliases, nicknames, value: [number] }
}

// This is made call by call, so that it doesn't depend on `load`.
fn pantry() -> Pantry {
  var map = Pantry.new()
  for at, key in ["eggplant", "cilantro", "coriander", "scallion"] { map.insert(key, [at + 1]) }
  map.add_alias("eggplant", "aubergine")
  map.add_alias("cilantro", "coriander leaf")
  map.add_nickname("cilantro", "dhania")
  map.add_nickname("coriander", "dhania")
  map.add_nickname("scallion", "onion")
  map
}

// The removal moves the youngest entry to the front of the map's storage.
fn rearranged_pantry() -> Pantry {
  var map = pantry()
  map.remove("eggplant")
  map.add_nickname("scallion", "dhania")
  map.add_nickname("scallion", "coriander")
  map.promote("coriander leaf")
  map
}

test "a map's rows come oldest first, with their hidden nicknames" {
  var rows = rearranged_pantry().into_rows()
  for edit line in rows { line.nicknames.sort() }
  expect rows == [
    row("coriander leaf", ["cilantro"], ["dhania"], 2),
    row("coriander", [], ["dhania"], 3),
    row("scallion", [], ["coriander", "dhania", "onion"], 4),
  ]
  expect Pantry.new().into_rows().is_empty()
}
