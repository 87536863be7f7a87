#!/bin/sh
# Releases a program with Text names that merges, splits and loads in one map. It has no claim and
# no `must` line, so its release proves none of the package's rules.
. test/helpers/importer.sh

new_importer
cat > src/main.stet <<'END'
import local/aliasmap { AliasMap, Part, Row }

fn main() {
  var units = AliasMap<Text, Int>.new()  // Each value is a length in millimeters.
  units.insert("meter", 1000)
  units.add_alias("meter", "metre")
  units.insert("mile", 1_609_344)
  units.add_nickname("meter", "m")
  units.add_nickname("mile", "m")

  for name in ["metre", "m", "yard"] {
    match units.lookup(name) {
      :found(unit, role) => Console.print("{unit.key} is {unit.value} mm, by its {role.name}")
      :ambiguous(candidates) => Console.print(candidates.map(unit => unit.key).join(" or "))
      :missing => Console.print("no such unit")
    }
  }

  units.insert("nautical mile", 1_852_000)
  units.merge("mile", "nautical mile", (kept, _absorbed) => kept)
  units.split("mile", [
    Part { key: "mile", names: ["m"], value: 1_609_344 },
    Part { key: "nautical mile", value: 1_852_000 },
  ])

  // A name that's dealt to several parts becomes a nickname of each.
  units.insert("foot", 305)
  units.split("foot", [
    Part { key: "English foot", names: ["foot"], value: 305 },
    Part { key: "Roman foot", names: ["foot"], value: 296 },
  ])
  if units.lookup("foot") is :ambiguous(feet) {
    Console.print(feet.map(unit => unit.key).join(" or "))
  }

  // A load takes the whole table, or else fails with every clash and changes nothing.
  report = units.load([
    Row { key: "metre", aliases: ["mtr"], value: 1000 },
    Row { key: "millimeter", aliases: ["mm"], nicknames: ["m"], value: 1 },
  ], (_kept, _loaded) => {})
  for shift in report.shifts { Console.print("{shift.name} now means {shift.after.join(" or ")}") }
}
END

expect_release \
  'meter is 1000 mm, by its alias' \
  'meter or mile' \
  'no such unit' \
  'English foot or Roman foot' \
  'm now means meter or mile or millimeter'
