#!/bin/sh
# Times a split into many parts that share the old names, in a released program.
. test/helpers/importer.sh

new_importer
cat > src/main.stet <<'END'
import local/aliasmap { AliasMap, Part }

fn main() {
  start = Clock.monotonic()
  var map = AliasMap<Text, Int>.new()
  map.insert("unit", 0)
  map.add_alias("unit", "u")

  keys = List.filled_by(50_000, n => "unit {n}")
  map.split("unit", List.filled_by(keys.size, n => {
    Part<Text, Int> { key: keys[n], names: ["unit", "u"], value: n }
  }))

  Console.print("{map.size()} entries")
  for name in ["unit", "u"] {
    if map.lookup(name) is :ambiguous(candidates) and candidates.map(held => held.key) == keys {
      Console.print("{name} could mean any part, in order")
    }
  }

  took = Clock.monotonic() - start
  Log.line("took {took}")
  Console.print(if took < 1s { "in time" } else { "too slow" })
}
END

expect_release \
  '50000 entries' \
  'unit could mean any part, in order' \
  'u could mean any part, in order' \
  'in time'
