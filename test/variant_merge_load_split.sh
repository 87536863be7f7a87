#!/bin/sh
# Releases a program with sixty names that makes both merges, a load and a split, and has no `must`
# line. This program once failed, since the steps that give an entry its names couldn't be proved.
. test/helpers/importer.sh

new_variant_importer 60
cat > src/main.stet <<'END'
import local/aliasmap { AliasMap, Part, Row }

import ./choices { choices }
import ./unit { Unit }

fn main() {
  var map = AliasMap<Unit, Int>.new()
  map.insert(:u0, 1)
  map.insert(:u1, 2)
  map.merge(:u0, :u1, (kept, _) => kept)
  map.insert(:u2, 3)
  map.merge_in_place(:u0, :u2, (_, _) => {})
  map.load([Row { key: :u3, value: 4 }], (_, _) => {})
  map.split(:u0, [
    Part { key: :u1, names: [:u0], value: 1 },
    Part { key: :u2, names: [:u0], value: 1 },
  ])
  Console.print("{choices(map, :u0)}")
}
END
expect_release 2
