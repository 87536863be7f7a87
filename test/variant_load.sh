#!/bin/sh
# A program with twenty names that loads a row can be released.
. test/helpers/variant_importer.sh

new_importer 20
cat > src/main.stet <<'END'
import local/aliasmap { AliasMap, Row }

import ./choices { choices }
import ./unit { Unit }

fn main() {
  var map = AliasMap<Unit, Int>.new()
  map.insert(:u0, 1)
  map.insert(:u1, 2)
  map.load([Row { key: :u2, value: 3 }], (_, _) => {})
  Console.print("{choices(map, :u0)}")
}
END
expect_release 0
