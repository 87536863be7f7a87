#!/bin/sh
# Releases a program with twenty names that only inserts and loads. It once failed, since a lemma
# about tables ran out of steps.
. test/helpers/importer.sh

new_variant_importer 20
cat > src/main.stet <<'END'
import local/aliasmap { AliasMap, Row }

import ./choices { choices }
import ./unit { Unit }

fn main() {
  var map = AliasMap<Unit, Int>.new()
  map.insert(:u0, 1)
  map.insert(:u1, 2)
  map.load([Row { key: :u2, value: 3 }], (_, _) => {})
  Console.print("{choices(map, :u0)}")
}
END
expect_release 0
