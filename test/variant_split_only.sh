#!/bin/sh
# Releases a program with ten names that only inserts and splits, once for each way that it may rely
# on `lookup`. Each of the three once failed.
. test/helpers/importer.sh

# $1 is a `must` line, or nothing.
write_main() {
  cat > src/main.stet <<END
${1:+$1

}import local/aliasmap { AliasMap, Part }

import ./choices { choices }
import ./unit { Unit }

fn main() {
  var map = AliasMap<Unit, Int>.new()
  map.insert(:u0, 1)
  map.split(:u0, [
    Part { key: :u1, names: [:u0], value: 1 },
    Part { key: :u2, names: [:u0], value: 1 },
  ])
  Console.print("{choices(map, :u0)}")
}
END
}

# By a claim of its own, which is in the helper's src/choices.stet.
new_variant_importer 10
write_main ''
expect_release 2

# By a guard that a `must` line needs to have proved.
new_variant_importer 10
write_main 'must only panic explicitly'
cat > src/choices.stet <<'END'
import local/aliasmap { AliasMap }

import ./unit { Unit }

pub fn choices(map: AliasMap<Unit, Int>, name: Unit) -> Bool {
  if map.lookup(name) is :ambiguous(units) { units[0].key != units[1].key } else { false }
}
END
expect_release true

# By calling it under `must not panic`.
new_variant_importer 10
write_main ''
cat > src/choices.stet <<'END'
must not panic

import local/aliasmap { AliasMap }

import ./unit { Unit }

pub fn choices(map: AliasMap<Unit, Int>, name: Unit) -> Bool { map.lookup(name) is not :missing }
END
expect_release true
