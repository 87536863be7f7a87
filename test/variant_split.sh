#!/bin/sh
# A program that splits can be released, in each of the ways that it may rely on `lookup`.
. test/helpers/variant_importer.sh

# $1 is a `must` line, or nothing.
write_main() {
  cat > src/main.stet <<END
${1:+$1

}import local/aliasmap { AliasMap, Part }

import ./choices { choices }
import ./unit { Unit }

fn main() {
  var map = AliasMap<Unit, Int>.new()
  map.insert(:u0, 1)
  map.split(:u0, [
    Part { key: :u1, names: [:u0], value: 1 },
    Part { key: :u2, names: [:u0], value: 1 },
  ])
  Console.print("{choices(map, :u0)}")
}
END
}

new_importer 10
write_main ''
expect_release 2

new_importer 10
write_main 'must only panic explicitly'
cat > src/choices.stet <<'END'
import local/aliasmap { AliasMap }

import ./unit { Unit }

pub fn choices(map: AliasMap<Unit, Int>, name: Unit) -> Bool {
  if map.lookup(name) is :ambiguous(units) { units[0].key != units[1].key } else { false }
}
END
expect_release true

new_importer 10
write_main ''
cat > src/choices.stet <<'END'
must not panic

import local/aliasmap { AliasMap }

import ./unit { Unit }

pub fn choices(map: AliasMap<Unit, Int>, name: Unit) -> Bool { map.lookup(name) is not :missing }
END
expect_release true
