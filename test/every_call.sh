#!/bin/sh
# Releases a program whose names are a variant, and that makes every call and relies on `lookup` in
# every way. The arguments are the numbers of cases to try, and the gate tries sixty.
. test/helpers/importer.sh

for cases in ${*:-60}; do
  new_variant_importer "$cases"
  cat > src/describe.stet <<'END'
must not panic

import local/aliasmap { AliasMap }

import ./unit { Unit }

pub fn describe(map: AliasMap<Unit, Int>, name: Unit) -> Text {
  match map.lookup(name) {
    :found(unit, role) => "{unit.value} by its {role.name}"
    :ambiguous(units) => "{units[0].value} or {units[1].value}"
    :missing => "missing"
  }
}
END

  cat > src/main.stet <<'END'
must only panic explicitly

import local/aliasmap { AliasMap, Part, Row }

import ./choices { choices }
import ./describe { describe }
import ./unit { Unit }

// This is one long function, since a write to a value is proved among the calls around it.
fn make_every_call(a: Unit, b: Unit, c: Unit, d: Unit) -> Text {
  var map = AliasMap<Unit, Int>.new()
  map.insert(a, 1)
  map.insert(b, 2)
  map.merge(a, b, (kept, absorbed) => kept +% absorbed)
  map.value(b) = map.value(a) *% 10
  map.insert(c, 4)
  map.merge_in_place(a, c, (kept, absorbed) => { kept = kept +% absorbed })
  rows: List<Row<Unit, Int>> = [Row { key: d, value: 5 }]
  previewed = map.preview(rows)
  is_as_previewed = map.load(rows, (_, _) => {}) == previewed
  map.value(d) = 6
  whole = map.split(a, [Part { key: b, names: [a], value: 7 }, Part { key: c, names: [a], value: 8 }])
  shared = "{whole.value}, {choices(map, a)}, {describe(map, a)}"
  map.add_alias(b, a)
  map.add_nickname(b, d)
  map.promote(a)
  map.remove_name(a, b)
  map.value(a) = 9
  map.remove(d)
  left = "{describe(map, d)}, {describe(map, b)}, {map.size()}, {map.entries().size}"
  "{is_as_previewed}, {shared}, {left}, {map.into_rows().map(row => row.value)}"
}

fn unit(at: Int) -> Unit { Unit.all.get(at) else :u0 }

fn main() {
  (a, b, c, d) = (unit(0), unit(1), unit(2), unit(3))
  Console.print(if d == a { "too few names to run" } else { make_every_call(a, b, c, d) })
}
END

  if [ "$cases" -lt 4 ]; then
    expect_release 'too few names to run'
  else
    expect_release 'true, 34, 2, 7 or 8, 9 by its nickname, missing, 2, 2, [9, 8]'
  fi
done
