#!/bin/sh
# Times large loads in a released program, since a test's clock is simulated.
. test/helpers/importer.sh

new_importer
cat > src/main.stet <<'END'
import local/aliasmap { AliasMap, Row }

fn append(edit kept: List<Int>, take taken: List<Int>) { kept.append(taken) }

fn main() {
  start = Clock.monotonic()
  rows = List.filled_by(100_000, n => {
    Row<Text, List<Int>> { key: "key {n}", aliases: ["alias {n}"], nicknames: ["x"], value: [n] }
  })

  var map = AliasMap<Text, List<Int>>.new()
  first = map.load(rows, append)
  Console.print("{first.outcomes.count(outcome => outcome is :added)} added")

  again = map.load(rows, append)
  var joined = 0
  for at, outcome in again.outcomes {
    if outcome is :joined(key) and key == rows[at].key { joined += 1 }
  }

  Console.print("{joined} joined their own entries, with {again.shifts.size} shifts")
  for n in 0..10_000 { map.load([Row { key: "new {n}", value: [n] }], append) }
  Console.print("{map.size()} entries")

  var other = AliasMap<Text, List<Int>>.new()
  _ = other.load(rows + rows, append) catch refusal {
    contested = refusal.clashes.count(clash => clash is :contested(_, _))
    Console.print("{contested} contested of {refusal.clashes.size}: {refusal.clashes[0]}")
  }

  took = Clock.monotonic() - start
  Log.line("took {took}")
  Console.print(if took < 3s { "in time" } else { "too slow" })
}
END

expect_release \
  '100000 added' \
  '100000 joined their own entries, with 0 shifts' \
  '110000 entries' \
  '200000 contested of 200000: the name "key 0" is claimed by rows [0, 100000]' \
  'in time'
