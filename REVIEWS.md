# Reviews

## 2027-01-07, at 0735f66
One bug, which stops a release. No call gave a wrong answer.

### Bug: a program that splits can't be released if its names are a variant and it uses `must not panic`
In a new project (`stet new DIR tool empty`, then `stet add` this package as local/aliasmap), write these two files and run `stet release`.

```stet
// src/units.stet
must not panic

import local/aliasmap { AliasMap }

pub type Unit = a | b | c | d | e | f | g | h | i | j

pub fn is_known(map: AliasMap<Unit, Int>, name: Unit) -> Bool { map.lookup(name) is not :missing }
```
```stet
// src/main.stet
import local/aliasmap { AliasMap, Part }

import ./units { Unit, is_known }

fn main() {
  var map = AliasMap<Unit, Int>.new()
  map.insert(:a, 1)
  map.split(:a, [Part { key: :a, value: 1 }, Part { key: :b, value: 1 }])
  Console.print("{is_known(map, :b)}")
}
```

**The right answer** is a release that prints `true`. README.md lets a name be any type that a Map's key can, and says that `must not panic` accepts `lookup`. The ticket says "A program that splits must still be releasable."

**What it did:** it built nothing, and `stet prove --thorough` fails on the same claim.
```
deps/local.aliasmap/steps.stet:30: not proved: `AliasMap.add_part` calls it, and doesn't prove it. The search reached its limit at split.stet:310.
release: FAILED: the claim at deps/local.aliasmap/steps.stet:30 isn't proved.
```
With `must only panic explicitly` in main.stet as well, it fails for 6, 10 and 20 cases, and with Text values, but passes for 3 cases. It passes with `add_alias` in place of the split, or without `must not panic`. The ten cases also fail with the package from before the ticket, at 520c2fd.

### For the owner to decide
Each of these was seen, and follows README.md or NOTES.md.
1. **A shared name isn't always ambiguous.** Insert "ton" and "t", give "ton" the nickname "t", which is hidden, and split "ton" with "t" dealt to both parts. "t" finds the entry "t". The ticket's second must-hold has no such exception, but SPEC.md's "always beats a nickname" needs it.
2. **A part can't keep the old key and share it.** Splitting "ton" into `ton []` and `long ton [ton]` is refused with "the exclusive name ton was dealt to two parts". Dealing one to two parts is now allowed, so the message doesn't tell the user that the fault is its use as a key.
3. **One call can silently undo a shared name.** After the ticket's case 1, `add_alias("short ton", "ton")` succeeds, and "ton" then gives only "short ton". `insert`, or a later split's new key, hides a nickname in the same way. Only a load reports it, in a result that may be ignored.
4. **Repeating `remove_name` can change a second entry.** After that `add_alias`, `remove_name("ton", "ton")` takes the alias from "short ton". The same call again takes the nickname from "long ton". `remove` was changed to prevent the like.
5. **A refused join loses a map whose values can't be copied.** If one row of `a.load(b.into_rows(), fold)` clashes, all of b's values are dropped. The caller has to keep the rows and `preview` them first.
6. **Three loops take quadratic time.** Loading 20,000 rows one at a time, all with one nickname, took 9 s, since each load builds a shift even if its report is ignored. Merging 10,000 entries in place, each time keeping the smaller, took 15 s on a busy machine. 100,000 calls of `merge` that keep a list of 100,000 Ints took 4 s.

### What was tried
- 300,000 random calls in a released program, compared with a separate model in Python, with every name looked up after each call. They included 2,640 splits that share an exclusive name, splits into 0 to 5 parts, loads with their previews, clashes and shifts, rebuilt maps and a map loaded into itself. Names included the empty one, NULs, long ones and two spellings of "é". Nothing differed.
- Importers that make every call, with 16 pairs of types. Names included optionals, tuples, lists, arrays and records, and values included NaN, functions and other maps. All released and answered rightly, with and without `must only panic explicitly`. With a `must not panic` lookup too, 15 did, in one to four minutes each, and the other is the bug above.
- 21 timed patterns, most at 25,000 and 100,000 entries or names, including one nickname shared by all, one entry with every name, and Int names with the same low bits. Apart from item 6, each took under a second.
- A `fold` that overflows ends the program, as README.md warns. `must not panic` refuses `preview`, which README.md didn't say.
