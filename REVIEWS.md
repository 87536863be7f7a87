# Reviews

## 2027-01-07, second review, at a2bf8f6
Two bugs, which each stop a release. The second is the first review's bug, which is still there and reaches more programs than was known. No call gave a wrong answer.

To see either, make a project (`stet new DIR tool empty`, then `stet add` this package as local/aliasmap), write src/main.stet and run `stet release`.

### Bug 1: a program that loads or merges can't be released if its names are a larger variant and it proves something about `lookup`
```stet
import local/aliasmap { AliasMap, Row }

type Unit = u0 | u1 | u2 | u3 | u4 | u5 | u6 | u7 | u8 | u9
  | u10 | u11 | u12 | u13 | u14 | u15 | u16 | u17 | u18 | u19

fn choices(map: AliasMap<Unit, Int>, name: Unit) -> Int {
  claim result != 1

  if map.lookup(name) is :ambiguous(units) { units.size } else { 0 }
}

fn main() {
  var map = AliasMap<Unit, Int>.new()
  map.insert(:u0, 1)
  map.insert(:u1, 2)
  map.load([Row { key: :u2, value: 3 }], (_, _) => {})
  Console.print("{choices(map, :u0)}")
}
```

**The right answer** is a release that prints `0`, as it does with ten cases or without the claim. The claim is true, since `lookup` claims that an ambiguous name has at least two candidates. README.md lets a name be any type that a Map's key can, and twenty units or sixty commands is an ordinary number.

**What it did:** it built nothing, after about two minutes.
```
release: FAILED: the claim at deps/local.aliasmap/load_lemmas.stet:22 isn't proved.
```
With 60 cases, and `map.merge(:u0, :u1, (kept, _) => kept)` in place of the load:
```
release: FAILED: 2 claims aren't proved (deps/local.aliasmap/steps.stet:8, deps/local.aliasmap/steps.stet:62).
```
Both fail in the same way under `stet prove --thorough`, and with a `must not panic` lookup in place of the claim. The load also fails with 60 cases, and with the package at 520c2fd. `merge` passes with 20 cases, `merge_in_place` with 30, and `add_alias` with 60.

### Bug 2: a program that splits can fail to release without `must not panic`
In the program above, cut `Unit` to its first ten cases, import `Part` in place of `Row`, and replace the second insert and the load by this:
```stet
  map.split(:u0, [Part { key: :u1, names: [:u0], value: 1 }, Part { key: :u2, names: [:u0], value: 1 }])
```

**The right answer** is a release that prints `2`, as it does without the claim. The ticket says "A program that splits must still be releasable."

**What it did:** `release: FAILED: the claim at deps/local.aliasmap/steps.stet:30 isn't proved.`

It also fails with no claim, in a module that says `must only panic explicitly` and reads `units[0]` and `units[1]` of an `:ambiguous(units)`. That module releases if it maps over the candidates instead. README.md says that this `must` line "accepts every call", and warns only of `must not panic`, so it doesn't prepare a user for either case.

### For the owner to decide
The first review's six items are still open. These two were seen as well.
1. **A line break in a name splits a clash's line.** A load that contests "x\ny" prints `the name x`, and then `y is claimed by rows [0, 1]`. README.md promises a line for each clash, and a table's cell can hold a line break. A name on its own isn't quoted in any message, so the empty key gives ` is a preferred key, so …`. The `clashes` themselves are right.
2. **A `combine` that calls another AliasMap is awkward to use.** With `(x, y) => x + y * rates.value("r")`, the compiler refuses `catch e` on the merge, since it can't tell whose `Refusal` it is. `catch _` works. If `rates` has another type of name, the merge doesn't compile at all. The errors say to convert the failure inside `combine`, but README.md only says that it "may fail".

### What was tried
- 562,144 deals of two to four parts, through this package and the one from before the ticket (520c2fd), with eight names looked up after each. Every deal that succeeded before gave the same answers, and so did every refusal but some that had been `:dealt_twice`.
- The claim above with a split that shares a name, for Text, Int, u8, u32, Char, a ranged Int, a Text of limited size and a tuple. All released.
- Under a `must not panic` lookup: a `combine` or `fold` that prints, counts its calls, is random or fails with a `:same_entry` of its own. Also `entries` and `into_rows` under that line. All released.
- Values with a cleanup, through accepted and refused calls. Each was dropped once, at the right call. A load whose `fold` waited past a deadline still loaded every row.
- Names and values borrowed from the map that the call changes, and attempts to change an entry's names from outside, which the compiler refuses.
- A library built on the package, called from Python and JavaScript. In JavaScript, names such as `__proto__` worked, and a split into 200,000 parts took 0.7 s. `stet test --js`, `stet release` on the package, and `stet prove deps` in an importer pass.
- Rows read from JSON and written back, and 50 tasks splitting one name in a `shared_state`, of which just one succeeded.
- Three million rounds of load, split, merge, promote and remove, which used no more memory than ten thousand.

## 2027-01-07, at 0735f66
One bug, which stops a release. No call gave a wrong answer.

### Bug: a program that splits can't be released if its names are a variant and it uses `must not panic`
In a new project (`stet new DIR tool empty`, then `stet add` this package as local/aliasmap), write these two files and run `stet release`.

```stet
// src/units.stet
must not panic

import local/aliasmap { AliasMap }

pub type Unit = a | b | c | d | e | f | g | h | i | j

pub fn is_known(map: AliasMap<Unit, Int>, name: Unit) -> Bool { map.lookup(name) is not :missing }
```
```stet
// src/main.stet
import local/aliasmap { AliasMap, Part }

import ./units { Unit, is_known }

fn main() {
  var map = AliasMap<Unit, Int>.new()
  map.insert(:a, 1)
  map.split(:a, [Part { key: :a, value: 1 }, Part { key: :b, value: 1 }])
  Console.print("{is_known(map, :b)}")
}
```

**The right answer** is a release that prints `true`. README.md lets a name be any type that a Map's key can, and says that `must not panic` accepts `lookup`. The ticket says "A program that splits must still be releasable."

**What it did:** it built nothing, and `stet prove --thorough` fails on the same claim.
```
deps/local.aliasmap/steps.stet:30: not proved: `AliasMap.add_part` calls it, and doesn't prove it. The search reached its limit at split.stet:310.
release: FAILED: the claim at deps/local.aliasmap/steps.stet:30 isn't proved.
```
With `must only panic explicitly` in main.stet as well, it fails for 6, 10 and 20 cases, and with Text values, but passes for 3 cases. It passes with `add_alias` in place of the split, or without `must not panic`. The ten cases also fail with the package from before the ticket, at 520c2fd.

### For the owner to decide
Each of these was seen, and follows README.md or NOTES.md.
1. **A shared name isn't always ambiguous.** Insert "ton" and "t", give "ton" the nickname "t", which is hidden, and split "ton" with "t" dealt to both parts. "t" finds the entry "t". The ticket's second must-hold has no such exception, but SPEC.md's "always beats a nickname" needs it.
2. **A part can't keep the old key and share it.** Splitting "ton" into `ton []` and `long ton [ton]` is refused with "the exclusive name ton was dealt to two parts". Dealing one to two parts is now allowed, so the message doesn't tell the user that the fault is its use as a key.
3. **One call can silently undo a shared name.** After the ticket's case 1, `add_alias("short ton", "ton")` succeeds, and "ton" then gives only "short ton". `insert`, or a later split's new key, hides a nickname in the same way. Only a load reports it, in a result that may be ignored.
4. **Repeating `remove_name` can change a second entry.** After that `add_alias`, `remove_name("ton", "ton")` takes the alias from "short ton". The same call again takes the nickname from "long ton". `remove` was changed to prevent the like.
5. **A refused join loses a map whose values can't be copied.** If one row of `a.load(b.into_rows(), fold)` clashes, all of b's values are dropped. The caller has to keep the rows and `preview` them first.
6. **Three loops take quadratic time.** Loading 20,000 rows one at a time, all with one nickname, took 9 s, since each load builds a shift even if its report is ignored. Merging 10,000 entries in place, each time keeping the smaller, took 15 s on a busy machine. 100,000 calls of `merge` that keep a list of 100,000 Ints took 4 s.

### What was tried
- 300,000 random calls in a released program, compared with a separate model in Python, with every name looked up after each call. They included 2,640 splits that share an exclusive name, splits into 0 to 5 parts, loads with their previews, clashes and shifts, rebuilt maps and a map loaded into itself. Names included the empty one, NULs, long ones and two spellings of "é". Nothing differed.
- Importers that make every call, with 16 pairs of types. Names included optionals, tuples, lists, arrays and records, and values included NaN, functions and other maps. All released and answered rightly, with and without `must only panic explicitly`. With a `must not panic` lookup too, 15 did, in one to four minutes each, and the other is the bug above.
- 21 timed patterns, most at 25,000 and 100,000 entries or names, including one nickname shared by all, one entry with every name, and Int names with the same low bits. Apart from item 6, each took under a second.
- A `fold` that overflows ends the program, as README.md warns. `must not panic` refuses `preview`, which README.md didn't say.
