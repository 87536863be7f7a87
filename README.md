# aliasmap
This Stet package is a map for things that go by several names, such as units, commands and ingredients. You store each value once, and find it by any of its names.

A value and its names make an *entry*, and a name has one of three roles in it:
- The **preferred key** is the entry's main name. Every entry has exactly one.
- An **alias** is another name for just that entry. Keys and aliases are *exclusive*, which means that only one entry can own each.
- A **nickname** may be shared by several entries, and looking it up then gives all of them. An exclusive name always beats a nickname.

## Storing and looking up names
Add the package to your project with `stet add PATH/TO/THIS/FOLDER local/aliasmap`. Then put this in src/main.stet, and run it with `stet run`.

```stet
import local/aliasmap { AliasMap }

fn main() {
  var units = AliasMap<Text, Int>.new()  // Each value is a length in millimeters.
  units.insert("meter", 1000)
  units.insert("mile", 1_609_344)
  units.add_alias("meter", "metre")
  units.add_nickname("meter", "m")
  units.add_nickname("mile", "m")

  for name in ["metre", "m", "yard"] {
    answer = match units.lookup(name) {
      :found(unit, role) => "{unit.key} is {unit.value} mm, found by its {role.name}"
      :ambiguous(candidates) => candidates.map(unit => unit.key).join(" or ")
      :missing => "no such unit"
    }

    Console.print("{name}: {answer}")
  }
}
```
It prints:
```text
metre: meter is 1000 mm, found by its alias
m: meter or mile
yard: no such unit
```

That's the package's main job. The next section lists every call, and the three after it show how to merge entries, split one and load a table. demo/main.stet is a longer program to start from.

## The calls
A name can be any type that a Map's key can, as long as it owns its data, so use Text and not Str. Each call that picks an entry accepts any name that reaches just one, and otherwise fails with `:unknown` or `:ambiguous`. Only `remove` asks for an exclusive name. The failures are the cases of `Refusal`, or for a table a `LoadRefusal`, and a call that fails changes nothing in the map. A refused `insert`, `split` or `load` drops the values that it was given, which matters if they can't be copied.

A `Refusal`'s message is one line, as is each clash's. It shows each name as a list would, so text is in quotes and escaped: `the name "metre" already belongs to "meter"`.

| Call | What it does |
|-|-|
| `lookup(name)` | Gives `:found(entry, role)`, `:ambiguous(entries)` or `:missing`. The role is `:key`, `:alias` or `:nickname`, and candidates come oldest first. An entry has `key`, `aliases`, `nicknames` and `value`. |
| `value(name)` | Gives the value itself, so `map.value("m") += 1` changes it. |
| `size()`, `entries()` | Count or list the entries, in no particular order. |
| `insert(key, value)` | Makes an entry. It fails with `:taken` if an entry owns the key. |
| `add_alias(name, alias)` | Adds an exclusive name. It fails with `:taken` if another entry owns it. |
| `add_nickname(name, nickname)` | Adds a nickname, which is hidden for as long as another entry owns that name. |
| `promote(name)` | Makes that name its entry's preferred key. The old key becomes an alias. |
| `remove_name(name, unwanted)` | Takes away an alias or a nickname, but not the preferred key. |
| `remove(name)` | Removes the entry with all its names, and returns it. The name has to be its key or an alias, so repeating a removal never removes a second entry. A nickname of just one entry fails with `:only_nickname`. |
| `merge(kept, absorbed, combine)` | Gives the first entry all the second's names, and the value that `combine` makes of the two. `combine` may fail. |
| `merge_in_place(kept, absorbed, fold)` | Merges in the same way, but `fold` edits the first value and takes the second for its own. `fold` can't fail. |
| `split(name, parts)` | Replaces the entry by the parts, and returns the old one. |
| `load(rows, fold)` | Adds each row or joins it to an entry, and returns a `Report`. If there's any clash, it loads nothing. |
| `preview(rows)` | Gives the report or the failure that `load` would. It only borrows the rows, and changes nothing. |
| `into_rows()` | Uses up the map, and gives a row for each entry, oldest first, with its hidden nicknames too. |

Most calls take a few hash lookups. `remove`, `split` and both merges also visit each name of the entry that goes away, so keep the larger entry when you merge many. An ambiguous nickname costs a sort of its candidates.

## Merging two entries
When two entries turn out to be the same thing, merge them. The first keeps its key and gains all the names of the second, and your function decides the value.

```stet
import local/aliasmap { AliasMap }

fn main() {
  var grams = AliasMap<Text, Int>.new()
  grams.insert("scallion", 120)
  grams.insert("spring onion", 80)
  grams.merge("scallion", "spring onion", (kept, absorbed) => kept + absorbed)

  if grams.lookup("spring onion") is :found(entry, _) {
    Console.print("{entry.value} g of {entry.key}")
  }
}
```
It prints:
```text
200 g of scallion
```

That function, `combine`, only borrows the two values, and has to make a new one. So even `(kept, _) => kept` copies the kept value, and doesn't compile if that can't be copied. Merging many lists into one takes quadratic time: about 30 s for 50,000 lists of one Text. Unless your function may fail, use `merge_in_place`, which copies neither value. `map.merge_in_place(a, b, (kept, absorbed) => kept.append(absorbed))` gathers those lists in well under a second.

If `combine` fails, so does the merge, and both entries stay as they were. A `combine` that calls another AliasMap should catch that map's refusal itself, as in `rates.value("yard") catch _ { fail NoRate {} }`. Otherwise the compiler can't tell the two maps' refusals apart, and the caller can't name the merge's failure in a `catch`.

## Splitting an entry
When one entry turns out to be several things, split it into parts, and deal its names out among them.

```stet
import local/aliasmap { AliasMap, Part }

fn main() {
  var units = AliasMap<Text, Int>.new()
  units.insert("foot", 305)
  units.split("foot", [
    Part { key: "English foot", names: ["foot"], value: 305 },
    Part { key: "Roman foot", names: ["foot"], value: 296 },
  ])

  if units.lookup("foot") is :ambiguous(feet) {
    Console.print(feet.map(unit => unit.key).join(" or "))
  }
}
```
It prints:
```text
English foot or Roman foot
```

A split has these rules:
- Each of the entry's names has to go to at least one part, as its `key` or among its `names`.
- An exclusive name that goes to just one part stays exclusive, and one that goes to several becomes a nickname of each.
- A part's key is one of the entry's exclusive names, or a name that the entry doesn't have. A new key fails with `:taken` if another entry owns it.
- A key can't go to another part too, and a part has no new name but its key.

## Loading a table
A load stores a whole table of rows at once, or none of them. It reports what became of each row, and which names now mean something else.

```stet
import local/aliasmap { AliasMap, Row }

fn main() {
  var units = AliasMap<Text, Int>.new()
  units.insert("meter", 1000)
  units.add_nickname("meter", "m")

  // The function is for a row that joins an entry. This one leaves the entry's value as it is.
  report = units.load([
    Row { key: "meter", aliases: ["metre"], value: 1000 },
    Row { key: "mile", nicknames: ["m"], value: 1_609_344 },
  ], (_kept, _loaded) => {})

  for outcome in report.outcomes {
    Console.print(if outcome is :joined(key) { "joined {key}" } else { "added" })
  }

  for shift in report.shifts { Console.print("{shift.name} now means {shift.after.join(" or ")}") }
}
```
It prints:
```text
joined meter
added
m now means meter or mile
```

A `Row` has a `key`, a `value`, and lists of `aliases` and `nicknames`, which may be left out. Rows are numbered from 0. A row *matches* each entry that, before the load, owned its key or one of its aliases. Nicknames never match.

A row that matches no entry is added, and new entries are the youngest, in table order. A row that matches one joins it. That entry keeps its key and age, and gains the row's names as in a merge. `fold` takes in the row's value as in `merge_in_place`, once for each joining row, in table order.

If any rows clash, the load changes nothing and fails with a `LoadRefusal`. That has every clash in its `clashes`, and its message has a line for each. Print it with `Console.print("{refusal}")`, since a log, or a `main` that fails with it, escapes the line breaks.
- `:bridges(row, keys)` is a row that matches several entries, with their preferred keys, oldest first. These come first, by row.
- `:contested(name, rows)` is a name that no entry owns, and that's the key or an alias of several rows which don't all join one entry. These follow, in the order that they first appear as a key or an alias.

A `Report` has `outcomes`, with `:added` or `:joined(key)` for each row, and `shifts`. A `Shift` is a `name` that reached at least one entry, and now reaches a different set of them. Its `before` and `after` are their preferred keys, oldest first. Shifts come in the order that their names first appear in the table.

`a.load(b.into_rows(), fold)` joins two maps, but if that load is refused, b's values are dropped. So keep the rows and `preview` them first. A refused preview leaves you the rows, which you can mend and then load.

`load`, `preview` and `into_rows` copy no value. As with any call that takes its argument, Stet does copy the rows or the map for you if you use them again afterward. The time that a load takes depends on the size of the table and of the shifts that it lists, and not on the map's.

## What's proved
A name *reaches* the entries that a lookup of it gives, and *picks* an entry if it reaches just that one.

**Names**
- No exclusive name belongs to two entries, and looking one up always gives its owner.
- Any other lookup gives all the entries that have that nickname, once each and oldest first, and no others.
- No name dangles: a lookup gives only entries that are in the map. A removed entry's exclusive names are free again.
- An entry has one preferred key, which isn't also its alias or nickname. Promotion doesn't change where any name leads.
- `remove` succeeds exactly when an entry owns the name, and removes that entry and no other.
- `entries` lists every entry once, and `size` counts them. `value` gives the value of the entry that the name picks, and assigning to it changes nothing else.

**Merges**
- A merge of two different entries succeeds if `combine` does, and stores its result. The names that then reach the combined entry are exactly those that reached either one.
- A merge in place of two different entries always succeeds, and stores what `fold` made of the two values. It treats names just as `merge` does, and gives the same refusals.
- A merge calls `combine` or `fold` once, or not at all if it's refused. If `combine` fails, so does the merge.

**Splits**
- A split succeeds exactly when its name picks an entry and the parts follow the rules under "Splitting an entry".
- Each part gets the key and the value that it asked for, and every other entry keeps its exclusive names. The entry that's returned is just as it was.
- Each name that reached the entry then reaches every part that it was dealt to, and no other part.
- An exclusive name that's dealt to one part stays exclusive.
- A name that's dealt to several parts is a nickname of each, and is ambiguous straight afterward. The exception is a nickname that was already hidden, which still gives the entry that owns that name.

**Tables**
- A load succeeds exactly when its table has no clash, whatever the order of its rows.
- A refused load lists all the clashes and nothing else, and doesn't call `fold`. Each clash has just the right keys, oldest first, or rows, ascending.
- After a load, every entry keeps its key, its age and its exclusive names. It has just its old names and those of its rows, each in its strongest role.
- All of a row's exclusive names lead to one entry. That's the entry that the row matched, or else a new one with the row's key and value, younger than all before it.
- The report says truly which rows were added, and what the others joined. Its shifts, and the value of an entry that a row joins, are only tested.
- `preview` gives the same report or failure as `load`.
- `into_rows` gives each entry's names and value, once and oldest first. Those rows always load into an empty map, which then has the same entries in the same order of age, and each name reaches the same ones.

**Every call**
- A call that fails changes nothing in the map.
- A call alters no entry but those that it's about. It can still change where another entry's nickname leads, by hiding, uncovering or sharing it.
- A refusal gives a true reason, with the right names. `:unknown` means that the name reaches nothing, `:ambiguous` lists the keys of all its candidates, oldest first, `:taken` names the owner, and `:only_nickname` names the one entry that the nickname reaches. A split is refused for a fault that it really has.
- No call panics, except that `insert`, `split` and `load` do once 2^63 entries have been made.

### Where the proofs stop
- **Your types.** Each rule is proved for Int values, with Int names, Text names or both. Other types are only tested. The rules about `value` are proved for Text names alone. Most rules about tables, and that the two merges agree, are proved for Int names alone.
- **Your `combine` or `fold`.** What happens to names, and which calls are refused, is proved for any function. The rest is proved for one sample function, with Text names: how often it's called, what a merge in place stores, and that a merge or a load never panics. If your function panics, so does the call, and a load or a merge in place stops partway.
- **Time and memory.** The proofs assume that memory doesn't run out, and don't say how long a call takes.

## What's only tested
**Loads**
- A load reports just the right shifts, in the order given above.
- A refused load lists each clash once, in the order given above.
- `fold` is called once for each joining row, in table order, and its result is stored.

**Messages**
- Each refusal and clash has the right wording, and shows its names as a list does.
- Each is one line, whatever its names hold.

**Copies**
- `merge_in_place`, `load`, `preview` and `into_rows` copy no value. They're tested with values that the compiler refuses to copy.

**Speed**
- The calls stay quick with 50,000 entries or names, if the values are Ints, or lists that are merged in place.
- A split shares two names between 50,000 parts in under a second.
- Loading 400,000 rows in large tables, and 10,000 more one at a time, takes under three seconds.

**Releases**
- Each example on this page can be released, and prints what's shown.
- A program can make every call with its own type of name, values that can't be copied and both `must` lines.
- A program can make every call if its names are a variant of up to sixty cases.

### How it's tested
`stet test` runs the examples in aliasmap.tests and tests/. It also compares the package with a plain list of entries. It does so on random runs of every operation, on random tables, and on the two-way splits, three-way splits and short tables of some sample maps.

`stet test --scripts` also runs the scripts in test/, which add the package to new projects, and release and run them. They try variants of 1, 10, 20 and 60 cases. slow/every_variant.sh tries every number up to sixty, and takes about 40 minutes, so run it by hand after changing a claim or a proof.

## If your code has a `must` line
`must only panic explicitly` accepts every call. `must not panic` accepts `lookup`, `size`, `entries` and `into_rows`, but not `value`, `preview` or a call that changes the map, since their code has a `panic` in it.

## When your release proves these rules again
A release only proves this package's rules if one of your own proofs relies on them. It then proves them for your types of name and value, and for each call that your program makes. Any of these is enough:
- A claim of your own that needs what a call promises, such as that a lookup never gives exactly one candidate.
- A guard that needs such a promise, under either `must` line. Reading `candidates[1]` of an ambiguous lookup is one.
- Calling `lookup` under `must not panic`.

That adds about 25 to 40 seconds on four cores, or two minutes of processor time. Later releases on that machine reuse the proofs.

It's known to work, whichever calls you make, if your names are a variant of up to sixty cases. A program that makes every call is released with each number of cases from 1 to 60. It has also been released with Text, Int, u8, Char, a ranged Int, a tuple, a record, a table, variants of 64 and 200 cases, and variants whose cases hold a Text or an Int.

No type is sure to work, since the prover's search has a limit. If a release says that a claim in deps/local.aliasmap isn't proved, you can do one of these:
- If it says that one of your functions couldn't be proved to preserve the claim, move that function's write through `value` into a small function of its own.
- Give the map names of a type that's known to work, such as `Int(unit)` or a Text.
- Stop relying on the rules, and the release won't prove them. Make your claim a `tested claim`, match `:ambiguous([first, second, ..])` in place of an index, and call `lookup` under `must only panic explicitly` in place of `must not panic`. The calls behave just as before.
