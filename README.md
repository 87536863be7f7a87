# aliasmap
A Stet package for things that go by several names, such as units, commands and ingredients. Each value has one **preferred key**, any number of **aliases**, and **nicknames** that it may share with other entries. Keys and aliases are *exclusive*: each belongs to one entry, and beats any nickname.

Add it to your project with `stet add PATH/TO/THIS/FOLDER local/aliasmap`, and then:

```stet
import local/aliasmap { AliasMap, Part, Row }

fn main() {
  var units = AliasMap<Text, Int>.new()  // Each value is a length in millimeters.
  units.insert("meter", 1000)
  units.add_alias("meter", "metre")
  units.insert("mile", 1_609_344)
  units.add_nickname("meter", "m")
  units.add_nickname("mile", "m")

  for name in ["metre", "m", "yard"] {
    match units.lookup(name) {
      :found(unit, role) => Console.print("{unit.key} is {unit.value} mm, by its {role.name}")
      :ambiguous(candidates) => Console.print(candidates.map(unit => unit.key).join(" or "))
      :missing => Console.print("no such unit")
    }
  }

  units.insert("nautical mile", 1_852_000)
  units.merge("mile", "nautical mile", (kept, _absorbed) => kept)
  units.split("mile", [
    Part { key: "mile", names: ["m"], value: 1_609_344 },
    Part { key: "nautical mile", value: 1_852_000 },
  ])

  // A name that's dealt to several parts becomes a nickname of each.
  units.insert("foot", 305)
  units.split("foot", [
    Part { key: "English foot", names: ["foot"], value: 305 },
    Part { key: "Roman foot", names: ["foot"], value: 296 },
  ])
  if units.lookup("foot") is :ambiguous(feet) {
    Console.print(feet.map(unit => unit.key).join(" or "))
  }

  // A load takes the whole table, or else fails with every clash and changes nothing.
  report = units.load([
    Row { key: "metre", aliases: ["mtr"], value: 1000 },
    Row { key: "millimeter", aliases: ["mm"], nicknames: ["m"], value: 1 },
  ], (_kept, _loaded) => {})
  for shift in report.shifts { Console.print("{shift.name} now means {shift.after.join(" or ")}") }
}
```

That prints `meter is 1000 mm, by its alias`, `meter or mile`, `no such unit`, `English foot or Roman foot` and `m now means meter or mile or millimeter`. demo/main.stet is a longer program to start from.

## The calls
A name can be any type that a Map's key can, as long as it owns its data, so use Text and not Str. Each call that picks an entry accepts any name that reaches just one, and otherwise fails with `:unknown` or `:ambiguous`. Only `remove` asks for an exclusive name. The failures are the cases of `Refusal`, or for a table a `LoadRefusal`, and a call that fails changes nothing in the map. A refused `insert`, `split` or `load` drops the values that it was given, which matters if they can't be copied.

A `Refusal`'s message is one line, as is each clash's. It shows each name as a list would, so text is in quotes and escaped: `the name "metre" already belongs to "meter"`.

| Call | What it does |
|-|-|
| `lookup(name)` | Gives `:found(entry, role)`, `:ambiguous(entries)` or `:missing`. The role is `:key`, `:alias` or `:nickname`, and candidates come oldest first. An entry has `key`, `aliases`, `nicknames` and `value`. |
| `value(name)` | Gives the value itself, so `map.value("m") += 1` changes it. |
| `size()`, `entries()` | Count or list the entries, in no particular order. |
| `insert(key, value)` | Makes an entry. It fails with `:taken` if an entry owns the key. |
| `add_alias(name, alias)` | Adds an exclusive name. It fails with `:taken` if another entry owns it. |
| `add_nickname(name, nickname)` | Adds a nickname, which is hidden for as long as another entry owns that name. |
| `promote(name)` | Makes that name its entry's preferred key. The old key becomes an alias. |
| `remove_name(name, unwanted)` | Takes away an alias or a nickname, but not the preferred key. |
| `remove(name)` | Removes the entry with all its names, and returns it. The name has to be its key or an alias, so repeating a removal never removes a second entry. A nickname of just one entry fails with `:only_nickname`. |
| `merge(kept, absorbed, combine)` | Gives the first entry all the second's names, and the value that `combine` makes of the two. `combine` may fail. |
| `merge_in_place(kept, absorbed, fold)` | Merges in the same way, but `fold` edits the first value and takes the second for its own. `fold` can't fail. |
| `split(name, parts)` | Replaces the entry by the parts, and returns the old one. Each of its names has to go to at least one part. An exclusive name that goes to just one stays exclusive, and one that goes to several becomes a nickname of each. A part's key is one of the entry's exclusive names, or a name that the entry doesn't have, which fails with `:taken` if another entry owns it. A key can't go to another part too, and a part has no other new name. |
| `load(rows, fold)` | Adds each row or joins it to an entry, and returns a `Report`. If there's any clash, it loads nothing. |
| `preview(rows)` | Gives the report or the failure that `load` would. It only borrows the rows, and changes nothing. |
| `into_rows()` | Uses up the map, and gives a row for each entry, oldest first, with its hidden nicknames too. So `a.load(b.into_rows(), fold)` joins two maps. |

Most calls take a few hash lookups. `remove`, `split` and both merges also visit each name of the entry that goes away, so keep the larger entry when you merge many. An ambiguous nickname costs a sort of its candidates.

`combine` only borrows the two values, and has to make a new one. So even `(kept, _) => kept` copies the kept value, and doesn't compile if that can't be copied. Merging many lists into one takes quadratic time: about 30 s for 50,000 lists of one Text. Unless your function may fail, use `merge_in_place`, which copies neither value. `map.merge_in_place(a, b, (kept, absorbed) => kept.append(absorbed))` gathers those lists in well under a second.

## Loading a table
A `Row` has a `key`, a `value`, and lists of `aliases` and `nicknames`, which may be left out. Rows are numbered from 0. A row *matches* each entry that, before the load, owned its key or one of its aliases. Nicknames never match.

A row that matches no entry is added, and new entries are the youngest, in table order. A row that matches one joins it. That entry keeps its key and age, and gains the row's names as in a merge. `fold` takes in the row's value as in `merge_in_place`, once for each joining row, in table order.

A `LoadRefusal` has every clash in its `clashes`, and its message has a line for each. Print it with `Console.print("{refusal}")`, since a log, or a `main` that fails with it, escapes the line breaks.
- `:bridges(row, keys)` is a row that matches several entries, with their preferred keys, oldest first. These come first, by row.
- `:contested(name, rows)` is a name that no entry owns, and that's the key or an alias of several rows which don't all join one entry. These follow, in the order that they first appear as a key or an alias.

A `Report` has `outcomes`, with `:added` or `:joined(key)` for each row, and `shifts`. A `Shift` is a `name` that reached at least one entry, and now reaches a different set of them. Its `before` and `after` are their preferred keys, oldest first. Shifts come in the order that their names first appear in the table.

`load`, `preview` and `into_rows` copy no value. As with any call that takes its argument, Stet does copy the rows or the map for you if you use them again afterward. The time that a load takes depends on the size of the table and of the shifts that it lists, and not on the map's.

## What's proved
A name *reaches* the entries that a lookup of it gives, and *picks* an entry if it reaches just that one.

**Names**
- No exclusive name belongs to two entries, and looking one up always gives its owner.
- Any other lookup gives all the entries that have that nickname, once each and oldest first, and no others.
- No name dangles: a lookup gives only entries that are in the map. A removed entry's exclusive names are free again.
- An entry has one preferred key, which isn't also its alias or nickname. Promotion doesn't change where any name leads.
- `remove` succeeds exactly when an entry owns the name, and removes that entry and no other.
- `entries` lists every entry once, and `size` counts them. `value` gives the value of the entry that the name picks, and assigning to it changes nothing else.

**Merges**
- A merge of two different entries succeeds if `combine` does, and stores its result. The names that then reach the combined entry are exactly those that reached either one.
- A merge in place of two different entries always succeeds, and stores what `fold` made of the two values. It treats names just as `merge` does, and gives the same refusals.
- A merge calls `combine` or `fold` once, or not at all if it's refused. If `combine` fails, so does the merge.

**Splits**
- A split succeeds exactly when its name picks an entry and the parts follow the rules in the table of calls.
- Each part gets the key and the value that it asked for, and every other entry keeps its exclusive names. The entry that's returned is just as it was.
- Each name that reached the entry then reaches every part that it was dealt to, and no other part.
- An exclusive name that's dealt to one part stays exclusive.
- A name that's dealt to several parts is a nickname of each, and is ambiguous straight afterward. The exception is a nickname that was already hidden, which still gives the entry that owns that name.

**Tables**
- A load succeeds exactly when its table has no clash, whatever the order of its rows.
- A refused load lists all the clashes and nothing else, and doesn't call `fold`. Each clash has just the right keys, oldest first, or rows, ascending.
- After a load, every entry keeps its key, its age and its exclusive names. It has just its old names and those of its rows, each in its strongest role.
- All of a row's exclusive names lead to one entry. That's the entry that the row matched, or else a new one with the row's key and value, younger than all before it.
- The report says truly which rows were added, and what the others joined. Its shifts, and the value of an entry that a row joins, are only tested.
- `preview` gives the same report or failure as `load`.
- `into_rows` gives each entry's names and value, once and oldest first. Those rows always load into an empty map, which then has the same entries in the same order of age, and each name reaches the same ones.

**Every call**
- A call that fails changes nothing in the map.
- A call alters no entry but those that it's about. It can still change where another entry's nickname leads, by hiding, uncovering or sharing it.
- A refusal gives a true reason, with the right names. `:unknown` means that the name reaches nothing, `:ambiguous` lists the keys of all its candidates, oldest first, `:taken` names the owner, and `:only_nickname` names the one entry that the nickname reaches. A split is refused for a fault that it really has.
- No call panics, except that `insert`, `split` and `load` do once 2^63 entries have been made.

### Where the proofs stop
- **Your types.** Each rule is proved for Int values, with Int names, Text names or both. Other types are only tested. The rules about `value` are proved for Text names alone. Most rules about tables, and that the two merges agree, are proved for Int names alone.
- **Your `combine` or `fold`.** What happens to names, and which calls are refused, is proved for any function. The rest is proved for one sample function, with Text names: how often it's called, what a merge in place stores, and that a merge or a load never panics. If your function panics, so does the call, and a load or a merge in place stops partway.
- **Time and memory.** The proofs assume that memory doesn't run out, and don't say how long a call takes.

### If your code has a `must` line
`must only panic explicitly` accepts every call. `must not panic` accepts `lookup`, `size`, `entries` and `into_rows`, but not `value`, `preview` or a call that changes the map, since their code has a `panic` in it.

### When your release proves these rules again
A release only proves this package's rules if one of your own proofs relies on them. It then proves them for your types of name and value, and for each call that your program makes. Any of these is enough:
- A claim of your own that needs what a call promises, such as that a lookup never gives exactly one candidate.
- A guard that needs such a promise, under either `must` line. Reading `candidates[1]` of an ambiguous lookup is one.
- Calling `lookup` under `must not panic`.

That adds about 25 to 40 seconds on four cores, or two minutes of processor time. Later releases on that machine reuse the proofs.

It's known to work, whichever calls you make, if your names are a variant of up to sixty cases. A program that makes every call is released with each number of cases from 1 to 60. It has also been released with Text, Int, u8, Char, a ranged Int, a tuple, a record, a table, variants of 64 and 200 cases, and variants whose cases hold a Text or an Int.

No type is sure to work, since the prover's search has a limit. If a release says that a claim in deps/local.aliasmap isn't proved, you can do one of these:
- If it says that one of your functions couldn't be proved to preserve the claim, move that function's write through `value` into a small function of its own.
- Give the map names of a type that's known to work, such as `Int(unit)` or a Text.
- Stop relying on the rules, and the release won't prove them. Make your claim a `tested claim`, match `:ambiguous([first, second, ..])` in place of an index, and call `lookup` under `must only panic explicitly` in place of `must not panic`. The calls behave just as before.

## What's only tested
Of a load: which shifts it reports and their order, that its clashes come once each and in the order above, and that `fold` is called once for each joining row, in table order, with its result stored. These are compared with a plain model, on random tables and on every table of two short rows for a sample map. That the three table calls copy no value is tested with values that can't be copied. test/large_tables.sh loads 400,000 rows in large tables and 10,000 one at a time, in under three seconds.

The wording of each refusal's message, that it's one line whatever its names hold, and that the calls stay quick with 50,000 entries or names, if the values are Ints, or lists that are merged in place. test/large_split.sh shares two names between 50,000 parts, in under a second. That `merge_in_place` copies neither value isn't a claim: it's tested with values that the compiler refuses to copy. The tests also compare the package with a plain list of entries, on random runs of every operation, on every two-way split of two sample entries, with old keys and new, and on the three-way splits of another. The scripts in test/ add the package to new projects, and release and run them. One is the example above. Another makes every call, with its own name type, values that can't be copied and both `must` lines. test/every_call.sh makes every call with a variant of sixty cases. slow/every_variant.sh does so for each number of cases up to sixty, and takes about 40 minutes, so the gate leaves it out.
