# Notes

## Open questions about the spec
None.

## Rules that must always hold
1. An exclusive name (a preferred key or an alias) belongs to at most one entry.
2. An exclusive name always beats a nickname, and a nickname that several entries share gives all of them, never a guess.
3. Every entry has exactly one preferred key.
4. After a merge, every name that reached either entry reaches the combined one. A merge in place leaves every name leading just where `merge` would.
5. A split loses no name: each one that reached the entry reaches every part that it was dealt to, and no other part. If that's several parts, the name is ambiguous straight afterward. A split never takes another entry's exclusive name.
6. Removal leaves no name dangling, and removing by a name only ever removes the entry that owns that name.
7. A refused change changes nothing, and no change touches an entry that it wasn't about.
8. A load is all or nothing, and the order of its rows never decides which.
9. After a load, every exclusive name that the map had still leads to the same entry, and all of a row's exclusive names lead to one entry.
10. A map's rows, loaded into an empty map, answer every lookup as that map did.
11. A program whose names are a variant of up to sixty cases can be released, whichever calls it makes, even if its own proofs rely on what `lookup` promises.
12. Whatever text a name holds, a refusal's message is one line, and a refused load's has one line for each clash.

## Other rules
- Names are compared exactly. A caller who wants "Meter" to find "meter" folds the case first.
- A name has one role in an entry. If it would get two, by an addition, a merge or a load, the stronger stays: key, then alias, then nickname.
- A list doesn't escape a name whose type chooses its own text. So a message escapes any line feed or carriage return that's left, as `\n` or `\x0d`, and adds no quotes (rule 12). Unicode's other separators, such as U+2028, are shown as they are, as in a list.
- Adding a name that the entry already has is not an error, and nor is listing a name twice in one part of a split. Inserting a key that's in use is.
- If a call could be refused for several reasons, a name that doesn't pick an entry comes first, and `kept` before `absorbed`. A deal with several faults is refused for any one of them.
- A name may be one entry's exclusive name and another's nickname. The nickname is hidden, with no warning, and works again once the exclusive name is gone. That includes a part's new key.
- `remove` refuses a nickname that reaches just one entry as `:only_nickname`. Every other call accepts one.
- Merging an entry with itself is refused. A refused merge doesn't call `combine` or `fold`, and any other calls it once.
- `merge_in_place` copies neither value, and its `fold` can't fail. Its names, ages and refusals are those of `merge`.
- An exclusive name that's dealt to several parts becomes an ordinary nickname of each. One that's dealt to just one part stays exclusive. The entry that a split returns has its names in their old roles.
- A part's key can't be shared, since a key is exclusive (rules 1 and 3). So one of the entry's exclusive names that's a part's key, and is dealt to another part too, is `:dealt_twice`.
- A nickname that another entry's exclusive name hides stays hidden, however many parts it's dealt to. A lookup gives its owner (rule 2), and none of the parts.
- A part's key may be a name that the entry doesn't have. It's `:taken` if another entry owns it, and `:dealt_twice` if it's the key of two parts. Listing it among the names of a different part is `:not_its_name`.
- One of the entry's own nicknames can't be a part's key. That's `:not_exclusive`, even if another entry owns the name.
- For the order of candidates, a merged entry is as old as the one that was kept, and a split's parts are new, in the order given.
- An entry's aliases and nicknames are in no particular order.
- A row is matched against the map as it was before the load, so a name that one row brings never makes another row match. Two rows that are added can't share an exclusive name, even if the rows are the same.
- A refused load lists every clash once: bridges by row, and then contested names in the order that they first appear as a key or an alias. A row that bridges joins no entry, so two that bridge the same entries still contest a new name that they share.
- Shifts come in the order that their names first appear in the table, in any role. For both orders, a row is read as its key, then its aliases, then its nicknames.
- A load calls `fold` once for each row that joins, in table order, and never if it's refused.
