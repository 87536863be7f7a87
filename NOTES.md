# Notes

## Open questions about the spec
None.

## Rules that must always hold
1. An exclusive name (a preferred key or an alias) belongs to at most one entry.
2. An exclusive name always beats a nickname, and a nickname that several entries share gives all of them, never a guess.
3. Every entry has exactly one preferred key.
4. After a merge, every name that reached either entry reaches the combined one. A merge in place leaves every name leading just where `merge` would.
5. A split loses no name: each one that reached the entry reaches every part that it was dealt to, and no other part. If that's several parts, the name is ambiguous straight afterward. A split never takes another entry's exclusive name.
6. Removal leaves no name dangling, and removing by a name only ever removes the entry that owns that name.
7. A refused change changes nothing, and no change touches an entry that it wasn't about.
8. A load is all or nothing, and the order of its rows never decides which.
9. After a load, every exclusive name that the map had still leads to the same entry, and all of a row's exclusive names lead to one entry.
10. A map's rows, loaded into an empty map, answer every lookup as that map did.
11. A program whose names are a variant of up to sixty cases can be released, whichever calls it makes, even if its own proofs rely on what `lookup` promises.
12. Whatever text a name holds, a refusal's message is one line, and a refused load's has one line for each clash.

## Other rules
- Names are compared exactly. A caller who wants "Meter" to find "meter" folds the case first.
- A name has one role in an entry. If it would get two, by an addition, a merge or a load, the stronger stays: key, then alias, then nickname. So adding a name that the entry already has is not an error, and nor is listing a name twice in one part of a split or in one row.
- An entry's aliases and nicknames are in no particular order.
- For the order of candidates, a merged entry is as old as the one that was kept, and a split's parts are new, in the order given.
- If a call could be refused for several reasons, a name that doesn't pick an entry comes first, and `kept` before `absorbed`. A deal with several faults is refused for any one of them.
- Merging an entry with itself is refused as `:same_entry`.
- A part's key has to be exclusive to that part (rules 1 and 3). One of the entry's own nicknames is `:not_exclusive`, even if another entry owns the name. The key of two parts is `:dealt_twice`. So is a key that another part lists among its names, unless it's new to the entry, when it's `:not_its_name`. A new key may be another entry's nickname, which it then hides, with no warning.
- A row that bridges joins no entry, so two that bridge the same entries still contest a new name that they share.
- For the order of contested names and of shifts, a row is read as its key, then its aliases, then its nicknames. A shift takes its place from its name's first appearance in any role.
- A list doesn't escape a name whose type chooses its own text. So a message escapes any line feed or carriage return that's left, as `\n` or `\x0d`, and adds no quotes (rule 12). Unicode's other separators, such as U+2028, are shown as they are, as in a list.
