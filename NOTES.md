# Notes

## Open questions about the spec
- **Should a merge be able to change the kept value in place?** It can't. `combine` borrows both values, so its failure changes nothing, but merging many large values is quadratic, and a value that can't be copied, such as an open file, can't be carried into the result. The alternative is a second merge whose function edits the kept value, takes the absorbed one and can't fail.
- **Should a refused `insert` or `split` hand its values back?** It drops them, so one that can't be copied is lost. The alternative is to return them in the refusal.
- **May a name be one entry's alias and another's nickname?** "Always beats a nickname" suggests so, and that's what is built. The nickname is hidden while the exclusive name exists, and works again once that's gone.
- **May a nickname pick the entry to change?** It may when a lookup of it gives one entry. So removing by the same name twice can remove two entries: the name's owner, and then an entry whose nickname it hid. The alternative is for `remove` to accept only exclusive names.
- **Does a split invent names or change their roles?** No. It deals out just the names that the entry has, so each part's preferred key has to be one of the entry's exclusive names. So an entry with no alias can't be split in two until it's given one. The alternative is to let a part's key be a nickname or a free name.

## Rules that must always hold
1. An exclusive name (a preferred key or an alias) belongs to at most one entry.
2. An exclusive name always beats a nickname, and a nickname that several entries share gives all of them, never a guess.
3. Every entry has exactly one preferred key.
4. After a merge, every name that reached either entry reaches the combined one.
5. A split loses no name: each one goes to the parts that it was dealt to.
6. Removal leaves no name dangling.
7. A refused change changes nothing, and no change touches an entry that it wasn't about.

## Other rules
- Names are compared exactly. A caller who wants "Meter" to find "meter" folds the case first.
- A name has one role in an entry. If it would get two, by an addition or a merge, the stronger stays: key, then alias, then nickname.
- Adding a name that the entry already has is not an error, and nor is listing a name twice in one part of a split. Inserting a key that's in use is.
- If a call could be refused for several reasons, a name that doesn't pick an entry comes first, and `kept` before `absorbed`. A deal with several faults is refused for any one of them.
- Making a nickname an alias or a key hides it for the other entries that share it.
- Merging an entry with itself is refused. A refused merge doesn't call `combine`, and any other calls it once.
- For the order of candidates, a merged entry is as old as the one that was kept, and a split's parts are new, in the order given.
- An entry's aliases and nicknames are in no particular order.
