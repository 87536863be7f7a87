// Going from a name to its entry's id, and from ids to their entries and keys.

part of aliasmap

// Returns the one entry that a name reaches, by the same rule as `lookup`.
fn AliasMap.resolve(self, name: K) -> Id fails Refusal<K> {
  claim if succeeds {
    @picks(name, result)
  } else {
    every id: Id { not @picks(name, id) }
  }

  claim if fails refusal { @cannot_pick(name, refusal) }

  if @owners.get(name) is some(id) { return id }
  ids = @nicknames.sharers_of(name)
  match ids {
    [] => fail :unknown(name)
    [id] => id
    else => {
      // It reaches two different entries, so it picks neither.
      prove ids[0] != ids[1] and @reaches(name, ids[0]) and @reaches(name, ids[1])
      fail :ambiguous(name, @keys_of(ids))
    }
  }
}

// Returns the entries' preferred keys, in the order given.
fn AliasMap.keys_of(self, ids: [Id]) -> List<K> {
  proved require every id in ids { @by_id.has(id) }
  claim result.size == ids.size
  claim every at, id in ids { @is_key_of(result[at], id) and @owners.get(result[at]) == id }

  ids.map(id => @at(id).key)
}

// Sorts the ids, and drops any repeats.
fn oldest_first(take ids: List<Id>) -> List<Id> {
  claim is_ascending(result) and every id: Id { result.has(id) == (old ids).has(id) }

  ids.sort()
  ids.dedup()
  ids
}

// Returns the entry with this id. Running code always fetches an entry by this, except in `lookup`,
// and claims write `@by_id[id]`. That index leaves a guard in code, which can't be proved for every
// caller of `value`, a merge or a load, and proved.stet's `must` line allows none.
fn AliasMap.at(self, id: Id) -> edit Entry<K, V> {
  @by_id.get(id) else panic("an id comes from an index")
}
