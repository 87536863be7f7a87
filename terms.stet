// The terms that the claims are written in. None of this is compiled.

part of aliasmap

// What a name is to the entry with this id, if there's such an entry and it has that name.
spec fn AliasMap.role(self, id: Id, name: read K) -> Role? {
  if @by_id.has(id) { @by_id[id].role_of(name) } else { none }
}

// A name reaches the entry that owns it. If none does, it reaches all that have it as a nickname.
spec fn AliasMap.reaches(self, name: read K, id: Id) -> Bool {
  @by_id.has(id)
    and (@by_id[id].owns(name) or (@by_id[id].nicknames.has(name) and not @owners.has(name)))
}

// Whether a name reaches this entry and no other.
spec fn AliasMap.picks(self, name: read K, id: Id) -> Bool {
  @reaches(name, id) and every other: Id { other == id or not @reaches(name, other) }
}

// Whether this very entry is in the map.
spec fn AliasMap.holds(self, held: Entry<K, V>) -> Bool {
  @owners.get(held.key) is some(id) and @by_id.has(id) and identical(@by_id[id], held)
}

// Whether a change made, removed or altered no entry but this one.
spec fn AliasMap.is_same_but(self, before: AliasMap<K, V>, id: Id) -> Bool {
  every other: Id {
    other == id or identical(@by_id.get(other), before.by_id.get(other))
  }
}

spec fn AliasMap.changes_only_names_of(self, before: AliasMap<K, V>, id: Id) -> Bool {
  @is_same_but(before, id)
    and @next_id == before.next_id
    and @by_id.has(id)
    and before.by_id.has(id)
    and identical(@by_id[id].value, before.by_id[id].value)
}

spec fn Part.has(self, name: read K) -> Bool { name == @key or @names.has(name) }

// What a name of the whole entry is to this part of it.
spec fn Part.role_of(self, name: read K, whole: Entry<K, V>) -> Role? {
  if name == @key { return :key }
  if not @names.has(name) { return none }
  if whole.owns(name) { :alias } else { :nickname }
}

// Whether the entry with this id is just what the part asked for.
spec fn AliasMap.has_part(self, id: Id, part: Part<K, V>, whole: Entry<K, V>) -> Bool {
  @by_id.has(id)
    and identical(@by_id[id].value, part.value)
    and every name: K { @role(id, name) == part.role_of(name, whole) }
}

// The parts have all of the entry's names and no others, and no two have the same exclusive name.
spec fn is_fair_deal<K: Key + Copy + Owned, V: Owned>(
  whole: Entry<K, V>,
  parts: [Part<K, V>],
) -> Bool {
  (every part in parts { whole.owns(part.key) })
    and (every name: K {
      (whole.role_of(name) is not none) == any part in parts { part.has(name) }
    })
    and shares_no_exclusive_name(whole, parts)
}

spec fn shares_no_exclusive_name<K: Key + Copy + Owned, V: Owned>(
  whole: Entry<K, V>,
  parts: [Part<K, V>],
) -> Bool {
  every i in 0..parts.size, j in 0..i, name: K {
    not (whole.owns(name) and parts[i].has(name) and parts[j].has(name))
  }
}
