// The terms that the claims are written in. None of this is compiled.

part of aliasmap

// What a name is to the entry with this id, if there's such an entry and it has that name.
spec fn AliasMap.role(self, id: Id, name: K) -> Role? {
  if @by_id.has(id) { @by_id[id].role_of(name) } else { none }
}

// A name reaches the entry that owns it. If none does, it reaches all that have it as a nickname.
spec fn AliasMap.reaches(self, name: K, id: Id) -> Bool {
  @by_id.has(id)
    and (@by_id[id].owns(name) or (@by_id[id].nicknames.has(name) and not @owners.has(name)))
}

// Whether a name reaches this entry and no other.
spec fn AliasMap.picks(self, name: K, id: Id) -> Bool {
  @reaches(name, id) and every other: Id { other == id or not @reaches(name, other) }
}

spec fn AliasMap.picks_one(self, name: K) -> Bool {
  any id: Id { @picks(name, id) }
}

// Whether a name picks an entry that has this value.
internal spec fn AliasMap.picks_value(self, name: K, value: V) -> Bool {
  any id: Id { @picks(name, id) and identical(@by_id[id].value, value) }
}

// Whether this very entry is in the map.
spec fn AliasMap.holds(self, held: Entry<K, V>) -> Bool {
  @owners.get(held.key) is some(id) and @by_id.has(id) and identical(@by_id[id], held)
}

// Compares the entries that own two names. An entry's id is greater than that of any before it.
spec fn AliasMap.is_older(self, name: K, other: K) -> Bool {
  @owners.has(name) and @owners.has(other) and @owners[name] < @owners[other]
}

// Whether this is the preferred key of the entry with this id.
spec fn AliasMap.is_key_of(self, key: K, id: Id) -> Bool {
  @by_id.has(id) and @by_id[id].key == key
}

// Whether these are the preferred keys of just the entries that a name reaches, oldest first.
spec fn AliasMap.are_candidates(self, name: K, keys: [K]) -> Bool {
  (every key in keys {
    @owners.has(key) and @is_key_of(key, @owners[key]) and @reaches(name, @owners[key])
  })
    and (every id, held in @by_id { not @reaches(name, id) or keys.has(held.key) })
    and every i in 0..keys.size, j in 0..i { @is_older(keys[j], keys[i]) }
}

// Whether the refusal says truly why a name picks no entry.
internal spec fn AliasMap.cannot_pick(self, name: K, refusal: Refusal<K>) -> Bool {
  match refusal {
    :unknown(given) => given == name and every id: Id { not @reaches(name, id) }
    :ambiguous(given, keys) => given == name and keys.size >= 2 and @are_candidates(name, keys)
    else => false
  }
}

// Whether the refusal says truly which entry owns a name.
spec fn AliasMap.is_taken(self, name: K, refusal: Refusal<K>) -> Bool {
  refusal is :taken(given, owner)
    and given == name
    and @owners.has(name)
    and @is_key_of(owner, @owners[name])
}

// Whether a change made, removed or altered no entry but this one.
spec fn AliasMap.is_same_but(self, before: AliasMap<K, V>, id: Id) -> Bool {
  every other: Id {
    other == id or identical(@by_id.get(other), before.by_id.get(other))
  }
}

spec fn AliasMap.changes_only_names_of(self, before: AliasMap<K, V>, id: Id) -> Bool {
  @is_same_but(before, id)
    and @next_id == before.next_id
    and @by_id.has(id)
    and before.by_id.has(id)
    and identical(@by_id[id].value, before.by_id[id].value)
}

// Whether a change did nothing but give, take or alter one name of one entry, and not its key.
spec fn AliasMap.changes_only_name(self, before: AliasMap<K, V>, id: Id, name: K) -> Bool {
  @changes_only_names_of(before, id)
    and @by_id[id].key == before.by_id[id].key
    and every other: Name<K> {
      other.raw == name or @role(id, other.raw) == before.role(id, other.raw)
    }
}

// Whether the entry that a name picked now has this value, and nothing else has changed.
internal spec fn AliasMap.changes_only_value(
  self,
  before: AliasMap<K, V>,
  name: K,
  value: V,
) -> Bool {
  before.picks_one(name) and every id: Id {
    if before.picks(name, id) {
      @is_same_but(before, id)
        and @by_id.has(id)
        and identical(@by_id[id].value, value)
        and every other: Name<K> { @role(id, other.raw) == before.role(id, other.raw) }
    }
  }
}

// Whether two tables of entries differ in nothing but their values.
spec fn have_same_names<K: Key + Copy + Owned, V: Owned>(
  a: Map<Id, Entry<K, V>>,
  b: Map<Id, Entry<K, V>>,
) -> Bool {
  a.size == b.size and every i in 0..a.size {
    a.key_at(i) == b.key_at(i)
      and a.value_at(i).key == b.value_at(i).key
      and identical(a.value_at(i).aliases, b.value_at(i).aliases)
      and identical(a.value_at(i).nicknames, b.value_at(i).nicknames)
  }
}

// The parts are new entries, numbered in order.
spec fn AliasMap.is_split_of(self, before: AliasMap<K, V>, whole: Id, parts: [Part<K, V>]) -> Bool {
  first = before.next_id
  before.by_id.has(whole)
    and not @by_id.has(whole)
    and (every at, part in parts { @has_part(first + at, part, before.by_id[whole], parts) })
    and every id: Id {
      id == whole
        or first <= id < first + parts.size
        or identical(@by_id.get(id), before.by_id.get(id))
    }
}

spec fn Part.has(self, name: K) -> Bool { name == @key or @names.has(name) }

// Whether a name is dealt to two or more parts.
spec fn is_dealt_to_several<K: Key + Copy + Owned, V: Owned>(name: K, parts: [Part<K, V>]) -> Bool {
  any i in 0..parts.size, j in 0..i { parts[i].has(name) and parts[j].has(name) }
}

// Whether the name is to be this part's key or one of its aliases.
spec fn Part.owns(self, name: K, whole: Entry<K, V>, is_shared: Bool) -> Bool {
  name == @key or (@names.has(name) and is_exclusive(whole, name) and not is_shared)
}

// What a name is to this part of the whole entry.
spec fn Part.role_of(self, name: K, whole: Entry<K, V>, is_shared: Bool) -> Role? {
  if name == @key { return :key }
  if not @names.has(name) { return none }
  if whole.owns(name) and not is_shared { :alias } else { :nickname }
}

// Whether the entry with this id is just what one of the parts asked for.
spec fn AliasMap.has_part(
  self,
  id: Id,
  part: Part<K, V>,
  whole: Entry<K, V>,
  parts: [Part<K, V>],
) -> Bool {
  @by_id.has(id) and identical(@by_id[id].value, part.value) and every name: Name<K> {
    @role(id, name.raw) == part.role_of(name.raw, whole, is_dealt_to_several(name.raw, parts))
  }
}

// The part's key is one of the entry's exclusive names, or a new name that no entry owns. Its other
// names are all the entry's.
spec fn AliasMap.is_fair_part(self, whole: Entry<K, V>, part: Part<K, V>) -> Bool {
  (whole.owns(part.key) or (whole.role_of(part.key) is none and not @owners.has(part.key)))
    and every name in part.names { name == part.key or whole.role_of(name) is not none }
}

// Each part is fair, they have all of the entry's names, and none has another's key.
spec fn AliasMap.is_fair_deal(self, whole: Entry<K, V>, parts: [Part<K, V>]) -> Bool {
  (every part in parts { @is_fair_part(whole, part) })
    and (every name: Name<K> {
      whole.role_of(name.raw) is none or any part in parts { part.has(name.raw) }
    })
    and shares_no_key(parts)
}

// A `proved require` says this in place of `owns`. If one calls an ordinary function, an
// importer's release assumes that the call returns, and then can't use any claim to prove a guard.
spec fn is_exclusive<K: Key + Copy + Owned, V: Owned>(whole: Entry<K, V>, name: K) -> Bool {
  name == whole.key or whole.aliases.has(name)
}

// A part's key goes to no other part.
spec fn shares_no_key<K: Key + Copy + Owned, V: Owned>(parts: [Part<K, V>]) -> Bool {
  every i in 0..parts.size, j in 0..i {
    not parts[i].has(parts[j].key) and not parts[j].has(parts[i].key)
  }
}

// Whether the refusal names something that's really wrong with the deal.
spec fn AliasMap.is_fault_of_deal(
  self,
  whole: Entry<K, V>,
  parts: [Part<K, V>],
  refusal: Refusal<K>,
) -> Bool {
  match refusal {
    :not_dealt(name) => whole.role_of(name) is not none
      and every part in parts { not part.has(name) }
    :not_its_name(name, key) => key == whole.key
      and whole.role_of(name) is none
      and any part in parts { part.has(name) and name != part.key }
    :taken(name, _) => @is_taken(name, refusal)
      and whole.role_of(name) is none
      and any part in parts { part.key == name }
    :not_exclusive(name) => whole.nicknames.has(name) and any part in parts { part.key == name }
    :dealt_twice(name) => not whole.nicknames.has(name)
      and any i in 0..parts.size, j in 0..parts.size {
        i != j
          and parts[i].key == name
          and (parts[j].key == name or (whole.owns(name) and parts[j].has(name)))
      }
    else => false
  }
}
