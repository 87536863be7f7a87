// The terms that the claims about names are written in. Merges, splits and loads add their own, in
// merge_terms.stet, split_terms.stet and load_terms.stet. None of this is compiled.

part of aliasmap

// What a name is to the entry with this id, if there's such an entry and it has that name.
spec fn AliasMap.role(self, id: Id, name: K) -> Role? {
  if @by_id.has(id) { @by_id[id].role_of(name) } else { none }
}

// A name reaches the entry that owns it. If none does, it reaches all that have it as a nickname.
spec fn AliasMap.reaches(self, name: K, id: Id) -> Bool {
  @by_id.has(id)
    and (@by_id[id].owns(name) or (@by_id[id].nicknames.has(name) and not @owners.has(name)))
}

// Whether a name reaches this entry and no other.
spec fn AliasMap.picks(self, name: K, id: Id) -> Bool {
  @reaches(name, id) and every other: Id { other == id or not @reaches(name, other) }
}

spec fn AliasMap.picks_one(self, name: K) -> Bool {
  any id: Id { @picks(name, id) }
}

// Whether a name picks an entry that has this value.
internal spec fn AliasMap.picks_value(self, name: K, value: V) -> Bool {
  any id: Id { @picks(name, id) and identical(@by_id[id].value, value) }
}

// Whether this very entry is in the map.
spec fn AliasMap.holds(self, held: Entry<K, V>) -> Bool {
  @owners.get(held.key) is some(id) and @by_id.has(id) and identical(@by_id[id], held)
}

// Compares the entries that own two names. An entry's id is greater than that of any before it.
spec fn AliasMap.is_older(self, name: K, other: K) -> Bool {
  @owners.has(name) and @owners.has(other) and @owners[name] < @owners[other]
}

spec fn is_ascending(numbers: [Int]) -> Bool {
  every i in 0..numbers.size, j in 0..i { numbers[j] < numbers[i] }
}

// Whether this is the preferred key of the entry with this id.
spec fn AliasMap.is_key_of(self, key: K, id: Id) -> Bool {
  @by_id.has(id) and @by_id[id].key == key
}

// Whether these are the preferred keys of just the entries that pass a test, oldest first.
spec fn AliasMap.are_keys_where(self, keys: [K], passes: fn(Id) -> Bool) -> Bool {
  (every key in keys {
    @owners.has(key) and @is_key_of(key, @owners[key]) and passes(@owners[key])
  })
    and (every id, held in @by_id { not passes(id) or keys.has(held.key) })
    and every i in 0..keys.size, j in 0..i { @is_older(keys[j], keys[i]) }
}

// Whether the refusal says truly why a name picks no entry.
internal spec fn AliasMap.cannot_pick(self, name: K, refusal: Refusal<K>) -> Bool {
  match refusal {
    :unknown(given) => given == name and every id: Id { not @reaches(name, id) }
    :ambiguous(given, keys) =>
      given == name and keys.size >= 2 and @are_keys_where(keys, id => @reaches(name, id))
    else => false
  }
}

// Whether the refusal says truly which entry owns a name.
spec fn AliasMap.is_taken(self, name: K, refusal: Refusal<K>) -> Bool {
  refusal is :taken(given, owner)
    and given == name
    and @owners.has(name)
    and @is_key_of(owner, @owners[name])
}

// Whether a change made, removed or altered no entry but this one.
spec fn AliasMap.is_same_but(self, before: AliasMap<K, V>, id: Id) -> Bool {
  every other: Id {
    other == id or identical(@by_id.get(other), before.by_id.get(other))
  }
}

spec fn AliasMap.changes_only_names_of(self, before: AliasMap<K, V>, id: Id) -> Bool {
  @is_same_but(before, id)
    and @next_id == before.next_id
    and @by_id.has(id)
    and before.by_id.has(id)
    and identical(@by_id[id].value, before.by_id[id].value)
}

// Whether a change did nothing but give, take or alter one name of one entry, and not its key.
spec fn AliasMap.changes_only_name(self, before: AliasMap<K, V>, id: Id, name: K) -> Bool {
  @changes_only_names_of(before, id)
    and @by_id[id].key == before.by_id[id].key
    and every other: ProofName<K> {
      other.raw == name or @role(id, other.raw) == before.role(id, other.raw)
    }
}

// Whether a change did nothing but give one entry the aliases and nicknames that pass these tests.
// Each name ends up in the strongest role that it had or was given.
spec fn AliasMap.has_gained(
  self,
  before: AliasMap<K, V>,
  id: Id,
  is_alias: fn(K) -> Bool,
  is_nickname: fn(K) -> Bool,
) -> Bool {
  @changes_only_names_of(before, id)
    and (every name: ProofName<K> {
      @owners.get(name.raw)
        == if is_alias(name.raw) { some(id) } else { before.owners.get(name.raw) }
    })
    and every name: ProofName<K> {
      @role(id, name.raw)
        == if is_alias(name.raw) and before.role(id, name.raw) != :key {
          :alias
        } else if is_nickname(name.raw) and before.role(id, name.raw) is none {
          :nickname
        } else {
          before.role(id, name.raw)
        }
    }
}

// Whether the entry that a name picked now has this value, and nothing else has changed.
internal spec fn AliasMap.changes_only_value(
  self,
  before: AliasMap<K, V>,
  name: K,
  value: V,
) -> Bool {
  before.picks_one(name) and every id: Id {
    if before.picks(name, id) {
      @is_same_but(before, id)
        and @by_id.has(id)
        and identical(@by_id[id].value, value)
        and every other: ProofName<K> { @role(id, other.raw) == before.role(id, other.raw) }
    }
  }
}

// Whether two tables of entries differ in nothing but their values.
spec fn have_same_names<K: Key + Copy + Owned, V: Owned>(
  a: Map<Id, Entry<K, V>>,
  b: Map<Id, Entry<K, V>>,
) -> Bool {
  a.size == b.size and every i in 0..a.size {
    a.key_at(i) == b.key_at(i)
      and a.value_at(i).key == b.value_at(i).key
      and identical(a.value_at(i).aliases, b.value_at(i).aliases)
      and identical(a.value_at(i).nicknames, b.value_at(i).nicknames)
  }
}
