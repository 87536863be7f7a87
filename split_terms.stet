// The terms that the claims about splits are written in. None of this is compiled.

part of aliasmap

// The parts are new entries, numbered in order.
spec fn AliasMap.is_split_of(self, before: AliasMap<K, V>, whole: Id, parts: [Part<K, V>]) -> Bool {
  first = before.next_id
  before.by_id.has(whole)
    and not @by_id.has(whole)
    and (every at, part in parts { @has_part(first + at, part, before.by_id[whole], parts) })
    and every id: Id {
      id == whole
        or first <= id < first + parts.size
        or identical(@by_id.get(id), before.by_id.get(id))
    }
}

spec fn Part.has(self, name: K) -> Bool { name == @key or @names.has(name) }

// Whether a name is dealt to two or more parts.
spec fn is_dealt_to_several<K: Key + Copy + Owned, V: Owned>(name: K, parts: [Part<K, V>]) -> Bool {
  any i in 0..parts.size, j in 0..i { parts[i].has(name) and parts[j].has(name) }
}

// Whether the name is to be this part's key or one of its aliases.
spec fn Part.owns(self, name: K, whole: Entry<K, V>, is_shared: Bool) -> Bool {
  name == @key or (@names.has(name) and is_exclusive(whole, name) and not is_shared)
}

// What a name is to this part of the whole entry.
spec fn Part.role_of(self, name: K, whole: Entry<K, V>, is_shared: Bool) -> Role? {
  if name == @key { return :key }
  if not @names.has(name) { return none }
  if whole.owns(name) and not is_shared { :alias } else { :nickname }
}

// Whether the entry with this id is just what one of the parts asked for.
spec fn AliasMap.has_part(
  self,
  id: Id,
  part: Part<K, V>,
  whole: Entry<K, V>,
  parts: [Part<K, V>],
) -> Bool {
  @by_id.has(id) and identical(@by_id[id].value, part.value) and every name: ProofName<K> {
    @role(id, name.raw) == part.role_of(name.raw, whole, is_dealt_to_several(name.raw, parts))
  }
}

// The part's key is one of the entry's exclusive names, or a new name that no entry owns. Its other
// names are all the entry's.
spec fn AliasMap.is_fair_part(self, whole: Entry<K, V>, part: Part<K, V>) -> Bool {
  (whole.owns(part.key) or (whole.role_of(part.key) is none and not @owners.has(part.key)))
    and every name in part.names { name == part.key or whole.role_of(name) is not none }
}

// Each part is fair, they have all of the entry's names, and none has another's key.
spec fn AliasMap.is_fair_deal(self, whole: Entry<K, V>, parts: [Part<K, V>]) -> Bool {
  (every part in parts { @is_fair_part(whole, part) })
    and (every name: ProofName<K> {
      whole.role_of(name.raw) is none or any part in parts { part.has(name.raw) }
    })
    and shares_no_key(parts)
}

// A `proved require` says this in place of `owns`. If one calls an ordinary function, an
// importer's release assumes that the call returns, and then can't use any claim to prove a guard.
spec fn is_exclusive<K: Key + Copy + Owned, V: Owned>(whole: Entry<K, V>, name: K) -> Bool {
  name == whole.key or whole.aliases.has(name)
}

// A part's key goes to no other part.
spec fn shares_no_key<K: Key + Copy + Owned, V: Owned>(parts: [Part<K, V>]) -> Bool {
  every i in 0..parts.size, j in 0..i {
    not parts[i].has(parts[j].key) and not parts[j].has(parts[i].key)
  }
}

// Whether the refusal names something that's really wrong with the deal.
spec fn AliasMap.is_fault_of_deal(
  self,
  whole: Entry<K, V>,
  parts: [Part<K, V>],
  refusal: Refusal<K>,
) -> Bool {
  match refusal {
    :not_dealt(name) => whole.role_of(name) is not none
      and every part in parts { not part.has(name) }
    :not_its_name(name, key) => key == whole.key
      and whole.role_of(name) is none
      and any part in parts { part.has(name) and name != part.key }
    :taken(name, _) => @is_taken(name, refusal)
      and whole.role_of(name) is none
      and any part in parts { part.key == name }
    :not_exclusive(name) => whole.nicknames.has(name) and any part in parts { part.key == name }
    :dealt_twice(name) => not whole.nicknames.has(name)
      and any i in 0..parts.size, j in 0..parts.size {
        i != j
          and parts[i].key == name
          and (parts[j].key == name or (whole.owns(name) and parts[j].has(name)))
      }
    else => false
  }
}
