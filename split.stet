// Splitting an entry by dealing out its names.

part of aliasmap

// One of the entries that a split makes. `key` is an exclusive name of the entry that's split, or a
// new name that no entry owns. `names` are that entry's names: an exclusive one becomes an alias,
// unless another part lists it too, and any other is a nickname.
pub data Part<K: Key + Copy + Owned, V: Owned> { key: K, names: List<K> = [], value: V }

// Replaces the entry that a name reaches by one entry for each part, and returns the old one. Each
// of its names has to be dealt to at least one part, and one that's dealt to several becomes a
// nickname of each. A part's key has to stay exclusive, so it can't be dealt to another part.
pub fn AliasMap.split(edit self, name: K, take parts: List<Part<K, V>>) -> ignorable Entry<K, V>
    fails Refusal<K> {
  claim never panics except [AliasMap.out_of_ids]
  spec first = old @next_id
  claim @next_id == if succeeds { first + (old parts).size } else { first }
  claim if fails { identical(self, old self) } else { (old self).picks_one(name) }
  claim if fails refusal and not (old self).picks_one(name) {
    (old self).cannot_pick(name, refusal)
  }

  claim every id, held in old @by_id {
    if fails refusal and (old self).picks(name, id) {
      (old self).is_fault_of_deal(held, old parts, refusal)
    }
  }

  claim every id: Id {
    if (old self).picks(name, id) {
      succeeds == (old self).is_fair_deal((old @by_id)[id], old parts)
    }
  }

  claim every id: Id {
    if succeeds and (old self).picks(name, id) {
      identical(result, (old @by_id)[id]) and @is_split_of(old self, id, old parts)
    }
  }

  // Every name that reached the entry reaches the parts that it was dealt to, and there is one.
  claim every id: Id, other: K {
    if succeeds and (old self).picks(name, id) and (old self).reaches(other, id) {
      (any part in old parts { part.has(other) })
        and every at, part in old parts { @reaches(other, first + at) == part.has(other) }
    }
  }

  // If it went to several parts, it picks no entry, so looking it up is ambiguous.
  claim every id: Id, other: K {
    if succeeds
        and (old self).picks(name, id)
        and (old self).reaches(other, id)
        and is_dealt_to_several(other, old parts) {
      not @picks_one(other)
    }
  }

  // No shared name picks a part, even if it's a nickname that was hidden.
  claim every at in 0..(old parts).size, other: K {
    if succeeds and is_dealt_to_several(other, old parts) { not @picks(other, first + at) }
  }

  // No other entry loses an exclusive name.
  claim every id, held in old @by_id {
    every other: K {
      if held.owns(other) and not (old self).picks(name, id) { @owners.get(other) == id }
    }
  }

  id = @resolve(name)
  shared = @check_deal(@by_id[id], parts)

  whole = @take_out(id)
  @add_parts(whole, shared, parts)
  prove every other: K {
    if (old self).reaches(other, id) and not whole.owns(other) { not @owners.has(other) }
  }

  // No part owns a shared name. So if it reaches one, it also reaches the two that share it.
  prove every at in 0..(old parts).size, other: K {
    if is_dealt_to_several(other, old parts) { not @by_id[first + at].owns(other) }
  }

  prove every other: K {
    if is_dealt_to_several(other, old parts) and not @owners.has(other) { not @picks_one(other) }
  }

  whole
}

// What the parts so far were dealt: their keys, the names that they list, and those of the entry's
// exclusive names that several of them list.
data Dealt<K: Key + Copy + Owned> { keys: Set<K>, listed: Set<K>, shared: Set<K> }

fn Dealt.has(self, name: K) -> Bool { @keys.has(name) or @listed.has(name) }

fn Dealt.add<K: Key + Copy + Owned, V: Owned>(edit self, whole: Entry<K, V>, part: Part<K, V>) {
  claim every name: K {
    @keys.has(name) == ((old @keys).has(name) or name == part.key)
  }

  claim every name: K {
    @listed.has(name) == ((old @listed).has(name) or part.names.has(name))
  }

  claim every name: K {
    @shared.has(name)
      == ((old @shared).has(name)
        or (part.names.has(name) and (old @listed).has(name) and whole.owns(name)))
  }

  // This comes first, so that a name isn't shared just because one part lists it twice.
  for at, name in part.names {
    invariant every other: K {
      @shared.has(other)
        == ((old @shared).has(other)
          or (part.names[..at].has(other) and @listed.has(other) and whole.owns(other)))
    }

    if @listed.has(name) and whole.owns(name) { @shared.add(name) }
  }

  @keys.add(part.key)
  @listed.extend(part.names)
}

// Returns the entry's exclusive names that are dealt to several parts.
fn AliasMap.check_deal(self, whole: Entry<K, V>, parts: [Part<K, V>]) -> Set<K> fails Refusal<K> {
  claim succeeds == @is_fair_deal(whole, parts)
  claim if fails refusal { @is_fault_of_deal(whole, parts, refusal) }
  claim if succeeds {
    every name: K {
      result.has(name) == (whole.owns(name) and is_dealt_to_several(name, parts))
    }
  }

  var dealt = Dealt<K> { keys: Set(), listed: Set(), shared: Set() }
  for at, part in parts {
    invariant every name: K {
      dealt.keys.has(name) == any i in 0..at { parts[i].key == name }
    }

    invariant every name: K {
      dealt.listed.has(name) == any i in 0..at { parts[i].names.has(name) }
    }

    invariant every name: K {
      dealt.shared.has(name) == (whole.owns(name) and is_dealt_to_several(name, parts[..at]))
    }

    invariant every i in 0..at { @is_fair_part(whole, parts[i]) }
    invariant shares_no_key(parts[..at])

    @check_part(whole, part, dealt)
    dealt.add(whole, part)
  }

  // An importer's release needs this step for some types of name.
  prove every name: K {
    dealt.has(name) == any part in parts { part.has(name) }
  }

  check_all_dealt(whole, dealt)
  take dealt.shared
}

fn check_all_dealt<K: Key + Copy + Owned, V: Owned>(whole: Entry<K, V>, dealt: Dealt<K>)
    fails Refusal<K> {
  claim if succeeds {
    every name: K { whole.role_of(name) is none or dealt.has(name) }
  }

  claim if fails refusal {
    refusal is :not_dealt(name) and whole.role_of(name) is not none and not dealt.has(name)
  }

  if not dealt.has(whole.key) { fail :not_dealt(whole.key) }
  for alias in whole.aliases {
    if not dealt.has(alias) { fail :not_dealt(alias) }
  }

  for nickname in whole.nicknames {
    if not dealt.has(nickname) { fail :not_dealt(nickname) }
  }
}

// `dealt` has the names that went to earlier parts.
fn AliasMap.check_part(self, whole: Entry<K, V>, part: Part<K, V>, dealt: Dealt<K>)
    fails Refusal<K> {
  claim succeeds
    == (@is_fair_part(whole, part)
      and not dealt.has(part.key)
      and every name in part.names { not (whole.owns(name) and dealt.keys.has(name)) })

  claim if fails refusal {
    match refusal {
      :not_exclusive(name) => name == part.key and whole.nicknames.has(name)
      :taken(_, _) => whole.role_of(part.key) is none and @is_taken(part.key, refusal)
      :not_its_name(name, key) =>
        part.has(name) and name != part.key and whole.role_of(name) is none and key == whole.key
      :dealt_twice(name) => not whole.nicknames.has(name)
        and if name == part.key {
          dealt.has(name)
        } else {
          part.has(name) and whole.owns(name) and dealt.keys.has(name)
        }
      else => false
    }
  }

  if whole.nicknames.has(part.key) { fail :not_exclusive(part.key) }
  if not whole.owns(part.key) and @owners.get(part.key) is some(owner) {
    fail :taken(part.key, @by_id[owner].key)
  }

  if dealt.has(part.key) { fail :dealt_twice(part.key) }
  for name in part.names {
    if name != part.key { check_name(whole, name, dealt) }
  }
}

fn check_name<K: Key + Copy + Owned, V: Owned>(whole: Entry<K, V>, name: K, dealt: Dealt<K>)
    fails Refusal<K> {
  if whole.role_of(name) is none { fail :not_its_name(name, whole.key) }
  if whole.owns(name) and dealt.keys.has(name) { fail :dealt_twice(name) }
}

fn AliasMap.add_parts(edit self, whole: Entry<K, V>, shared: Set<K>, take parts: List<Part<K, V>>) {
  proved require every part in parts {
    not whole.nicknames.has(part.key) and not @owners.has(part.key)
  }

  proved require shares_no_key(parts)
  proved require every name: K {
    shared.has(name) == (is_exclusive(whole, name) and is_dealt_to_several(name, parts))
  }

  proved require every name: K { not (is_exclusive(whole, name) and @owners.has(name)) }
  spec first = old @next_id
  claim every name: K {
    if @owners.has(name) {
      (old @owners).has(name) or any part in old parts { part.owns(name, whole, shared.has(name)) }
    }
  }

  claim @next_id == first + (old parts).size
  claim every at, part in old parts { @has_part(first + at, part, whole, old parts) }
  claim every id: Id {
    first <= id < first + (old parts).size or identical(@by_id.get(id), (old @by_id).get(id))
  }

  for at, part in take parts {
    invariant @next_id == first + at
    invariant every i in 0..at { @has_part(first + i, (old parts)[i], whole, old parts) }
    invariant every name: K {
      if @owners.has(name) and not (old @owners).has(name) {
        any i in 0..at { (old parts)[i].owns(name, whole, shared.has(name)) }
      }
    }

    @add_part(whole, shared, part)
  }
}

fn AliasMap.add_part(edit self, whole: Entry<K, V>, shared: Set<K>, take part: Part<K, V>) {
  proved require every name: K {
    not (part.owns(name, whole, shared.has(name)) and @owners.has(name))
  }

  claim @by_id.has(old @next_id) and identical(@by_id[old @next_id].value, (old part).value)
  claim every name: K {
    @role(old @next_id, name) == (old part).role_of(name, whole, shared.has(name))
  }

  claim @is_same_but(old self, old @next_id) and @next_id == old @next_id + 1
  claim every name: K {
    if @owners.has(name) {
      (old @owners).has(name) or (old part).owns(name, whole, shared.has(name))
    }
  }

  spec before = part
  Part { key, names, value } = take part
  id = @add_entry(key, value)
  for at, name in names {
    invariant @is_same_but(old self, id) and @next_id == id + 1
    invariant @by_id.has(id) and identical(@by_id[id].value, before.value)
    invariant every other: K {
      @role(id, other)
        == if other == key or names[..at].has(other) {
          before.role_of(other, whole, shared.has(other))
        } else {
          none
        }
    }

    invariant every other: K {
      if @owners.has(other) {
        (old @owners).has(other) or before.owns(other, whole, shared.has(other))
      }
    }

    // Without this step, an importer's release needs a long search.
    prove every other: K {
      names[..at + 1].has(other) == (other == name or names[..at].has(other))
    }

    if whole.owns(name) and not shared.has(name) {
      @give_alias(id, name)
    } else {
      @give_nickname(id, name)
    }
  }
}
