// Splitting an entry by dealing out its names.

part of aliasmap

// One of the entries that a split makes. `key` is an exclusive name of the entry that's split, or a
// new name that no entry owns. `names` are that entry's names: an exclusive one becomes an alias,
// unless another part lists it too, and any other is a nickname.
pub data Part<K: Key + Copy + Owned, V: Owned> { key: K, names: List<K> = [], value: V }

// Replaces the entry that a name reaches by one entry for each part, and returns the old one. Each
// of its names has to be dealt to at least one part, and one that's dealt to several becomes a
// nickname of each. A part's key has to stay exclusive, so it can't be dealt to another part.
pub fn AliasMap.split(edit self, name: K, take parts: List<Part<K, V>>) -> ignorable Entry<K, V>
    fails Refusal<K> {
  claim never panics except [AliasMap.out_of_ids]
  spec first = old @next_id
  claim @next_id == if succeeds { first + (old parts).size } else { first }
  claim if fails { identical(self, old self) } else { (old self).picks_one(name) }
  claim if fails refusal and not (old self).picks_one(name) {
    (old self).cannot_pick(name, refusal)
  }

  claim every id, held in old @by_id {
    if fails refusal and (old self).picks(name, id) {
      (old self).is_fault_of_deal(held, old parts, refusal)
    }
  }

  claim every id: Id {
    if (old self).picks(name, id) {
      succeeds == (old self).is_fair_deal((old @by_id)[id], old parts)
    }
  }

  claim every id: Id {
    if succeeds and (old self).picks(name, id) {
      identical(result, (old @by_id)[id]) and @is_split_of(old self, id, old parts)
    }
  }

  // Every name that reached the entry reaches the parts that it was dealt to, and there is one.
  claim every id: Id, other: ProofName<K> {
    if succeeds and (old self).picks(name, id) and (old self).reaches(other.raw, id) {
      (any part in old parts { part.has(other.raw) })
        and every at, part in old parts { @reaches(other.raw, first + at) == part.has(other.raw) }
    }
  }

  // If it went to several parts, it picks no entry, so looking it up is ambiguous.
  claim every id: Id, other: ProofName<K> {
    if succeeds
        and (old self).picks(name, id)
        and (old self).reaches(other.raw, id)
        and is_dealt_to_several(other.raw, old parts) {
      not @picks_one(other.raw)
    }
  }

  // No shared name picks a part, even if it's a nickname that was hidden.
  claim every at in 0..(old parts).size, other: ProofName<K> {
    if succeeds and is_dealt_to_several(other.raw, old parts) { not @picks(other.raw, first + at) }
  }

  // No other entry loses an exclusive name.
  claim every id, held in old @by_id {
    every other: ProofName<K> {
      if held.owns(other.raw) and not (old self).picks(name, id) { @owners.get(other.raw) == id }
    }
  }

  id = @resolve(name)
  shared = @check_deal(@at(id), parts)

  whole = @take_out(id)
  @add_parts(whole, shared, parts)

  // A nickname that wasn't hidden still isn't, since no part may take it as a key.
  prove every other: ProofName<K> {
    if (old self).reaches(other.raw, id) and not whole.owns(other.raw) {
      not @owners.has(other.raw)
    }
  }

  // No part owns a shared name. So if it reaches one, it also reaches the two that share it.
  prove every at in 0..(old parts).size, other: ProofName<K> {
    if is_dealt_to_several(other.raw, old parts) { not @by_id[first + at].owns(other.raw) }
  }

  prove every other: ProofName<K> {
    if is_dealt_to_several(other.raw, old parts) and not @owners.has(other.raw) {
      not @picks_one(other.raw)
    }
  }

  whole
}

// What the parts so far were dealt: their keys, the names that they list, and those of the entry's
// exclusive names that several of them list.
data Dealt<K: Key + Copy + Owned> { keys: Set<K>, listed: Set<K>, shared: Set<K> }

fn Dealt.has(self, name: K) -> Bool { @keys.has(name) or @listed.has(name) }

fn Dealt.add<K: Key + Copy + Owned, V: Owned>(edit self, whole: Entry<K, V>, part: Part<K, V>) {
  claim every name: ProofName<K> {
    @keys.has(name.raw) == ((old @keys).has(name.raw) or name.raw == part.key)
  }

  claim every name: ProofName<K> {
    @listed.has(name.raw) == ((old @listed).has(name.raw) or part.names.has(name.raw))
  }

  claim every name: ProofName<K> {
    @shared.has(name.raw)
      == ((old @shared).has(name.raw)
        or (part.names.has(name.raw) and (old @listed).has(name.raw) and whole.owns(name.raw)))
  }

  // This comes first, so that a name isn't shared just because one part lists it twice.
  for at, name in part.names {
    invariant every other: ProofName<K> {
      @shared.has(other.raw)
        == ((old @shared).has(other.raw)
          or (part.names[..at].has(other.raw) and @listed.has(other.raw) and whole.owns(other.raw)))
    }

    // For a variant of one case: see variant_proofs.stet.
    proof set_finds_alike(@listed, name)
    if @listed.has(name) and whole.owns(name) { @shared.add(name) }
  }

  @keys.add(part.key)
  @listed.extend(part.names)

  // For a variant of one case: see variant_proofs.stet.
  proof {
    set_finds_alike(old @listed, part.key)
    set_finds_alike(@listed, part.key)
    prove @listed.has(part.key) == ((old @listed).has(part.key) or part.names.has(part.key))
  }
}

// Returns the entry's exclusive names that are dealt to several parts.
fn AliasMap.check_deal(self, whole: Entry<K, V>, parts: [Part<K, V>]) -> Set<K> fails Refusal<K> {
  claim succeeds == @is_fair_deal(whole, parts)
  claim if fails refusal { @is_fault_of_deal(whole, parts, refusal) }
  claim if succeeds {
    every name: ProofName<K> {
      result.has(name.raw) == (whole.owns(name.raw) and is_dealt_to_several(name.raw, parts))
    }
  }

  var dealt = Dealt<K> { keys: Set(), listed: Set(), shared: Set() }
  for at, part in parts {
    invariant every name: ProofName<K> {
      dealt.keys.has(name.raw) == any i in 0..at { parts[i].key == name.raw }
    }

    invariant every name: ProofName<K> {
      dealt.listed.has(name.raw) == any i in 0..at { parts[i].names.has(name.raw) }
    }

    invariant every name: ProofName<K> {
      dealt.shared.has(name.raw)
        == (whole.owns(name.raw) and is_dealt_to_several(name.raw, parts[..at]))
    }

    invariant every i in 0..at { @is_fair_part(whole, parts[i]) }
    invariant shares_no_key(parts[..at])

    @check_part(whole, part, dealt)
    dealt.add(whole, part)
  }

  // An importer's release needs this step for some types of name.
  prove every name: ProofName<K> {
    dealt.has(name.raw) == any part in parts { part.has(name.raw) }
  }

  check_all_dealt(whole, dealt)
  take dealt.shared
}

fn check_all_dealt<K: Key + Copy + Owned, V: Owned>(whole: Entry<K, V>, dealt: Dealt<K>)
    fails Refusal<K> {
  claim if succeeds {
    every name: ProofName<K> { whole.role_of(name.raw) is none or dealt.has(name.raw) }
  }

  claim if fails refusal {
    refusal is :not_dealt(name) and whole.role_of(name) is not none and not dealt.has(name)
  }

  // For a variant of one case: see variant_proofs.stet.
  proof {
    set_finds_alike(dealt.keys, whole.key)
    set_finds_alike(dealt.listed, whole.key)
  }

  if not dealt.has(whole.key) { fail :not_dealt(whole.key) }
  for alias in whole.aliases {
    if not dealt.has(alias) { fail :not_dealt(alias) }
  }

  for nickname in whole.nicknames {
    if not dealt.has(nickname) { fail :not_dealt(nickname) }
  }
}

// `dealt` has the names that went to earlier parts.
fn AliasMap.check_part(self, whole: Entry<K, V>, part: Part<K, V>, dealt: Dealt<K>)
    fails Refusal<K> {
  claim succeeds
    == (@is_fair_part(whole, part)
      and not dealt.has(part.key)
      and every name in part.names { not (whole.owns(name) and dealt.keys.has(name)) })

  claim if fails refusal {
    match refusal {
      :not_exclusive(name) => name == part.key and whole.nicknames.has(name)
      :taken(_, _) => whole.role_of(part.key) is none and @is_taken(part.key, refusal)
      :not_its_name(name, key) =>
        part.has(name) and name != part.key and whole.role_of(name) is none and key == whole.key
      :dealt_twice(name) => not whole.nicknames.has(name)
        and if name == part.key {
          dealt.has(name)
        } else {
          part.has(name) and whole.owns(name) and dealt.keys.has(name)
        }
      else => false
    }
  }

  if whole.nicknames.has(part.key) { fail :not_exclusive(part.key) }
  if not whole.owns(part.key) and @owners.get(part.key) is some(owner) {
    fail :taken(part.key, @at(owner).key)
  }

  // For a variant of one case: see variant_proofs.stet.
  proof set_finds_alike(dealt.keys, part.key)
  if dealt.has(part.key) { fail :dealt_twice(part.key) }
  for name in part.names {
    if name != part.key { check_name(whole, name, dealt) }
  }
}

fn check_name<K: Key + Copy + Owned, V: Owned>(whole: Entry<K, V>, name: K, dealt: Dealt<K>)
    fails Refusal<K> {
  if whole.role_of(name) is none { fail :not_its_name(name, whole.key) }
  if whole.owns(name) and dealt.keys.has(name) { fail :dealt_twice(name) }
}

fn AliasMap.add_parts(edit self, whole: Entry<K, V>, shared: Set<K>, take parts: List<Part<K, V>>) {
  proved require every part in parts {
    not whole.nicknames.has(part.key) and not @owners.has(part.key)
  }

  proved require shares_no_key(parts)
  proved require every name: ProofName<K> {
    shared.has(name.raw) == (is_exclusive(whole, name.raw) and is_dealt_to_several(name.raw, parts))
  }

  proved require every name: ProofName<K> {
    not (is_exclusive(whole, name.raw) and @owners.has(name.raw))
  }

  spec first = old @next_id
  claim every name: ProofName<K> {
    if @owners.has(name.raw) {
      (old @owners).has(name.raw)
        or any part in old parts { part.owns(name.raw, whole, shared.has(name.raw)) }
    }
  }

  claim @next_id == first + (old parts).size
  claim every at, part in old parts { @has_part(first + at, part, whole, old parts) }
  claim every id: Id {
    first <= id < first + (old parts).size or identical(@by_id.get(id), (old @by_id).get(id))
  }

  for at, part in take parts {
    invariant @next_id == first + at
    invariant every i in 0..at { @has_part(first + i, (old parts)[i], whole, old parts) }
    invariant every name: ProofName<K> {
      if @owners.has(name.raw) and not (old @owners).has(name.raw) {
        any i in 0..at { (old parts)[i].owns(name.raw, whole, shared.has(name.raw)) }
      }
    }

    @add_part(whole, shared, part)
  }
}

fn AliasMap.add_part(edit self, whole: Entry<K, V>, shared: Set<K>, take part: Part<K, V>) {
  proved require every name: ProofName<K> {
    not (part.owns(name.raw, whole, shared.has(name.raw)) and @owners.has(name.raw))
  }

  claim @by_id.has(old @next_id) and identical(@by_id[old @next_id].value, (old part).value)
  claim every name: ProofName<K> {
    @role(old @next_id, name.raw) == (old part).role_of(name.raw, whole, shared.has(name.raw))
  }

  claim @is_same_but(old self, old @next_id) and @next_id == old @next_id + 1
  claim every name: ProofName<K> {
    if @owners.has(name.raw) {
      (old @owners).has(name.raw) or (old part).owns(name.raw, whole, shared.has(name.raw))
    }
  }

  spec before = part
  Part { key, names, value } = take part
  id = @add_entry(key, value)
  for at, name in names {
    invariant @is_same_but(old self, id) and @next_id == id + 1
    invariant @by_id.has(id) and identical(@by_id[id].value, before.value)
    invariant every other: ProofName<K> {
      @role(id, other.raw)
        == if other.raw == key or names[..at].has(other.raw) {
          before.role_of(other.raw, whole, shared.has(other.raw))
        } else {
          none
        }
    }

    invariant every other: ProofName<K> {
      if @owners.has(other.raw) and not (old @owners).has(other.raw) {
        @owners[other.raw] == id and before.owns(other.raw, whole, shared.has(other.raw))
      }
    }

    // Without this step, an importer's release needs a long search.
    prove every other: ProofName<K> {
      names[..at + 1].has(other.raw) == (other.raw == name or names[..at].has(other.raw))
    }

    if whole.owns(name) and not shared.has(name) {
      @give_alias(id, name)
    } else {
      @give_nickname(id, name)
    }
  }
}
