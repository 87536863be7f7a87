// A map in which each value has one preferred key, any number of aliases, and nicknames that it may
// share with others.
//
// This file has the map's rules, and the calls that store, find and remove names. Merges are in
// merge.stet, splits in split.stet and loads in load.stet, with rows.stet, plan.stet and
// shifts.stet. They all build on ids.stet and steps.stet. The files whose names end in "terms" or
// "lemmas" are only for claims and proofs.

pub module

part ids
part load
part load_lemmas
part load_terms
part merge
part merge_lemmas
part merge_terms
part plan
part refusal
part rows
part shifts
part split
part split_terms
part steps
part terms

import ./entry
import ./nicknames { Id, NicknameIndex }
import ./variant_proofs { ProofName, set_finds_alike }

pub type Entry<K: Key + Copy + Owned, V: Owned> = entry.Entry<K, V>
pub type Role = entry.Role

// A call that takes a `name` accepts any name that reaches just one entry. Otherwise it's refused
// as `:unknown` or `:ambiguous`. Only `remove` asks for more: the name has to be exclusive.
pub type AliasMap<K: Key + Copy + Owned, V: Owned> {
  by_id: Map<Id, Entry<K, V>>,
  owners: Map<K, Id>,
  nicknames: NicknameIndex<K>,
  next_id: Id,
}
  claim are_in_step(@by_id, @owners, @nicknames, @next_id)
  // Only making an entry uses up an id.
  claim every pub method except [insert, load, split, value] { @next_id == old @next_id }

// The rules that every map keeps. They're one claim, so that `lend` can vouch for them all at once.
spec fn are_in_step<K: Key + Copy + Owned, V: Owned>(
  by_id: Map<Id, Entry<K, V>>,
  owners: Map<K, Id>,
  nicknames: NicknameIndex<K>,
  next_id: Id,
) -> Bool {
  (every id, _ in by_id { id < next_id })
    // `owners` has each entry's exclusive names, and nothing else.
    and (every name, id in owners { by_id.has(id) and by_id[id].owns(name) })
    and (every id, held in by_id {
      every name: ProofName<K> {
        if held.owns(name.raw) { owners.get(name.raw) == id }
      }
    })
    // `nicknames` has each entry's nicknames, hidden or not, and nothing else.
    and (every id: Id {
      every name: ProofName<K> {
        nicknames.has(name.raw, id) == (by_id.has(id) and by_id[id].nicknames.has(name.raw))
      }
    })
    // No exclusive name belongs to two entries.
    and every a: Id, b: Id, name: ProofName<K> {
      if by_id.has(a) and by_id.has(b) and by_id[a].owns(name.raw) and by_id[b].owns(name.raw) {
        a == b
      }
    }
}

pub type Lookup<K: Key + Copy + Owned, V: Owned> =
  | found(read Entry<K, V>, Role)
  // The name is a nickname of each of these entries. There are at least two, oldest first.
  | ambiguous(List<read Entry<K, V>>)
  | missing

pub fn AliasMap.new() -> AliasMap<K, V> {
  claim never panics
  claim result.size() == 0 and result.next_id == 0

  AliasMap { by_id: Map(), owners: Map(), nicknames: NicknameIndex.new(), next_id: 0 }
}

// Returns the number of entries.
pub fn AliasMap.size(self) -> Size {
  claim never panics

  @by_id.size
}

// Returns the entry that a name reaches, and what the name is to it.
pub fn AliasMap.lookup(self, name: K) -> Lookup<K, V> {
  from self

  // No name dangles.
  claim never panics

  // The answer has just the entries that the name reaches.
  claim match result {
    :missing => every id: Id { not @reaches(name, id) }
    :found(found, role) =>
      @holds(found) and @picks(name, @owners[found.key]) and found.role_of(name) == role
    :ambiguous(candidates) => candidates.size >= 2
      and (every candidate in candidates {
        @holds(candidate) and @reaches(name, @owners[candidate.key])
      })
      and every id, held in @by_id {
        if @reaches(name, id) { candidates.any(candidate => candidate.key == held.key) }
      }
  }

  // The candidates come oldest first, and none comes twice.
  claim if result is :ambiguous(candidates) {
    every i in 0..candidates.size, j in 0..i { @is_older(candidates[j].key, candidates[i].key) }
  }

  // An exclusive name is never ambiguous, and never leads to another entry.
  claim every _, held in @by_id {
    if held.owns(name) { result is :found(found, _) and identical(found, held) }
  }

  // This indexes `by_id` itself, since `must not panic` has to accept it, and `at` has a panic.
  if @owners.get(name) is some(id) {
    owner = @by_id[id]
    return :found(owner, if name == owner.key { :key } else { :alias })
  }

  ids = @nicknames.sharers_of(name)
  match ids {
    [] => :missing
    [id] => :found(@by_id[id], :nickname)
    else => :ambiguous(ids.map(id => @by_id[id]))
  }
}

// Returns the value itself and not a copy, so it can be changed in place.
pub fn AliasMap.value(self, name: K) -> edit V fails Refusal<K> { @at(@lend(name)).value }

// Returns every entry, in no particular order. They're borrowed and not copied.
pub fn AliasMap.entries(self) -> List<read Entry<K, V>> {
  claim never panics
  claim result.size == @size()

  // It lists each entry once, and nothing else.
  claim every _, held in @by_id {
    any listed in result { identical(listed, held) }
  }

  claim every listed in result { @holds(listed) }
  claim every i in 0..result.size, j in 0..i { result[j].key != result[i].key }

  List.filled_by(@by_id.size, at => @by_id.value_at(at))
}

// Stores a value as a new entry. It's refused if the key is another entry's exclusive name.
pub fn AliasMap.insert(edit self, key: K, take value: V) fails Refusal<K> {
  claim never panics except [AliasMap.out_of_ids]
  spec id = old @next_id
  claim @next_id == if succeeds { id + 1 } else { id }
  claim fails == (old @owners).has(key)
  claim if fails refusal { (old self).is_taken(key, refusal) }
  claim if fails { identical(self, old self) } else { @is_same_but(old self, id) }
  claim if succeeds { @picks(key, id) and identical(@by_id[id].value, old value) }
  claim if succeeds {
    every name: ProofName<K> {
      @role(id, name.raw) == if name.raw == key { :key } else { none }
    }
  }

  if @owners.get(key) is some(owner) { fail :taken(key, @at(owner).key) }
  _ = @add_entry(key, value)
}

// Gives the entry that `name` reaches another exclusive name. It's refused if another entry owns
// it.
pub fn AliasMap.add_alias(edit self, name: K, alias: K) fails Refusal<K> {
  claim never panics
  claim if fails { identical(self, old self) } else { (old self).picks_one(name) }
  claim if fails refusal {
    if (old self).picks_one(name) {
      (old self).is_taken(alias, refusal)
    } else {
      (old self).cannot_pick(name, refusal)
    }
  }

  claim every id: Id {
    if (old self).picks(name, id) {
      fails == ((old @owners).has(alias) and not (old @by_id)[id].owns(alias))
        and (fails or (@changes_only_name(old self, id, alias) and @by_id[id].owns(alias)))
    }
  }

  id = @resolve(name)
  if @owners.get(alias) is some(owner) and owner != id { fail :taken(alias, @at(owner).key) }
  @give_alias(id, alias)
}

// Gives the entry that `name` reaches a nickname, which other entries may have too. While another
// entry owns that name, the nickname is hidden. A name that the entry already has keeps its role.
pub fn AliasMap.add_nickname(edit self, name: K, nickname: K) fails Refusal<K> {
  claim never panics
  claim if fails { identical(self, old self) } else { (old self).picks_one(name) }
  claim if fails refusal { (old self).cannot_pick(name, refusal) }
  claim every id: Id {
    if (old self).picks(name, id) {
      succeeds
        and @changes_only_name(old self, id, nickname)
        and @role(id, nickname) == some((old self).role(id, nickname) else :nickname)
    }
  }

  @give_nickname(@resolve(name), nickname)
}

// Makes a name the preferred key of the entry that it reaches. The old key becomes an alias.
pub fn AliasMap.promote(edit self, name: K) fails Refusal<K> {
  claim never panics
  claim if fails { identical(self, old self) } else { (old self).picks_one(name) }
  claim if fails refusal { (old self).cannot_pick(name, refusal) }
  claim every id: Id {
    if (old self).picks(name, id) {
      succeeds and @changes_only_names_of(old self, id) and every other: ProofName<K> {
        @role(id, other.raw)
          == if other.raw == name {
            :key
          } else if other.raw == (old @by_id)[id].key {
            :alias
          } else {
            (old self).role(id, other.raw)
          }
      }
    }
  }

  // Every name still leads where it did.
  claim every other: ProofName<K>, id: Id {
    @reaches(other.raw, id) == (old self).reaches(other.raw, id)
  }

  id = @resolve(name)
  @at(id).promote(name)
  @owners[name] = id
  @nicknames.remove(name, id)
}

// Takes an alias or a nickname away from the entry that `name` reaches.
pub fn AliasMap.remove_name(edit self, name: K, unwanted: K) fails Refusal<K> {
  claim never panics
  claim if fails { identical(self, old self) } else { (old self).picks_one(name) }
  claim if fails refusal and not (old self).picks_one(name) {
    (old self).cannot_pick(name, refusal)
  }

  claim every id, held in old @by_id {
    if fails refusal and (old self).picks(name, id) {
      refusal
        == if unwanted == held.key {
          :preferred_key(unwanted)
        } else {
          :not_its_name(unwanted, held.key)
        }
    }
  }

  claim every id: Id {
    if (old self).picks(name, id) {
      succeeds == ((old self).role(id, unwanted) is some(:alias | :nickname))
        and (fails or (@changes_only_name(old self, id, unwanted) and @role(id, unwanted) is none))
    }
  }

  id = @resolve(name)
  role = @at(id).role_of(unwanted) else fail :not_its_name(unwanted, @at(id).key)
  match role {
    :key => fail :preferred_key(unwanted)
    :alias => @owners.swap_remove(unwanted)
    :nickname => @nicknames.remove(unwanted, id)
  }

  @at(id).remove_name(unwanted)
}

// Removes the entry that owns a name, with all of its names, and returns it. A nickname is refused,
// or repeating a removal could remove an entry whose nickname the first one had hidden.
pub fn AliasMap.remove(edit self, name: K) -> ignorable Entry<K, V> fails Refusal<K> {
  claim never panics
  claim if fails { identical(self, old self) } else { (old self).picks_one(name) }
  claim if fails refusal and not (old self).picks_one(name) {
    (old self).cannot_pick(name, refusal)
  }

  claim every id, held in old @by_id {
    if (old self).picks(name, id) and not held.owns(name) {
      fails refusal and refusal == :only_nickname(name, held.key)
    }
  }

  claim every id, held in old @by_id {
    if held.owns(name) {
      succeeds and identical(result, held) and not @by_id.has(id) and @is_same_but(old self, id)
    }
  }

  // No entry is lost, or even altered, by a name that it doesn't own.
  claim every id, held in old @by_id {
    held.owns(name) or (@by_id.has(id) and identical(@by_id[id], held))
  }

  // Its exclusive names are free to use again.
  claim if succeeds {
    every freed: ProofName<K> { not (result.owns(freed.raw) and @owners.has(freed.raw)) }
  }

  id = @resolve(name)
  if not @at(id).owns(name) { fail :only_nickname(name, @at(id).key) }
  @take_out(id)
}

// Resolves a name for `value`, which can't have claims. An importer that writes to the value has to
// prove the map's rules again, in the middle of its own function. Given the last claim here, it
// only has to see that no name has changed.
fn AliasMap.lend(self, name: K) -> Id fails Refusal<K> {
  claim if succeeds { @picks(name, result) } else { not @picks_one(name) }
  claim if fails refusal { @cannot_pick(name, refusal) }
  claim every changed: Map<Id, Entry<K, V>> {
    if have_same_names(@by_id, changed) { are_in_step(changed, @owners, @nicknames, @next_id) }
  }

  @resolve(name)
}
