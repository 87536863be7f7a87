// Finds the entries that have a nickname.

import ./variant_proofs { ProofName, map_finds_alike }

// Entries are numbered as they're made, and a number is never used again. The indexes hold these
// and not keys, so they don't have to change when an entry's key does.
pub type Id = Int

pub type NicknameIndex<K: Key + Copy + Owned> { sharers: Map<K, Set<Id>> }
  // A nickname is forgotten when its last entry gives it up.
  claim every _, ids in @sharers { not ids.is_empty() }

pub fn NicknameIndex.new() -> NicknameIndex<K> { NicknameIndex { sharers: Map() } }

// It's `opaque` so that the prover uses the claims below before it looks into the sets. Otherwise
// `remove` isn't proved for a variant of one case (see variant_proofs.stet).
pub spec fn NicknameIndex.has(self, name: K, id: Id) -> Bool {
  opaque
  @sharers.get(name) is some(ids) and ids.has(id)
}

// Whether any entry has the nickname.
pub fn NicknameIndex.is_used(self, name: K) -> Bool { @sharers.has(name) }

// Returns the entries that have the nickname, oldest first.
pub fn NicknameIndex.sharers_of(self, name: K) -> List<Id> {
  claim every id: Id { result.has(id) == @has(name, id) }
  claim every i in 0..result.size {
    every j in 0..i { result[j] < result[i] }
  }

  ids = @sharers.get(name) else return []
  ids.keys().sorted()
}

pub fn NicknameIndex.add(edit self, name: K, id: Id) {
  claim every each_name: ProofName<K>, other: Id {
    @has(each_name.raw, other)
      == ((old self).has(each_name.raw, other) or (each_name.raw == name and other == id))
  }

  @sharers.get_or_insert(name, Set()).add(id)
}

pub fn NicknameIndex.remove(edit self, name: K, id: Id) {
  claim every each_name: ProofName<K>, other: Id {
    @has(each_name.raw, other)
      == ((old self).has(each_name.raw, other) and not (each_name.raw == name and other == id))
  }

  // For a variant of one case: see variant_proofs.stet.
  proof map_finds_alike(@sharers, name)
  edit ids = @sharers.get(name) else return
  ids.swap_remove(id)
  if ids.is_empty() { @sharers.swap_remove(name) }
}

pub fn NicknameIndex.remove_all(edit self, names: Set<K>, id: Id) {
  claim every name: ProofName<K>, other: Id {
    @has(name.raw, other)
      == ((old self).has(name.raw, other) and not (other == id and names.has(name.raw)))
  }

  for name in names {
    invariant every each_name: ProofName<K>, other: Id {
      @has(each_name.raw, other)
        == ((old self).has(each_name.raw, other)
          and not (other == id and names.has(each_name.raw) and not _rest.has(each_name.raw)))
    }

    // For a variant of one case, which otherwise takes a long search: see variant_proofs.stet.
    prove every other: ProofName<K> {
      if other.raw == name { not _rest.without(name).has(other.raw) }
    }

    @remove(name, id)
  }
}
