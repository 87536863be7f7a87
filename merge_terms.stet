// The terms that the claims about merges are written in. None of this is compiled.

part of aliasmap

// Whether the names pick two different entries.
spec fn AliasMap.can_merge(self, kept: K, absorbed: K) -> Bool {
  any a: Id, b: Id { a != b and @picks(kept, a) and @picks(absorbed, b) }
}

// Whether the refusal gives the first true reason that these names can't be merged.
spec fn AliasMap.cannot_merge(self, kept: K, absorbed: K, refusal: Refusal<K>) -> Bool {
  if not @picks_one(kept) { return @cannot_pick(kept, refusal) }
  if not @picks_one(absorbed) { return @cannot_pick(absorbed, refusal) }
  refusal is :same_entry(key) and any id: Id {
    @picks(kept, id) and @picks(absorbed, id) and @is_key_of(key, id)
  }
}

// What a name is to a merged entry, given what it was to each of the two.
spec fn merged_role(kept: Role?, absorbed: Role?) -> Role? {
  match (kept, absorbed) {
    (some(:key), _) => :key
    (some(:alias), _) | (_, some(:key | :alias)) => :alias
    (none, none) => none
    else => :nickname
  }
}

spec fn AliasMap.is_merge_of(self, before: AliasMap<K, V>, kept: Id, absorbed: Id) -> Bool {
  @by_id.has(kept)
    and not @by_id.has(absorbed)
    and (every name: ProofName<K> {
      @role(kept, name.raw)
        == merged_role(before.role(kept, name.raw), before.role(absorbed, name.raw))
    })
    and every id: Id {
      id == kept or id == absorbed or identical(@by_id.get(id), before.by_id.get(id))
    }
}

// Whether each name is the same to each entry in both maps, and leads to the same entries.
internal spec fn AliasMap.has_same_names_as(self, other: AliasMap<K, V>) -> Bool {
  every name: ProofName<K>, id: Id {
    @role(id, name.raw) == other.role(id, name.raw)
      and @reaches(name.raw, id) == other.reaches(name.raw, id)
  }
}

// Whether this map has the names that a merge by these two names should leave.
internal spec fn AliasMap.has_merged(self, before: AliasMap<K, V>, kept: K, absorbed: K) -> Bool {
  before.picks_one(kept) and before.picks_one(absorbed) and every a: Id, b: Id {
    if before.picks(kept, a) and before.picks(absorbed, b) {
      // Every name that reached either entry reaches the combined one, and no other name does.
      @is_merge_of(before, a, b) and every name: ProofName<K> {
        @reaches(name.raw, a) == (before.reaches(name.raw, a) or before.reaches(name.raw, b))
      }
    }
  }
}
