// Merging two entries into one.

part of aliasmap

// Folds the entry that `absorbed` reaches into the one that `kept` reaches, which keeps its key and
// gains all the other's names. Its value becomes `combine(kept's value, absorbed's value)`. If
// `combine` fails, nothing changes.
pub fn AliasMap.merge<K: Key + Copy + Owned, V: Owned, E>(
  edit self,
  kept: K,
  absorbed: K,
  combine: fn(V, V) -> V fails E,
) fails Refusal<K> | E {
  claim if fails { identical(self, old self) } else { @has_merged(old self, kept, absorbed) }
  claim if not (old self).can_merge(kept, absorbed) {
    fails Refusal(refusal) and (old self).cannot_merge(kept, absorbed, refusal)
  }

  // Otherwise it succeeds if `combine` does, and stores its result.
  claim every a: Id, b: Id {
    if a != b
        and (old self).picks(kept, a)
        and (old self).picks(absorbed, b)
        and combine((old @by_id)[a].value, (old @by_id)[b].value) returns combined {
      succeeds and identical(@by_id[a].value, combined)
    }
  }

  (id, other) = @resolve_two(kept, absorbed)
  @at(id).value = combine(@at(id).value, @at(other).value)
  _ = @absorb(id, other)
}

// Merges like `merge`, but copies neither value. `fold` edits the kept entry's value, and takes the
// absorbed entry's. It can't fail, since there would be no way to undo what it had done.
pub fn AliasMap.merge_in_place(edit self, kept: K, absorbed: K, fold: fn(edit V, take V))
    fails Refusal<K> {
  claim if fails { identical(self, old self) } else { @has_merged(old self, kept, absorbed) }
  claim if fails refusal { (old self).cannot_merge(kept, absorbed, refusal) }
  claim succeeds == (old self).can_merge(kept, absorbed)

  (id, other) = @resolve_two(kept, absorbed)
  value = @absorb(id, other)
  fold(edit @at(id).value, value)
}

// Returns the two different entries that a merge is about.
fn AliasMap.resolve_two(self, kept: K, absorbed: K) -> (Id, Id) fails Refusal<K> {
  id = @resolve(kept)
  other = @resolve(absorbed)
  if id == other { fail :same_entry(@at(id).key) }
  (id, other)
}

// Takes an entry out, gives all its names to the kept one, and returns its value.
fn AliasMap.absorb(edit self, kept: Id, absorbed: Id) -> V {
  proved require kept != absorbed and @by_id.has(kept) and @by_id.has(absorbed)
  claim @is_merge_of(old self, kept, absorbed) and @next_id == old @next_id
  claim identical(result, (old @by_id)[absorbed].value)
  claim identical(@by_id[kept].value, (old @by_id)[kept].value)
  claim every name: ProofName<K> { @owners.has(name.raw) == (old @owners).has(name.raw) }

  removed = @take_out(absorbed)
  @give_alias(kept, removed.key)
  @give_name_sets(kept, removed.aliases, removed.nicknames)
  take removed.value
}
