// The small changes that the operations are made of. Each leaves the entries and indexes in step.

part of aliasmap

const id_limit = Int.max_value()

fn AliasMap.add_entry(edit self, key: K, take value: V) -> Id {
  proved require not @owners.has(key)
  claim result == old @next_id and @next_id == result + 1 and @is_same_but(old self, result)
  claim @by_id.has(result) and identical(@by_id[result].value, old value)
  claim every name: ProofName<K> {
    @owners.get(name.raw)
      == if name.raw == key { some(result) } else { (old @owners).get(name.raw) }
  }

  claim every name: ProofName<K> {
    @role(result, name.raw) == if name.raw == key { :key } else { none }
  }

  id = @next_id
  @next_id = id.checked_add(1) else @out_of_ids()
  @by_id[id] = Entry.new(key, value)
  @owners[key] = id
  id
}

// `insert`, `split` and `load` may panic here, so this has to say when.
fn AliasMap.out_of_ids(self) -> never {
  proved require @next_id == id_limit

  panic("2^63 entries were made")
}

fn AliasMap.give_alias(edit self, id: Id, alias: K) {
  proved require @by_id.has(id) and (not @owners.has(alias) or @owners[alias] == id)
  claim every name: ProofName<K> {
    @owners.get(name.raw) == if name.raw == alias { some(id) } else { (old @owners).get(name.raw) }
  }

  claim @changes_only_names_of(old self, id)
  claim every name: ProofName<K> {
    @role(id, name.raw)
      == if name.raw == alias and name.raw != @by_id[id].key {
        :alias
      } else {
        (old self).role(id, name.raw)
      }
  }

  @at(id).add_alias(alias)
  @owners[alias] = id
  @nicknames.remove(alias, id)
}

fn AliasMap.give_nickname(edit self, id: Id, nickname: K) {
  proved require @by_id.has(id)
  claim @changes_only_names_of(old self, id)
  claim every name: ProofName<K> {
    @role(id, name.raw)
      == if name.raw == nickname and (old self).role(id, name.raw) is none {
        :nickname
      } else {
        (old self).role(id, name.raw)
      }
  }

  if @at(id).add_nickname(nickname) { @nicknames.add(nickname, id) }
}

// This and `give_name_sets` do one job. A row's names are in lists and an entry's are in sets, and
// turning either into the other would slow down a load or a merge.
fn AliasMap.give_name_lists(edit self, id: Id, aliases: [K], nicknames: [K]) {
  proved require @by_id.has(id)
  proved require every alias in aliases { not @owners.has(alias) or @owners[alias] == id }
  claim @has_gained(old self, id, name => aliases.has(name), name => nicknames.has(name))

  for at, alias in aliases {
    invariant @has_gained(old self, id, name => aliases[..at].has(name), _ => false)

    @give_alias(id, alias)
  }

  for at, nickname in nicknames {
    invariant @has_gained(
      old self,
      id,
      name => aliases.has(name),
      name => nicknames[..at].has(name),
    )

    @give_nickname(id, nickname)
  }
}

fn AliasMap.give_name_sets(edit self, id: Id, aliases: Set<K>, nicknames: Set<K>) {
  proved require @by_id.has(id)
  proved require every alias in aliases { not @owners.has(alias) or @owners[alias] == id }
  claim @has_gained(old self, id, name => aliases.has(name), name => nicknames.has(name))

  for alias in aliases {
    invariant @has_gained(
      old self,
      id,
      name => aliases.has(name) and not _rest.has(name),
      _ => false,
    )

    @give_alias(id, alias)
  }

  for nickname in nicknames {
    invariant @has_gained(
      old self,
      id,
      name => aliases.has(name),
      name => nicknames.has(name) and not _rest.has(name),
    )

    @give_nickname(id, nickname)
  }
}

fn AliasMap.take_out(edit self, id: Id) -> Entry<K, V> {
  proved require @by_id.has(id)
  claim identical(result, (old @by_id)[id])
  claim not @by_id.has(id) and @is_same_but(old self, id) and @next_id == old @next_id
  claim every name: ProofName<K> {
    @owners.has(name.raw) == ((old @owners).has(name.raw) and not result.owns(name.raw))
  }

  removed = @by_id.swap_remove(id) else never
  @owners.swap_remove(removed.key)
  remove_keys(edit @owners, removed.aliases)
  @nicknames.remove_all(removed.nicknames, id)
  removed
}

fn remove_keys<K: Key + Copy + Owned>(edit owners: Map<K, Id>, names: Set<K>) {
  claim every name: ProofName<K> {
    owners.get(name.raw) == if names.has(name.raw) { none } else { (old owners).get(name.raw) }
  }

  for name in names {
    invariant every other: ProofName<K> {
      owners.get(other.raw)
        == if names.has(other.raw) and not _rest.has(other.raw) {
          none
        } else {
          (old owners).get(other.raw)
        }
    }

    // For a variant of one case: see variant_proofs.stet.
    proof set_finds_alike(names, name)
    owners.swap_remove(name)
  }
}
