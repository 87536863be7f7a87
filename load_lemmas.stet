// The lemmas that the proofs about tables use. None of this is compiled.

part of aliasmap

proof fn AliasMap.contested_unless_together(
  self,
  name: K,
  rows: [Row<K, V>],
  joins: [Id?],
  claiming: [Int],
) {
  require @are_joins(rows, joins), are_claimants(name, rows, claiming), not @owners.has(name)
  claim @is_contested(name, rows) == not are_together(claiming, joins)

  // Two rows join one entry just if `joins` says so.
  prove every i in 0..rows.size, j in 0..rows.size {
    @join_alike(rows[i], rows[j]) == (joins[i] is not none and joins[i] == joins[j])
  }
}

proof fn AliasMap.no_clash_can_be_placed(self, rows: [Row<K, V>], joins: [Id?]) {
  require @are_joins(rows, joins), @can_load(rows)
  claim @can_place(rows, joins)
  claim every at, row in rows { (joins[at] is none) == @is_new(row) }

  // A row matches the owner of each of its exclusive names, so that's the entry that it joins.
  prove every at in 0..rows.size, name: ProofName<K> {
    if rows[at].owns(name.raw) and @owners.has(name.raw) { @matches(rows[at], @owners[name.raw]) }
  }
}

// A map's rows have no clash in an empty map, and are all added to it.
internal proof fn AliasMap.rows_can_be_loaded(self, rows: [Row<K, V>], empty: AliasMap<K, V>) {
  require @has_rows(rows), empty.is_blank()
  claim empty.can_load(rows) and every row in rows { empty.is_new(row) }
}

// A map that's built from another's rows has those rows too.
internal proof fn AliasMap.rows_are_kept(
  self,
  rows: [Row<K, V>],
  empty: AliasMap<K, V>,
  built: AliasMap<K, V>,
) {
  require @has_rows(rows), empty.is_blank(), built.has_names_of(empty, rows)
  require every row in rows { built.has_added(empty, row) }
  require every i in 0..rows.size, j in 0..i { built.is_older(rows[j].key, rows[i].key) }
  claim built.has_rows(rows)

  // The map began empty, so each row went to an entry of its own.
  prove every name: ProofName<K> { not empty.owners.has(name.raw) }
  prove every i in 0..rows.size, j in 0..rows.size {
    if built.owners[rows[i].key] == built.owners[rows[j].key] { i == j }
  }

  // That entry has just the row's names.
  prove every row in rows, name: ProofName<K> {
    (built.owners.get(name.raw) == built.owners[row.key]) == row.owns(name.raw)
  }

  prove every row in rows, name: ProofName<K> {
    built.has_name(built.owners[row.key], name.raw) == row.has(name.raw)
  }

  // No name has two roles in a map's row, so each keeps its role.
  prove every row in rows, name: ProofName<K> {
    not row.aliases.has(row.key) and not (row.owns(name.raw) and row.nicknames.has(name.raw))
  }

  prove every row in rows, name: ProofName<K> {
    built.by_id[built.owners[row.key]].owns(name.raw) == row.owns(name.raw)
  }

  // So each row describes its entry, and each entry is found by a row's key.
  prove every row in rows { row.describes(built.by_id[built.owners[row.key]]) }
  prove every id, held in built.by_id { built.owners.get(held.key) == id }
}

internal proof fn AliasMap.same_rows_mirror(self, rows: [Row<K, V>], other: AliasMap<K, V>) {
  require @has_rows(rows), other.has_rows(rows)
  claim @is_mirrored_in(other)

  // The same names are owned in both, so the same nicknames are hidden, and a row's two entries are
  // reached alike.
  @rows_list_owners(rows)
  other.rows_list_owners(rows)
  prove every name: ProofName<K> { @owners.has(name.raw) == other.owners.has(name.raw) }
  prove every row in rows { @is_twin(@owners[row.key], other, other.owners[row.key]) }
}

proof fn AliasMap.rows_list_owners(self, rows: [Row<K, V>]) {
  require @has_rows(rows)
  claim every name: ProofName<K> {
    @owners.has(name.raw) == any row in rows { row.owns(name.raw) }
  }

  claim every row in rows, name: ProofName<K> {
    if row.owns(name.raw) { @owners.get(name.raw) == @owners.get(row.key) }
  }
}
