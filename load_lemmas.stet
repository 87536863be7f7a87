// The lemmas that the proofs about tables use. None of this is compiled.

part of aliasmap

proof fn AliasMap.contested_unless_together(
  self,
  name: K,
  rows: [Row<K, V>],
  joins: [Id?],
  claiming: [Int],
) {
  require @are_joins(rows, joins), are_claimants(name, rows, claiming), not @owners.has(name)
  claim @is_contested(name, rows) == not are_together(claiming, joins)

  prove every i in 0..rows.size, j in 0..rows.size {
    @join_alike(rows[i], rows[j]) == (joins[i] is some(id) and joins[j] == id)
  }

  prove every at in 0..rows.size { claiming.has(at) == rows[at].owns(name) }
}

proof fn AliasMap.no_clash_can_be_placed(self, rows: [Row<K, V>], joins: [Id?]) {
  require @are_joins(rows, joins), @can_load(rows)
  claim @can_place(rows, joins)
  claim every at, row in rows { (joins[at] is none) == @is_new(row) }

  prove every at in 0..rows.size, id: Id { (joins[at] == id) == @matches(rows[at], id) }
  prove every at, row in rows {
    if joins[at] is some(id) { @matches(row, id) }
  }

  prove every at in 0..rows.size, name: K {
    if rows[at].owns(name) and @owners.has(name) { @matches(rows[at], @owners[name]) }
  }
}
