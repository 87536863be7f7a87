// The terms that the claims about tables are written in. None of this is compiled.

part of aliasmap

// Whether the name is the row's key or one of its aliases.
spec fn Row.owns(self, name: K) -> Bool { name == @key or @aliases.has(name) }

spec fn Row.has(self, name: K) -> Bool { @owns(name) or @nicknames.has(name) }

spec fn AliasMap.matches(self, row: Row<K, V>, id: Id) -> Bool {
  any name: ProofName<K> { row.owns(name.raw) and @owners.get(name.raw) == id }
}

// Whether the row matches this entry and no other.
spec fn AliasMap.joins(self, row: Row<K, V>, id: Id) -> Bool {
  @matches(row, id) and not @bridges(row)
}

spec fn AliasMap.bridges(self, row: Row<K, V>) -> Bool {
  any a: Id, b: Id { a != b and @matches(row, a) and @matches(row, b) }
}

spec fn AliasMap.join_alike(self, row: Row<K, V>, other: Row<K, V>) -> Bool {
  any id: Id { @joins(row, id) and @joins(other, id) }
}

spec fn AliasMap.is_contested(self, name: K, rows: [Row<K, V>]) -> Bool {
  not @owners.has(name) and any i in 0..rows.size, j in 0..rows.size {
    i != j and rows[i].owns(name) and rows[j].owns(name) and not @join_alike(rows[i], rows[j])
  }
}

// Whether the table has no clash.
internal spec fn AliasMap.can_load(self, rows: [Row<K, V>]) -> Bool {
  (every row in rows { not @bridges(row) })
    and every name: ProofName<K> { not @is_contested(name.raw, rows) }
}

// Whether these are the entries that the rows join, with none for a row that doesn't join one.
spec fn AliasMap.are_joins(self, rows: [Row<K, V>], joins: [Id?]) -> Bool {
  joins.size == rows.size and every at, row in rows { @is_join(row, joins[at]) }
}

spec fn AliasMap.is_join(self, row: Row<K, V>, join: Id?) -> Bool {
  if join is some(id) {
    @joins(row, id)
  } else {
    every id: Id { not @joins(row, id) }
  }
}

// Whether the table really has this clash, with just these keys or rows, in order.
spec fn AliasMap.is_clash(self, rows: [Row<K, V>], clash: Clash<K>) -> Bool {
  match clash {
    :bridges(at, keys) => 0 <= at < rows.size
      and @bridges(rows[at])
      and @are_keys_where(keys, id => @matches(rows[at], id))
    :contested(name, claiming) => @is_contested(name, rows) and are_claimants(name, rows, claiming)
  }
}

// Whether these number just the rows that have the name as a key or an alias, in order.
spec fn are_claimants<K: Key + Copy + Owned, V: Owned>(
  name: K,
  rows: [Row<K, V>],
  claiming: [Int],
) -> Bool {
  is_ascending(claiming)
    and (every at in claiming { 0 <= at < rows.size })
    and every at in 0..rows.size { claiming.has(at) == rows[at].owns(name) }
}

// Whether these are all of the table's clashes, and nothing else.
internal spec fn AliasMap.are_clashes(self, rows: [Row<K, V>], clashes: [Clash<K>]) -> Bool {
  (every clash in clashes { @is_clash(rows, clash) })
    and (every at, row in rows { not @bridges(row) or lists_row(clashes, at) })
    and every name: ProofName<K> {
      not @is_contested(name.raw, rows) or lists_name(clashes, name.raw)
    }
}

spec fn lists_row<K: Key + Copy + Owned>(clashes: [Clash<K>], at: Int) -> Bool {
  any clash in clashes { clash is :bridges(row, _) and row == at }
}

spec fn lists_name<K: Key + Copy + Owned>(clashes: [Clash<K>], name: K) -> Bool {
  any clash in clashes { clash is :contested(listed, _) and listed == name }
}

// Whether the index has the rows that claim each name that no entry owns, and no other name.
spec fn AliasMap.indexes_claimants(self, rows: [Row<K, V>], claimants: Map<K, List<Int>>) -> Bool {
  (every name, claiming in claimants {
    not @owners.has(name) and claiming.size > 0 and are_claimants(name, rows, claiming)
  })
    and every at in 0..rows.size, name: ProofName<K> {
      if rows[at].owns(name.raw) { @owners.has(name.raw) or claimants.has(name.raw) }
    }
}

spec fn is_indexed<K: Key + Copy + Owned>(index: Map<K, List<Int>>, name: K, at: Int) -> Bool {
  index.has(name) and index[name].has(at)
}

// Whether the rows can go where `joins` says, and leave each exclusive name with one entry.
spec fn AliasMap.can_place(self, rows: [Row<K, V>], joins: [Id?]) -> Bool {
  joins.size == rows.size
    and (every at in 0..rows.size, id: Id {
      if joins[at] == id { @by_id.has(id) }
    })
    and (every at in 0..rows.size, name: ProofName<K> {
      if rows[at].owns(name.raw) and @owners.has(name.raw) { @owners.get(name.raw) == joins[at] }
    })
    and every i in 0..rows.size, j in 0..i, name: ProofName<K> {
      if rows[i].owns(name.raw) and rows[j].owns(name.raw) {
        joins[i] is not none and joins[i] == joins[j]
      }
    }
}

spec fn AliasMap.is_plan(self, rows: [Row<K, V>], plan: Plan<K>) -> Bool {
  @are_joins(rows, plan.joins)
    and (every at, row in rows { (plan.joins[at] is none) == @is_new(row) })
    and @can_place(rows, plan.joins)
    and @indexes_claimants(rows, plan.claimants)
}

spec fn AliasMap.has_name(self, id: Id, name: K) -> Bool { @role(id, name) is not none }

// Whether this entry has gained the row's names, and no other entry has changed.
spec fn AliasMap.has_placed(self, before: AliasMap<K, V>, row: Row<K, V>, id: Id) -> Bool {
  @is_same_but(before, id)
    and @by_id.has(id)
    and (every name: ProofName<K> {
      @owners.get(name.raw)
        == if row.owns(name.raw) { some(id) } else { before.owners.get(name.raw) }
    })
    and every name: ProofName<K> {
      @has_name(id, name.raw) == (before.has_name(id, name.raw) or row.has(name.raw))
    }
}

// Whether a row that was loaded went to this entry.
spec fn AliasMap.is_home_of(self, row: Row<K, V>, id: Id) -> Bool { @owners.get(row.key) == id }

// Whether every entry still has its id, which is its age, and its key and its exclusive names.
spec fn AliasMap.keeps_entries_of(self, before: AliasMap<K, V>) -> Bool {
  (every id, held in before.by_id { @is_key_of(held.key, id) })
    and every name, id in before.owners { @owners.get(name) == id }
}

// Whether each entry has just the names that it had and those of the rows that went to it, and owns
// just the ones that were exclusive in either.
spec fn AliasMap.has_names_of(self, before: AliasMap<K, V>, rows: [Row<K, V>]) -> Bool {
  (every name: ProofName<K>, id: Id {
    (@owners.get(name.raw) == id)
      == (before.owners.get(name.raw) == id
        or any row in rows { @is_home_of(row, id) and row.owns(name.raw) })
  })
    and every name: ProofName<K>, id: Id {
      @has_name(id, name.raw)
        == (before.has_name(id, name.raw)
          or any row in rows { @is_home_of(row, id) and row.has(name.raw) })
    }
}

// Whether each id that has been used up since then is an entry's.
spec fn AliasMap.wastes_no_id(self, before: AliasMap<K, V>) -> Bool {
  before.next_id <= @next_id and every id in before.next_id..@next_id { @by_id.has(id) }
}

// Whether the row became a new entry, with its key and its value.
spec fn AliasMap.has_added(self, before: AliasMap<K, V>, row: Row<K, V>) -> Bool {
  @owners.get(row.key) is some(id)
    and id >= before.next_id
    and @is_key_of(row.key, id)
    and identical(@by_id[id].value, row.value)
}

spec fn AliasMap.is_new(self, row: Row<K, V>) -> Bool {
  every id: Id { not @matches(row, id) }
}

// Whether each outcome says truly what its row matches.
spec fn AliasMap.are_outcomes(self, rows: [Row<K, V>], outcomes: [Outcome<K>]) -> Bool {
  outcomes.size == rows.size and every at, row in rows {
    match outcomes[at] {
      :added => @is_new(row)
      :joined(key) => @owners.get(key) is some(id) and @is_key_of(key, id) and @joins(row, id)
    }
  }
}

spec fn are_together(rows: [Int], joins: [Id?]) -> Bool {
  every i in 0..joins.size, j in 0..joins.size {
    if i != j and rows.has(i) and rows.has(j) { joins[i] is not none and joins[i] == joins[j] }
  }
}

// Whether the row has just the entry's names, in the same roles, and its value.
spec fn Row.describes(self, held: Entry<K, V>) -> Bool {
  @key == held.key and identical(@value, held.value) and every name: ProofName<K> {
    @aliases.has(name.raw) == held.aliases.has(name.raw)
      and @nicknames.has(name.raw) == held.nicknames.has(name.raw)
  }
}

// Whether each pair is one of the map's, and each of the map's ids has a pair.
spec fn are_pairs_of<T: Owned>(pairs: [(Id, T)], by_id: Map<Id, T>) -> Bool {
  (every pair in pairs { by_id.has(pair.0) and identical(by_id[pair.0], pair.1) })
    and every id, _ in by_id {
      any pair in pairs { pair.0 == id }
    }
}

// Whether there's one row for each entry, oldest first.
spec fn AliasMap.has_rows(self, rows: [Row<K, V>]) -> Bool {
  (every row in rows {
    @owners.get(row.key) is some(id) and @by_id.has(id) and row.describes(@by_id[id])
  })
    and (every id, _ in @by_id {
      any row in rows { @is_home_of(row, id) }
    })
    and every i in 0..rows.size, j in 0..i { @is_older(rows[j].key, rows[i].key) }
}

// Whether the other map has each of this one's entries, with the same names, roles and value, and
// in the same order of age. Each name then reaches that entry there just if it does here.
internal spec fn AliasMap.is_mirrored_in(self, other: AliasMap<K, V>) -> Bool {
  (every id, held in @by_id {
    other.owners.get(held.key) is some(twin) and @is_twin(id, other, twin)
  })
    and every a: ProofName<K>, b: ProofName<K> {
      if @is_older(a.raw, b.raw) { other.is_older(a.raw, b.raw) }
    }
}

spec fn AliasMap.is_twin(self, id: Id, other: AliasMap<K, V>, twin: Id) -> Bool {
  @by_id.has(id)
    and other.by_id.has(twin)
    and identical(@by_id[id].value, other.by_id[twin].value)
    and every name: ProofName<K> {
      @role(id, name.raw) == other.role(twin, name.raw)
        and @reaches(name.raw, id) == other.reaches(name.raw, twin)
    }
}

spec fn AliasMap.is_blank(self) -> Bool {
  every id: Id { not @by_id.has(id) }
}

// Whether `other` is rows of the table in any order, with none used twice. `order` has their
// numbers.
internal spec fn is_drawn_from<K: Key + Copy + Owned, V: Owned>(
  other: [Row<K, V>],
  rows: [Row<K, V>],
  order: [Int],
) -> Bool {
  order.size == other.size
    and (every at in 0..other.size {
      0 <= order[at] < rows.size and identical(other[at], rows[order[at]])
    })
    and every i in 0..order.size, j in 0..i { order[i] != order[j] }
}
