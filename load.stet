// Loading a table of rows, all or nothing.

part of aliasmap

// What became of a row. `:joined` has the entry's preferred key.
pub type Outcome<K: Key + Copy + Owned> = added | joined(K)

// What a load did. There's an outcome for each row, and the shifts are in the order that their
// names first appear in the table.
pub data Report<K: Key + Copy + Owned> { outcomes: List<Outcome<K>>, shifts: List<Shift<K>> = [] }

// Loads every row, or none if there's a clash. A row matches each entry that, before the load,
// owned its key or one of its aliases. If it matches none, it's added. If it matches one, that
// entry gains its names, and `fold` edits the entry's value and takes the row's. A refusal drops
// the rows.
pub fn AliasMap.load(
  edit self,
  take rows: List<Row<K, V>>,
  fold: fn(edit V, take V),
) -> ignorable Report<K> fails LoadRefusal<K> {
  spec before = old self
  claim succeeds == before.can_load(old rows)
  claim if fails refusal {
    identical(self, before) and before.are_clashes(old rows, refusal.clashes)
  }

  claim if succeeds { before.are_outcomes(old rows, result.outcomes) }
  claim @wastes_no_id(before)

  // Every exclusive name leads where it did, and all of a row's lead to one entry.
  claim @keeps_entries_of(before)
  claim every row in old rows, name: ProofName<K> {
    if succeeds and row.owns(name.raw) {
      @owners.has(name.raw) and @owners.get(name.raw) == @owners.get(row.key)
    }
  }

  claim if succeeds { @has_names_of(before, old rows) }
  claim every row in old rows, id: Id {
    if succeeds and before.joins(row, id) { @is_home_of(row, id) }
  }

  claim every row in old rows {
    if succeeds and before.is_new(row) { @has_added(before, row) }
  }

  claim every i, row in old rows, j in 0..i {
    if succeeds and before.is_new(row) { @is_older((old rows)[j].key, row.key) }
  }

  // An entry that no row joins is left alone.
  claim every id, held in before.by_id {
    (@by_id.has(id) and identical(@by_id[id], held))
      or any row in old rows { before.joins(row, id) }
  }

  plan = @plan(rows)
  report = @report(rows, plan)
  @place_rows(rows, plan.joins, fold)
  report
}

// Returns the report or the refusal that `load` would, and changes nothing.
pub fn AliasMap.preview(self, rows: [Row<K, V>]) -> Report<K> fails LoadRefusal<K> {
  claim never panics
  claim succeeds == @can_load(rows)
  claim if fails refusal { @are_clashes(rows, refusal.clashes) }
  claim if succeeds { @are_outcomes(rows, result.outcomes) }

  @report(rows, @plan(rows))
}

fn AliasMap.report(self, rows: [Row<K, V>], plan: Plan<K>) -> Report<K> {
  proved require @is_plan(rows, plan)
  claim @are_outcomes(rows, result.outcomes)

  Report { outcomes: plan.joins.map(join => @outcome_of(join)), shifts: @shifts(rows, plan) }
}

fn AliasMap.outcome_of(self, join: Id?) -> Outcome<K> {
  if join is some(id) { :joined(@at(id).key) } else { :added }
}

fn AliasMap.place_rows(
  edit self,
  take rows: List<Row<K, V>>,
  joins: [Id?],
  fold: fn(edit V, take V),
) {
  require joins.size == rows.size
  proved require @can_place(rows, joins)
  spec before = old self
  spec given = old rows
  claim @wastes_no_id(before)
  claim @keeps_entries_of(before) and @has_names_of(before, given)
  claim every at, row in given {
    if joins[at] is some(id) { @is_home_of(row, id) } else { @has_added(before, row) }
  }

  claim every i in 0..given.size, j in 0..i {
    if joins[i] is none { @is_older(given[j].key, given[i].key) }
  }

  claim every id, held in before.by_id { identical(@by_id.get(id), some(held)) or joins.has(id) }

  // The entry that each row went to.
  spec var homes: [Id] = []
  for at, row in take rows {
    invariant homes.size == at and @wastes_no_id(before)
    invariant @keeps_entries_of(before)
    invariant every i in 0..at { @by_id.has(homes[i]) and @is_home_of(given[i], homes[i]) }
    invariant every i in 0..at, name: ProofName<K> {
      if given[i].owns(name.raw) { @owners.get(name.raw) == homes[i] }
    }

    invariant every name: ProofName<K> {
      if @owners.has(name.raw) {
        before.owners.has(name.raw) or any i in 0..at { given[i].owns(name.raw) }
      }
    }

    invariant every name: ProofName<K>, id: Id {
      @has_name(id, name.raw)
        == (before.has_name(id, name.raw)
          or any i in 0..at { homes[i] == id and given[i].has(name.raw) })
    }

    invariant every i in 0..at {
      if joins[i] is some(id) { homes[i] == id } else { @has_added(before, given[i]) }
    }

    invariant every i in 0..at, j in 0..i {
      if joins[i] is none { homes[j] < homes[i] }
    }

    invariant every id, held in before.by_id {
      identical(@by_id.get(id), some(held)) or joins.has(id)
    }

    spec homes = homes + [joins[at] else @next_id]
    if joins[at] is some(id) { @join_row(id, row, fold) } else { @add_row(row) }
  }
}

fn AliasMap.add_row(edit self, take row: Row<K, V>) {
  proved require every name: ProofName<K> { not (row.owns(name.raw) and @owners.has(name.raw)) }
  spec made = old @next_id
  claim @has_placed(old self, old row, made) and @next_id == made + 1
  claim @is_key_of((old row).key, made) and identical(@by_id[made].value, (old row).value)

  Row { key, aliases, nicknames, value } = take row
  id = @add_entry(key, value)
  @give_name_lists(id, aliases, nicknames)
}

fn AliasMap.join_row(edit self, id: Id, take row: Row<K, V>, fold: fn(edit V, take V)) {
  proved require @by_id.has(id)
  proved require every name: ProofName<K> {
    if row.owns(name.raw) and @owners.has(name.raw) { @owners[name.raw] == id }
  }

  claim @has_placed(old self, old row, id) and @next_id == old @next_id
  claim @is_key_of((old @by_id)[id].key, id)

  @give_name_lists(id, row.exclusive_names(), row.nicknames)
  fold(edit @at(id).value, take row.value)
}
