// Loading a table of rows, all or nothing.

part of aliasmap

// What became of a row. `:joined` has the entry's preferred key.
pub type Outcome<K: Key + Copy + Owned> = added | joined(K)

// What a load did. There's an outcome for each row, and the shifts are in the order that their
// names first appear in the table.
pub data Report<K: Key + Copy + Owned> { outcomes: List<Outcome<K>>, shifts: List<Shift<K>> = [] }

// Loads every row, or none if there's a clash. A row matches each entry that, before the load,
// owned its key or one of its aliases. If it matches none, it's added. If it matches one, that
// entry gains its names, and `fold` edits the entry's value and takes the row's. A refusal drops
// the rows.
pub fn AliasMap.load(
  edit self,
  take rows: List<Row<K, V>>,
  fold: fn(edit V, take V),
) -> ignorable Report<K> fails LoadRefusal<K> {
  plan = @plan(rows)
  report = @report(rows, plan)
  for at, row in take rows {
    if plan.joins[at] is some(id) { @join_row(id, row, fold) } else { @add_row(row) }
  }

  report
}

// Returns the report or the refusal that `load` would, and changes nothing.
pub fn AliasMap.preview(self, rows: [Row<K, V>]) -> Report<K> fails LoadRefusal<K> {
  @report(rows, @plan(rows))
}

fn AliasMap.report(self, rows: [Row<K, V>], plan: Plan<K>) -> Report<K> {
  Report { outcomes: plan.joins.map(join => @outcome_of(join)), shifts: @shifts(rows, plan) }
}

fn AliasMap.outcome_of(self, join: Id?) -> Outcome<K> {
  if join is some(id) { :joined(@at(id).key) } else { :added }
}

fn AliasMap.add_row(edit self, take row: Row<K, V>) {
  Row { key, aliases, nicknames, value } = take row
  id = @add_entry(key, value)
  @give_names(id, aliases, nicknames)
}

fn AliasMap.join_row(edit self, id: Id, take row: Row<K, V>, fold: fn(edit V, take V)) {
  @give_names(id, row.exclusive_names(), row.nicknames)
  fold(edit @at(id).value, take row.value)
}

fn AliasMap.give_names(edit self, id: Id, aliases: [K], nicknames: [K]) {
  for alias in aliases { @give_alias(id, alias) }
  for nickname in nicknames { @give_nickname(id, nickname) }
}
