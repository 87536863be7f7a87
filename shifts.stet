// Finding the names whose meaning a load would change, before it changes anything.

part of aliasmap

// A name that reached at least one entry before a load, and reaches a different set of them after
// it. Both lists have the entries' preferred keys, oldest first.
pub data Shift<K: Key + Copy + Owned> { name: K, before: List<K>, after: List<K> }

fn AliasMap.shifts(self, rows: [Row<K, V>], plan: Plan<K>) -> List<Shift<K>> {
  proved require @is_plan(rows, plan)

  at_risk = rows_by_name(rows.map(row => row.names().into_filtered(name => @can_shift(name))))
  at_risk.filter_map((name, naming) => {
    if plan.claimants.get(name) is some(claiming) {
      @shift_to_owner(name, rows[claiming[0]], plan.joins[claiming[0]])
    } else {
      @shift_to_sharers(name, naming, rows, plan.joins)
    }
  })
}

// An exclusive name never leaves its entry, so only a nickname that isn't hidden can shift.
fn AliasMap.can_shift(self, name: K) -> Bool { not @owners.has(name) and @nicknames.is_used(name) }

// Returns the shift of a nickname that this row makes exclusive.
fn AliasMap.shift_to_owner(self, name: K, row: Row<K, V>, join: Id?) -> Shift<K>? {
  sharers = @nicknames.sharers_of(name)
  if sharers is [only] and join == only { return none }

  owner = if join is some(id) { @at(id).key } else { row.key }
  Shift { name, before: @keys_of(sharers), after: [owner] }
}

// Returns the shift of a nickname that's only a nickname in the rows numbered by `naming` too.
fn AliasMap.shift_to_sharers(
  self,
  name: K,
  naming: [Int],
  rows: [Row<K, V>],
  joins: [Id?],
) -> Shift<K>? {
  proved require joins.size == rows.size and every at in naming { 0 <= at < rows.size }
  proved require every at in 0..joins.size, id: Id {
    if joins[at] == id { @by_id.has(id) }
  }

  var gainers = List<Id>(), added_keys = List<K>()
  for at in naming {
    invariant every id in gainers { @by_id.has(id) }

    match joins[at] {
      some(id) => if not @at(id).nicknames.has(name) { gainers.push(id) }
      none => added_keys.push(rows[at].key)
    }
  }

  // The whole map may share the nickname, so its sharers are only listed if there's a shift.
  if gainers.is_empty() and added_keys.is_empty() { return none }
  sharers = @nicknames.sharers_of(name)
  Shift {
    name,
    before: @keys_of(sharers),
    after: @keys_of(oldest_first(sharers + gainers)) + added_keys,
  }
}
