// Deciding which entry each row of a table joins, or why the table can't be loaded.

part of aliasmap

// Rows are numbered from 0.
pub type Clash<K: Key + Copy + Owned> =
  // The row matches several entries. These are their preferred keys, oldest first.
  | bridges(row: Int, keys: List<K>)
  // No entry owns the name. It's the key or an alias of these rows, which don't all join one entry.
  | contested(name: K, rows: List<Int>)

// Why a load was refused. It has every clash once: the bridges by row, and then the contested names
// in the order that they first appear as a key or an alias.
pub data LoadRefusal<K: Key + Copy + Owned> { clashes: List<Clash<K>> }

Clash<K: Key + Copy + Owned + Shown> is Shown {
  fn text(self) -> Text {
    on_one_line(match self {
      :bridges(row, keys) => "row {row} matches each of {keys}"
      :contested(name, rows) => "the name {as_listed(name)} is claimed by rows {rows}"
    })
  }
}

LoadRefusal<K: Key + Copy + Owned + Shown> is Shown {
  fn text(self) -> Text { @clashes.map(clash => clash.text()).join("\n") }
}

// What a load that has no clash is to do.
type Plan<K: Key + Copy + Owned> {
  // The entry that each row joins, or none for a row that's added.
  joins: List<Id?>,
  // The rows that have each new exclusive name.
  claimants: Map<K, List<Int>>,
}

fn AliasMap.plan(self, rows: [Row<K, V>]) -> Plan<K> fails LoadRefusal<K> {
  claim succeeds == @can_load(rows)
  claim if fails refusal { @are_clashes(rows, refusal.clashes) }
  claim if succeeds { @is_plan(rows, result) }

  (joins, bridges) = @match_rows(rows)
  claimants = @claimants_in(rows)
  contests = @contests(rows, joins, claimants)
  if not bridges.is_empty() or not contests.is_empty() {
    fail LoadRefusal { clashes: bridges + contests }
  }

  proof @no_clash_can_be_placed(rows, joins)
  Plan { joins, claimants }
}

// Returns the entry that each row joins, if any, and a clash for each row that matches several.
fn AliasMap.match_rows(self, rows: [Row<K, V>]) -> (List<Id?>, List<Clash<K>>) {
  claim @are_joins(rows, result.0)
  claim every clash in result.1 { @is_clash(rows, clash) }
  claim every at, row in rows { not @bridges(row) or lists_row(result.1, at) }

  var joins = List<Id?>(), bridges = List<Clash<K>>()
  for at, row in rows {
    invariant joins.size == at
    invariant every i in 0..at { @is_join(rows[i], joins[i]) }
    invariant every clash in bridges { @is_clash(rows, clash) }
    invariant every i in 0..at { not @bridges(rows[i]) or lists_row(bridges, i) }

    ids = @matches_of(row)
    if ids.size > 1 { bridges.push(:bridges(at, @keys_of(ids))) }
    joins.push(if ids is [id] { id } else { none })
  }

  (joins, bridges)
}

// Returns the entries that own the row's key or one of its aliases, oldest first.
fn AliasMap.matches_of(self, row: Row<K, V>) -> List<Id> {
  claim is_ascending(result) and every id: Id { result.has(id) == @matches(row, id) }
  claim (result.size > 1) == @bridges(row)

  oldest_first(row.exclusive_names().filter_map(name => @owners.get(name)))
}

// Returns the rows that have each exclusive name that no entry owns.
fn AliasMap.claimants_in(self, rows: [Row<K, V>]) -> Map<K, List<Int>> {
  claim @indexes_claimants(rows, result)

  names = rows.map(row => @unowned_names(row))
  claimants = rows_by_name(names)

  // The index is of `names`, and the claim is about the rows.
  prove every at in 0..rows.size, name: ProofName<K> {
    names[at].has(name.raw) == (rows[at].owns(name.raw) and not @owners.has(name.raw))
  }

  // Each name in the index came from some row, so no entry owns it.
  prove every name, claiming in claimants { is_indexed(claimants, name, claiming[0]) }
  claimants
}

fn AliasMap.unowned_names(self, row: Row<K, V>) -> List<K> {
  claim every name: ProofName<K> {
    result.has(name.raw) == (row.owns(name.raw) and not @owners.has(name.raw))
  }

  row.exclusive_names().into_filtered(name => not @owners.has(name))
}

fn AliasMap.contests(
  self,
  rows: [Row<K, V>],
  joins: [Id?],
  claimants: Map<K, List<Int>>,
) -> List<Clash<K>> {
  proved require @are_joins(rows, joins) and @indexes_claimants(rows, claimants)
  claim every clash in result { @is_clash(rows, clash) }
  claim every name: ProofName<K> {
    not @is_contested(name.raw, rows) or lists_name(result, name.raw)
  }

  var contests = List<Clash<K>>()
  for name, claiming in claimants {
    invariant every clash in contests { @is_clash(rows, clash) }
    invariant every other: ProofName<K> {
      if @is_contested(other.raw, rows) { _rest.has(other.raw) or lists_name(contests, other.raw) }
    }

    proof @contested_unless_together(name, rows, joins, claiming)
    if not go_together(claiming, joins) { contests.push(:contested(name, claiming)) }
  }

  contests
}

// Whether these rows, which are all different, end up in one entry.
fn go_together(rows: [Int], joins: [Id?]) -> Bool {
  proved require is_ascending(rows) and every at in rows { 0 <= at < joins.size }
  claim result == are_together(rows, joins)

  rows.size == 1 or rows.all(at => joins[at] is not none and joins[at] == joins[rows[0]])
}
