// Deciding which entry each row of a table joins, or why the table can't be loaded.

part of aliasmap

// Rows are numbered from 0.
pub type Clash<K: Key + Copy + Owned> =
  // The row matches several entries. These are their preferred keys, oldest first.
  | bridges(row: Int, keys: List<K>)
  // No entry owns the name. It's the key or an alias of these rows, which don't all join one entry.
  | contested(name: K, rows: List<Int>)

// Why a load was refused. It has every clash once: the bridges by row, and then the contested names
// in the order that they first appear as a key or an alias.
pub data LoadRefusal<K: Key + Copy + Owned> { clashes: List<Clash<K>> }

Clash<K: Key + Copy + Owned + Shown> is Shown {
  fn text(self) -> Text {
    match self {
      :bridges(row, keys) => "row {row} matches each of {keys}"
      :contested(name, rows) => "the name {name} is claimed by rows {rows}"
    }
  }
}

LoadRefusal<K: Key + Copy + Owned + Shown> is Shown {
  fn text(self) -> Text { @clashes.map(clash => clash.text()).join("\n") }
}

// What a load that has no clash is to do.
type Plan<K: Key + Copy + Owned> {
  // The entry that each row joins, or none for a row that's added.
  joins: List<Id?>,
  // The rows that have each new exclusive name.
  claimants: Map<K, List<Int>>,
}

fn AliasMap.plan(self, rows: [Row<K, V>]) -> Plan<K> fails LoadRefusal<K> {
  var joins = List<Id?>(), clashes = List<Clash<K>>()
  for at, row in rows {
    ids = @matches_of(row)
    if ids.size > 1 { clashes.push(:bridges(at, @keys_of(ids))) }
    joins.push(if ids is [id] { id } else { none })
  }

  claimants = rows_by_name(rows.map(row => @unowned_names(row)))
  for name, claiming in claimants {
    if not go_together(claiming, joins) { clashes.push(:contested(name, claiming)) }
  }

  if not clashes.is_empty() { fail LoadRefusal { clashes } }
  Plan { joins, claimants }
}

// Returns the entries that own the row's key or one of its aliases, oldest first.
fn AliasMap.matches_of(self, row: Row<K, V>) -> List<Id> {
  oldest_first(row.exclusive_names().filter_map(name => @owners.get(name)))
}

// Sorts the ids, and drops any repeats.
fn oldest_first(take ids: List<Id>) -> List<Id> {
  ids.sort()
  ids.dedup()
  ids
}

// Returns those of the row's exclusive names that no entry owns.
fn AliasMap.unowned_names(self, row: Row<K, V>) -> List<K> {
  row.exclusive_names().into_filtered(name => not @owners.has(name))
}

// Whether these rows, which are all different, end up in one entry.
fn go_together(rows: [Int], joins: [Id?]) -> Bool {
  rows.size == 1 or rows.all(at => joins[at] is not none and joins[at] == joins[rows[0]])
}

fn AliasMap.keys_of(self, ids: [Id]) -> List<K> { ids.map(id => @at(id).key) }
