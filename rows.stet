// The rows of a table, and turning a map into them.

part of aliasmap

// A value and its names. A name that's repeated in a row counts once, in its strongest role.
pub data Row<K: Key + Copy + Owned, V: Owned> {
  key: K,
  aliases: List<K> = [],
  nicknames: List<K> = [],
  value: V,
}

fn Row.exclusive_names(self) -> List<K> {
  claim every name: ProofName<K> { result.has(name.raw) == @owns(name.raw) }

  [@key] + @aliases
}

fn Row.names(self) -> List<K> { @exclusive_names() + @nicknames }

// Given some names of each row, returns the rows that have each name, ascending. The names are in
// the order that they first appear.
fn rows_by_name<K: Key + Copy + Owned>(names_by_row: [List<K>]) -> Map<K, List<Int>> {
  claim every _, rows in result { rows.size > 0 and is_ascending(rows) }
  claim every name: ProofName<K>, at: Int {
    is_indexed(result, name.raw, at)
      == (0 <= at < names_by_row.size and names_by_row[at].has(name.raw))
  }

  var index = Map<K, List<Int>>()
  for at, names in names_by_row {
    invariant every _, rows in index { rows.size > 0 and is_ascending(rows) }
    invariant every name: ProofName<K>, row: Int {
      is_indexed(index, name.raw, row) == (0 <= row < at and names_by_row[row].has(name.raw))
    }

    for done, name in names {
      invariant every _, rows in index { rows.size > 0 and is_ascending(rows) }
      invariant every other: ProofName<K>, row: Int {
        is_indexed(index, other.raw, row)
          == ((0 <= row < at and names_by_row[row].has(other.raw))
            or (row == at and names[..done].has(other.raw)))
      }

      index_name(edit index, name, at)
    }
  }

  index
}

fn index_name<K: Key + Copy + Owned>(edit index: Map<K, List<Int>>, name: K, at: Int) {
  proved require every _, rows in index { rows.size > 0 and is_ascending(rows) }
  proved require every row: Int { row <= at or not is_indexed(index, name, row) }
  claim every _, rows in index { rows.size > 0 and is_ascending(rows) }
  claim every other: ProofName<K>, row: Int {
    is_indexed(index, other.raw, row)
      == (is_indexed(old index, other.raw, row) or (other.raw == name and row == at))
  }

  edit rows = index.get_or_insert(name, [])

  // The last row is in the index, so it's no later than `at`, and the rows stay ascending.
  prove if rows.size > 0 { is_indexed(old index, name, rows[rows.size - 1]) }
  if rows.last() != at { rows.push(at) }
}

// Uses up the map, and returns a row for each entry, oldest first. Hidden nicknames are included.
pub fn AliasMap.into_rows(take self) -> List<Row<K, V>> {
  claim never panics
  claim (old self).has_rows(result)

  pairs = into_sorted_pairs(take @by_id)
  var rows = List<Row<K, V>>()
  spec by_age = pairs
  for at, (_, held) in take pairs {
    invariant rows.size == at and every i in 0..at { rows[i].describes(by_age[i].1) }

    rows.push(into_row(held))
  }

  // Each row's key leads back to its entry's id, so the rows have the ids' order. Without this
  // step, that takes a long search.
  prove every at, pair in by_age { (old self).is_home_of(rows[at], pair.0) }
  rows
}

// Returns each entry with its id, oldest first.
fn into_sorted_pairs<T: Owned>(take by_id: Map<Id, T>) -> List<(Id, T)> {
  claim are_pairs_of(result, old by_id)
  claim every i in 0..result.size, j in 0..i { result[j].0 < result[i].0 }

  var pairs = by_id.into_list()
  pairs.sort_by_int(pair => pair.0)
  pairs
}

fn into_row<K: Key + Copy + Owned, V: Owned>(take held: Entry<K, V>) -> Row<K, V> {
  claim result.describes(old held)

  Row {
    key: held.key,
    aliases: held.aliases.keys(),
    nicknames: held.nicknames.keys(),
    value: take held.value,
  }
}
