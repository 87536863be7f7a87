// The rows of a table, and turning a map into them.

part of aliasmap

// A value and its names. A name that's repeated in a row counts once, in its strongest role.
pub data Row<K: Key + Copy + Owned, V: Owned> {
  key: K,
  aliases: List<K> = [],
  nicknames: List<K> = [],
  value: V,
}

fn Row.exclusive_names(self) -> List<K> { [@key] + @aliases }

fn Row.names(self) -> List<K> { @exclusive_names() + @nicknames }

// Given some names of each row, returns the rows that have each name, ascending. The names are in
// the order that they first appear.
fn rows_by_name<K: Key + Copy + Owned>(names_by_row: [List<K>]) -> Map<K, List<Int>> {
  var index = Map<K, List<Int>>()
  for at, names in names_by_row {
    for name in names {
      edit rows = index.get_or_insert(name, [])
      if rows.last() != at { rows.push(at) }
    }
  }

  index
}

// Uses up the map, and returns a row for each entry, oldest first. Hidden nicknames are included.
pub fn AliasMap.into_rows(take self) -> List<Row<K, V>> {
  var pairs = (take @by_id).into_list()
  pairs.sort_by_int(pair => pair.0)

  var rows = List<Row<K, V>>()
  for (_, held) in take pairs { rows.push(into_row(held)) }
  rows
}

fn into_row<K: Key + Copy + Owned, V: Owned>(take held: Entry<K, V>) -> Row<K, V> {
  Row {
    key: held.key,
    aliases: held.aliases.keys(),
    nicknames: held.nicknames.keys(),
    value: take held.value,
  }
}
