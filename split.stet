// Splitting an entry by dealing out its names.

part of aliasmap

// One of the entries that a split makes. `key` has to be an exclusive name of the entry that's
// split. Of `names`, an exclusive one becomes an alias, and a nickname stays a nickname.
pub data Part<K: Key + Copy + Owned, V: Owned> { key: K, names: List<K> = [], value: V }

fn Part.has(self, name: read K) -> Bool { name == @key or @names.has(name) }

// Replaces the entry that a name reaches by one entry for each part, and returns the old one. Each
// of its exclusive names has to be dealt to exactly one part, and each nickname to at least one.
pub fn AliasMap.split(
  edit self,
  name: read K,
  take parts: List<Part<K, V>>,
) -> ignorable Entry<K, V> fails Refusal<K> {
  id = @resolve(name)
  check_deal(@by_id[id], parts)

  whole = @take_out(id)
  for part in take parts { @add_part(whole, part) }
  whole
}

fn check_deal<K: Key + Copy + Owned, V: Owned>(whole: Entry<K, V>, parts: [Part<K, V>])
    fails Refusal<K> {
  // The position of a part that each name has been dealt to.
  var dealt = Map<K, Int>()
  for at, part in parts {
    if whole.nicknames.has(part.key) { fail :not_exclusive(part.key) }
    deal(edit dealt, whole, part.key, at)
    for name in part.names { deal(edit dealt, whole, name, at) }
  }

  if not dealt.has(whole.key) { fail :not_dealt(whole.key) }
  for alias in whole.aliases {
    if not dealt.has(alias) { fail :not_dealt(alias) }
  }

  for nickname in whole.nicknames {
    if not dealt.has(nickname) { fail :not_dealt(nickname) }
  }
}

fn deal<K: Key + Copy + Owned, V: Owned>(
  edit dealt: Map<K, Int>,
  whole: Entry<K, V>,
  name: read K,
  at: Int,
) fails Refusal<K> {
  if whole.role_of(name) is none { fail :not_its_name(name, whole.key) }
  if whole.owns(name) and dealt.get(name) is some(earlier) and earlier != at {
    fail :dealt_twice(name)
  }

  dealt[name] = at
}

fn AliasMap.add_part(edit self, whole: Entry<K, V>, take part: Part<K, V>) {
  id = @add_entry(part.key, take part.value)
  for name in part.names {
    if whole.owns(name) { @give_alias(id, name) } else { @give_nickname(id, name) }
  }
}
