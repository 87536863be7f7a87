// One value and its names. An entry knows nothing of other entries, so the rules that span them are
// in aliasmap.stet.

import ./variant_proofs { ProofName, set_finds_alike }

// What a name is to an entry. A key or an alias is exclusive: no other entry has it as either.
pub type Role = key | alias | nickname

pub type Entry<K: Key + Copy + Owned, V: Owned> {
  pub readonly key: K,
  pub readonly aliases: Set<K>,
  pub readonly nicknames: Set<K>,
  pub value: V,
}
  // A name has just one role in an entry.
  claim not @aliases.has(@key) and not @nicknames.has(@key)
  claim every name in @aliases { not @nicknames.has(name) }

internal fn Entry.new(key: K, take value: V) -> Entry<K, V> {
  Entry { key, aliases: Set(), nicknames: Set(), value }
}

// Returns what the name is to this entry, or none if it isn't one of its names.
pub fn Entry.role_of(self, name: K) -> Role? {
  claim (result == :key) == (name == @key)
  claim (result == :alias) == @aliases.has(name)
  claim (result == :nickname) == @nicknames.has(name)

  // For a variant of one case: see variant_proofs.stet.
  proof {
    set_finds_alike(@aliases, @key)
    set_finds_alike(@nicknames, @key)
  }

  if name == @key { return :key }
  if @aliases.has(name) { return :alias }
  if @nicknames.has(name) { :nickname } else { none }
}

// Whether the name is one of this entry's exclusive names.
pub fn Entry.owns(self, name: K) -> Bool {
  claim result == (@role_of(name) is some(:key | :alias))

  name == @key or @aliases.has(name)
}

// A nickname becomes an alias, and the key stays the key.
internal fn Entry.add_alias(edit self, name: K) {
  claim @key == old @key and identical(@value, old @value)
  claim every other: ProofName<K> {
    @aliases.has(other.raw)
      == ((old @aliases).has(other.raw) or (other.raw == name and name != @key))
  }

  claim every other: ProofName<K> {
    @nicknames.has(other.raw) == ((old @nicknames).has(other.raw) and other.raw != name)
  }

  @nicknames.swap_remove(name)
  if name != @key { @aliases.add(name) }
}

// Returns false, and changes nothing, if the entry already has the name in any role.
internal fn Entry.add_nickname(edit self, name: K) -> Bool {
  not @owns(name) and @nicknames.add(name)
}

// Makes the name the key, and keeps the old key as an alias.
internal fn Entry.promote(edit self, name: K) {
  @aliases.add(@key)
  @aliases.swap_remove(name)
  @nicknames.swap_remove(name)
  @key = name
}

// Removes an alias or a nickname. The key is never removed.
internal fn Entry.remove_name(edit self, name: K) {
  claim @key == old @key and identical(@value, old @value)
  claim every other: ProofName<K> {
    @aliases.has(other.raw) == ((old @aliases).has(other.raw) and other.raw != name)
  }

  claim every other: ProofName<K> {
    @nicknames.has(other.raw) == ((old @nicknames).has(other.raw) and other.raw != name)
  }

  @aliases.swap_remove(name)
  @nicknames.swap_remove(name)
}
