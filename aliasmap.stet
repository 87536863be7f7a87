// A map in which each value has one preferred key and any number of aliases.

pub module

import ./entry

pub type Entry<K: Key + Copy + Owned, V: Owned> = entry.Entry<K, V>
pub type Role = entry.Role

// Entries are numbered as they're made, and a number is never used again. The index holds these
// and not keys, so it doesn't have to change when an entry's key does.
type Id = Int

pub type AliasMap<K: Key + Copy + Owned, V: Owned> {
  entries: Map<Id, Entry<K, V>>,
  owners: Map<K, Id>,
  next_id: Id,
}
  claim every id, _ in @entries { id < @next_id }
  // The index has each entry's exclusive names, and nothing else.
  claim every name, id in @owners { @entries.has(id) and @entries[id].owns(name) }
  claim every id, held in @entries {
    every name: K {
      if held.owns(name) { @owners.get(name) == id }
    }
  }

pub type Lookup<K: Key + Copy + Owned, V: Owned> = found(read Entry<K, V>, Role) | missing

// Why a call was refused. A refused call changes nothing.
pub type Refusal<K: Key + Copy + Owned> = unknown(K) | taken(name: K, owner: K)

Refusal<K: Key + Copy + Owned + Shown> is Shown {
  fn text(self) -> Text {
    match self {
      :unknown(name) => "no entry is called {name}"
      :taken(name, owner) => "the name {name} already belongs to {owner}"
    }
  }
}

pub fn AliasMap.new() -> AliasMap<K, V> { AliasMap { entries: Map(), owners: Map(), next_id: 0 } }

// Returns the number of entries.
pub fn AliasMap.size(self) -> Size { @entries.size }

// Returns the entry that a name reaches, and what the name is to it.
pub fn AliasMap.lookup(self, name: read K) -> Lookup<K, V> {
  from self

  id = @owners.get(name) else return :missing
  owner = @entries[id]
  :found(owner, if name == owner.key { :key } else { :alias })
}

// Returns the value itself and not a copy, so it can be changed in place.
pub fn AliasMap.value(self, name: read K) -> edit V fails Refusal<K> {
  @entries[@resolve(name)].value
}

// Stores a value as a new entry. It's refused if the key is another entry's exclusive name.
pub fn AliasMap.insert(edit self, key: read K, take value: V) fails Refusal<K> {
  if @owners.get(key) is some(owner) { fail :taken(key, @entries[owner].key) }
  @entries[@next_id] = Entry.new(key, value)
  @owners[key] = @next_id
  @next_id += 1
}

// Gives the entry that `name` reaches another exclusive name. It's refused if another entry owns
// it.
pub fn AliasMap.add_alias(edit self, name: read K, alias: read K) fails Refusal<K> {
  id = @resolve(name)
  if @owners.get(alias) is some(owner) and owner != id { fail :taken(alias, @entries[owner].key) }
  @entries[id].add_alias(alias)
  @owners[alias] = id
}

fn AliasMap.resolve(self, name: read K) -> Id fails Refusal<K> {
  @owners.get(name) else fail :unknown(name)
}
