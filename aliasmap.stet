// A map in which each value has one preferred key, any number of aliases, and nicknames that it may
// share with others.

pub module

import ./entry
import ./nicknames { Id, NicknameIndex }

pub type Entry<K: Key + Copy + Owned, V: Owned> = entry.Entry<K, V>
pub type Role = entry.Role

pub type AliasMap<K: Key + Copy + Owned, V: Owned> {
  entries: Map<Id, Entry<K, V>>,
  owners: Map<K, Id>,
  nicknames: NicknameIndex<K>,
  next_id: Id,
}
  claim every id, _ in @entries { id < @next_id }
  // `owners` has each entry's exclusive names, and nothing else.
  claim every name, id in @owners { @entries.has(id) and @entries[id].owns(name) }
  claim every id, held in @entries {
    every name: K {
      if held.owns(name) { @owners.get(name) == id }
    }
  }
  // `nicknames` has each entry's nicknames, hidden or not, and nothing else.
  claim every id: Id {
    every name: K {
      @nicknames.has(name, id) == (@entries.has(id) and @entries[id].nicknames.has(name))
    }
  }

pub type Lookup<K: Key + Copy + Owned, V: Owned> =
  | found(read Entry<K, V>, Role)
  // The name is a nickname of each of these entries. There are at least two, oldest first.
  | ambiguous(List<read Entry<K, V>>)
  | missing

// Why a call was refused. A refused call changes nothing.
pub type Refusal<K: Key + Copy + Owned> =
  | unknown(K)
  // Each candidate is an entry's preferred key.
  | ambiguous(name: K, candidates: List<K>)
  | taken(name: K, owner: K)

Refusal<K: Key + Copy + Owned + Shown> is Shown {
  fn text(self) -> Text {
    match self {
      :unknown(name) => "no entry is called {name}"
      :ambiguous(name, candidates) => "the name {name} could mean any of {candidates}"
      :taken(name, owner) => "the name {name} already belongs to {owner}"
    }
  }
}

pub fn AliasMap.new() -> AliasMap<K, V> {
  AliasMap { entries: Map(), owners: Map(), nicknames: NicknameIndex.new(), next_id: 0 }
}

// Returns the number of entries.
pub fn AliasMap.size(self) -> Size { @entries.size }

// Returns the entry that a name reaches, and what the name is to it.
pub fn AliasMap.lookup(self, name: read K) -> Lookup<K, V> {
  from self

  if @owners.get(name) is some(id) {
    owner = @entries[id]
    return :found(owner, if name == owner.key { :key } else { :alias })
  }

  ids = @nicknames.sharers_of(name)
  match ids {
    [] => :missing
    [id] => :found(@entries[id], :nickname)
    else => :ambiguous(ids.map(id => @entries[id]))
  }
}

// Returns the value itself and not a copy, so it can be changed in place.
pub fn AliasMap.value(self, name: read K) -> edit V fails Refusal<K> {
  @entries[@resolve(name)].value
}

// Stores a value as a new entry. It's refused if the key is another entry's exclusive name.
pub fn AliasMap.insert(edit self, key: read K, take value: V) fails Refusal<K> {
  if @owners.get(key) is some(owner) { fail :taken(key, @entries[owner].key) }
  @entries[@next_id] = Entry.new(key, value)
  @owners[key] = @next_id
  @next_id += 1
}

// Gives the entry that `name` reaches another exclusive name. It's refused if another entry owns
// it.
pub fn AliasMap.add_alias(edit self, name: read K, alias: read K) fails Refusal<K> {
  id = @resolve(name)
  if @owners.get(alias) is some(owner) and owner != id { fail :taken(alias, @entries[owner].key) }
  @entries[id].add_alias(alias)
  @owners[alias] = id
  @nicknames.remove(alias, id)
}

// Gives the entry that `name` reaches a nickname, which other entries may have too. While another
// entry owns that name, the nickname is hidden. A name that the entry already has keeps its role.
pub fn AliasMap.add_nickname(edit self, name: read K, nickname: read K) fails Refusal<K> {
  id = @resolve(name)
  if @entries[id].add_nickname(nickname) { @nicknames.add(nickname, id) }
}

fn AliasMap.resolve(self, name: read K) -> Id fails Refusal<K> {
  if @owners.get(name) is some(id) { return id }
  ids = @nicknames.sharers_of(name)
  match ids {
    [] => fail :unknown(name)
    [id] => id
    else => fail :ambiguous(name, ids.map(id => @entries[id].key))
  }
}
