// Why a call is refused, and how a message shows names.

part of aliasmap

// Why a call was refused. A refused call changes nothing.
pub type Refusal<K: Key + Copy + Owned> =
  | unknown(K)
  // Each candidate is an entry's preferred key.
  | ambiguous(name: K, candidates: List<K>)
  | taken(name: K, owner: K)
  // The entry whose preferred key is `key` doesn't have this name.
  | not_its_name(name: K, key: K)
  | preferred_key(K)
  // Both names of a merge reach the entry that has this preferred key.
  | same_entry(K)
  // A split left this name out.
  | not_dealt(K)
  // A split made this name one part's key, and dealt it to another part too.
  | dealt_twice(K)
  // A split gave this nickname as a part's key.
  | not_exclusive(K)
  // `remove` was given a nickname of the entry whose preferred key is `key`.
  | only_nickname(name: K, key: K)

Refusal<K: Key + Copy + Owned + Shown> is Shown {
  fn text(self) -> Text {
    on_one_line(match self {
      :unknown(name) => "no entry is called {as_listed(name)}"
      :ambiguous(name, candidates) => "the name {as_listed(name)} could mean any of {candidates}"
      :taken(name, owner) => "the name {as_listed(name)} already belongs to {as_listed(owner)}"
      :not_dealt(name) => "the name {as_listed(name)} wasn't dealt to any part"
      :dealt_twice(name) => "{as_listed(name)} is a part's key, so it can't go to another part too"
      :not_exclusive(name) => "{as_listed(name)} is only a nickname, so it can't be a part's key"
      :only_nickname(name, key) => "{as_listed(name)} is only a nickname of {as_listed(key)}"
      :same_entry(key) => "{as_listed(key)} can't be merged with itself"
      :not_its_name(name, key) => "{as_listed(name)} isn't one of the names of {as_listed(key)}"
      :preferred_key(name) =>
        "{as_listed(name)} is a preferred key, so promote another name before removing it"
    })
  }
}

// Shows a name just as a list of names would, so text is in quotes and escaped.
fn as_listed<K: Copy + Shown>(name: K) -> Text { "{[name]}".trim_prefix("[").trim_suffix("]") }

// A list doesn't escape a name whose type chooses its own text, which may hold a line break.
fn on_one_line(message: Str) -> Text { message.replace("\n", `\n`).replace("\r", `\x0d`) }
