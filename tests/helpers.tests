// What the tests of several subjects share.
import aliasmap { AliasMap, Part }

pub fn units() -> AliasMap<Text, Int> {
  var map = AliasMap<Text, Int>.new()
  map.insert("meter", 1000)
  map.add_alias("meter", "metre")
  map.insert("mile", 1_609_344)
  map
}

// The units, with "m" as a nickname of both.
pub fn nicknamed() -> AliasMap<Text, Int> {
  var map = units()
  map.add_nickname("mile", "m")
  map.add_nickname("meter", "m")
  map.add_nickname("mile", "mi")
  map
}

// Inserts the keys in order, and gives each the nickname "m".
pub fn sharing_m(keys: List<Text>) -> AliasMap<Text, Int> {
  var map = AliasMap<Text, Int>.new()
  for key in keys {
    map.insert(key, 0)
    map.add_nickname(key, "m")
  }

  map
}

// Describes a lookup in a few words, such as "meter by alias".
pub fn describe<V: Owned>(map: AliasMap<Text, V>, name: Str) -> Text {
  match map.lookup(name) {
    :found(found, role) => "{found.key} by {role.name}"
    :ambiguous(candidates) => candidates.map(candidate => candidate.key).join(" or ")
    :missing => "missing"
  }
}

// This can't be copied.
pub unique type Jar { pub label: Text, pub inside: List<Jar> = [] }

pub fn part(key: Str, names: List<Text> = []) -> Part<Text, Int> {
  Part { key, names, value: key.size }
}
