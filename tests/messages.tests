// The messages of refusals and clashes: first their wording, and then what has to be true of every
// one, whatever names it's about.
import aliasmap { AliasMap, Clash, LoadRefusal, Part, Refusal, Row }

import ./helpers { nicknamed, part }

fn message(refusal: Refusal<Text>) -> Text { "{refusal}" }

test "a refusal says which names it's about" {
  expect message(:unknown("inch")) == `no entry is called "inch"`
  expect message(:ambiguous("m", ["meter", "mile"]))
    == `the name "m" could mean any of ["meter", "mile"]`
  expect message(:taken("metre", "meter")) == `the name "metre" already belongs to "meter"`
  expect message(:not_its_name("metre", "mile")) == `"metre" isn't one of the names of "mile"`
  expect message(:preferred_key("meter"))
    == `"meter" is a preferred key, so promote another name before removing it`
  expect message(:same_entry("meter")) == `"meter" can't be merged with itself`
  expect message(:not_dealt("m")) == `the name "m" wasn't dealt to any part`
  expect message(:dealt_twice("metre"))
    == `"metre" is a part's key, so it can't go to another part too`
  expect message(:not_exclusive("m")) == `"m" is only a nickname, so it can't be a part's key`
  expect message(:only_nickname("m", "mile")) == `"m" is only a nickname of "mile"`
}

test "a refusal shows text in quotes, so that a stray space can be seen" {
  var map = nicknamed()
  expect map.remove("meter ") fails refusal and "{refusal}" == `no entry is called "meter "`
  expect map.insert("metre", 1) fails refusal
    and "{refusal}" == `the name "metre" already belongs to "meter"`
  expect map.remove("m") fails refusal
    and "{refusal}" == `the name "m" could mean any of ["meter", "mile"]`
}

test "a refusal shows a name that has brackets or quotes, or is empty" {
  var map = AliasMap<Text, Int>.new()
  expect map.remove("[a]") fails refusal and "{refusal}" == `no entry is called "[a]"`
  expect map.remove(`say "hi"`) fails refusal and "{refusal}" == `no entry is called "say \"hi\""`
  map.insert("", 0)
  expect map.remove_name("", "") fails refusal
    and "{refusal}" == `"" is a preferred key, so promote another name before removing it`
}

type Length = meter | mile

fn message_of_second_insert<K: Key + Copy + Owned + Shown>(key: K) -> Text {
  var map = AliasMap<K, Int>.new()
  for _ in 0..2 {
    map.insert(key, 0) catch refusal { return "{refusal}" }
  }

  "accepted"
}

test "a refusal adds no quotes to a number or a variant, and leaves a list its brackets" {
  expect message_of_second_insert(7) == "the name 7 already belongs to 7"
  expect message_of_second_insert(Length.meter) == "the name meter already belongs to meter"
  expect message_of_second_insert([[7]]) == "the name [[7]] already belongs to [[7]]"
}

// Returns why "ton", whose alias is "tn", can't be split into these parts, if it can't.
fn refusal_of_deal(parts: List<Part<Text, Int>>) -> Refusal<Text>? {
  var map = AliasMap<Text, Int>.new()
  map.insert("ton", 907)
  map.add_alias("ton", "tn")
  _ = map.split("ton", parts) catch refusal { return refusal }
  none
}

test "a split that shares a key is told that it's a key" {
  expect refusal_of_deal([part("ton", ["tn"]), part("long ton", ["ton"])]) is some(refusal)
    and refusal == :dealt_twice("ton")
    and message(refusal) == `"ton" is a part's key, so it can't go to another part too`
  expect refusal_of_deal([part("short ton", ["ton", "tn"]), part("short ton")]) is some(refusal)
    and refusal == :dealt_twice("short ton")
    and message(refusal) == `"short ton" is a part's key, so it can't go to another part too`
}

// A part whose key and names are any of the entry's, or a new name.
fn each_part() -> Part<Text, Int> {
  names: List<Text> = ["ton", "tn", "long ton"]
  part(each(names), names.filter(_ => each(false, true)))
}

test "a refused split's message names a fault that the deal has, and not something that's allowed" {
  parts = [each_part(), each_part()]
  refusal = refusal_of_deal([parts[0], parts[1]]) else return
  said = message(refusal)
  expect ["ton", "tn", "long ton"].any(name => {
    quoted = "\"{name}\""
    holders = parts.count(dealt => dealt.key == name or dealt.names.has(name))
    is_key = parts.any(dealt => dealt.key == name)
    is_listed = parts.any(dealt => dealt.key != name and dealt.names.has(name))
    (holders == 0 and name != "long ton" and said == "the name {quoted} wasn't dealt to any part")
      or (is_listed and name == "long ton" and said == "{quoted} isn't one of the names of \"ton\"")
      or (is_key
        and holders == 2
        and said == "{quoted} is a part's key, so it can't go to another part too")
  })
}

test "a refused load has a line for every clash" {
  refusal = LoadRefusal<Text> {
    clashes: [
      :bridges(1, ["cilantro", "coriander"]),
      :bridges(4, ["eggplant", "cilantro", "scallion"]),
      :contested("zucchini", [0, 3]),
      :contested("kothimir", [1, 3]),
    ],
  }

  expect "{refusal}" == """
    row 1 matches each of ["cilantro", "coriander"]
    row 4 matches each of ["eggplant", "cilantro", "scallion"]
    the name "zucchini" is claimed by rows [0, 3]
    the name "kothimir" is claimed by rows [1, 3]
    """
}

test "a clash is one line, even if its name is empty or has a line break" {
  var map = AliasMap<Text, Int>.new()
  keys: List<Text> = ["x\ny", "x\ny", "", ""]
  expect map.load(keys.map(key => Row { key, value: 0 }), (_kept, _taken) => {}) fails refusal
    and "{refusal}".lines()
      == [`the name "x\ny" is claimed by rows [0, 1]`, `the name "" is claimed by rows [2, 3]`]
}

fn names_in(refusal: Refusal<Text>) -> List<Text> {
  match refusal {
    :unknown(name) | :preferred_key(name) | :same_entry(name) => [name]
    :not_dealt(name) | :dealt_twice(name) | :not_exclusive(name) => [name]
    :taken(name, key) | :not_its_name(name, key) | :only_nickname(name, key) => [name, key]
    :ambiguous(name, keys) => [name] + keys
  }
}

fn names_in_clash(clash: Clash<Text>) -> List<Text> {
  match clash {
    :bridges(_, keys) => keys
    :contested(name, _) => [name]
  }
}

// Whether the message has each name, just as a list of Text shows it.
fn shows(message: Str, names: List<Text>) -> Bool {
  names.all(name => {
    listed = "{[name]}"
    message.contains(listed[1..listed.size - 1])
  })
}

fn is_one_line(message: Str) -> Bool { not message.has('\n') and not message.has('\r') }

test "a refusal is one line, and shows its names as a list does" (refusal: Refusal<Text>) {
  expect is_one_line("{refusal}") and shows("{refusal}", names_in(refusal))
}

test "a refused load has one line for each clash, with its names" (refusal: LoadRefusal<Text>) {
  lines = "{refusal}".lines()
  expect lines.size == refusal.clashes.size
  for at, clash in refusal.clashes {
    expect lines[at] == "{clash}"
    expect is_one_line(lines[at]) and shows(lines[at], names_in_clash(clash))
  }
}

// A name that chooses its own text, which a list doesn't escape.
data Label { words: Text }

Label is Shown {
  fn text(self) -> Text { @words }
}

test "a refusal is one line, even if its names choose their own text" (refusal: Refusal<Label>) {
  expect is_one_line("{refusal}")
}

test "a clash is one line, even if its names choose their own text" (clash: Clash<Label>) {
  expect is_one_line("{clash}")
}

test "a line break in a name's own text is escaped as it is in a Text" {
  label = Label { words: "x\r\ny" }
  refusal: Refusal<Label> = :ambiguous(label, [label])
  expect "{refusal}" == `the name x\x0d\ny could mean any of [x\x0d\ny]`
  expect "{[label.words]}" == `["x\x0d\ny"]`
}
