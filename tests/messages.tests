// What has to be true of every message, whatever names it's about.
import aliasmap { Clash, LoadRefusal, Refusal }

fn names_in(refusal: Refusal<Text>) -> List<Text> {
  match refusal {
    :unknown(name) | :preferred_key(name) | :same_entry(name) => [name]
    :not_dealt(name) | :dealt_twice(name) | :not_exclusive(name) => [name]
    :taken(name, key) | :not_its_name(name, key) | :only_nickname(name, key) => [name, key]
    :ambiguous(name, keys) => [name] + keys
  }
}

fn names_in_clash(clash: Clash<Text>) -> List<Text> {
  match clash {
    :bridges(_, keys) => keys
    :contested(name, _) => [name]
  }
}

// Whether the message has each name, just as a list of Text shows it.
fn shows(message: Str, names: List<Text>) -> Bool {
  names.all(name => {
    listed = "{[name]}"
    message.contains(listed[1..listed.size - 1])
  })
}

fn is_one_line(message: Str) -> Bool { not message.has('\n') and not message.has('\r') }

test "a refusal is one line, and shows its names as a list does" (refusal: Refusal<Text>) {
  expect is_one_line("{refusal}") and shows("{refusal}", names_in(refusal))
}

test "a refused load has one line for each clash, with its names" (refusal: LoadRefusal<Text>) {
  lines = "{refusal}".lines()
  expect lines.size == refusal.clashes.size
  for at, clash in refusal.clashes {
    expect lines[at] == "{clash}"
    expect is_one_line(lines[at]) and shows(lines[at], names_in_clash(clash))
  }
}

// A name that chooses its own text, which a list doesn't escape.
data Label { words: Text }

Label is Shown {
  fn text(self) -> Text { @words }
}

test "a refusal is one line, even if its names choose their own text" (refusal: Refusal<Label>) {
  expect is_one_line("{refusal}")
}

test "a clash is one line, even if its names choose their own text" (clash: Clash<Label>) {
  expect is_one_line("{clash}")
}

test "a line break in a name's own text is escaped as it is in a Text" {
  label = Label { words: "x\r\ny" }
  refusal: Refusal<Label> = :ambiguous(label, [label])
  expect "{refusal}" == `the name x\x0d\ny could mean any of [x\x0d\ny]`
  expect "{[label.words]}" == `["x\x0d\ny"]`
}
