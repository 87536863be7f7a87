// Gives the package and the model in model.tests the same calls, and compares their answers.
import aliasmap { AliasMap, Entry, Refusal, Row }

import ./model { Answer, Letter, Model, PlainRow, Step, parts_of }

fn apply(edit map: AliasMap<Letter, Text>, step: Step, value: Str) -> PlainRow? {
  match step {
    :insert(key) => map.insert(key, value)
    :add_alias(name, alias) => map.add_alias(name, alias)
    :add_nickname(name, nickname) => map.add_nickname(name, nickname)
    :promote(name) => map.promote(name)
    :remove_name(name, unwanted) => map.remove_name(name, unwanted)
    :remove(name) => return row_of(map.remove(name))
    :edit_value(name) => map.value(name) = value
    :merge(kept, absorbed) => map.merge(kept, absorbed, (first, second) => "{first}+{second}")
    :merge_in_place(kept, absorbed) =>
      map.merge_in_place(kept, absorbed, (first, second) => first.add("+{second}"))
    :split(name, hands) => return row_of(map.split(name, parts_of(hands, value)))
  }

  none
}

fn row_of(entry: Entry<Letter, Text>) -> PlainRow {
  PlainRow {
    key: entry.key,
    aliases: Letter.all.filter(name => entry.aliases.has(name)),
    nicknames: Letter.all.filter(name => entry.nicknames.has(name)),
    value: entry.value,
  }
}

// A map and its model, which are given the same calls.
type Both { map: AliasMap<Letter, Text> = AliasMap.new(), model: Model = Model {} }

// Starts from nothing, and takes the steps. Each value is its step's number.
fn Both.after(steps: [Step]) -> Both {
  var both = Both {}
  for at, step in steps { both.step(step, "{at}") }
  both
}

// Takes a step in both, and compares everything that a caller can see.
fn Both.step(edit self, step: Step, value: Str) {
  var refusal: Refusal<Letter>? = none, reasons = List<Refusal<Letter>>()
  var returned: PlainRow? = none, should_return: PlainRow? = none
  { returned = apply(edit @map, step, value) } catch given { refusal = given }
  { should_return = @model.apply(step, value) } catch refused { reasons = refused.reasons }
  expect returned == should_return
  if refusal is some(given) { expect reasons.has(given) } else { expect reasons.is_empty() }
  compare(@map, @model)
}

fn compare(map: AliasMap<Letter, Text>, model: Model) {
  rows = map.entries().map(entry => row_of(entry))
  expect map.size() == model.rows.size
  expect rows.sorted_by(row => Int(row.key)) == model.rows.sorted_by(row => Int(row.key))
  for name in Letter.all {
    reached = model.reached(name)
    match map.lookup(name) {
      :missing => expect reached.is_empty()
      :found(entry, role) => expect reached == [row_of(entry)] and role == reached[0].role_of(name)
      :ambiguous(entries) =>
        expect entries.size > 1 and reached == entries.map(entry => row_of(entry))
    }

    keys = reached.map(row => row.key)
    match reached {
      [] => expect map.value(name) fails :unknown(name)
      [row] => expect map.value(name) == row.value
      else => expect map.value(name) fails :ambiguous(name, keys)
    }
  }
}

fn add_text(edit kept: Text, take taken: Text) { kept.add("+{taken}") }

// Previews and loads a table, and compares everything that a caller can see.
fn Both.load(edit self, lines: [PlainRow]) {
  rows = lines.map(row => Row {
    key: row.key,
    aliases: row.aliases,
    nicknames: row.nicknames,
    value: row.value,
  })

  previewed = Answer.loaded(@map.preview(rows)) catch refusal { :refused(refusal.clashes) }
  loaded = Answer.loaded(@map.load(rows, add_text)) catch refusal { :refused(refusal.clashes) }
  expect loaded == @model.load(lines) and previewed == loaded
  compare(@map, @model)
}

test "any steps give what the model gives" (keys: List<Letter>, steps: List<Step>) {
  _ = Both.after(keys.first_items(3).map(key => Step.insert(key)) + steps)
}

test "a long run gives what the model gives" (steps: [Step; 200]) { _ = Both.after(steps) }

// A random deal is nearly always refused, so this tries every deal of :a into two parts with these
// keys. Each part's other names are any of `dealt`.
fn compare_two_way_splits(setup: [Step], dealt: [Letter], first_key: Letter, second_key: Letter) {
  start = Both.after(setup)
  choices = subsets(dealt)
  for first in choices {
    for second in choices {
      var both = copy start
      hands: List<(Letter, List<Letter>)> = [(first_key, first), (second_key, second)]
      both.step(:split(:a, hands), "part ")
    }
  }
}

fn subsets(names: [Letter]) -> List<List<Letter>> {
  var all: List<List<Letter>> = [[]]
  for name in names { all += all.map(subset => subset + [name]) }
  all
}

test "every two-way split gives what the model gives" {
  setup: List<Step> = [
    :insert(:a),
    :add_alias(:a, :b),
    :add_alias(:a, :c),
    :add_nickname(:a, :d),
    :add_nickname(:a, :e),
    :insert(:e),
    :add_nickname(:e, :d),
    :add_nickname(:e, :b),
  ]
  compare_two_way_splits(setup, [:a, :b, :c, :d, :e], each(Letter.all), each(Letter.all))
}

// Here :c is another entry's key, :d its alias and :e its nickname, and no entry has :f.
test "every two-way split with new keys gives what the model gives" {
  setup: List<Step> = [
    :insert(:a),
    :add_nickname(:a, :b),
    :insert(:c),
    :add_alias(:c, :d),
    :add_nickname(:c, :e),
  ]
  compare_two_way_splits(setup, [:a, :b, :d, :e, :f], each(Letter.all), each(Letter.all))
}

// With three parts, a name can be shared by some and not others, or by two before it's a third's
// key. Here :b is an alias, and the hidden nickname of :c.
test "every three-way split gives what the model gives" {
  setup: List<Step> = [:insert(:a), :add_alias(:a, :b), :insert(:c), :add_nickname(:c, :b)]
  start = Both.after(setup)
  choices: List<List<Letter>> = subsets([:a, :b]) + [[:a, :b, :a]]
  hands = Letter.all.flat_map(key => choices.map(names => (key, names)))
  first = hands[each(0..hands.size)]
  for second in hands {
    for third in hands {
      var both = copy start
      both.step(:split(:a, [first, second, third]), "part ")
    }
  }
}

// Rows with more names than this nearly always clash.
data ShortRow { key: Letter, alias: Letter?, nicknames: [Letter?; 2] }

fn ShortRow.row(self, value: Str) -> PlainRow {
  aliases = [@alias].filter_map(name => name)
  PlainRow { key: @key, aliases, nicknames: @nicknames.filter_map(name => name), value }
}

test "any table gives what the model gives" (steps: [Step; 30], lines: List<PlainRow>) {
  var both = Both.after(steps)
  both.load(lines)
}

test "short loads among other steps give what the model gives" (
  rounds: [([Step; 8], [ShortRow?; 4]); 25],
) {
  var both = Both {}
  for round, (steps, drawn) in rounds {
    short = drawn.filter_map(row => row)
    both.load(List.filled_by(short.size, at => short[at].row("{round}.{at}")))
    for step in steps { both.step(step, "{round}") }
  }
}

test "a map that's rebuilt from its rows answers as it did" (steps: [Step; 100]) {
  var both = Both {}
  for at, step in steps {
    both.step(step, "{at}")
    var rebuilt = AliasMap<Letter, Text>.new()
    rebuilt.load((copy both.map).into_rows(), add_text)
    compare(rebuilt, both.model)
  }
}

// Each row has at most one alias and one nickname. Here :c is an alias and a hidden nickname, :d is
// a shared nickname and :e a lone one, and no entry has :f.
test "every table of two short rows gives what the model gives" {
  setup: List<Step> = [
    :insert(:a),
    :insert(:b),
    :add_alias(:a, :c),
    :add_nickname(:b, :c),
    :add_nickname(:b, :d),
    :add_nickname(:a, :d),
    :add_nickname(:b, :e),
  ]
  start = Both.after(setup)
  seconds = short_rows(each(Letter.all), "second")
  for first in short_rows(each(Letter.all), "first") {
    for second in seconds {
      var both = copy start
      both.load([first, second])
    }
  }
}

fn short_rows(key: Letter, value: Str) -> List<PlainRow> {
  choices = subsets(Letter.all).filter(names => names.size <= 1)
  choices.flat_map(aliases => choices.map(nicknames => PlainRow { key, aliases, nicknames, value }))
}
