// Compares the package with a plain list of entries, oldest first, that has no indexes.
import aliasmap { AliasMap, Clash, Entry, Outcome, Part, Refusal, Report, Role, Row, Shift }

// With so few names, random steps often collide.
type Letter = a | b | c | d | e | f

// One of the model's entries, or a row of a table that it loads.
data PlainRow { key: Letter, aliases: List<Letter> = [], nicknames: List<Letter> = [], value: Text }
type Model { rows: List<PlainRow> = [] }

// Only a bad deal can have several reasons, and then a split may give any of them.
data Refused { reasons: List<Refusal<Letter>> }

type Step =
  | insert(Letter)
  | add_alias(Letter, Letter)
  | add_nickname(Letter, Letter)
  | promote(Letter)
  | remove_name(Letter, Letter)
  | remove(Letter)
  | edit_value(Letter)
  | merge(Letter, Letter)
  | merge_in_place(Letter, Letter)
  | split(Letter, List<(Letter, List<Letter>)>)

fn PlainRow.exclusive(self) -> List<Letter> { [@key] + @aliases }

fn PlainRow.names(self) -> List<Letter> { @exclusive() + @nicknames }

fn refuse(reason: Refusal<Letter>) -> never { fail Refused { reasons: [reason] } }

// Returns the key of the row that has this exclusive name.
fn Model.owner(self, name: Letter) -> Letter? {
  @rows.first_where(row => row.exclusive().has(name))?.key
}

fn Model.reached(self, name: Letter) -> List<PlainRow> {
  owners = @rows.filter(row => row.exclusive().has(name))
  if owners.is_empty() { @rows.filter(row => row.nicknames.has(name)) } else { owners }
}

fn Model.position(self, name: Letter) -> Int {
  rows = @reached(name)
  if rows.is_empty() { refuse(:unknown(name)) }
  if rows.size > 1 { refuse(:ambiguous(name, rows.map(row => row.key))) }
  @rows.find(rows[0]) else panic("a row that's reached is in the list")
}

// Keeps only the strongest role of each name.
fn PlainRow.tidy(edit self) {
  key = @key
  @aliases = Letter.all.filter(name => name != key and @aliases.has(name))
  @nicknames = Letter.all.filter(name => not @exclusive().has(name) and @nicknames.has(name))
}

// Returns the row that a removal or a split gives back.
fn Model.apply(edit self, step: Step, value: Str) -> PlainRow? {
  var returned: PlainRow? = none
  match step {
    :insert(key) => {
      if @owner(key) is some(owner) { refuse(:taken(key, owner)) }
      @rows.push(PlainRow { key, value })
    }
    :add_alias(name, alias) => {
      at = @position(name)
      if @owner(alias) is some(owner) and owner != @rows[at].key { refuse(:taken(alias, owner)) }
      @rows[at].aliases.push(alias)
    }
    :add_nickname(name, nickname) => @rows[@position(name)].nicknames.push(nickname)
    :promote(name) => {
      edit row = @rows[@position(name)]
      row.aliases.push(row.key)
      row.key = name
    }
    :remove_name(name, unwanted) => {
      edit row = @rows[@position(name)]
      if unwanted == row.key { refuse(:preferred_key(unwanted)) }
      if not row.names().has(unwanted) { refuse(:not_its_name(unwanted, row.key)) }
      row.aliases.retain(alias => alias != unwanted)
      row.nicknames.retain(nickname => nickname != unwanted)
    }
    :remove(name) => {
      at = @position(name)
      if @rows[at].nicknames.has(name) { refuse(:only_nickname(name, @rows[at].key)) }
      returned = @rows.remove(at)
    }
    :edit_value(name) => @rows[@position(name)].value = value
    :merge(kept, absorbed) | :merge_in_place(kept, absorbed) =>
      @merge(@position(kept), @position(absorbed))
    :split(name, hands) => returned = @split(@position(name), parts_of(hands, value))
  }

  for edit row in @rows { row.tidy() }
  returned
}

fn Model.merge(edit self, kept: Int, absorbed: Int) {
  if kept == absorbed { refuse(:same_entry(@rows[kept].key)) }
  other = copy @rows[absorbed]
  @rows[kept].aliases += other.exclusive()
  @rows[kept].nicknames += other.nicknames
  @rows[kept].value += "+{other.value}"
  _ = @rows.remove(absorbed)
}

fn times_dealt(name: Letter, parts: [Part<Letter, Text>]) -> Int {
  parts.count(part => part.key == name or part.names.has(name))
}

// Lists everything that's wrong with a deal of this row's names.
fn Model.faults_of(self, whole: PlainRow, parts: [Part<Letter, Text>]) -> List<Refusal<Letter>> {
  var faults = List<Refusal<Letter>>()
  for name in Letter.all {
    times = times_dealt(name, parts)
    times_as_key = parts.count(part => part.key == name)
    if whole.names().has(name) {
      if times == 0 { faults.push(:not_dealt(name)) }
      if times > 1 and times_as_key > 0 and whole.exclusive().has(name) {
        faults.push(:dealt_twice(name))
      }

      if times_as_key > 0 and whole.nicknames.has(name) { faults.push(:not_exclusive(name)) }
    } else {
      if times > times_as_key { faults.push(:not_its_name(name, whole.key)) }
      if times_as_key > 1 { faults.push(:dealt_twice(name)) }
      if times_as_key > 0 and @owner(name) is some(owner) { faults.push(:taken(name, owner)) }
    }
  }

  faults
}

fn Model.split(edit self, at: Int, parts: [Part<Letter, Text>]) -> PlainRow {
  whole = copy @rows[at]
  reasons = @faults_of(whole, parts)
  if not reasons.is_empty() { fail Refused { reasons } }

  _ = @rows.remove(at)
  for part in parts {
    aliases =
      part.names.filter(name => whole.exclusive().has(name) and times_dealt(name, parts) == 1)
    nicknames = part.names.filter(name => whole.nicknames.has(name) or times_dealt(name, parts) > 1)
    @rows.push(PlainRow { key: part.key, aliases, nicknames, value: part.value })
  }

  whole
}

fn parts_of(hands: [(Letter, List<Letter>)], value: Str) -> List<Part<Letter, Text>> {
  hands.map(((key, names)) => Part { key, names, value: "{value}{key}" })
}

fn apply(edit map: AliasMap<Letter, Text>, step: Step, value: Str) -> PlainRow? {
  match step {
    :insert(key) => map.insert(key, value)
    :add_alias(name, alias) => map.add_alias(name, alias)
    :add_nickname(name, nickname) => map.add_nickname(name, nickname)
    :promote(name) => map.promote(name)
    :remove_name(name, unwanted) => map.remove_name(name, unwanted)
    :remove(name) => return row_of(map.remove(name))
    :edit_value(name) => map.value(name) = value
    :merge(kept, absorbed) => map.merge(kept, absorbed, (first, second) => "{first}+{second}")
    :merge_in_place(kept, absorbed) =>
      map.merge_in_place(kept, absorbed, (first, second) => first.add("+{second}"))
    :split(name, hands) => return row_of(map.split(name, parts_of(hands, value)))
  }

  none
}

fn row_of(entry: Entry<Letter, Text>) -> PlainRow {
  PlainRow {
    key: entry.key,
    aliases: Letter.all.filter(name => entry.aliases.has(name)),
    nicknames: Letter.all.filter(name => entry.nicknames.has(name)),
    value: entry.value,
  }
}

fn PlainRow.role_of(self, name: Letter) -> Role {
  if name == @key { :key } else if @aliases.has(name) { :alias } else { :nickname }
}

// A map and its model, which are given the same calls.
type Both { map: AliasMap<Letter, Text> = AliasMap.new(), model: Model = Model {} }

// Starts from nothing, and takes the steps. Each value is its step's number.
fn Both.after(steps: [Step]) -> Both {
  var both = Both {}
  for at, step in steps { both.step(step, "{at}") }
  both
}

// Takes a step in both, and compares everything that a caller can see.
fn Both.step(edit self, step: Step, value: Str) {
  var refusal: Refusal<Letter>? = none, reasons = List<Refusal<Letter>>()
  var returned: PlainRow? = none, should_return: PlainRow? = none
  { returned = apply(edit @map, step, value) } catch given { refusal = given }
  { should_return = @model.apply(step, value) } catch refused { reasons = refused.reasons }
  expect returned == should_return
  if refusal is some(given) { expect reasons.has(given) } else { expect reasons.is_empty() }
  compare(@map, @model)
}

fn compare(map: AliasMap<Letter, Text>, model: Model) {
  rows = map.entries().map(entry => row_of(entry))
  expect map.size() == model.rows.size
  expect rows.sorted_by(row => Int(row.key)) == model.rows.sorted_by(row => Int(row.key))
  for name in Letter.all {
    reached = model.reached(name)
    match map.lookup(name) {
      :missing => expect reached.is_empty()
      :found(entry, role) => expect reached == [row_of(entry)] and role == reached[0].role_of(name)
      :ambiguous(entries) =>
        expect entries.size > 1 and reached == entries.map(entry => row_of(entry))
    }

    keys = reached.map(row => row.key)
    match reached {
      [] => expect map.value(name) fails :unknown(name)
      [row] => expect map.value(name) == row.value
      else => expect map.value(name) fails :ambiguous(name, keys)
    }
  }
}

test "any steps give what the model gives" (keys: List<Letter>, steps: List<Step>) {
  _ = Both.after(keys.first_items(3).map(key => Step.insert(key)) + steps)
}

test "a long run gives what the model gives" (steps: [Step; 200]) { _ = Both.after(steps) }

// A random deal is nearly always refused, so this tries every deal of :a into two parts with these
// keys. Each part's other names are any of `dealt`.
fn compare_two_way_splits(setup: [Step], dealt: [Letter], first_key: Letter, second_key: Letter) {
  start = Both.after(setup)
  choices = subsets(dealt)
  for first in choices {
    for second in choices {
      var both = copy start
      hands: List<(Letter, List<Letter>)> = [(first_key, first), (second_key, second)]
      both.step(:split(:a, hands), "part ")
    }
  }
}

fn subsets(names: [Letter]) -> List<List<Letter>> {
  var all: List<List<Letter>> = [[]]
  for name in names { all += all.map(subset => subset + [name]) }
  all
}

test "every two-way split gives what the model gives" {
  setup: List<Step> = [
    :insert(:a),
    :add_alias(:a, :b),
    :add_alias(:a, :c),
    :add_nickname(:a, :d),
    :add_nickname(:a, :e),
    :insert(:e),
    :add_nickname(:e, :d),
    :add_nickname(:e, :b),
  ]
  compare_two_way_splits(setup, [:a, :b, :c, :d, :e], each(Letter.all), each(Letter.all))
}

// Here :c is another entry's key, :d its alias and :e its nickname, and no entry has :f.
test "every two-way split with new keys gives what the model gives" {
  setup: List<Step> = [
    :insert(:a),
    :add_nickname(:a, :b),
    :insert(:c),
    :add_alias(:c, :d),
    :add_nickname(:c, :e),
  ]
  compare_two_way_splits(setup, [:a, :b, :d, :e, :f], each(Letter.all), each(Letter.all))
}

// With three parts, a name can be shared by some and not others, or by two before it's a third's
// key. Here :b is an alias, and the hidden nickname of :c.
test "every three-way split gives what the model gives" {
  setup: List<Step> = [:insert(:a), :add_alias(:a, :b), :insert(:c), :add_nickname(:c, :b)]
  start = Both.after(setup)
  choices: List<List<Letter>> = subsets([:a, :b]) + [[:a, :b, :a]]
  hands = Letter.all.flat_map(key => choices.map(names => (key, names)))
  first = hands[each(0..hands.size)]
  for second in hands {
    for third in hands {
      var both = copy start
      both.step(:split(:a, [first, second, third]), "part ")
    }
  }
}

type Answer = loaded(Report<Letter>) | refused(List<Clash<Letter>>)

fn first_appearances(names: [Letter]) -> List<Letter> {
  var seen = List<Letter>()
  for name in names { seen.push_unique(name) }
  seen
}

// Returns the keys of the entries that a table's row matches.
fn Model.matches(self, row: PlainRow) -> List<Letter> {
  @rows
    .filter(held => held.exclusive().any(name => row.exclusive().has(name)))
    .map(held => held.key)
}

fn Model.clashes(self, lines: [PlainRow]) -> List<Clash<Letter>> {
  var clashes = List<Clash<Letter>>()
  for at, row in lines {
    if @matches(row).size > 1 { clashes.push(:bridges(at, @matches(row))) }
  }

  for name in first_appearances(lines.flat_map(row => row.exclusive())) {
    claiming = List.filled_by(lines.size, at => at).filter(at => lines[at].exclusive().has(name))
    join_one = @rows.any(held => claiming.all(at => @matches(lines[at]) == [held.key]))
    if @owner(name) is none and claiming.size > 1 and not join_one {
      clashes.push(:contested(name, claiming))
    }
  }

  clashes
}

// The package predicts the shifts. This finds them by looking each name up before and after.
fn Model.load(edit self, lines: [PlainRow]) -> Answer {
  clashes = @clashes(lines)
  if not clashes.is_empty() { return :refused(clashes) }

  before = copy self
  var outcomes = List<Outcome<Letter>>(), shifts = List<Shift<Letter>>()
  for row in lines {
    @rows.push(row)
    if before.matches(row) is [key] {
      @merge(before.position(key), @rows.size - 1)
      outcomes.push(:joined(key))
    } else {
      outcomes.push(:added)
    }
  }

  for edit row in @rows { row.tidy() }
  for name in first_appearances(lines.flat_map(row => row.names())) {
    was = before.reached(name).map(row => row.key)
    now = @reached(name).map(row => row.key)
    if not was.is_empty() and was != now { shifts.push(Shift { name, before: was, after: now }) }
  }

  :loaded(Report { outcomes, shifts })
}

fn add_text(edit kept: Text, take taken: Text) { kept.add("+{taken}") }

// Previews and loads a table, and compares everything that a caller can see.
fn Both.load(edit self, lines: [PlainRow]) {
  rows = lines.map(row => Row {
    key: row.key,
    aliases: row.aliases,
    nicknames: row.nicknames,
    value: row.value,
  })

  previewed = Answer.loaded(@map.preview(rows)) catch refusal { :refused(refusal.clashes) }
  loaded = Answer.loaded(@map.load(rows, add_text)) catch refusal { :refused(refusal.clashes) }
  expect loaded == @model.load(lines) and previewed == loaded
  compare(@map, @model)
}

// Rows with more names than this nearly always clash.
data ShortRow { key: Letter, alias: Letter?, nicknames: [Letter?; 2] }

fn ShortRow.row(self, value: Str) -> PlainRow {
  aliases = [@alias].filter_map(name => name)
  PlainRow { key: @key, aliases, nicknames: @nicknames.filter_map(name => name), value }
}

test "any table gives what the model gives" (steps: [Step; 30], lines: List<PlainRow>) {
  var both = Both.after(steps)
  both.load(lines)
}

test "short loads among other steps give what the model gives" (
  rounds: [([Step; 8], [ShortRow?; 4]); 25],
) {
  var both = Both {}
  for round, (steps, drawn) in rounds {
    short = drawn.filter_map(row => row)
    both.load(List.filled_by(short.size, at => short[at].row("{round}.{at}")))
    for step in steps { both.step(step, "{round}") }
  }
}

test "a map that's rebuilt from its rows answers as it did" (steps: [Step; 100]) {
  var both = Both {}
  for at, step in steps {
    both.step(step, "{at}")
    var rebuilt = AliasMap<Letter, Text>.new()
    rebuilt.load((copy both.map).into_rows(), add_text)
    compare(rebuilt, both.model)
  }
}

// Each row has at most one alias and one nickname. Here :c is an alias and a hidden nickname, :d is
// a shared nickname and :e a lone one, and no entry has :f.
test "every table of two short rows gives what the model gives" {
  setup: List<Step> = [
    :insert(:a),
    :insert(:b),
    :add_alias(:a, :c),
    :add_nickname(:b, :c),
    :add_nickname(:b, :d),
    :add_nickname(:a, :d),
    :add_nickname(:b, :e),
  ]
  start = Both.after(setup)
  seconds = short_rows(each(Letter.all), "second")
  for first in short_rows(each(Letter.all), "first") {
    for second in seconds {
      var both = copy start
      both.load([first, second])
    }
  }
}

fn short_rows(key: Letter, value: Str) -> List<PlainRow> {
  choices = subsets(Letter.all).filter(names => names.size <= 1)
  choices.flat_map(aliases => choices.map(nicknames => PlainRow { key, aliases, nicknames, value }))
}
