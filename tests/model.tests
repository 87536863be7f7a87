// Compares the package with a plain list of entries, oldest first, that has no indexes.
import aliasmap { AliasMap, Clash, Entry, Outcome, Part, Refusal, Report, Role, Shift }

// With so few names, random steps often collide.
type Name = a | b | c | d | e | f

data Row { key: Name, aliases: List<Name> = [], nicknames: List<Name> = [], value: Text }
type Model { rows: List<Row> = [] }

// Only a bad deal can have several reasons, and then a split may give any of them.
data Refused { reasons: List<Refusal<Name>> }

type Step =
  | insert(Name)
  | add_alias(Name, Name)
  | add_nickname(Name, Name)
  | promote(Name)
  | remove_name(Name, Name)
  | remove(Name)
  | edit_value(Name)
  | merge(Name, Name)
  | merge_in_place(Name, Name)
  | split(Name, List<(Name, List<Name>)>)

fn Row.exclusive(self) -> List<Name> { [@key] + @aliases }

fn Row.names(self) -> List<Name> { @exclusive() + @nicknames }

fn refuse(reason: Refusal<Name>) -> never { fail Refused { reasons: [reason] } }

// Returns the key of the row that has this exclusive name.
fn Model.owner(self, name: Name) -> Name? {
  @rows.first_where(row => row.exclusive().has(name))?.key
}

fn Model.reached(self, name: Name) -> List<Row> {
  owners = @rows.filter(row => row.exclusive().has(name))
  if owners.is_empty() { @rows.filter(row => row.nicknames.has(name)) } else { owners }
}

fn Model.position(self, name: Name) -> Int {
  rows = @reached(name)
  if rows.is_empty() { refuse(:unknown(name)) }
  if rows.size > 1 { refuse(:ambiguous(name, rows.map(row => row.key))) }
  @rows.find(rows[0]) else panic("a row that's reached is in the list")
}

// Keeps only the strongest role of each name.
fn Row.tidy(edit self) {
  key = @key
  @aliases = Name.all.filter(name => name != key and @aliases.has(name))
  @nicknames = Name.all.filter(name => not @exclusive().has(name) and @nicknames.has(name))
}

// Returns the row that a removal or a split gives back.
fn Model.apply(edit self, step: Step, value: Str) -> Row? {
  var returned: Row? = none
  match step {
    :insert(key) => {
      if @owner(key) is some(owner) { refuse(:taken(key, owner)) }
      @rows.push(Row { key, value })
    }
    :add_alias(name, alias) => {
      at = @position(name)
      if @owner(alias) is some(owner) and owner != @rows[at].key { refuse(:taken(alias, owner)) }
      @rows[at].aliases.push(alias)
    }
    :add_nickname(name, nickname) => @rows[@position(name)].nicknames.push(nickname)
    :promote(name) => {
      edit row = @rows[@position(name)]
      row.aliases.push(row.key)
      row.key = name
    }
    :remove_name(name, unwanted) => {
      edit row = @rows[@position(name)]
      if unwanted == row.key { refuse(:preferred_key(unwanted)) }
      if not row.names().has(unwanted) { refuse(:not_its_name(unwanted, row.key)) }
      row.aliases.retain(alias => alias != unwanted)
      row.nicknames.retain(nickname => nickname != unwanted)
    }
    :remove(name) => {
      at = @position(name)
      if @rows[at].nicknames.has(name) { refuse(:only_nickname(name, @rows[at].key)) }
      returned = @rows.remove(at)
    }
    :edit_value(name) => @rows[@position(name)].value = value
    :merge(kept, absorbed) | :merge_in_place(kept, absorbed) =>
      @merge(@position(kept), @position(absorbed))
    :split(name, hands) => returned = @split(@position(name), parts_of(hands, value))
  }

  for edit row in @rows { row.tidy() }
  returned
}

fn Model.merge(edit self, kept: Int, absorbed: Int) {
  if kept == absorbed { refuse(:same_entry(@rows[kept].key)) }
  other = copy @rows[absorbed]
  @rows[kept].aliases += other.exclusive()
  @rows[kept].nicknames += other.nicknames
  @rows[kept].value += "+{other.value}"
  _ = @rows.remove(absorbed)
}

fn times_dealt(name: Name, parts: [Part<Name, Text>]) -> Int {
  parts.count(part => part.key == name or part.names.has(name))
}

// Lists everything that's wrong with a deal of this row's names.
fn Model.faults_of(self, whole: Row, parts: [Part<Name, Text>]) -> List<Refusal<Name>> {
  var faults = List<Refusal<Name>>()
  for name in Name.all {
    times = times_dealt(name, parts)
    times_as_key = parts.count(part => part.key == name)
    if whole.names().has(name) {
      if times == 0 { faults.push(:not_dealt(name)) }
      if times > 1 and times_as_key > 0 and whole.exclusive().has(name) {
        faults.push(:dealt_twice(name))
      }

      if times_as_key > 0 and whole.nicknames.has(name) { faults.push(:not_exclusive(name)) }
    } else {
      if times > times_as_key { faults.push(:not_its_name(name, whole.key)) }
      if times_as_key > 1 { faults.push(:dealt_twice(name)) }
      if times_as_key > 0 and @owner(name) is some(owner) { faults.push(:taken(name, owner)) }
    }
  }

  faults
}

fn Model.split(edit self, at: Int, parts: [Part<Name, Text>]) -> Row {
  whole = copy @rows[at]
  reasons = @faults_of(whole, parts)
  if not reasons.is_empty() { fail Refused { reasons } }

  _ = @rows.remove(at)
  for part in parts {
    aliases =
      part.names.filter(name => whole.exclusive().has(name) and times_dealt(name, parts) == 1)
    nicknames = part.names.filter(name => whole.nicknames.has(name) or times_dealt(name, parts) > 1)
    @rows.push(Row { key: part.key, aliases, nicknames, value: part.value })
  }

  whole
}

fn parts_of(hands: [(Name, List<Name>)], value: Str) -> List<Part<Name, Text>> {
  hands.map(((key, names)) => Part { key, names, value: "{value}{key}" })
}

fn apply(edit map: AliasMap<Name, Text>, step: Step, value: Str) -> Row? {
  match step {
    :insert(key) => map.insert(key, value)
    :add_alias(name, alias) => map.add_alias(name, alias)
    :add_nickname(name, nickname) => map.add_nickname(name, nickname)
    :promote(name) => map.promote(name)
    :remove_name(name, unwanted) => map.remove_name(name, unwanted)
    :remove(name) => return row_of(map.remove(name))
    :edit_value(name) => map.value(name) = value
    :merge(kept, absorbed) => map.merge(kept, absorbed, (first, second) => "{first}+{second}")
    :merge_in_place(kept, absorbed) =>
      map.merge_in_place(kept, absorbed, (first, second) => first.add("+{second}"))
    :split(name, hands) => return row_of(map.split(name, parts_of(hands, value)))
  }

  none
}

fn row_of(entry: Entry<Name, Text>) -> Row {
  Row {
    key: entry.key,
    aliases: Name.all.filter(name => entry.aliases.has(name)),
    nicknames: Name.all.filter(name => entry.nicknames.has(name)),
    value: entry.value,
  }
}

fn Row.role_of(self, name: Name) -> Role {
  if name == @key { :key } else if @aliases.has(name) { :alias } else { :nickname }
}

// Takes a step in both, and compares everything that a caller can see.
fn step_both(edit map: AliasMap<Name, Text>, edit model: Model, step: Step, value: Str) {
  var refusal: Refusal<Name>? = none, reasons = List<Refusal<Name>>()
  var returned: Row? = none, should_return: Row? = none
  { returned = apply(edit map, step, value) } catch given { refusal = given }
  { should_return = model.apply(step, value) } catch refused { reasons = refused.reasons }
  expect returned == should_return
  if refusal is some(given) { expect reasons.has(given) } else { expect reasons.is_empty() }
  compare(map, model)
}

fn compare(map: AliasMap<Name, Text>, model: Model) {
  rows = map.entries().map(entry => row_of(entry))
  expect map.size() == model.rows.size
  expect rows.sorted_by(row => Int(row.key)) == model.rows.sorted_by(row => Int(row.key))
  for name in Name.all {
    reached = model.reached(name)
    match map.lookup(name) {
      :missing => expect reached.is_empty()
      :found(entry, role) => expect reached == [row_of(entry)] and role == reached[0].role_of(name)
      :ambiguous(entries) =>
        expect entries.size > 1 and reached == entries.map(entry => row_of(entry))
    }

    keys = reached.map(row => row.key)
    match reached {
      [] => expect map.value(name) fails :unknown(name)
      [row] => expect map.value(name) == row.value
      else => expect map.value(name) fails :ambiguous(name, keys)
    }
  }
}

test "any steps give what the model gives" (keys: List<Name>, steps: List<Step>) {
  var map = AliasMap<Name, Text>.new(), model = Model {}
  for at, step in keys.first_items(3).map(key => Step.insert(key)) + steps {
    step_both(edit map, edit model, step, "{at}")
  }
}

test "a long run gives what the model gives" (steps: [Step; 200]) {
  var map = AliasMap<Name, Text>.new(), model = Model {}
  for at, step in steps { step_both(edit map, edit model, step, "{at}") }
}

// A random deal is nearly always refused, so this tries every deal of :a into two parts with these
// keys. Each part's other names are any of `dealt`.
fn compare_two_way_splits(setup: [Step], dealt: [Name], first_key: Name, second_key: Name) {
  var start = AliasMap<Name, Text>.new(), start_model = Model {}
  for at, step in setup { step_both(edit start, edit start_model, step, "{at}") }

  choices = subsets(dealt)
  for first in choices {
    for second in choices {
      var map = copy start, model = copy start_model
      hands: List<(Name, List<Name>)> = [(first_key, first), (second_key, second)]
      step_both(edit map, edit model, :split(:a, hands), "part ")
    }
  }
}

fn subsets(names: [Name]) -> List<List<Name>> {
  var all: List<List<Name>> = [[]]
  for name in names { all += all.map(subset => subset + [name]) }
  all
}

test "every two-way split gives what the model gives" {
  setup: List<Step> = [
    :insert(:a),
    :add_alias(:a, :b),
    :add_alias(:a, :c),
    :add_nickname(:a, :d),
    :add_nickname(:a, :e),
    :insert(:e),
    :add_nickname(:e, :d),
    :add_nickname(:e, :b),
  ]
  compare_two_way_splits(setup, [:a, :b, :c, :d, :e], each(Name.all), each(Name.all))
}

// Here :c is another entry's key, :d its alias and :e its nickname, and no entry has :f.
test "every two-way split with new keys gives what the model gives" {
  setup: List<Step> = [
    :insert(:a),
    :add_nickname(:a, :b),
    :insert(:c),
    :add_alias(:c, :d),
    :add_nickname(:c, :e),
  ]
  compare_two_way_splits(setup, [:a, :b, :d, :e, :f], each(Name.all), each(Name.all))
}

// With three parts, a name can be shared by some and not others, or by two before it's a third's
// key. Here :b is an alias, and the hidden nickname of :c.
test "every three-way split gives what the model gives" {
  setup: List<Step> = [:insert(:a), :add_alias(:a, :b), :insert(:c), :add_nickname(:c, :b)]
  var start = AliasMap<Name, Text>.new(), start_model = Model {}
  for at, step in setup { step_both(edit start, edit start_model, step, "{at}") }

  choices: List<List<Name>> = subsets([:a, :b]) + [[:a, :b, :a]]
  hands = Name.all.flat_map(key => choices.map(names => (key, names)))
  first = hands[each(0..hands.size)]
  for second in hands {
    for third in hands {
      var map = copy start, model = copy start_model
      step_both(edit map, edit model, :split(:a, [first, second, third]), "part ")
    }
  }
}

type Answer = loaded(Report<Name>) | refused(List<Clash<Name>>)

fn first_appearances(names: [Name]) -> List<Name> {
  var seen = List<Name>()
  for name in names { seen.push_unique(name) }
  seen
}

// Returns the keys of the entries that a table's row matches.
fn Model.matches(self, row: Row) -> List<Name> {
  @rows
    .filter(held => held.exclusive().any(name => row.exclusive().has(name)))
    .map(held => held.key)
}

fn Model.clashes(self, lines: [Row]) -> List<Clash<Name>> {
  var clashes = List<Clash<Name>>()
  for at, row in lines {
    if @matches(row).size > 1 { clashes.push(:bridges(at, @matches(row))) }
  }

  for name in first_appearances(lines.flat_map(row => row.exclusive())) {
    claiming = List.filled_by(lines.size, at => at).filter(at => lines[at].exclusive().has(name))
    join_one = @rows.any(held => claiming.all(at => @matches(lines[at]) == [held.key]))
    if @owner(name) is none and claiming.size > 1 and not join_one {
      clashes.push(:contested(name, claiming))
    }
  }

  clashes
}

// The package predicts the shifts. This finds them by looking each name up before and after.
fn Model.load(edit self, lines: [Row]) -> Answer {
  clashes = @clashes(lines)
  if not clashes.is_empty() { return :refused(clashes) }

  before = copy self
  var outcomes = List<Outcome<Name>>(), shifts = List<Shift<Name>>()
  for row in lines {
    @rows.push(row)
    if before.matches(row) is [key] {
      @merge(before.position(key), @rows.size - 1)
      outcomes.push(:joined(key))
    } else {
      outcomes.push(:added)
    }
  }

  for edit row in @rows { row.tidy() }
  for name in first_appearances(lines.flat_map(row => row.names())) {
    was = before.reached(name).map(row => row.key)
    now = @reached(name).map(row => row.key)
    if not was.is_empty() and was != now { shifts.push(Shift { name, before: was, after: now }) }
  }

  :loaded(Report { outcomes, shifts })
}

fn add_text(edit kept: Text, take taken: Text) { kept.add("+{taken}") }

// Previews and loads a table, and compares everything that a caller can see.
fn load_both(edit map: AliasMap<Name, Text>, edit model: Model, lines: [Row]) {
  rows = lines.map(row => aliasmap.Row {
    key: row.key,
    aliases: row.aliases,
    nicknames: row.nicknames,
    value: row.value,
  })

  previewed = Answer.loaded(map.preview(rows)) catch refusal { :refused(refusal.clashes) }
  loaded = Answer.loaded(map.load(rows, add_text)) catch refusal { :refused(refusal.clashes) }
  expect loaded == model.load(lines) and previewed == loaded
  compare(map, model)
}

// Rows with more names than this nearly always clash.
data ShortRow { key: Name, alias: Name?, nicknames: [Name?; 2] }

fn ShortRow.row(self, value: Str) -> Row {
  aliases = [@alias].filter_map(name => name)
  Row { key: @key, aliases, nicknames: @nicknames.filter_map(name => name), value }
}

test "any table gives what the model gives" (steps: [Step; 30], lines: List<Row>) {
  var map = AliasMap<Name, Text>.new(), model = Model {}
  for at, step in steps { step_both(edit map, edit model, step, "{at}") }
  load_both(edit map, edit model, lines)
}

test "short loads among other steps give what the model gives" (
  rounds: [([Step; 8], [ShortRow?; 4]); 25],
) {
  var map = AliasMap<Name, Text>.new(), model = Model {}
  for round, (steps, drawn) in rounds {
    short = drawn.filter_map(row => row)
    load_both(edit map, edit model, List.filled_by(short.size, at => short[at].row("{round}.{at}")))
    for step in steps { step_both(edit map, edit model, step, "{round}") }
  }
}

test "a map that's rebuilt from its rows answers as it did" (steps: [Step; 100]) {
  var map = AliasMap<Name, Text>.new(), model = Model {}
  for at, step in steps {
    step_both(edit map, edit model, step, "{at}")
    var rebuilt = AliasMap<Name, Text>.new()
    rebuilt.load((copy map).into_rows(), add_text)
    compare(rebuilt, model)
  }
}

// Each row has at most one alias and one nickname. Here :c is an alias and a hidden nickname, :d is
// a shared nickname and :e a lone one, and no entry has :f.
test "every table of two short rows gives what the model gives" {
  setup: List<Step> = [
    :insert(:a),
    :insert(:b),
    :add_alias(:a, :c),
    :add_nickname(:b, :c),
    :add_nickname(:b, :d),
    :add_nickname(:a, :d),
    :add_nickname(:b, :e),
  ]
  var start = AliasMap<Name, Text>.new(), start_model = Model {}
  for at, step in setup { step_both(edit start, edit start_model, step, "{at}") }

  seconds = short_rows(each(Name.all), "second")
  for first in short_rows(each(Name.all), "first") {
    for second in seconds {
      var map = copy start, model = copy start_model
      load_both(edit map, edit model, [first, second])
    }
  }
}

fn short_rows(key: Name, value: Str) -> List<Row> {
  choices = subsets(Name.all).filter(names => names.size <= 1)
  choices.flat_map(aliases => choices.map(nicknames => Row { key, aliases, nicknames, value }))
}
