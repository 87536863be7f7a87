// Compares the package with a plain list of entries, oldest first, that has no indexes.
import aliasmap { AliasMap, Entry, Part, Role }

// With so few names, random steps often collide.
type Name = a | b | c | d | e | f

data Row { key: Name, aliases: List<Name> = [], nicknames: List<Name> = [], value: Text }
type Model { rows: List<Row> = [] }
data Refused {}

type Step =
  | insert(Name)
  | add_alias(Name, Name)
  | add_nickname(Name, Name)
  | promote(Name)
  | remove_name(Name, Name)
  | remove(Name)
  | edit_value(Name)
  | merge(Name, Name)
  | split(Name, List<(Name, List<Name>)>)

fn Row.exclusive(self) -> List<Name> { [@key] + @aliases }

fn Row.names(self) -> List<Name> { @exclusive() + @nicknames }

fn Model.is_taken(self, name: Name) -> Bool { @rows.any(row => row.exclusive().has(name)) }

fn Model.reached(self, name: Name) -> List<Row> {
  owners = @rows.filter(row => row.exclusive().has(name))
  if owners.is_empty() { @rows.filter(row => row.nicknames.has(name)) } else { owners }
}

fn Model.position(self, name: Name) -> Int {
  [row] = @reached(name) else fail Refused {}
  @rows.find(row) else panic("a row that's reached is in the list")
}

// Keeps only the strongest role of each name.
fn Row.tidy(edit self) {
  key = @key
  @aliases = Name.all.filter(name => name != key and @aliases.has(name))
  @nicknames = Name.all.filter(name => not @exclusive().has(name) and @nicknames.has(name))
}

fn Model.apply(edit self, step: Step, value: Str) {
  match step {
    :insert(key) => {
      if @is_taken(key) { fail Refused {} }
      @rows.push(Row { key, value })
    }
    :add_alias(name, alias) => {
      at = @position(name)
      if @is_taken(alias) and not @rows[at].exclusive().has(alias) { fail Refused {} }
      @rows[at].aliases.push(alias)
    }
    :add_nickname(name, nickname) => @rows[@position(name)].nicknames.push(nickname)
    :promote(name) => {
      edit row = @rows[@position(name)]
      row.aliases.push(row.key)
      row.key = name
    }
    :remove_name(name, unwanted) => {
      edit row = @rows[@position(name)]
      if not (row.aliases + row.nicknames).has(unwanted) { fail Refused {} }
      row.aliases.retain(alias => alias != unwanted)
      row.nicknames.retain(nickname => nickname != unwanted)
    }
    :remove(name) => _ = @rows.remove(@position(name))
    :edit_value(name) => @rows[@position(name)].value = value
    :merge(kept, absorbed) => @merge(@position(kept), @position(absorbed))
    :split(name, hands) => @split(@position(name), parts_of(hands, value))
  }

  for edit row in @rows { row.tidy() }
}

fn Model.merge(edit self, kept: Int, absorbed: Int) {
  if kept == absorbed { fail Refused {} }
  other = copy @rows[absorbed]
  @rows[kept].aliases += other.exclusive()
  @rows[kept].nicknames += other.nicknames
  @rows[kept].value += "+{other.value}"
  _ = @rows.remove(absorbed)
}

fn Model.split(edit self, at: Int, parts: [Part<Name, Text>]) {
  whole = copy @rows[at]
  if parts.any(part => not whole.exclusive().has(part.key)) { fail Refused {} }
  for name in Name.all {
    times = parts.count(part => part.key == name or part.names.has(name))
    if (times > 0) != whole.names().has(name) { fail Refused {} }
    if times > 1 and whole.exclusive().has(name) { fail Refused {} }
  }

  _ = @rows.remove(at)
  for part in parts {
    aliases = part.names.filter(name => whole.exclusive().has(name))
    nicknames = part.names.filter(name => whole.nicknames.has(name))
    @rows.push(Row { key: part.key, aliases, nicknames, value: part.value })
  }
}

fn parts_of(hands: [(Name, List<Name>)], value: Str) -> List<Part<Name, Text>> {
  hands.map(((key, names)) => Part { key, names, value: "{value}{key}" })
}

fn apply(edit map: AliasMap<Name, Text>, step: Step, value: Str) {
  match step {
    :insert(key) => map.insert(key, value)
    :add_alias(name, alias) => map.add_alias(name, alias)
    :add_nickname(name, nickname) => map.add_nickname(name, nickname)
    :promote(name) => map.promote(name)
    :remove_name(name, unwanted) => map.remove_name(name, unwanted)
    :remove(name) => _ = map.remove(name)
    :edit_value(name) => map.value(name) = value
    :merge(kept, absorbed) => map.merge(kept, absorbed, (first, second) => "{first}+{second}")
    :split(name, hands) => _ = map.split(name, parts_of(hands, value))
  }
}

fn row_of(entry: Entry<Name, Text>) -> Row {
  Row {
    key: entry.key,
    aliases: Name.all.filter(name => entry.aliases.has(name)),
    nicknames: Name.all.filter(name => entry.nicknames.has(name)),
    value: entry.value,
  }
}

fn Row.role_of(self, name: Name) -> Role {
  if name == @key { :key } else if @aliases.has(name) { :alias } else { :nickname }
}

// Takes a step in both, and compares everything that a caller can see.
fn step_both(edit map: AliasMap<Name, Text>, edit model: Model, step: Step, value: Str) {
  var was_refused = false, should_be_refused = false
  apply(edit map, step, value) catch _ { was_refused = true }
  model.apply(step, value) catch _ { should_be_refused = true }
  expect was_refused == should_be_refused

  rows = map.entries().map(entry => row_of(entry))
  expect map.size() == model.rows.size
  expect rows.sorted_by(row => Int(row.key)) == model.rows.sorted_by(row => Int(row.key))
  for name in Name.all {
    reached = model.reached(name)
    match map.lookup(name) {
      :missing => expect reached.is_empty()
      :found(entry, role) => expect reached == [row_of(entry)] and role == reached[0].role_of(name)
      :ambiguous(entries) =>
        expect entries.size > 1 and reached == entries.map(entry => row_of(entry))
    }
  }
}

test "any steps give what the model gives" (keys: List<Name>, steps: List<Step>) {
  var map = AliasMap<Name, Text>.new(), model = Model {}
  for at, step in keys.first_items(3).map(key => Step.insert(key)) + steps {
    step_both(edit map, edit model, step, "{at}")
  }
}

test "a long run gives what the model gives" (steps: [Step; 200]) {
  var map = AliasMap<Name, Text>.new(), model = Model {}
  for at, step in steps { step_both(edit map, edit model, step, "{at}") }
}

// A random deal is nearly always refused, so this tries every deal of a busy entry into two parts.
test "every two-way split gives what the model gives" {
  var start = AliasMap<Name, Text>.new(), start_model = Model {}
  setup: List<Step> = [
    :insert(:a),
    :add_alias(:a, :b),
    :add_alias(:a, :c),
    :add_nickname(:a, :d),
    :add_nickname(:a, :e),
    :insert(:e),
    :add_nickname(:e, :d),
    :add_nickname(:e, :b),
  ]
  for at, step in setup { step_both(edit start, edit start_model, step, "{at}") }

  first_key = each(Name.all)
  second_key = each(Name.all)
  for first in 0..32 {
    for second in 0..32 {
      var map = copy start, model = copy start_model
      hands: List<(Name, List<Name>)> = [(first_key, subset(first)), (second_key, subset(second))]
      step_both(edit map, edit model, :split(:a, hands), "part ")
    }
  }
}

fn subset(bits: Int) -> List<Name> { Name.all.filter(name => ((bits >> Int(name)) & 1) == 1) }
