// A model of the package: a plain list of entries, oldest first, that has no indexes. It calls none
// of the package's code. against_model.tests compares the two.
import aliasmap { Clash, Outcome, Part, Refusal, Report, Role, Shift }

// With so few names, random steps often collide.
pub type Letter = a | b | c | d | e | f

// One of the model's entries, or a row of a table that it loads.
pub data PlainRow {
  key: Letter,
  aliases: List<Letter> = [],
  nicknames: List<Letter> = [],
  value: Text,
}

pub type Model { pub rows: List<PlainRow> = [] }

// Only a bad deal can have several reasons, and then a split may give any of them.
pub data Refused { reasons: List<Refusal<Letter>> }

pub type Step =
  | insert(Letter)
  | add_alias(Letter, Letter)
  | add_nickname(Letter, Letter)
  | promote(Letter)
  | remove_name(Letter, Letter)
  | remove(Letter)
  | edit_value(Letter)
  | merge(Letter, Letter)
  | merge_in_place(Letter, Letter)
  | split(Letter, List<(Letter, List<Letter>)>)

fn PlainRow.exclusive(self) -> List<Letter> { [@key] + @aliases }

fn PlainRow.names(self) -> List<Letter> { @exclusive() + @nicknames }

pub fn PlainRow.role_of(self, name: Letter) -> Role {
  if name == @key { :key } else if @aliases.has(name) { :alias } else { :nickname }
}

fn refuse(reason: Refusal<Letter>) -> never { fail Refused { reasons: [reason] } }

// Returns the key of the row that has this exclusive name.
fn Model.owner(self, name: Letter) -> Letter? {
  @rows.first_where(row => row.exclusive().has(name))?.key
}

pub fn Model.reached(self, name: Letter) -> List<PlainRow> {
  owners = @rows.filter(row => row.exclusive().has(name))
  if owners.is_empty() { @rows.filter(row => row.nicknames.has(name)) } else { owners }
}

fn Model.position(self, name: Letter) -> Int {
  rows = @reached(name)
  if rows.is_empty() { refuse(:unknown(name)) }
  if rows.size > 1 { refuse(:ambiguous(name, rows.map(row => row.key))) }
  @rows.find(rows[0]) else panic("a row that's reached is in the list")
}

// Keeps only the strongest role of each name.
fn PlainRow.tidy(edit self) {
  key = @key
  @aliases = Letter.all.filter(name => name != key and @aliases.has(name))
  @nicknames = Letter.all.filter(name => not @exclusive().has(name) and @nicknames.has(name))
}

// Returns the row that a removal or a split gives back.
pub fn Model.apply(edit self, step: Step, value: Str) -> PlainRow? {
  var returned: PlainRow? = none
  match step {
    :insert(key) => {
      if @owner(key) is some(owner) { refuse(:taken(key, owner)) }
      @rows.push(PlainRow { key, value })
    }
    :add_alias(name, alias) => {
      at = @position(name)
      if @owner(alias) is some(owner) and owner != @rows[at].key { refuse(:taken(alias, owner)) }
      @rows[at].aliases.push(alias)
    }
    :add_nickname(name, nickname) => @rows[@position(name)].nicknames.push(nickname)
    :promote(name) => {
      edit row = @rows[@position(name)]
      row.aliases.push(row.key)
      row.key = name
    }
    :remove_name(name, unwanted) => {
      edit row = @rows[@position(name)]
      if unwanted == row.key { refuse(:preferred_key(unwanted)) }
      if not row.names().has(unwanted) { refuse(:not_its_name(unwanted, row.key)) }
      row.aliases.retain(alias => alias != unwanted)
      row.nicknames.retain(nickname => nickname != unwanted)
    }
    :remove(name) => {
      at = @position(name)
      if @rows[at].nicknames.has(name) { refuse(:only_nickname(name, @rows[at].key)) }
      returned = @rows.remove(at)
    }
    :edit_value(name) => @rows[@position(name)].value = value
    :merge(kept, absorbed) | :merge_in_place(kept, absorbed) =>
      @merge(@position(kept), @position(absorbed))
    :split(name, hands) => returned = @split(@position(name), parts_of(hands, value))
  }

  for edit row in @rows { row.tidy() }
  returned
}

fn Model.merge(edit self, kept: Int, absorbed: Int) {
  if kept == absorbed { refuse(:same_entry(@rows[kept].key)) }
  other = copy @rows[absorbed]
  @rows[kept].aliases += other.exclusive()
  @rows[kept].nicknames += other.nicknames
  @rows[kept].value += "+{other.value}"
  _ = @rows.remove(absorbed)
}

fn times_dealt(name: Letter, parts: [Part<Letter, Text>]) -> Int {
  parts.count(part => part.key == name or part.names.has(name))
}

// Lists everything that's wrong with a deal of this row's names.
fn Model.faults_of(self, whole: PlainRow, parts: [Part<Letter, Text>]) -> List<Refusal<Letter>> {
  var faults = List<Refusal<Letter>>()
  for name in Letter.all {
    times = times_dealt(name, parts)
    times_as_key = parts.count(part => part.key == name)
    if whole.names().has(name) {
      if times == 0 { faults.push(:not_dealt(name)) }
      if times > 1 and times_as_key > 0 and whole.exclusive().has(name) {
        faults.push(:dealt_twice(name))
      }

      if times_as_key > 0 and whole.nicknames.has(name) { faults.push(:not_exclusive(name)) }
    } else {
      if times > times_as_key { faults.push(:not_its_name(name, whole.key)) }
      if times_as_key > 1 { faults.push(:dealt_twice(name)) }
      if times_as_key > 0 and @owner(name) is some(owner) { faults.push(:taken(name, owner)) }
    }
  }

  faults
}

fn Model.split(edit self, at: Int, parts: [Part<Letter, Text>]) -> PlainRow {
  whole = copy @rows[at]
  reasons = @faults_of(whole, parts)
  if not reasons.is_empty() { fail Refused { reasons } }

  _ = @rows.remove(at)
  for part in parts {
    aliases =
      part.names.filter(name => whole.exclusive().has(name) and times_dealt(name, parts) == 1)
    nicknames = part.names.filter(name => whole.nicknames.has(name) or times_dealt(name, parts) > 1)
    @rows.push(PlainRow { key: part.key, aliases, nicknames, value: part.value })
  }

  whole
}

pub fn parts_of(hands: [(Letter, List<Letter>)], value: Str) -> List<Part<Letter, Text>> {
  hands.map(((key, names)) => Part { key, names, value: "{value}{key}" })
}

pub type Answer = loaded(Report<Letter>) | refused(List<Clash<Letter>>)

fn first_appearances(names: [Letter]) -> List<Letter> {
  var seen = List<Letter>()
  for name in names { seen.push_unique(name) }
  seen
}

// Returns the keys of the entries that a table's row matches.
fn Model.matches(self, row: PlainRow) -> List<Letter> {
  @rows
    .filter(held => held.exclusive().any(name => row.exclusive().has(name)))
    .map(held => held.key)
}

fn Model.clashes(self, lines: [PlainRow]) -> List<Clash<Letter>> {
  var clashes = List<Clash<Letter>>()
  for at, row in lines {
    if @matches(row).size > 1 { clashes.push(:bridges(at, @matches(row))) }
  }

  for name in first_appearances(lines.flat_map(row => row.exclusive())) {
    claiming = List.filled_by(lines.size, at => at).filter(at => lines[at].exclusive().has(name))
    join_one = @rows.any(held => claiming.all(at => @matches(lines[at]) == [held.key]))
    if @owner(name) is none and claiming.size > 1 and not join_one {
      clashes.push(:contested(name, claiming))
    }
  }

  clashes
}

// The package predicts the shifts. This finds them by looking each name up before and after.
pub fn Model.load(edit self, lines: [PlainRow]) -> Answer {
  clashes = @clashes(lines)
  if not clashes.is_empty() { return :refused(clashes) }

  before = copy self
  var outcomes = List<Outcome<Letter>>(), shifts = List<Shift<Letter>>()
  for row in lines {
    @rows.push(row)
    if before.matches(row) is [key] {
      @merge(before.position(key), @rows.size - 1)
      outcomes.push(:joined(key))
    } else {
      outcomes.push(:added)
    }
  }

  for edit row in @rows { row.tidy() }
  for name in first_appearances(lines.flat_map(row => row.names())) {
    was = before.reached(name).map(row => row.key)
    now = @reached(name).map(row => row.key)
    if not was.is_empty() and was != now { shifts.push(Shift { name, before: was, after: now }) }
  }

  :loaded(Report { outcomes, shifts })
}
