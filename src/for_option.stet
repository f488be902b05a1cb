// The rules of `--for`: which rows the options ask for, how a row's values are written into the
// procedure, and what's refused. README.md gives them in a user's words.
import system
import ./lists { NumberList, Whole }
import ./parser { Parser }
import ./procedure { Number, Procedure, Slot, Statement }
import ./tokens { Mistake, Token }

const max_rows = 1000

// The value that a name has in one row.
pub data Setting { name: Text, value: Whole }

pub type Refusal =
  | illegal_name(Text)
  | repeated_name(Text)
  | bad_list(name: Text)
  | too_many_rows
  | absent_name(Text)
  | unread_name(Text)

pub Refusal is Shown {
  fn text(self) -> LogLine {
    match self {
      :illegal_name(name) => "--for: {quoted_line(name)} isn't a legal name"
      :repeated_name(name) => "--for: {quoted_line(name)} is given twice"
      :bad_list(name) => "--for: the values of {name} {system.unquoted_line(lists.how_to_write)}"
      :too_many_rows => "--for: there can be at most 1,000 rows"
      :absent_name(name) => "--for: {name} appears nowhere in the procedure"
      :unread_name(name) => "--for: {name} is never read, or only after a line sets it again"
    }
  }
}

// Takes each option's name and list, and returns the settings for each row of the table. The first
// name changes slowest, and with no options, there's one combination that sets nothing.
pub fn combinations(options: [(Text, Text)]) -> List<List<Setting>> fails Refusal {
  var found: List<List<Setting>> = [[]], names = Set<Text>()
  for (name, text) in options {
    if not parser.is_name(name) { fail Refusal.illegal_name(name) }
    if names.has(name) { fail Refusal.repeated_name(name) }
    names.add(name)

    list = NumberList.read(text) else fail Refusal.bad_list(name)
    values = list.in_order(max_rows / found.size) else fail Refusal.too_many_rows
    found = found.flat_map(earlier => values.map(value => earlier + [Setting { name, value }]))
  }

  found
}

// Gives the procedure that it would be with the settings written in, whose names have to differ.
pub fn parse(source: Str, settings: [Setting]) -> Procedure fails Mistake {
  var reader = Parser(source)
  write_in(edit reader, settings)
}

// The same, but if there's no mistake, this refuses a name that isn't read. Neither depends on the
// settings' values, so checking one combination checks them all.
pub fn parse_and_check(source: Str, settings: [Setting]) -> Procedure fails Mistake | Refusal {
  var reader = Parser(source)
  written = write_in(edit reader, settings)
  refuse_unread(reader, written, settings)
  written
}

// A value replaces its name's default, or else goes before the first line. The source itself is
// left alone, so that a mistake points into what the user wrote.
fn write_in(edit reader: Parser, settings: [Setting]) -> Procedure {
  var first_lines = List<Statement>(), by_default = Map<Size, Whole>()
  for Setting { name, value } in settings {
    if find_default(reader.tokens, name) is some(token) {
      by_default[token] = value
    } else {
      first_lines.push(set_to(edit reader, name, value, "{name} = {value}"))
    }
  }

  reader.procedure(first_lines, (edit here) => {
    value = by_default.get(here.at) else return here.line(is_outermost: true)
    replace_default(edit here, value)
  })
}

// A name has a default if it first appears being set to a number, outside every block and not from
// itself. This returns the name's token there.
fn find_default(source: [Token], name: Str) -> Size? {
  at = try source.find_where(token => token.text == name)
  before = source[..at]
  after = source[at + 1..]
  rest_of_line = after[..try after.find_where(token => token.kind is :line_end | :end)]

  begins_line = before.last() is not some(previous) or previous.kind is :line_end
  is_set = begins_line and rest_of_line.first()?.text == "="
  depth = before.count(token => token.text == "\{") - before.count(token => token.text == "}")
  if is_set and depth == 0 and rest_of_line.all(token => token.text != name) { at } else { none }
}

fn replace_default(edit reader: Parser, value: Whole) -> Statement {
  start = reader.at
  name = copy reader.tokens[start].text
  reader.need(name)
  reader.need("=")
  discard_right_side(edit reader)

  // The value takes the place of the right side's first token, so the line keeps its spacing.
  var line = copy reader.tokens[start..start + 3]
  line[2].text = "{value}"
  set_to(edit reader, name, value, tokens.quote(line))
}

// It's still read, so that a mistake in it can't swallow what follows. But it never runs, so it may
// use names that have no value, as numbers or as dice.
fn discard_right_side(edit reader: Parser) {
  reader.scope.has_stand_ins = true
  _ = reader.number()
  reader.scope.has_stand_ins = false
}

// The notation has no negative numbers, only a minus sign.
fn set_to(edit reader: Parser, name: Str, value: Whole, take text: Text) -> Statement {
  digits = Number.literal(i32(value.abs()))
  number = if value < 0 { parser.negative(digits) } else { digits }
  :set_number(reader.scope.add_number(name), number, text)
}

// A name that's misspelled or overwritten would otherwise give the same odds in every row.
fn refuse_unread(reader: Parser, written: Procedure, settings: [Setting]) {
  unread = settings.map(setting => setting.name).filter(name => {
    some(:number(slot)) = reader.scope.get(name) else panic("each setting has been written in")
    not reads_first(lines_after_value(written.body, slot), slot)
  })

  for name in unread {
    if not reader.tokens.any(token => token.text == name) { fail Refusal.absent_name(name) }
  }

  if unread.first() is some(name) { fail Refusal.unread_name(name) }
}

// The first line to set a setting's slot is the one that gives it its value.
fn lines_after_value(body: [Statement], slot: Slot) -> [Statement] {
  at = body.find_where(line => sets(line, slot)) else panic("each setting has been written in")
  body[at + 1..]
}

fn sets(line: Statement, slot: Slot) -> Bool { line is :set_number(into, _, _) and into == slot }

// Whether a block reads a number before one of its own lines sets it. A line in an inner block
// may never run, so it only hides the number from the rest of that block.
fn reads_first(body: [Statement], slot: Slot) -> Bool {
  for line in body {
    is_read = match line {
      :set_number(_, number, _) | :finish(number, _) => number.reads(slot)
      :set_pool(_, pool, _) => pool.reads(slot)
      :choose(branches, otherwise) => branches.any(
        branch => branch.head.reads(slot) or reads_first(branch.body, slot)
      ) or reads_first(otherwise, slot)
      :repeat_while(clause) | :repeat_times(clause) =>
        clause.head.reads(slot) or reads_first(clause.body, slot)
      :restart => false
    }

    if is_read { return true }
    if sets(line, slot) { return false }
  }

  false
}
