// Turns the `--for` options into combinations, each with a value for every name.
import system
import ./lists { NumberList, Whole }
import ./parser

const max_rows = 1000

// The value that a name has in one row.
pub data Setting { name: Text, value: Whole }

pub type Refusal = illegal_name(Text) | repeated_name(Text) | bad_list(name: Text) | too_many_rows

pub Refusal is Shown {
  fn text(self) -> LogLine {
    match self {
      :illegal_name(name) => "{name} isn't a legal name"
      :repeated_name(name) => "{name} is given twice"
      :bad_list(name) => "the values of {name} {system.unquoted_line(lists.how_to_write)}"
      :too_many_rows => "there can be at most 1,000 rows"
    }
  }
}

// Takes each option's name and list, and returns the settings for each row of the table. The first
// name changes slowest, and with no options, there's one combination that sets nothing.
pub fn combinations(options: [(Text, Text)]) -> List<List<Setting>> fails Refusal {
  var found: List<List<Setting>> = [[]], names = Set<Text>()
  for (name, text) in options {
    if not parser.is_name(name) { fail Refusal.illegal_name(name) }
    if names.has(name) { fail Refusal.repeated_name(name) }
    names.add(name)

    list = NumberList.read(text) else fail Refusal.bad_list(name)
    values = list.in_order(max_rows / found.size) else fail Refusal.too_many_rows
    found = found.flat_map(earlier => values.map(value => earlier + [Setting { name, value }]))
  }

  found
}
