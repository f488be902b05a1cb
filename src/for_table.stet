// The table that `--for` prints, with a row for each combination of values.
part of report

type Column = mean | median | wanted(Rate) | named(Whole) | stopped

fn columns(questions: Questions) -> List<Column> {
  // Each rate and each target has its own column, from easy to hard.
  spec rates = questions.rates.sorted()
  spec numbers = questions.named_in_order()
  claim result.size == rates.size + numbers.size + 3
  claim result[0] is :mean and result[1] is :median and result[result.size - 1] is :stopped
  claim every at, rate in rates { result[1 + rates.size - at] == :wanted(rate) }
  claim every at, number in numbers { result[2 + rates.size + at] == :named(number) }

  var all: List<Column> = [:mean, :median]
  for rate in reverse questions.rates.sorted() { all.push(:wanted(rate)) }
  for number in questions.named_in_order() { all.push(:named(number)) }
  all.push(:stopped)
  all
}

fn Column.heading(self) -> Text {
  match self {
    :mean => "Mean"
    :median => "Median"
    :wanted(rate) => "Want {rate.text().without_trailing_zeros()}%"
    :named(number) => "Target {number}"
    :stopped => "Stopped"
  }
}

spec fn with_share(number: [u8], count: Int, trials: TrialNumber) -> [u8] {
  number + " (".bytes + as_percent(count, trials) + ")".bytes
}

fn Column.cell(self, spread: Spread, goal: Goal) -> Text {
  claim match self {
    :mean | :median | :wanted(_) if spread.outcomes.is_empty() => result == "-"
    :mean => any mean: Int { spread.has_mean(mean) and result == in_hundredths(mean) }
    :median => any median: i32 {
      spread.has_median(median) and result == signed_decimal(median)
    }
    :wanted(rate) => targets.closest(spread, goal, rate) is some(target)
      and result == with_share(
        signed_decimal(target.number),
        successes(spread.outcomes, goal, target.number),
        spread.trials,
      )
    :named(number) => result == as_percent(successes(spread.outcomes, goal, number), spread.trials)
    :stopped => {
      count = spread.stopped.sum(stopped => stopped.count)
      result == with_share(decimal_with_commas(count), count, spread.trials)
    }
  }

  if spread.outcomes.is_empty() and self is :mean | :median | :wanted(_) { return "-" }

  match self {
    :mean => two_places(spread.mean_in_hundredths())
    :median => "{spread.median().value}"
    :wanted(rate) => {
      target = targets.closest(spread, goal, rate) else panic("some roll finished")
      "{target.number} ({percent(target.successes, spread.trials)})"
    }
    :named(number) => chance(spread, goal, number)
    :stopped => "{(spread.trials - spread.finished()).with_commas()} ({stopped_share(spread)})"
  }
}

// This is all that's kept of a run, so that a table takes the memory of just its largest.
pub type ForRow { cells: List<Text>, has_stopped: Bool }

pub fn for_row(settings: [Setting], spread: Spread, questions: Questions) -> ForRow {
  claim result.has_stopped == (rolls(spread.outcomes) < spread.trials)
  claim result.cells.size == settings.size + columns(questions).size
  claim every at, setting in settings { result.cells[at] == signed_decimal(setting.value) }
  claim every at, column in columns(questions) {
    result.cells[settings.size + at] == column.cell(spread, questions.goal)
  }

  ForRow {
    cells: settings.map(setting => "{setting.value}")
      + columns(questions).map(column => column.cell(spread, questions.goal)),
    has_stopped: not spread.stopped.is_empty(),
  }
}

pub fn for_table(
  names: [Text],
  rows: [ForRow],
  questions: Questions,
  trials: TrialNumber,
  setup: Setup,
) -> Text {
  var cells: List<List<Text>> = [names + columns(questions).map(column => column.heading())]
  for row in rows { cells.push(row.cells) }
  if not rows.any(row => row.has_stopped) {
    for edit line in cells { line.truncate(line.size - 1) }  // `Stopped` is the last column.
  }

  "{trial_count(trials)} a row with seed {setup.seed}."
    + " Success is the target {questions.goal.suffix}.\n\n{right_aligned(cells)}"
}
