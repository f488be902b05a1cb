// The table of several runs, with a row for each combination of values.
part of report

type Column = mean | median | wanted(Rate) | named(Whole) | stopped

fn columns(questions: Questions) -> List<Column> {
  var all: List<Column> = [:mean, :median]
  for rate in reverse questions.rates.sorted() { all.push(:wanted(rate)) }
  for number in questions.named_in_order() { all.push(:named(number)) }
  all.push(:stopped)
  all
}

fn Column.heading(self) -> Text {
  match self {
    :mean => "Mean"
    :median => "Median"
    :wanted(rate) => "Want {rate.text().without_trailing_zeros()}%"
    :named(number) => "Target {number}"
    :stopped => "Stopped"
  }
}

fn Column.cell(self, spread: Spread, goal: Goal) -> Text {
  if spread.outcomes.is_empty() and self is :mean | :median | :wanted(_) { return "-" }

  match self {
    :mean => two_places(spread.mean_in_hundredths())
    :median => "{spread.median().value}"
    :wanted(rate) => {
      target = targets.closest(spread, goal, rate) else panic("some roll finished")
      "{target.number} ({percent(target.successes, spread.trials)})"
    }
    :named(number) => chance(spread, goal, number)
    :stopped => "{(spread.trials - spread.finished()).with_commas()} ({stopped_share(spread)})"
  }
}

// This is all that's kept of a run, so that a table takes the memory of just its largest.
pub type GridRow { cells: List<Text>, has_stopped: Bool }

pub fn grid_row(settings: [Setting], spread: Spread, questions: Questions) -> GridRow {
  GridRow {
    cells: settings.map(setting => "{setting.value}")
      + columns(questions).map(column => column.cell(spread, questions.goal)),
    has_stopped: not spread.stopped.is_empty(),
  }
}

pub fn grid(
  names: [Text],
  rows: [GridRow],
  questions: Questions,
  trials: TrialNumber,
  setup: Setup,
) -> Text {
  var cells: List<List<Text>> = [names + columns(questions).map(column => column.heading())]
  for row in rows { cells.push(row.cells) }
  if not rows.any(row => row.has_stopped) {
    for edit line in cells { line.truncate(line.size - 1) }  // `Stopped` is the last column.
  }

  "{trial_count(trials)} a row with seed {setup.seed}."
    + " Success is the target {questions.goal.suffix}.\n\n{right_aligned(cells)}"
}
