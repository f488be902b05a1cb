// Words and lays out what the command prints.
part for_table

import unicode
import ./bands { Band, RowLimit }
import ./for_option { Setting }
import ./lists { Whole }
import ./replay { Replay }
import ./spread { Spread, Stopped, rolls }
import ./targets { Goal, Questions, Rate, successes }
import ./trial { Setup, TrialNumber }

const bar_width = 36

// A bar's last character, by how many eighths of it are filled.
const bar_ends: List<Text> = ["", "▏", "▎", "▍", "▌", "▋", "▊", "▉"]

// Writes a number of hundredths, as in -12.05.
spec fn in_hundredths(number: Int) -> [u8] {
  digits = zero_padded(number.abs() % 100, 2)
  (if number < 0 { "-".bytes } else { [] })
    + signed_decimal(number.abs() / 100)
    + ".".bytes
    + digits
}

fn two_places(hundredths: Int) -> Text {
  claim result == in_hundredths(hundredths)

  size = hundredths.abs()
  "{if hundredths < 0 { "-" } else { "" }}{size / 100}.{(size % 100).zero_pad(2)}"
}

// A share of the trials, to the nearest hundredth of a percent. A tie goes up.
spec fn as_percent(count: Int, trials: TrialNumber) -> [u8] {
  opaque

  if count > 0 and count * 20_000 < trials { return "<0.01%".bytes }
  if count < trials and (trials - count) * 20_000 <= trials { return ">99.99%".bytes }
  in_hundredths((count * 20_000 + trials) / (2 * trials)) + "%".bytes
}

fn percent(count: Int, trials: TrialNumber) -> Text {
  require 0 <= count <= trials
  claim result == as_percent(count, trials)

  // Nothing that came up looks impossible, and nothing that ever failed looks certain.
  claim (result == "0.00%") == (count == 0)
  claim (result == "100.00%") == (count == trials)

  hundredths = count.mul_div(10_000, trials, :half_up) else panic("a share always fits")
  if hundredths == 0 and count > 0 { return "<0.01%" }
  if hundredths == 10_000 and count < trials { return ">99.99%" }
  "{two_places(hundredths)}%"
}

fn bar(count: Int, longest: Int) -> Text {
  eighths = count * bar_width * 8 / longest
  "█".repeat(eighths / 8) + bar_ends[eighths % 8]
}

fn right_aligned(cells: List<List<Text>>) -> Text {
  unicode.format_table(cells, cells[0].map(_ => unicode.Align.right))
}

fn label(band: Band) -> Text {
  if band.low == band.high { "{band.low}" } else { "{band.low} to {band.high}" }
}

fn averages(spread: Spread) -> Text {
  require not spread.outcomes.is_empty()
  claim any mean: Int {
    any median: i32 {
      spread.has_mean(mean)
        and spread.has_median(median)
        and result
          == "mean ".bytes + in_hundredths(mean) + " and median ".bytes + signed_decimal(median)
    }
  }

  (mean, median) = (spread.mean_in_hundredths(), spread.median().value)
  "mean {two_places(mean)} and median {median}"
}

fn trial_count(trials: TrialNumber) -> Text {
  "{trials.with_commas()} {if trials == 1 { "trial" } else { "trials" }}"
}

pub fn summary(spread: Spread, setup: Setup) -> Text {
  claim if spread.outcomes.first() is some(low) and spread.outcomes.last() is some(high) {
    result.ends_with(" Results from {low.value} to {high.value}, with {averages(spread)}.\n")
  }

  heading = "{trial_count(spread.trials)} with seed {setup.seed}."
  if spread.outcomes.is_empty() { return "{heading} None of them finished.\n" }

  (low, high) = (spread.outcomes[0], spread.outcomes[spread.outcomes.size - 1])
  "{heading} Results from {low.value} to {high.value}, with {averages(spread)}.\n"
}

pub fn outcome_table(spread: Spread, goal: Goal, row_limit: RowLimit) -> Text {
  if spread.outcomes.is_empty() { return "" }

  cells = outcome_cells(spread, goal, bands.group(spread.outcomes, row_limit))
  unicode.format_table(cells, [:right, :right, :right, :right])
}

// Whether a line has the true numbers for a band's range of results. Its chances are shares of all
// the trials, and the second is that of meeting the easiest target in the range.
spec fn tells_of_band(line: [Text], spread: Spread, goal: Goal, band: Band) -> Bool {
  count = band.rolls_in(spread.outcomes)
  easiest = if goal is :at_least { band.low } else { band.high }
  line.size >= 4
    and line[0] == (if band.low == band.high { "{band.low}" } else { "{band.low} to {band.high}" })
    and line[1] == decimal_with_commas(count)
    and line[2] == as_percent(count, spread.trials)
    and line[3] == as_percent(successes(spread.outcomes, goal, easiest), spread.trials)
}

fn outcome_cells(spread: Spread, goal: Goal, rows: [Band]) -> List<List<Text>> {
  proved require every at in 0..rows.size { bands.is_in_place(rows, at, spread.outcomes) }
  proved require rows.sum(band => band.count) == rolls(spread.outcomes)  // None is left out.
  claim result.size == rows.size + 1
  claim every at, band in rows { tells_of_band(result[at + 1], spread, goal, band) }

  longest = rows.map(band => band.count).max() else panic("a table has a row")
  var cells: List<List<Text>> = [["Result", "Rolls", "Chance", goal.heading]]
  finished = spread.finished()
  var below = 0
  for done, band in rows {
    invariant below == bands.rolls_up_to(rows, done, spread.outcomes) and cells.size == done + 1
    invariant every at in 0..done { tells_of_band(cells[at + 1], spread, goal, rows[at]) }

    proof {
      targets.successes_from_rolls_below(spread.outcomes, band.low)
      targets.successes_from_rolls_below(spread.outcomes, band.high)
    }

    meeting = if goal is :at_least { finished - below } else { below + band.count }
    var line: List<Text> = [
      label(band),
      band.count.with_commas(),
      percent(band.count, spread.trials),
      percent(meeting, spread.trials),
    ]

    drawn = bar(band.count, longest)
    if not drawn.is_empty() { line.push(drawn) }
    prove tells_of_band(line, spread, goal, band)
    cells.push(line)
    below += band.count
  }

  cells
}

pub fn stopped_rolls(spread: Spread) -> Text {
  // No cause is left out.
  claim every stopped in spread.stopped { result.contains(stopped_line(stopped, spread.trials)) }

  spread.stopped.map(stopped => stopped_line(stopped, spread.trials)).join("")
}

fn stopped_line(stopped: Stopped, trials: TrialNumber) -> Text {
  claim result
    == "Stopped by {stopped.stop.cause}: ".bytes
      + decimal_with_commas(stopped.count)
      + " (".bytes
      + as_percent(stopped.count, trials)
      + "). To see one, add --replay {stopped.first_trial}\n".bytes

  "Stopped by {stopped.stop.cause}: {stopped.count.with_commas()}"
    + " ({percent(stopped.count, trials)}). To see one, add --replay {stopped.first_trial}\n"
}

pub fn target_tables(spread: Spread, questions: Questions) -> Text {
  if spread.outcomes.is_empty() { return "" }

  var tables = List<List<List<Text>>>()
  if not questions.rates.is_empty() {
    tables.push(target_cells(spread, questions.goal, questions.rates))
  }

  if not questions.named.is_empty() { tables.push(named_cells(spread, questions)) }

  var text = tables.map(right_aligned).join("\n")
  if not spread.stopped.is_empty() {
    text.add(
      "Stopped rolls count as failures here. They could add as much as {stopped_share(spread)}.\n"
    )
  }

  text
}

fn target_cells(spread: Spread, goal: Goal, rates: [Rate]) -> List<List<Text>> {
  require not spread.outcomes.is_empty()

  // Each rate has its own line, from the easiest down to the hardest.
  claim result.size == rates.size + 1
  claim every at, rate in rates.sorted() {
    result[rates.size - at] == target_line(spread, goal, rate)
  }

  var cells: List<List<Text>> = [["Wanted", "Target", "Succeeds"]]
  for rate in reverse rates.sorted() { cells.push(target_line(spread, goal, rate)) }
  cells
}

fn target_line(spread: Spread, goal: Goal, rate: Rate) -> List<Text> {
  require not spread.outcomes.is_empty()

  // The line has the rate that was asked for, its closest target, and what was really rolled.
  claim targets.closest(spread, goal, rate) is some(target)
    and result.size == 3
    and result[0] == "{rate.text().without_trailing_zeros()}%"
    and result[1] == "{target.number} {goal.suffix}"
    and result[2] == as_percent(successes(spread.outcomes, goal, target.number), spread.trials)

  target = targets.closest(spread, goal, rate) else panic("some roll finished")
  [
    "{rate.text().without_trailing_zeros()}%",
    "{target.number} {goal.suffix}",
    percent(target.successes, spread.trials),
  ]
}

fn named_cells(spread: Spread, questions: Questions) -> List<List<Text>> {
  // Each target has its own line, with the share of all trials that met it.
  claim result.size == questions.named_in_order().size + 1
  claim every at, number in questions.named_in_order() {
    line = result[at + 1]
    line.size == 2
      and line[0] == "{number} {questions.goal.suffix}"
      and line[1] == as_percent(successes(spread.outcomes, questions.goal, number), spread.trials)
  }

  var cells: List<List<Text>> = [["Target", "Succeeds"]]
  for number in questions.named_in_order() {
    cells.push(["{number} {questions.goal.suffix}", chance(spread, questions.goal, number)])
  }

  cells
}

fn chance(spread: Spread, goal: Goal, number: Int) -> Text {
  claim result == as_percent(successes(spread.outcomes, goal, number), spread.trials)

  percent(targets.count_successes(spread, goal, number), spread.trials)
}

fn stopped_share(spread: Spread) -> Text {
  claim result == as_percent(spread.stopped.sum(stopped => stopped.count), spread.trials)

  percent(spread.trials - spread.finished(), spread.trials)
}

pub fn explanation(trial: TrialNumber, roll: Replay) -> Text {
  var text = match roll.ending {
    :finished(result) => "Trial {trial} gives {result}:\n"
    :stopped(stop) => "Trial {trial} is stopped by {stop.cause}:\n"
  }

  for line in roll.story { text.add("  {line}\n") }
  if roll.untold > 0 {
    hidden = roll.untold.with_noun("more line", "more lines")
    text.add("  … and {hidden}. To see the whole roll, add --replay {trial}\n")
  }

  text
}
