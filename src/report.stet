// Words and lays out what the command prints.
import unicode
import ./bands { Band, RowLimit }
import ./replay { Replay }
import ./spread { Spread }
import ./targets { Goal, Rate }
import ./trial { Setup, TrialNumber }

const bar_width = 36

// A bar's last character, by how many eighths of it are filled.
const bar_ends: List<Text> = ["", "▏", "▎", "▍", "▌", "▋", "▊", "▉"]

// Only a share that's exactly none or all is shown as 0% or 100%.
fn percent(count: Int, trials: TrialNumber) -> Text {
  hundredths = count.mul_div(10_000, trials, :half_up) else panic("a share always fits")
  if hundredths == 0 and count > 0 { return "<0.01%" }
  if hundredths == 10_000 and count < trials { return ">99.99%" }
  "{hundredths / 100}.{(hundredths % 100).zero_pad(2)}%"
}

fn bar(count: Int, longest: Int) -> Text {
  eighths = count * bar_width * 8 / longest
  "█".repeat(eighths / 8) + bar_ends[eighths % 8]
}

fn label(band: Band) -> Text {
  if band.low == band.high { "{band.low}" } else { "{band.low} to {band.high}" }
}

// Writes a number of hundredths, as in -12.05.
spec fn in_hundredths(number: Int) -> [u8] {
  digits = zero_padded(number.abs() % 100, 2)
  (if number < 0 { "-".bytes } else { [] })
    + signed_decimal(number.abs() / 100)
    + ".".bytes
    + digits
}

fn two_places(hundredths: Int) -> Text {
  claim result == in_hundredths(hundredths)

  size = hundredths.abs()
  "{if hundredths < 0 { "-" } else { "" }}{size / 100}.{(size % 100).zero_pad(2)}"
}

fn averages(spread: Spread) -> Text {
  require not spread.outcomes.is_empty()
  claim any mean: Int {
    any median: i32 {
      spread.has_mean(mean)
        and spread.has_median(median)
        and result
          == "mean ".bytes + in_hundredths(mean) + " and median ".bytes + signed_decimal(median)
    }
  }

  (mean, median) = (spread.mean_in_hundredths(), spread.median().value)
  "mean {two_places(mean)} and median {median}"
}

pub fn summary(spread: Spread, setup: Setup) -> Text {
  claim if spread.outcomes.first() is some(low) and spread.outcomes.last() is some(high) {
    result.ends_with(" Results from {low.value} to {high.value}, with {averages(spread)}.\n")
  }

  heading = "{spread.trials.with_commas()} {if spread.trials == 1 { "trial" } else { "trials" }}"
    + " with seed {setup.seed}."
  if spread.outcomes.is_empty() { return "{heading} None of them finished.\n" }

  (low, high) = (spread.outcomes[0], spread.outcomes[spread.outcomes.size - 1])
  "{heading} Results from {low.value} to {high.value}, with {averages(spread)}.\n"
}

pub fn outcome_table(spread: Spread, goal: Goal, row_limit: RowLimit) -> Text {
  rows = bands.group(spread.outcomes, row_limit)
  longest = rows.map(band => band.count).max() else return ""
  var cells: List<List<Text>> = [["Result", "Rolls", "Chance", goal.heading]]
  finished = spread.finished()
  var below = 0
  for band in rows {
    meeting = if goal is :at_least { finished - below } else { below + band.count }
    var line: List<Text> = [
      label(band),
      band.count.with_commas(),
      percent(band.count, spread.trials),
      percent(meeting, spread.trials),
    ]

    drawn = bar(band.count, longest)
    if not drawn.is_empty() { line.push(drawn) }
    cells.push(line)
    below += band.count
  }

  unicode.format_table(cells, [:right, :right, :right, :right])
}

pub fn stopped_rolls(spread: Spread) -> Text {
  var text = ""
  for stopped in spread.stopped {
    text.add("Stopped by {stopped.stop.cause}: {stopped.count.with_commas()}")
    text.add(" ({percent(stopped.count, spread.trials)}).")
    text.add(" To see one, add --replay {stopped.first_trial}\n")
  }

  text
}

// The rates are listed from the easiest to the hardest.
pub fn target_table(spread: Spread, goal: Goal, rates: [Rate]) -> Text {
  var cells: List<List<Text>> = [["Wanted", "Target", "Succeeds"]]
  for rate in reverse rates.sorted() {
    target = targets.closest(spread, goal, rate) else return ""
    cells.push([
      "{rate.text().without_trailing_zeros()}%",
      "{target.number} {goal.suffix}",
      percent(target.successes, spread.trials),
    ])
  }

  var text = unicode.format_table(cells, [:right, :right, :right])
  if not spread.stopped.is_empty() {
    stopped = percent(spread.trials - spread.finished(), spread.trials)
    text.add("Stopped rolls count as failures here. They could add as much as {stopped}.\n")
  }

  text
}

pub fn explanation(trial: TrialNumber, roll: Replay, max_lines: Size? = none) -> Text {
  var text = match roll.ending {
    :finished(result) => "Trial {trial} gives {result}:\n"
    :stopped(stop) => "Trial {trial} is stopped by {stop.cause}:\n"
  }

  shown = roll.story.first_items(max_lines else roll.story.size)
  for line in shown { text.add("  {line}\n") }
  if shown.size < roll.story.size {
    hidden = (roll.story.size - shown.size).with_noun("more line", "more lines")
    text.add("  … and {hidden}. To see the whole roll, add --replay {trial}\n")
  }

  text
}
