// Words and lays out what the command prints.
import ./replay { Replay }
import ./trial { TrialNumber }

pub fn explanation(trial: TrialNumber, roll: Replay) -> Text {
  var text = match roll.ending {
    :finished(result) => "Trial {trial} gives {result}:\n"
    :stopped(stop) => "Trial {trial} is stopped by {stop.cause}:\n"
  }

  for line in roll.story { text.add("  {line}\n") }
  text
}
