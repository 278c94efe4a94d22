// Closes applications that visitors have abandoned. README.md describes the commands.
import cli
import error
import io
import ./calibrate
import ./family { Family }
import ./meter
import ./profile { AppName, SampleMs }

// Closes applications that appear abandoned, after a warning and a chance to keep them.
data Sweeper {
  data: cli.File?,  // where profiles and records are kept, if not in /var/lib/sweeper
  action: Action,
}

type Action =
  // learn what an application does at rest
  | calibrate(name: AppName, command: cli.Rest, Calibrating)

data Calibrating {
  settle: Delay = 30s,      // how long the application takes to start
  length: Duration = 30m,   // how long to measure it for
  interval: Interval = 5s,  // the time between samples
} where length / interval >= 2 * meter.long_span, "--for has to be at least 24 times --every"

type Delay = Duration where 0s <= it, "can't be negative"
type Interval = Duration where 1ms <= it, "has to be at least 1ms"

Sweeper is cli.Cli { data as "--data FOLDER", action as "COMMAND" }
Calibrating is cli.Cli { length as "--for", interval as "--every" }

// The arguments may name a document, so they go to the application and nowhere else.
fn launch(command: cli.Rest) -> Family {
  words = command.texts()
  first = if words.first() == "--" { 1 } else { 0 }
  program = words.get(first) else fail error.other("a program has to follow the name")
  Family.launch(program, words[first + 1..])
}

fn perform(data: Path, action: Action) {
  match action {
    :calibrate(name, command, options) => {
      plan = calibrate.Plan {
        settle: options.settle,
        sample_ms: SampleMs(options.interval.ms()),
        samples_per_half: options.length / options.interval / 2,
      }

      // Staff should hear of a wrong folder now, and not after half an hour.
      profile.make_folder(data)
      family.prepare()
      calibrate.calibrate(data, name, launch(command), plan)
    }
  }
}

fn main() -> u8 {
  options = cli.read<Sweeper>("sweeper") catch e { return cli.report(e) }
  data: Path = options.data?.path() else "/var/lib/sweeper"
  perform(data, options.action) catch e { return io.report(1, "sweeper: {e}") }
  0
}
