// Closes applications that visitors have abandoned. README.md describes the commands.
import cli
import error
import exec
import io
import sockets
import unix
import ./calibrate
import ./close
import ./closing_time { ClockTime, ClosingTime }
import ./family { Family }
import ./meter
import ./notice
import ./order { Order }
import ./policy { Limits, Period }
import ./proc { Count }
import ./profile { AppName, SampleMs }
import ./records { SessionNumber }
import ./roster
import ./session

// The one way to end an application is the polite request, from a session or a calibration.
claim never uses ProcessControl except [Family.request_exit]

// The program that shows a warning is stopped, but no other child is.
claim never uses Exec.signal except [
  exec.start_detached,
  notice.Notice.show,
  notice.Notice.listen,
  notice.Notice.withdraw,
]

claim never uses Exec.signal_adopted
claim never uses Exec.take_adopted
claim never uses Family.request_exit except [session.Session.step, calibrate.Calibration.finish]

// An order only takes effect as it's answered.
claim never uses policy.Watch.obey except [session.Session.hear]

// Whatever is added to the records is an event's line.
claim never uses io.append_lines except [
  records.Records.add,
  records.Records.retry,
  records.Records.try_save,
]

// Closes applications that appear abandoned, after a warning and a chance to keep them.
data Sweeper {
  data: cli.File?,  // where profiles and records are kept, if not in /var/lib/sweeper
  action: Action,
}

type Action =
  // learn what an application does at rest
  | calibrate(name: AppName, command: cli.Rest, Calibrating)
  // launch an application, and watch it until it exits
  | run(name: AppName, command: cli.Rest, Running)
  // list the sessions that are being watched
  | status
  // cancel a session's warning, and start its idle time again
  | keep(session: SessionNumber)
  // warn a session now, and ask it to exit after its grace period
  | close(Closing)

data Calibrating {
  settle: Delay = 30s,                          // how long the application takes to start
  length: Duration = 30m,                       // how long to measure it for
  interval: Interval = profile.usual_interval,  // the time between samples
} where length / interval >= 2 * meter.long_span, "--for has to be at least 24 times --every"

data Running {
  idle: Period = 30m,        // how long a session may rest before it's warned
  grace: Period = 5m,        // how long a warning lasts
  closing_time: ClockTime?,  // the local time at which the library closes each day
  warn_with: cli.Setting?,   // the program that shows a warning, in place of notify-send
}

data Closing {
  session: SessionNumber?,
  all: Bool,            // close every session that's being watched
  with_document: Bool,  // overlook documents that are open for writing
  uncalibrated: Bool,   // overlook a missing calibration, and processes that have no level
  wait: Period = 1m,    // how long to wait for an answer
} where all == (session is none), "give either a session's number or --all"

type Delay = Duration where 0s <= it, "can't be negative"
type Interval = Duration where 1ms <= it, "has to be at least 1ms"

Sweeper is cli.Cli { data as "--data FOLDER", action as "COMMAND" }
Calibrating is cli.Cli { length as "--for", interval as "--every" }

Running is cli.Cli {
  closing_time as "--closing-time HH:MM", warn_with as "--warn-with PROGRAM"
}

Closing is cli.Cli { session as "NUMBER" }

// The arguments may name a document, so they go to the application and nowhere else.
fn launch(command: cli.Rest) -> Family {
  words = command.texts()
  first = if words.first() == "--" { 1 } else { 0 }
  program = words.get(first) else fail error.other("a program has to follow the name")
  Family.launch(program, words[first + 1..])
}

fn run_calibration(data: Path, name: AppName, command: cli.Rest, options: Calibrating) {
  plan = calibrate.Plan {
    sample_ms: SampleMs(options.interval.ms()),
    samples_to_settle: Count(options.settle.ms().ceil_div(options.interval.ms())),
    samples_per_half: options.length / options.interval / 2,
  }

  // Staff should hear of a wrong folder now, and not after half an hour.
  profile.make_folder(data)
  family.prepare()
  calibrate.calibrate(data, name, launch(command), plan)
}

fn find_closing_time(at: ClockTime?) -> ClosingTime? {
  closing_time.local(try at) catch e {
    Log.line("sweeper: the time zone can't be found, so --closing-time is ignored: {e}")
    none
  }
}

// A visitor gets their application even if it can't be watched.
fn run_session(data: Path, name: AppName, command: cli.Rest, options: Running) {
  number = Process.pid()
  var (_mark, entry) = {
    family.prepare()
    (proc.mark_as_sweeper(), roster.join(data, name, number))
  } catch e {
    _ = launch(command)
    fail error.other("the application was started, but isn't being watched: {e}")
  }

  var is_profile_unusable = false
  calibrated = profile.load(data, name) catch _ {
    Log.line(
      "sweeper: {name} has to be calibrated again: its profile is out of date, or can't be read"
    )
    is_profile_unusable = true
    none
  }

  setup = session.Setup {
    data,
    name,
    number,
    profile: calibrated,
    is_profile_unusable,
    limits: Limits { idle: options.idle, grace: options.grace },
    closing_time: find_closing_time(options.closing_time),
    warning_program: options.warn_with?.text(),
  }

  (_, received) = sockets.until_signal([:int, :term, :hup], 5s, () => {
    session.watch(setup, launch(command), edit entry)
  })

  entry.leave()
  if received is some(signal) { Signals.exit_with_signal(signal) }
}

fn print_status(data: Path) {
  var is_complete = true
  for number in roster.numbers(data) {
    found = roster.status(data, number) catch e {
      Log.line("sweeper: can't look up session {number}: {e}")
      is_complete = false
      none
    }

    status = found else continue
    Console.print("{status.since} {status.name} {number} {status.describe()}")
  }

  error.check(is_complete, "some sessions may be missing from the list")
}

fn give_order(data: Path, options: Closing) -> Bool {
  order = Order {
    overlooks_documents: options.with_document,
    overlooks_calibration: options.uncalibrated,
  }

  close.close(data, options.session, order, options.wait)
}

// Returns the exit code.
fn perform(data: Path, action: Action) -> u8 {
  match action {
    :calibrate(name, command, options) => run_calibration(data, name, command, options)
    :run(name, command, options) => run_session(data, name, command, options)
    :status => print_status(data)
    :keep(number) => {
      roster.keep(data, number)
      Console.print("session {number} has been kept")
    }
    :close(options) => if not give_order(data, options) { return 1 }
  }

  0
}

fn main() -> u8 {
  options = cli.read<Sweeper>("sweeper") catch e { return cli.report(e) }
  data: Path = options.data?.path() else "/var/lib/sweeper"
  perform(data, options.action) catch e { io.report(1, "sweeper: {e}") }
}
