// Gives staff's order to sessions' sweepers, and reports what each one answers.
import tasks
import ./mailbox { Sent }
import ./order { Order, Verdict }
import ./policy { Period }
import ./records { SessionNumber }
import ./roster

// What's printed for a session: its sweeper's verdict, or why there isn't one.
type Report = unwatched | unanswered | given(Verdict)

fn Report.describe(self) -> Text {
  match self {
    :unwatched => "isn't being watched"
    :unanswered => "hasn't answered"
    :given(:already_asked) => "has already been asked to exit"
    :given(:already_warned) => "is already warned"
    :given(:refused(obstacle)) => "can't be closed: {obstacle.reason}"
    :given(:accepted) => "is being warned"
  }
}

// One session's order. `sent` is none if it couldn't be given.
type Errand { number: SessionNumber, sent: Sent? }

// Orders one session closed, or every one if `only` is none. Returns true if each has a warning.
pub fn close(data: Path, only: SessionNumber?, order: Order, wait: Period) -> Bool {
  deadline_micros = Clock.monotonic_micros() + wait.micros()
  numbers: List<SessionNumber> = if only is some(number) { [number] } else { roster.numbers(data) }
  var errands = List<Errand>(), is_success = true
  for number in numbers {
    status = roster.status(data, number) catch e {
      Log.line("sweeper: can't look up session {number}: {e}")
      is_success = false
      continue
    }

    if status is not none {
      errands.push(Errand { number, sent: send(data, number, order, deadline_micros) })
    } else if only is not none {
      errands.push(Errand { number, sent: none })
    }
  }

  while Clock.monotonic_micros() < deadline_micros and errands.any(each => each.is_pending(data)) {
    if tasks.sleep(50ms) is not :woke { break }
  }

  for errand in take errands {
    number = errand.number
    report = errand.finish(data)
    Console.print("session {number} {report.describe()}")
    if report is not :given(:accepted | :already_warned) { is_success = false }
  }

  is_success
}

fn send(data: Path, number: SessionNumber, order: Order, deadline_micros: Int) -> Sent? {
  roster.send_order(data, number, order, deadline_micros) catch e {
    Log.line("sweeper: can't give session {number} its order: {e}")
    none
  }
}

// Once an order has been given, its answer has to be printed whatever else fails. So if this can't
// tell, it waits on.
fn Errand.is_pending(self, data: Path) -> Bool {
  sent = @sent else return false
  (sent.is_pending() catch _ { true }) and @may_be_watched(data)
}

fn Errand.may_be_watched(self, data: Path) -> Bool {
  (roster.status(data, @number) is not none) catch _ { true }
}

fn Errand.finish(take self, data: Path) -> Report {
  // This comes first, since a later session with the same number has lost the order by then.
  silence: Report = if @may_be_watched(data) { :unanswered } else { :unwatched }
  sent = take @sent else return silence
  delivery = sent.finish() catch e {
    Log.line("sweeper: can't read session {@number}'s answer: {e}")
    :withdrawn
  }

  match delivery {
    :answered(verdict) => :given(verdict)
    :withdrawn => silence
    :lost => :unwatched
  }
}
