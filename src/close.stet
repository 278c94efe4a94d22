// Gives staff's order to sessions' sweepers, and reports what each one answers.
import tasks
import ./mailbox { Sent }
import ./order { Order, Verdict }
import ./policy { Period }
import ./records { SessionNumber }
import ./roster

type Answer = unwatched | unanswered | given(Verdict)

fn Answer.describe(self) -> Text {
  match self {
    :unwatched => "isn't being watched"
    :unanswered => "hasn't answered"
    :given(:already_asked) => "has already been asked to exit"
    :given(:already_warned) => "is already warned"
    :given(:refused(obstacle)) => "can't be closed: {obstacle.reason}"
    :given(:accepted) => "is being warned"
  }
}

// One session's order. `sent` is none if it couldn't be given.
type Errand { number: SessionNumber, sent: Sent? }

// Returns true if the session has a warning.
pub fn close(data: Path, number: SessionNumber, order: Order, wait: Period) -> Bool {
  deadline_micros = Clock.monotonic_micros() + wait.micros()
  is_watched = roster.status(data, number) is not none
  errand = Errand {
    number,
    sent: if is_watched { send(data, number, order, deadline_micros) } else { none },
  }

  while Clock.monotonic_micros() < deadline_micros and errand.is_pending(data) {
    if tasks.sleep(50ms) is not :woke { break }
  }

  answer = errand.finish(data)
  Console.print("session {number} {answer.describe()}")
  answer is :given(:accepted | :already_warned)
}

fn send(data: Path, number: SessionNumber, order: Order, deadline_micros: Int) -> Sent? {
  roster.send_order(data, number, order, deadline_micros) catch e {
    Log.line("sweeper: can't give session {number} its order: {e}")
    none
  }
}

// Once an order has been given, its answer has to be printed whatever else fails. So if this can't
// tell, it waits on.
fn Errand.is_pending(self, data: Path) -> Bool {
  sent = @sent else return false
  (sent.is_pending() catch _ { true }) and @may_be_watched(data)
}

fn Errand.may_be_watched(self, data: Path) -> Bool {
  (roster.status(data, @number) is not none) catch _ { true }
}

fn Errand.finish(take self, data: Path) -> Answer {
  // This comes first, since a later session with the same number has lost the order by then.
  silence: Answer = if @may_be_watched(data) { :unanswered } else { :unwatched }
  sent = take @sent else return silence
  match sent.finish() {
    :answered(verdict) => :given(verdict)
    :withdrawn => silence
    :lost => :unwatched
  }
}
