// Carries an order from `close` to a session's sweeper, and the verdict back.
//
// An order is a file in the session's folder, so it goes when the session does. `close` keeps it
// open and locked, and it's void without that lock. The sweeper renames it to act on it, and
// `close` renames it to withdraw it, so only one of them can succeed.
//
// The order is in the file's name and the verdict is in its modification time, as neither needs
// room on a full disk. `close` can read that time even after the folder has been removed.
import file_details
import io
import system { FileTime }
import unix
import ./order { Order, Verdict }

type Stage = draft | order | taken

// `label` has the deadline, the process ID of `close` and the order's options, with dots between.
type Address { folder: Path, label: Text }

fn Address.at(self, stage: Stage) -> Path { "{@folder}/{stage.name}.{@label}" }

fn Address.advance(self, from: Stage, to: Stage) { io.rename(@at(from), @at(to), durable: false) }

// A verdict's time, in seconds since 1970, is its place here. Any other time means no verdict.
// `close` may be of another release than the sweeper, so no verdict's place can change.
const verdicts: List<Verdict> = [
  :accepted,
  :already_asked,
  :already_warned,
  :refused(:kept),
  :refused(:uncalibrated),
  :refused(:in_use),
  :refused(:unreadable),
  :refused(:document_open),
  :refused(:cannot_record),
  :refused(:cannot_warn),
  :refused(:unlisted),
]

claim every verdict: Verdict { verdicts.has(verdict) }

// An order, as `close` holds it.
pub type Sent { address: Address, file: io.File }

// The order is void after `deadline_micros`, on the monotonic clock. It gets the owner and mode of
// the sweeper's own file `model`, so that the sweeper can answer root whatever root's umask is.
pub fn send(folder: Path, model: Path, order: Order, deadline_micros: Int) -> Sent {
  label = (["{deadline_micros}.{Process.pid()}"] + order.options()).join(".")
  address = Address { folder, label }
  file = io.create_new(address.at(:draft), replacing: model)
  file.lock(0s)
  address.advance(:draft, :order)
  Sent { address, file }
}

// Returns true until the sweeper has finished with the order.
pub fn Sent.is_pending(self) -> Bool {
  io.exists(@address.at(:order)) or io.exists(@address.at(:taken))
}

// What became of an order. It's `lost` if its session's folder was removed before it was answered.
pub type Delivery = answered(Verdict) | withdrawn | lost

// Withdraws the order, unless the sweeper has taken it.
pub fn Sent.finish(take self) -> Delivery {
  {
    @address.advance(:order, :draft)
    io.remove(@address.at(:draft), durable: false) catch _ {}  // It goes with the folder.
    return :withdrawn
  } catch e {
    // If it's still there, it's void from here on, and any verdict that counts has been written.
    @file.unlock()
    if verdicts.get(@file.stat().modified.seconds) is some(verdict) { return :answered(verdict) }
    return if e.reason is :missing { :lost } else { :withdrawn }
  }
}

// An order, as the sweeper holds it.
pub type Received {
  address: Address,
  file: io.File,
  deadline_micros: Int,
  pub readonly order: Order,
}

// Returns the orders that stand, and removes those whose `close` has gone. One that can't be read
// isn't answered.
pub fn receive(folder: Path) -> List<Received> {
  names = io.list_names(folder) catch _ { return [] }
  var standing = List<Received>()
  for name in names {
    label = name.strip_prefix("order.") else continue
    received = (open(Address { folder, label }) catch _ { continue }) else continue
    standing.push(received)
  }

  standing
}

fn open(take address: Address) -> Received? {
  words = address.label.split('.').list()
  [deadline, _, ..] = words else return none
  deadline_micros = try deadline.to_int()
  order = try Order.from_options(words[2..])
  file = io.open_to_write(address.at(:order), create: false, durable: false)
  received = Received { address, file, deadline_micros, order }
  if not received.is_awaited() {
    io.remove(received.address.at(:order), durable: false)
    return none
  }

  if received.has_expired() { none } else { received }
}

fn Received.is_awaited(self) -> Bool {
  @file.lock(0s, shared: true) catch io.Error { reason: :busy, .. } { return true }
  false
}

// `close` withdraws an order at its deadline, but not while it's suspended.
fn Received.has_expired(self) -> Bool { Clock.monotonic_micros() >= @deadline_micros }

// Returns true if `close` will get this verdict. Otherwise the order mustn't take effect.
pub fn Received.answer(self, verdict: Verdict) -> Bool {
  claim result == Address.advance returned _

  // It's only taken with its verdict in place, and while `close` is still waiting for it.
  claim before Address.advance(_, _, _) {
    last Received.mark(_, place) returned _
      and verdicts.get(place) == verdict
      and last Received.is_awaited returned true
      and last Received.has_expired returned false
  }

  {
    @mark(verdicts.find(verdict) else panic("every verdict has a place"))
    if @is_awaited() and not @has_expired() {
      @address.advance(:order, :taken)
      return true
    }
  } catch e {
    Log.line("sweeper: can't answer an order: {e}")
  }

  @mark(verdicts.size) catch _ {}
  false
}

fn Received.mark(self, place: Int) {
  file_details.set_metadata(@file, modified: FileTime.from_seconds(place))
}

// Lets `close` print the verdict now. Otherwise it does at its deadline.
pub fn Received.release(self) {
  io.remove(@address.at(:taken), durable: false) catch e { Log.line("sweeper: {e}") }
}
