// The sessions that are being watched now, for other commands to see, to keep and to close.
//
// Each has a folder in sessions/, which its sweeper keeps locked. The system releases the lock
// however the sweeper ends, so a folder that isn't locked is left over, and means nothing.
import error
import file_details
import io
import json { Json }
import tasks
import ./mailbox { Received, Sent }
import ./order { Order }
import ./policy { State }
import ./profile { AppName }
import ./records { SessionNumber }

pub data Status {
  name: AppName,
  state: State,
  since: Moment,
  is_ordered: Bool = false,
  idle: Idle? = none,
}

Status is Json { is_saved = true }

// `since_micros` is on the monotonic clock, which all of Linux's processes share. It's none if the
// latest sample restarted the idle time, so that neither use nor rest needs a save at each sample.
pub data Idle { since_micros: Int?, was_activity_unleveled: Bool = false }

pub fn Status.describe(self) -> Text {
  state = @state.describe() + if @is_ordered { " by staff" } else { "" }
  idle = @idle else return state
  micros = if idle.since_micros is some(since) { Clock.monotonic_micros() - since } else { 0 }
  cause = if idle.was_activity_unleveled {
    "; last active only in a process with no level"
  } else {
    ""
  }

  "{state}; idle for {records.in_words(micros * 1us)}{cause}"
}

// Others only hold these locks for a moment, and a visitor is waiting for their application.
const longest_wait = 2s

fn folder_of(data: Path, number: SessionNumber) -> Path { "{data}/sessions/{number}" }

// A sweeper's own place on the roster. It has no lock from when it's lost until it's listed again.
pub type Entry { data: Path, number: SessionNumber, lock: io.Lock?, published: Status }

fn Entry.folder(self) -> Path { folder_of(@data, @number) }

pub fn join(data: Path, name: AppName, number: SessionNumber) -> Entry {
  io.make_folders(data)
  published = Status { name, state: :watching, since: this_second() }
  Entry { data, number, lock: take_place(data, number, published), published }
}

// This never makes the data folder, which staff may be about to put back.
fn take_place(data: Path, number: SessionNumber, first: Status) -> io.Lock {
  make_folder("{data}/sessions")

  // Sweepers join one at a time, so that a new folder isn't removed before it's been locked.
  _turn = io.lock("{data}/sessions/", longest_wait)
  for other in numbers(data) {
    // Only what has this session's own number is in its way.
    clear_if_left_over(data, other) catch e {
      if other == number { fail e }
    }
  }

  folder = folder_of(data, number)
  make_folder(folder)
  lock = io.lock("{folder}/", longest_wait)
  save_status(folder, first)
  lock
}

fn make_folder(folder: Path) {
  file_details.make_folder(folder, 0o777, durable: false) catch io.Error { reason: :exists, .. } {}
}

fn clear_if_left_over(data: Path, number: SessionNumber) {
  if not is_watched(data, number) { io.remove_tree(folder_of(data, number), durable: false) }
}

pub fn Entry.is_listed(self) -> Bool { @lock is not none }

// Looks the session up as `status` and `keep` do. Unless that finds what was published, within
// `patience`, this gives up its lock and returns false. `publish` then lists it again.
pub fn Entry.verify_or_unlist(edit self, patience: Duration = forever) -> Bool {
  claim if result { last status returned some(found) and found == old @published }

  began = Clock.monotonic()
  found = status(@data, @number) catch _ { none }
  if found != @published or Clock.monotonic() - began > patience { @lock = none }
  @is_listed()
}

// Saves the status if it's new, or its place was lost. After a failure, the next call tries again.
pub fn Entry.publish(edit self, state: State, is_ordered: Bool, idle: Idle?) {
  since = if state == @published.state { @published.since } else { this_second() }
  latest = Status { ..@published, state, since, is_ordered, idle }
  if not @is_listed() {
    @lock = take_place(@data, @number, latest) catch _ { return }
  } else if latest != @published {
    save_status(@folder(), latest) catch _ { return }
  }

  @published = latest
}

fn this_second() -> Moment { Moment.from_seconds(Clock.now().seconds()) }

fn save_status(folder: Path, status: Status) {
  io.save("{folder}/status.json", json.encode(status), durable: false)
}

// If it can't tell, it takes the side of keeping the session.
pub fn Entry.is_keep_requested(self) -> Bool {
  claim io.exists called
  claim result == not io.exists returned false

  io.exists("{@folder()}/keep") catch _ { true }
}

// Tells `keep` that the session has been kept.
pub fn Entry.confirm_keep(self) {
  io.remove("{@folder()}/keep", durable: false) catch e { Log.line("sweeper: {e}") }
}

pub fn Entry.orders(self) -> List<Received> {
  if @is_listed() { mailbox.receive(@folder()) } else { [] }
}

pub fn Entry.leave(take self) {
  folder = @folder()

  // The lock goes first, or `keep` could take the removal of its request for a confirmation.
  _ = take @lock

  // If this fails, the next sweeper to join removes the folder.
  io.remove_tree(folder, durable: false) catch _ {}
}

// Returns none unless a sweeper is watching that session.
pub fn status(data: Path, number: SessionNumber) -> Status? {
  if not is_watched(data, number) { return none }

  saved = io.read("{folder_of(data, number)}/status.json") catch io.Error { reason: :missing, .. } {
    return none
  }

  json.decode_saved<Status>(saved)
}

// Asks a session's sweeper to keep it. That may be deciding to close it at this very moment, so
// this only returns once the sweeper has confirmed the request, at its next sample.
pub fn keep(data: Path, number: SessionNumber) {
  check_can_be_kept(data, number)
  request: Path = "{folder_of(data, number)}/keep"
  io.save(request, "", durable: false)
  loop {
    if tasks.sleep(100ms) is not :woke { fail error.other("there's been no answer yet") }

    is_confirmed = not io.exists(request)
    check_can_be_kept(data, number)
    if is_confirmed { return }
  }
}

fn check_can_be_kept(data: Path, number: SessionNumber) {
  found = status(data, number) else fail error.other("session {number} isn't being watched")
  error.check(not found.state.has_been_asked(), "session {number} has already been asked to exit")
}

pub fn send_order(data: Path, number: SessionNumber, order: Order, deadline_micros: Int) -> Sent {
  folder = folder_of(data, number)
  mailbox.send(folder, "{folder}/status.json", order, deadline_micros)
}

// This includes the numbers of folders that are left over.
pub fn numbers(data: Path) -> List<SessionNumber> {
  names = io.list_names("{data}/sessions") catch io.Error { reason: :missing, .. } { [] }
  names.filter_map(name => SessionNumber.of(try name.parse_digits(10))).sorted()
}

fn is_watched(data: Path, number: SessionNumber) -> Bool {
  _lock = io.lock("{folder_of(data, number)}/", 0s, shared: true) catch e {
    if e.reason is not :busy | :missing { fail e }
    return e.reason is :busy
  }

  false
}
