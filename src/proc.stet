// Reads one process's counters and descriptor modes from /proc. It never reads a command line or
// asks for the name that a descriptor's link holds, though the runtime reads that to follow the
// link. Nothing that it returns has any text in it.
//
// It also takes the lock that marks this program as a sweeper, and knows other sweepers by theirs.
import file_details
import io
import system
import tasks
import unix

pub type Count = Int where 0 <= it
pub type Pid = Int where 1 < it

// A process ID is reused, but not with the same start time.
pub data Id { pid: Pid, start_time: Count }

// What a process has used since it started. Its CPU time and bytes include those of the children
// that it has waited for.
pub data Snapshot {
  id: Id,
  parent: Count = 0,  // the ID of its parent, or 0 as it's being reaped
  cpu_ms: Count = 0,
  io_bytes: Count? = 0,  // The kernel may hide this once the process has exited.
  wakeups_by_thread: Map<Pid, Count> = Map(),
  holds_document: Bool = false,
  has_exited: Bool = false,
  is_launched: Bool = false,  // It's the process that this program started.
  children: List<Pid> = [],
}

// A process that watches a session of its own.
pub data Sweeper { id: Id, parent: Count }

pub type Sighting = ordinary(Snapshot) | sweeper(Sweeper)

pub spec fn Sighting.pid(self) -> Pid {
  match self {
    :ordinary(snapshot) => snapshot.id.pid
    :sweeper(sweeper) => sweeper.id.pid
  }
}

pub spec fn has_no_repeats(family: [Snapshot]) -> Bool {
  every second in 0..family.size {
    every first in 0..second { family[first].id != family[second].id }
  }
}

// Which descriptors are read for a snapshot's `holds_document`.
pub data Scope {
  threads: Threads,
  // Otherwise one document settles it, and whatever can't be read after that is overlooked.
  is_exhaustive: Bool = false,
}

// Threads nearly always share one table of descriptors, but /proc doesn't say whether they do, so
// each one costs a whole table.
pub type Threads = first | all_but_first_of(processes: List<Id>) | all

fn Threads.includes(self, process: Id, thread: Pid) -> Bool {
  match self {
    :first => thread == process.pid
    :all_but_first_of(processes) => thread != process.pid or not processes.has(process)
    :all => true
  }
}

// The process is there, but what it's doing can't be seen.
pub data Unreadable {}

// Linux reports CPU time in hundredths of a second, whatever the kernel's own tick is.
const ms_per_tick = 10

// PF_EXITING, which is set from the moment that a thread begins to exit.
const exiting_flag = 4

// As a process exits, its files vanish or turn private, and its first thread may go before the
// rest.
const pauses_between_tries: List<Duration> = [1ms, 4ms, 15ms, 60ms, 170ms]

// A sweeper is known by its lock on this byte of a file, which /proc shows beside the descriptor's
// mode. That needs no data folder, and ends when the sweeper does. The number is arbitrary, but
// every release has to use the same one.
const marked_byte = 0x5377_6565_7065
const mark_in_fdinfo = " {marked_byte} {marked_byte}\n"

pub type Mark { file: io.File }

// Tells any session that this one is inside to leave it alone, until the result is dropped. Returns
// none if /proc doesn't show this process, since no other sweeper can find it then.
pub fn mark_as_sweeper() -> Mark? {
  file = io.open("/proc/{Process.pid()}/stat") catch io.Error { reason: :missing, .. } {
    return none
  }

  match Disk.lock(file.handle, marked_byte, 1, :shared) {
    :done => Mark { file }
    :failed(reason) => fail file.error(reason)
  }
}

// Returns none if there's no such process.
pub fn look_up(pid: Pid, scope: Scope) -> Sighting? {
  claim if succeeds and result is some(found) { found.pid() == pid }

  found = try read_with_retries(pid, scope)
  if found is :ordinary(snapshot) and not snapshot.is_countable() { fail Unreadable {} }
  found
}

// Twelve samples of this much, with their margin, still fit in an Int.
const max_total = 1 << 56

fn Snapshot.is_countable(self) -> Bool {
  wakeups = @wakeups_by_thread.values().sum(count => i128(count))
  @cpu_ms <= max_total and (@io_bytes else 0) <= max_total and wakeups <= max_total
}

fn read_with_retries(pid: Pid, scope: Scope) -> Sighting? {
  claim if succeeds and result is some(found) { found.pid() == pid }

  for pause in pauses_between_tries {
    { return read_once(pid, scope) } catch Unreadable {} { _ = tasks.sleep(pause) }
  }

  read_once(pid, scope)
}

fn read_once(pid: Pid, scope: Scope) -> Sighting? {
  stat = try read_stat(pid)
  if stat.has_exited { return :ordinary(remains(stat)) }

  read_running(stat, scope) catch _ { fail Unreadable {} }
}

// Returns false if the process has gone or is hidden, even if another now has its ID.
pub fn is_visible(id: Id) -> Bool {
  claim read_stat(id.pid) called
  claim result == any read_stat(pid) returned some(stat) { pid == id.pid and stat.id == id }

  stat = read_stat(id.pid) catch Unreadable {} { return false }
  stat?.id == id
}

data Stat { id: Id, parent: Count, cpu_ms: Count, is_exiting: Bool, has_exited: Bool }

fn read_stat(pid: Pid) -> Stat? {
  text = io.read("/proc/{pid}/stat") catch _ {
    // The mount option hidepid makes a running process look missing.
    if Process.is_alive(pid) { fail Unreadable {} }
    return none
  }

  parse_stat(pid, text) else fail Unreadable {}
}

fn parse_stat(pid: Pid, text: [u8]) -> Stat? {
  // The process chooses the name that's in parentheses, which may itself contain anything.
  fields = (try text.cut_last(')').1).words().list()
  var ticks: Count = 0
  for number in 14..=17 {
    ticks = try ticks.checked_add(try stat_field(fields, number))
  }

  is_exiting = (try stat_field(fields, 9) & exiting_flag) != 0
  thread_count = try stat_field(fields, 20)
  Stat {
    id: Id { pid, start_time: try stat_field(fields, 22) },
    parent: try stat_field(fields, 4),
    cpu_ms: try ticks.checked_mul(ms_per_tick),
    is_exiting,
    has_exited: is_exiting and thread_count <= 1,
  }
}

// Fields are numbered as in proc_pid_stat(5), where the first one after the name is 3.
fn stat_field(fields: [[u8]], number: Size) -> Count? { parse_count(try fields.get(number - 3)) }

fn parse_count(digits: [u8]) -> Count? { Count.of(try digits.parse_digits(10)) }

// Finds the number on a line such as "rchar: 512".
fn labeled_count(text: [u8], label: Str, radix: Radix = 10) -> Count {
  for line in text.split('\n') {
    (name, some(value)) = line.cut(':') else continue
    if name != label.bytes { continue }
    number = value.trim().parse_digits(radix) else break
    return Count.of(number) else break
  }

  fail Unreadable {}
}

type Radix = Int where 8 <= it <= 10

// An exited process has no descriptors or children, but its last work still counts.
fn remains(stat: Stat) -> Snapshot {
  var result = Snapshot {
    id: stat.id,
    parent: stat.parent,
    cpu_ms: stat.cpu_ms,
    io_bytes: none,
    has_exited: true,
  }

  pid = stat.id.pid
  {
    result.wakeups_by_thread[pid] = read_wakeups(pid, pid)
    result.io_bytes = read_io_bytes(pid)
  } catch _ {}  // Its parent may have waited for it meanwhile, and only root may read its io.

  result
}

fn read_running(stat: Stat, scope: Scope) -> Sighting {
  // When the first thread has exited and others run on, /proc lists no descriptors.
  if stat.is_exiting { fail Unreadable {} }

  // A sweeper is marked before it has a child, so the descriptors have to come after the children.
  var result = read_counters_and_children(stat)
  found = read_tables(stat.id, result.wakeups_by_thread.keys(), scope)
  if found is :mark {
    return :sweeper(Sweeper { id: stat.id, parent: stat.parent })
  }

  result.holds_document = found is :document
  :ordinary(result)
}

fn read_counters_and_children(stat: Stat) -> Snapshot {
  pid = stat.id.pid
  var result = Snapshot {
    id: stat.id,
    parent: stat.parent,
    cpu_ms: stat.cpu_ms,
    io_bytes: read_io_bytes(pid),
  }

  for name in io.list_names("/proc/{pid}/task") {
    thread = parse_pid(name)
    {
      result.wakeups_by_thread[thread] = read_wakeups(pid, thread)
      for child in io.read("/proc/{pid}/task/{thread}/children").words() {
        result.children.push(parse_pid(child))
      }
    } catch e {
      if thread == pid or not has_thread_ended(pid, thread) { fail e }
    }
  }

  result
}

// One that's exiting is still listed, but only root can read its descriptors.
fn has_thread_ended(pid: Pid, thread: Pid) -> Bool {
  folder: Path = "/proc/{pid}/task/{thread}"
  text = io.read("{folder}/stat") catch _ { return not io.exists(folder) }
  parse_stat(thread, text)?.is_exiting == true
}

fn parse_pid(digits: [u8]) -> Pid {
  number = digits.parse_digits(10) else fail Unreadable {}
  Pid.of(number) else fail Unreadable {}
}

fn read_io_bytes(pid: Pid) -> Count {
  text = io.read("/proc/{pid}/io")
  labeled_count(text, "rchar").checked_add(labeled_count(text, "wchar")) else fail Unreadable {}
}

// A thread makes a voluntary switch each time that it has been woken and goes back to waiting.
fn read_wakeups(pid: Pid, thread: Pid) -> Count {
  labeled_count(io.read("/proc/{pid}/task/{thread}/status"), "voluntary_ctxt_switches")
}

// What's been found in some descriptors. A sweeper's mark outranks a document.
type Finding = nothing | document | mark

fn Scope.is_settled_by(self, found: Finding) -> Bool { found is :document and not @is_exhaustive }

fn read_tables(process: Id, threads: [Pid], scope: Scope) -> Finding {
  var found: Finding = :nothing
  for thread in threads {
    if not scope.threads.includes(process, thread) { continue }

    next = read_table(thread, scope) catch e {
      if thread == process.pid or not has_thread_ended(process.pid, thread) { fail e }
      continue
    }

    if next is not :nothing { found = next }
    if found is :mark or scope.is_settled_by(found) { break }
  }

  found
}

// Each thread may have descriptors of its own. /proc shows them under its ID, as if it were a
// process.
fn read_table(thread: Pid, scope: Scope) -> Finding {
  var found: Finding = :nothing
  for name in io.list_names("/proc/{thread}/fd") {
    descriptor = parse_count(name) else fail Unreadable {}
    next = read_descriptor_with_retries(thread, descriptor) catch e {
      if not scope.is_settled_by(found) { fail e }
      continue
    }

    // A sweeper's standard error may be a file, so its mark can come after a document.
    if next is not :nothing { found = next }
    if found is :mark { break }
  }

  found
}

const tries_per_descriptor = 4

// A link is reported as denied, and not as missing, if its descriptor is closed while it's being
// followed. The number may be in use again at once, so one more try may not be enough.
fn read_descriptor_with_retries(pid: Pid, descriptor: Count) -> Finding {
  for _ in 1..tries_per_descriptor {
    return read_descriptor(pid, descriptor) catch _ { continue }
  }

  read_descriptor(pid, descriptor)
}

fn read_descriptor(pid: Pid, descriptor: Count) -> Finding {
  // A descriptor is missing if it has been closed since it was listed.
  info = io.read("/proc/{pid}/fdinfo/{descriptor}") catch io.Error { reason: :missing, .. } {
    return :nothing
  }

  if info.ends_with(mark_in_fdinfo) { return :mark }
  if not is_writable(labeled_count(info, "flags", 8)) { return :nothing }
  link: Path = "/proc/{pid}/fd/{descriptor}"
  file = file_details.metadata(link.any_links(), follow: true) else return :nothing

  // Shared memory and scratch files are regular files too, but they have no name.
  if file.kind is :file and file.links > 0 { :document } else { :nothing }
}

// The low two bits of open's flags are 0 for O_RDONLY, 1 for O_WRONLY and 2 for O_RDWR.
fn is_writable(flags: Count) -> Bool { (flags & 3) != 0 }
