import system { FakeDisk }
import tasks
import unix { FakeProcess }
import ./fake_proc { FakeEntry, read_only, read_write, sweeper_mark, write_only }

fn disk_with(entry: FakeEntry) -> FakeDisk {
  var disk = FakeDisk.new()
  entry.write(edit disk)
  disk
}

const editor = FakeEntry { pid: 70, ticks: 3, bytes_read: 512, wakeups: 9, children: [71, 75] }
const first_thread = Scope { threads: :first }
const other_threads = Scope { threads: :all_but_first_of([Id { pid: 70, start_time: 500 }]) }
const new_since_look = Scope { threads: :all_but_first_of([]) }
const exhaustive = Scope { threads: :all, is_exhaustive: true }

with Fs, Disk, FileInfo, FileControl = disk_with(editor), Process = FakeProcess.new()

fn add_thread(thread: FakeEntry) {
  for path, contents in thread.thread_files(editor.pid) { Fs.files[path] = contents }
}

fn snapshot(pid: Pid, scope: Scope = first_thread) -> Snapshot? {
  :ordinary(found) = (try look_up(pid, scope)) else panic("it was taken for a sweeper")
  found
}

test "a process's counters and children are read" {
  expect snapshot(70) == Snapshot {
    id: Id { pid: 70, start_time: 500 },
    parent: 69,
    cpu_ms: 30,
    io_bytes: 512,
    wakeups_by_thread: Map.of_pairs([(70, 9)]),
    children: [71, 75],
  }
}

test "every thread's wakeups and children are read" {
  add_thread(FakeEntry { pid: 72, wakeups: 4, children: [80] })
  expect snapshot(70) is some(found)
    and found.children == [71, 75, 80]
    and found.wakeups_by_thread == Map.of_pairs([(70, 9), (72, 4)])
}

test "a process is unreadable if a thread that's still there can't be read" {
  add_thread(FakeEntry { pid: 72, wakeups: 4, children: [80] })
  Fs.denied = [each("/proc/70/task/72/status", "/proc/70/task/72/children")]
  expect snapshot(70, each(first_thread, other_threads)) fails Unreadable {}

  Fs.denied = ["/proc/72/fd"]
  expect snapshot(70, other_threads) fails Unreadable {}
}

// Only root may list the descriptors of a thread that's exiting.
test "a thread that's exiting doesn't make its process unreadable" {
  add_thread(FakeEntry { pid: 72, is_exiting: true })
  Fs.denied = ["/proc/72/fd"]
  expect snapshot(70, other_threads)?.holds_document == false
}

// Whether each of a thread's files is open for writing.
type Modes = List<Bool> where it.size <= 3
type ModesByThread = List<Modes> where it.size <= 4

test "a process holds a document exactly when one of its threads does" (threads: ModesByThread) {
  for index, modes in threads {
    files = modes.map(is_written => if is_written { write_only } else { read_only })
    add_thread(FakeEntry { pid: 70 + index, files })
  }

  is_held = threads.map(modes => modes.has(true))
  expect snapshot(70, new_since_look)?.holds_document == is_held.has(true)
  expect snapshot(70, exhaustive)?.holds_document == is_held.has(true)
  expect snapshot(70, first_thread)?.holds_document == (is_held.first() == true)
  expect snapshot(70, other_threads)?.holds_document == is_held[min(1, threads.size)..].has(true)
}

test "a document doesn't hide what can't be read, if every descriptor is wanted" {
  add_thread(FakeEntry { ..editor, files: [write_only, read_only] })
  add_thread(FakeEntry { pid: 72 })
  Fs.denied = [each("/proc/70/fdinfo/2", "/proc/72/fd")]
  expect snapshot(70, new_since_look)?.holds_document == true
  expect snapshot(70, exhaustive) fails Unreadable {}
}

test "a sweeper is known by its mark, even behind a document" {
  add_thread(FakeEntry { ..editor, files: [each(read_only, write_only), sweeper_mark] })
  expect look_up(70, each(first_thread, exhaustive))
    == Sighting.sweeper(Sweeper { id: Id { pid: 70, start_time: 500 }, parent: 69 })
}

test "bytes that are written count as well as those that are read" {
  Fs.files["/proc/70/io"] = "rchar: 500\nwchar: 30\nread_bytes: 4096\nwrite_bytes: 8192\n".bytes
  expect snapshot(70)?.io_bytes == 530
}

test "CPU time includes the children that a process has waited for" {
  line = "70 (sh) S 1 70 70 0 -1 4194304 91 123 1 0 1 20 300 4000 20 0 1 0 27231 2654208 358\n"
  expect parse_stat(70, line)?.cpu_ms == 43_210
}

test "a file that's only being read isn't a document"
    with Fs, Disk, FileInfo, FileControl = disk_with(FakeEntry { pid: 70, files: [read_only] }) {
  expect snapshot(70)?.holds_document == false
}

test "a file that's open for writing is a document" {
  Fs.files["/proc/70/fd/9"] = []
  Fs.files["/proc/70/fdinfo/9"] = "flags:\t{each(write_only, read_write).flags}\n".bytes
  expect snapshot(70)?.holds_document == true
}

test "a file that has a second name is still a document" {
  add_thread(FakeEntry { ..editor, files: [write_only] })
  file_details.make_hard_link("/proc/70/fd/1", "/backup")
  expect snapshot(70)?.holds_document == true
}

test "a descriptor that closes during the look is skipped" {
  Fs.files["/proc/70/fd/9"] = []
  expect snapshot(70)?.holds_document == false
}

// A descriptor that's open for writing, or one that's closed as the look gets to its mode or file.
type Other = device | closed_before_mode | closed_before_file

test "a descriptor that isn't a document doesn't hide one that is" {
  other = each(Other.all)
  file_details.make_symlink(if other is :device { "/dev/null" } else { "/gone" }, "/proc/70/fd/5")
  if other is not :closed_before_mode {
    Fs.files["/proc/70/fdinfo/5"] = "flags:\t{write_only.flags}\n".bytes
  }

  expect snapshot(70)?.holds_document == false

  descriptor = each(4, 6)
  Fs.files["/proc/70/fd/{descriptor}"] = []
  Fs.files["/proc/70/fdinfo/{descriptor}"] = "flags:\t{write_only.flags}\n".bytes
  expect snapshot(70)?.holds_document == true
}

test "a descriptor whose link is denied is tried again, and is never just skipped" {
  Fs.files["/proc/70/fd/9"] = []
  Fs.files["/proc/70/fdinfo/9"] = "flags:\t{write_only.flags}\n".bytes
  for _ in 0..each(1, 3) { FileInfo.stat.answer_next(:failed(:denied)) }
  expect snapshot(70)?.holds_document == true

  Fs.denied = ["/proc/70/fd/9"]
  expect snapshot(70) fails Unreadable {}
}

test "a process that has gone is none, but one that's hidden is unreadable" {
  expect snapshot(99) is none
  Process.live_pids = [99]
  expect snapshot(99) fails Unreadable {}
}

test "a running process is unreadable if any of its files is denied or damaged" {
  Process.live_pids = [70]
  name = each("stat", "io", "fdinfo/0", "task/70/status", "task/70/children")
  if each(true, false) {
    Fs.denied = ["/proc/70/{name}"]
  } else {
    Fs.files["/proc/70/{name}"] = "nonsense".bytes
  }

  expect snapshot(70) fails Unreadable {}
}

test "an exited process keeps the counters that can still be read"
    with Fs, Disk, FileInfo, FileControl = disk_with(FakeEntry { ..editor, is_exiting: true }) {
  expect snapshot(70)?.io_bytes == 512

  Fs.denied = ["/proc/70/io"]
  expect snapshot(70) is some(found)
    and found.wakeups_by_thread == Map.of_pairs([(70, 9)])
    and found.has_exited
    and found.cpu_ms == 30
    and found.io_bytes is none
}

test "a process that outlives its first thread is unreadable"
    with Fs, Disk, FileInfo, FileControl =
      disk_with(FakeEntry { ..editor, is_exiting: true, thread_count: 2 }) {
  expect snapshot(70) fails Unreadable {}
}

// What a look may come across while a process exits or starts another program.
type Passing = first_thread_gone | counters_hidden | descriptors_hidden
type BriefMs = Int where 0 <= it <= 200

test "a process that can't be read for a moment is reported as it is afterwards" (
  passing: Passing,
  ms: BriefMs,
  does_exit: Bool,
) {
  match passing {
    :first_thread_gone => add_thread(FakeEntry { ..editor, is_exiting: true, thread_count: 2 })
    :counters_hidden => Fs.denied = ["/proc/70/io"]
    :descriptors_hidden => Fs.denied = ["/proc/70/fd"]
  }

  (_, found) = tasks.all(
    () => {
      _ = tasks.sleep(1ms * ms)
      add_thread(FakeEntry { ..editor, is_exiting: does_exit, files: [write_only] })
      Fs.denied = []
    },
    () => snapshot(70),
  )

  // One that exits between its stat and the hidden file was running when the look began.
  expect found is some(process) and process.holds_document == not process.has_exited
  if passing is :first_thread_gone or not does_exit { expect found?.has_exited == does_exit }
}

test "no name can change what's read from a stat line" (name: List<u8>) {
  line = concat(["70 (", name, ") S 1 1 1 0 -1 0 0 0 0 0 1 2 3 4 20 0 1 0 500 9\n"])
  expect parse_stat(70, line) == Stat {
    id: Id { pid: 70, start_time: 500 },
    parent: 1,
    cpu_ms: 100,
    is_exiting: false,
    has_exited: false,
  }
}
