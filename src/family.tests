import exec { FakeChildren, FakeExec, FakeStreams, Orphan, Script, Scripts }
import system { FakeDisk, FakeLog }
import unix { Children, FakeProcess }
import ./fake_proc { FakeEntry, read_only, sweeper_mark, write_only }

with Fs, Disk, FileInfo, FileControl = FakeDisk.new(),
  Exec, Scripts = FakeExec.new(),
  Net = FakeStreams.new(),
  Children = FakeChildren.new(),
  Process, ProcessControl = FakeProcess { own_pid: sweeper },
  Log = FakeLog.new()

const launched = unix.first_child_pid
const sweeper = launched - 1

fn show(entry: FakeEntry) {
  hide(entry.pid)
  for path, contents in entry.proc_files() { Fs.files[path] = contents }
}

fn hide(pid: Int) {
  Fs.files.retain((path, _) => not path.starts_with("/proc/{pid}/"))
}

// Returns a family in which a look has found the launched process and its child, 70.
fn known_pair() -> Family {
  Exec.register("writer", Script { steps: [:sleep(1000h)] })
  prepare()
  var family = Family.launch("writer", [])
  show(FakeEntry { pid: launched, children: [70] })
  show(FakeEntry { pid: 70, parent: launched, start_time: 501 })
  expect family.found() == [70, launched]
  family
}

// Takes a look, and returns the process IDs that it found, in order.
fn Family.found(edit self) -> List<Int>? {
  :seen(snapshots) = @look() else return none
  snapshots.map(each => Int(each.id.pid)).sorted()
}

// Makes the request, and returns each signal's process ID and start time.
fn Family.asked(self) -> List<(Int, Int)> {
  @request_exit()
  ProcessControl.signal_exact.calls.map(call => (call.args.pid, call.args.start_time))
}

test "a process that reuses a member's ID doesn't join the family, and nor does its child" {
  var family = known_pair()
  show(FakeEntry { pid: launched })
  show(FakeEntry { pid: 70, parent: 1, start_time: 900, children: [71] })
  show(FakeEntry { pid: 71, parent: 70, start_time: 901 })
  expect family.found() == [launched] and family.asked() == [(launched, 500)]
}

// This is what a look finds if child 71 exits just after its parent's list has been read.
test "a process that takes a listed child's ID during a look doesn't join the family" {
  var family = known_pair()
  show(FakeEntry { pid: launched, children: [70, 71] })
  show(FakeEntry { pid: 71, parent: 1, start_time: 900, files: [each(read_only, sweeper_mark)] })
  expect family.look() is :unreadable

  show(FakeEntry { pid: launched, children: [70] })
  expect family.found() == [70, launched] and family.asked() == [(launched, 500), (70, 501)]
}

// The kernel gives 0 for the parent of a process that's being waited for.
test "a child that has exited needs no parent" {
  var family = known_pair()
  show(FakeEntry { pid: 70, parent: 0, start_time: 501, is_exiting: true })
  expect family.found() == [70, launched] and family.asked() == [(launched, 500)]
}

test "a new child that reuses a member's ID is asked under its own start time" {
  var family = known_pair()
  show(FakeEntry { pid: 70, parent: launched, start_time: 900 })
  expect family.found() == [70, launched] and family.asked() == [(launched, 500), (70, 900)]
}

test "a member that a list of children skips is still seen, with its own child's document" {
  var family = known_pair()
  show(FakeEntry { pid: launched })
  show(FakeEntry { pid: 70, parent: launched, start_time: 501, children: [71] })
  show(FakeEntry { pid: 71, parent: 70, start_time: 502, files: [write_only] })
  expect family.look() is :seen(snapshots) and snapshots.any(each => each.holds_document)
  expect family.found() == [70, 71, launched]
}

test "a search finds a document in a child that has started since the look" {
  family = known_pair()
  expect family.search() is :no_document

  show(FakeEntry { pid: 70, parent: launched, start_time: 501, children: [71] })
  show(FakeEntry { pid: 71, parent: 70, start_time: 502, files: [write_only] })
  expect family.search() is :document
}

test "a search leaves an orphan that has exited for the next look to count" {
  var family = known_pair()
  Exec.orphans = [Orphan { pid: 81 }]
  show(FakeEntry { pid: 81, parent: sweeper, start_time: 503, is_exiting: true })
  expect family.search() is :no_document and family.found() == [70, 81, launched]
}

test "a look that fails doesn't make the family forget a member" {
  var family = known_pair()
  Fs.denied = ["/proc/70/io"]
  expect family.look() is :unreadable

  Fs.denied = []
  show(FakeEntry { pid: launched })
  expect family.found() == [70, launched]
}

test "an orphan is a member, and one that has exited is seen once and isn't asked" {
  var family = known_pair()
  Exec.orphans = [Orphan { pid: 80, is_running: true }, Orphan { pid: 81 }]
  show(FakeEntry { pid: 80, parent: sweeper, start_time: 502 })
  show(FakeEntry { pid: 81, parent: sweeper, start_time: 503, is_exiting: true })
  expect family.found() == [70, 80, 81, launched]
  expect family.asked() == [(launched, 500), (70, 501), (80, 502)]
  expect family.found() == [70, 80, launched]
}

test "an orphan isn't taken for the launched process" {
  var family = known_pair()
  Exec.orphans = [Orphan { pid: 80, is_running: true }]
  show(FakeEntry { pid: 80, parent: sweeper })
  expect family.look() is :seen(snapshots)
    and snapshots.filter(each => each.is_launched).map(each => each.id.pid) == [launched]
}

test "a family is unreadable while this program's own children can't be listed" {
  var family = known_pair()
  if each(true, false) {
    Exec.adopted.answer_next(:failed(:busy))
  } else {
    Exec.unreaped.answer_next(:failed(:busy))
  }

  expect family.look() is :unreadable
}

test "a member that can't be signaled doesn't stop the others from being asked" {
  family = known_pair()
  ProcessControl.signal_exact.answer_next(:failed(:denied))
  expect family.asked() == [(launched, 500), (70, 501)]
}

// Shows an orphaned sweeper, 80, whose application has a document open.
fn show_inner_session() {
  Exec.orphans = [Orphan { pid: 80, is_running: true }]
  show(FakeEntry { pid: 80, parent: sweeper, children: [81], files: [sweeper_mark] })
  show(FakeEntry { pid: 81, files: [write_only] })
}

test "an inner session's application joins the family once its sweeper has stopped" {
  var family = known_pair()
  show_inner_session()
  expect family.found() == [70, launched] and family.search(each(true, false)) is :no_document

  Exec.orphans = [Orphan { pid: 81, is_running: true }]
  hide(80)
  show(FakeEntry { pid: 81, parent: sweeper })
  expect family.found() == [70, 81, launched]
}

test "a member that becomes a sweeper leaves the family" {
  var family = known_pair()
  show(FakeEntry { pid: 70, parent: launched, start_time: 501, files: [sweeper_mark] })
  expect family.found() == [launched] and family.asked() == [(launched, 500)]
}

test "a family has gone when only an inner session is left" {
  var family = known_pair()
  show_inner_session()
  family.request_exit()
  hide(70)
  hide(launched)
  _ = family.look()
  expect family.look() is :gone
}
