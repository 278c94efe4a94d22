// An application that this program launched, and every process that descends from it.
//
// This program adopts its orphaned descendants, so a process can't leave the family by forking
// twice or calling setsid, and no other process can join. A sweeper among them isn't a member, and
// nor is anything below it, for as long as it watches a session of its own.
import error
import exec
import unix
import ./proc { Id, Pid, Scope, Snapshot, Sweeper, Unreadable }

pub type Family {
  application: exec.ChildId,
  members: List<Id> = [],
  pub readonly launched: Fate = :running,  // the launched process, as of the latest look
}

pub type Fate = running | succeeded | failed
pub type Look = seen(List<Snapshot>) | unreadable | gone
pub type Search = no_document | document | unreadable

// Call this before a launch whose family is to be watched.
pub fn prepare() {
  if Exec.adopt_orphans() is :failed(cause) { fail error.other("can't follow processes: {cause}") }

  // After `other & exec sweeper`, the other's orphans would be taken for the application's.
  :ok(inherited) = Exec.adopted() else fail error.other("can't list this program's children")
  error.check(inherited.is_empty(), "it already has child processes, so start it without exec")
}

// The application is detached, so it runs on if this program fails or is killed. Its output is
// discarded, since that may name documents, and a log file would count as one.
pub fn Family.launch(program: Str, arguments: [Text]) -> Family {
  claim never uses programs except [exec.start_detached]
  claim before exec.start_detached(_, options) { options.group is :new_session }

  command = exec.any_program(program, arguments)
  match exec.start_detached(command, exec.Start { group: :new_session }) {
    :started(application) => Family { application }
    :not_runnable => fail error.other("can't start the application: it isn't a program")
    :failed(cause) => fail error.other("can't start the application: {cause}")
  }
}

// Reads every member's counters, and the descriptors of its first thread. It then reaps this
// program's children that have exited, and brings `launched` up to date.
pub fn Family.look(edit self) -> Look {
  claim never uses Exec.signal
  claim before Family.walk(_, scope) { scope.threads is :first and not scope.is_exhaustive }
  claim if result is :seen(found) { proc.has_no_repeats(found) }

  // The members are the running processes that it has just reported, and no others.
  claim if result is :seen(found) {
    @members == found.filter(each => not each.has_exited).map(each => each.id)
  }

  // It reports every member that the walk found, so a failed walk can't pass for an empty one.
  claim if result is :seen(found) {
    last Family.walk returned walked and identical(walked.snapshots, found)
  }

  var look: Look = :unreadable, sweepers = List<Sweeper>()
  {
    Walk { snapshots, inner_sweepers } = @walk(Scope { threads: :first })
    @members = snapshots.filter(each => not each.has_exited).map(each => each.id)
    look = :seen(snapshots)
    sweepers = inner_sweepers
  } catch Unreadable {} {}

  // This comes after the walk, so that the last work of a member that has exited is counted.
  @reap()

  has_gone = @has_gone(sweepers) catch Unreadable {} { return :unreadable }
  if has_gone { :gone } else { look }
}

// Waits for this program's children that have exited, and notes how the launched one ended.
fn Family.reap(edit self) {
  if Exec.has_ended(@application) {
    match Exec.wait(@application) {
      :exited(0) => @launched = :succeeded
      :exited(_) | :killed(_) => @launched = :failed
      else => {}  // An earlier look has had the answer, or a later one will.
    }
  }

  while Exec.reap() is :exited(_, _) | :killed(_, _) {}
}

fn Family.has_gone(self, inner_sweepers: [Sweeper]) -> Bool {
  @eldest().all(pid => inner_sweepers.any(sweeper => sweeper.id.pid == pid))
}

// Reads the descriptors that a look leaves out, which can take many times as long as the look. It
// reaps nothing, so the next look still counts the last work of a member that exits meanwhile.
// An order may overlook a document, so its search is exhaustive: it reads every descriptor.
pub fn Family.search(self, is_exhaustive: Bool = false) -> Search {
  claim before Family.walk(_, given) {
    given.is_exhaustive == is_exhaustive
      and if is_exhaustive {
        given.threads is :all
      } else {
        given.threads == :all_but_first_of(@members)
      }
  }

  claim if result is :unreadable {
    Family.walk failed
  } else {
    last Family.walk returned walked
      and (result is :document) == walked.snapshots.any(each => each.holds_document)
  }

  threads: proc.Threads = if is_exhaustive { :all } else { :all_but_first_of(@members) }
  walked = @walk(Scope { threads, is_exhaustive }) catch Unreadable {} { return :unreadable }
  if walked.snapshots.any(each => each.holds_document) { :document } else { :no_document }
}

// Sends SIGTERM to the members that the last look found, starting with the oldest. One that can't
// be signaled is left running, like one that ignores the signal.
pub fn Family.request_exit(self) {
  claim never uses programs except [ProcessControl.signal_exact]
  claim before ProcessControl.signal_exact(pid, start_time, signal) {
    signal is :term and @members.has(Id { pid, start_time })
  }

  claim ProcessControl.signal_exact.calls.size == @members.size
  claim every member in @members {
    ProcessControl.signal_exact(member.pid, member.start_time, :term) called
  }

  for member in @members.sorted_by(each => each.start_time) {
    result = ProcessControl.signal_exact(member.pid, member.start_time, :term)
    if result is :failed(cause) and cause is not :missing {
      Log.line("sweeper: can't signal process {member.pid}: {cause}")
    }
  }
}

// The members that a walk found, and the sweepers that it stopped at.
data Walk { snapshots: List<Snapshot>, inner_sweepers: List<Sweeper> }

fn Family.walk(self, scope: Scope) -> Walk {
  claim if succeeds { proc.has_no_repeats(result.snapshots) }

  // A known member is looked up unless it has gone, and so is each child that's listed.
  claim if succeeds {
    every member in @members {
      proc.is_visible(member) returned false or proc.look_up(member.pid, scope) called
    }
  }

  claim if succeeds {
    every found in result.snapshots {
      every child in found.children { proc.look_up(child, scope) called }
    }
  }

  // No document that it comes across is left out.
  claim if succeeds and not result.snapshots.any(each => each.holds_document) {
    every proc.look_up(_, _) returned found {
      not (found is some(:ordinary(process)) and process.holds_document)
    }
  }

  claim if succeeds { proc.look_up never failed }

  // A list of children can skip one while others are exiting, so known members are looked up too.
  var waiting = @members.filter(member => proc.is_visible(member)).map(member => member.pid)
  var visited = Set<Pid>(), snapshots = List<Snapshot>(), inner_sweepers = List<Sweeper>()
  loop {
    invariant @is_none_missed(scope, snapshots, visited, waiting)

    while waiting.pop() is some(pid) {
      if visited.has(pid) { continue }
      visited.add(pid)
      sighting = proc.look_up(pid, scope) else continue
      match take sighting {
        :ordinary(snapshot) => {
          waiting.extend(snapshot.children)
          snapshots.push(Snapshot { ..snapshot, is_launched: pid == Exec.pid(@application) })
        }
        :sweeper(sweeper) => inner_sweepers.push(sweeper)
      }
    }

    // A parent that exited during the walk has passed its children to this program.
    waiting = @eldest().filter(pid => not visited.has(pid))
    if waiting.is_empty() { break }
  }

  // An ID can pass to someone else's process between being listed and being looked up.
  are_parents_known = snapshots.all(each => each.has_exited or is_known(each.parent, visited))
    and inner_sweepers.all(each => is_known(each.parent, visited))
  if not are_parents_known { fail Unreadable {} }

  Walk { snapshots, inner_sweepers }
}

// Each known member and each listed child has been looked up, or is waiting its turn.
spec fn Family.is_none_missed(
  self,
  scope: Scope,
  snapshots: [Snapshot],
  visited: Set<Pid>,
  waiting: [Pid],
) -> Bool {
  (every pid in visited { proc.look_up(pid, scope) called })
    and (every member in @members {
      proc.is_visible(member) returned false or visited.has(member.pid) or waiting.has(member.pid)
    })
    and every found in snapshots {
      every child in found.children { visited.has(child) or waiting.has(child) }
    }
}

fn is_known(parent: proc.Count, visited: Set<Pid>) -> Bool {
  parent == Process.pid() or (Pid.of(parent) is some(pid) and visited.has(pid))
}

// Returns the processes whose parent is this program. The one that shows a warning isn't among
// them.
fn Family.eldest(self) -> List<Pid> {
  :ok(running) = Exec.adopted() else fail Unreadable {}
  :ok(exited) = Exec.unreaped() else fail Unreadable {}

  // The application's own process ID is 0 once it's been reaped.
  ([Exec.pid(@application)] + running + exited).filter_map(pid => Pid.of(pid))
}
