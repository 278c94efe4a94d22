// Watches an application whose second thread may have a table of descriptors to itself.
import server/scenarios { main_host, run_command, wait, write_file }
import ./fake_proc { FakeEntry, OpenFile, write_only }
import ./policy { State }
import ./room { Launched, asked_pids, calibrate_writer, in_room, launch, show }

with scenarios

const thread = 72

type Descriptors = harmless | shared_document | own_document | hidden

fn document_if(is_held: Bool) -> List<OpenFile> {
  if is_held { [write_only] } else { [] }
}

fn show_threads(writer: Launched, descriptors: Descriptors, wakeups: Int = 0) {
  show(FakeEntry { pid: writer.pid, wakeups, files: document_if(descriptors is :shared_document) })
  files = document_if(descriptors is :shared_document | :own_document)
  second = FakeEntry { pid: thread, files }
  main_host().edit_disk(disk => {
    fake_proc.remove(edit disk, thread)
    for path, contents in second.thread_files(writer.pid) { disk.files[path] = contents }
    disk.denied = if descriptors is :hidden { ["/proc/{thread}/fd"] } else { [] }
  })
}

// Returns how many times any table of descriptors has been listed.
fn tables_read() -> Int {
  Fs.list.calls.count(call => call.args.at is :path(path) and path.display().ends_with("/fd"))
}

type Visitor = away | works | keeps
type Samples = Int where 1 <= it <= 5
data Spell { visitor: Visitor, descriptors: Descriptors, samples: Samples }
type Spells = List<Spell> where it.size <= 6

// What should become of a session whose idle time takes three samples, and whose grace takes two.
type Model { is_calibrated: Bool, state: State = :watching, idle: Int = 0, warned: Int = 0 }

// Returns true if only the second thread's descriptors can decide this sample.
fn Model.sample(edit self, visitor: Visitor, descriptors: Descriptors) -> Bool {
  @idle = if visitor is :away { @idle + 1 } else { 0 }
  is_due = @idle >= 3 and descriptors is not :shared_document
  was_hidden = @idle > 0 and @state is :left_for_staff(:unreadable)
  is_needed = @is_calibrated and (is_due or was_hidden)

  @warned = if @idle >= 3 and descriptors is :harmless { @warned + 1 } else { 0 }
  @state = if not @is_calibrated {
    :left_for_staff(:uncalibrated)
  } else if is_needed and descriptors is :hidden {
    :left_for_staff(:unreadable)
  } else if @idle < 3 {
    :watching
  } else if descriptors is not :harmless {
    :left_for_staff(:document_open)
  } else if @warned < 4 {
    :warned
  } else {
    :asked
  }

  if @state is :left_for_staff(:unreadable) { @idle = 0 }
  is_needed
}

// The visitor is only there for a spell's first sample.
fn check_against_model(spells: [Spell], is_calibrated: Bool) {
  in_room(() => {
    if is_calibrated { calibrate_writer() }
    writer = launch("run --idle 13s --grace 8s writer writer")
    var model = Model { is_calibrated }, wakeups = 0
    wait(2s)
    for spell in spells {
      for sample in 0..spell.samples {
        visitor: Visitor = if sample == 0 { spell.visitor } else { :away }
        if visitor is :works { wakeups += 1000 }
        if visitor is :keeps { write_file("data/sessions/{writer.pid - 1}/keep", "") }
        show_threads(writer, spell.descriptors, wakeups)
        earlier_reads = tables_read()
        wait(5s)

        is_needed = model.sample(visitor, spell.descriptors)
        if not is_needed { expect tables_read() - earlier_reads == 1 }
        expect asked_pids().size == if model.state is :asked { 1 } else { 0 }
        if model.state is :asked { return }
        expect run_command("--data data status").stdout.ends_with(" {model.state.describe()}\n")
      }
    }
  })
}

test "every thread's descriptors are read in time, and only when they matter" (spells: Spells) {
  check_against_model(spells, is_calibrated: true)
}

test "an uncalibrated process has one table of descriptors read in each sample" (spells: Spells) {
  check_against_model(spells, is_calibrated: false)
}
