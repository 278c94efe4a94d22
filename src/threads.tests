// Watches an application whose second thread may have a table of descriptors to itself.
import exec { Script }
import unix
import server/scenarios { main_host, read_file, run_command, set_disk_fault, wait, write_file }
import ./fake_proc { FakeEntry, document_if }
import ./policy { State }
import ./records
import ./room {
  Launched, asked_pids, deny, events, in_room, launch, launch_writer, second_thread, show,
  show_second_thread, write_writer_profile,
}

with scenarios

type Descriptors = harmless | shared_document | own_document | hidden

fn show_threads(writer: Launched, descriptors: Descriptors, wakeups: Int = 0) {
  show(FakeEntry { pid: writer.pid, wakeups, files: document_if(descriptors is :shared_document) })
  show_second_thread(writer, document_if(descriptors is :shared_document | :own_document))
  deny(if descriptors is :hidden { ["/proc/{second_thread}/fd"] } else { [] })
}

// Without activity, it's warned after 20 seconds, and asked to exit 25 seconds later.
fn launch_with_threads(descriptors: Descriptors) -> Launched {
  writer = launch_writer("--idle 20s --grace 20s")
  show_threads(writer, descriptors)
  writer
}

const warned = "warned: idle for 20 seconds"

table held_by(descriptors: Descriptors) -> Str {
  :hidden => "left for staff: a process's counters or descriptors can't be read"
  else    => "left for staff: it's idle, but has a document open for writing"
}

test "one thread's document or hidden descriptors stop a warning, for as long as they last" {
  in_room(() => {
    descriptors: Descriptors = each(:own_document, :hidden)
    writer = launch_with_threads(descriptors)
    for time in [21s, 3m] {
      wait(time)
      expect events() == ["started", held_by(descriptors)] and Exec.calls == [["writer"]]
    }

    show_threads(writer, :harmless)
    expect writer.sweeper.wait_for_exit(1m) == 0 and asked_pids() == [writer.pid]
  })
}

test "one thread's document or hidden descriptors cancel a warning at the next sample" {
  in_room(() => {
    descriptors: Descriptors = each(:own_document, :hidden)
    writer = launch_with_threads(:harmless)
    wait(each(21s, 36s, 41s))
    expect events()[1] == warned and Process.is_alive(writer.pid + 1)

    show_threads(writer, descriptors)
    wait(5s)
    expect events().last() == held_by(descriptors) and not Process.is_alive(writer.pid + 1)
    wait(3m)
    expect asked_pids().is_empty()
  })
}

test "a slow search takes nothing from the grace period" {
  in_room(() => {
    _ = launch_with_threads(:harmless)
    set_disk_fault(:stalled("/proc/{second_thread}/fd"))
    wait(2m)
    set_disk_fault(:ok)
    wait(19s)
    expect events() == ["started", "warned: idle for 2 minutes"]
  })
}

test "the warning's button keeps the session during the last search" {
  in_room(() => {
    Exec.register_once("notify-send", Script { steps: [:sleep(40s), :stdout("keep\n")] })
    _ = launch_with_threads(:harmless)
    wait(44s)
    set_disk_fault(:stalled("/proc/{second_thread}/fd"))
    wait(1m)
    set_disk_fault(:ok)
    wait(10s)
    expect events().last() == "kept: someone asked to keep it" and asked_pids().is_empty()
  })
}

test "one thread's document or hidden descriptors stop the request at the end of a calibration" {
  in_room(() => {
    descriptors: Descriptors = each(:own_document, :hidden)
    writer = launch("calibrate --settle 5s --for 2m writer writer")
    wait(each(0s, 124s))
    show_threads(writer, descriptors)

    is_saved = descriptors is :own_document
    expect writer.sweeper.wait_for_exit(3m) == if is_saved { 0 } else { 1 }
    expect (read_file("data/profiles/writer.json") is not none) == is_saved
    expect writer.sweeper.stdout().contains("has a file open for writing") == is_saved
    expect asked_pids().is_empty() and Process.is_alive(writer.pid)
  })
}

// Returns how many times any table of descriptors has been listed.
fn tables_read() -> Int {
  Fs.list.calls.count(call => call.args.at is :path(path) and path.display().ends_with("/fd"))
}

type Visitor = away | works | keeps
type Samples = Int where 1 <= it <= 5
data Spell { visitor: Visitor, descriptors: Descriptors, samples: Samples }
type Spells = List<Spell> where it.size <= 6

// What should become of a session whose idle time takes three samples, and whose grace takes two.
type Model { is_calibrated: Bool, state: State = :watching, idle: Int = 0, warned: Int = 0 }

// Returns true if only the second thread's descriptors can decide this sample.
fn Model.sample(edit self, visitor: Visitor, descriptors: Descriptors) -> Bool {
  @idle = if visitor is :away { @idle + 1 } else { 0 }
  is_due = @idle >= 3 and descriptors is not :shared_document
  was_hidden = @idle > 0 and @state is :left_for_staff(:unreadable)
  is_needed = @is_calibrated and (is_due or was_hidden)

  @warned = if @idle >= 3 and descriptors is :harmless { @warned + 1 } else { 0 }
  @state = if not @is_calibrated {
    :left_for_staff(:uncalibrated)
  } else if is_needed and descriptors is :hidden {
    :left_for_staff(:unreadable)
  } else if @idle < 3 {
    :watching
  } else if descriptors is not :harmless {
    :left_for_staff(:document_open)
  } else if @warned < 4 {
    :warned
  } else {
    :asked
  }

  if @state is :left_for_staff(:unreadable) { @idle = 0 }
  is_needed
}

// It's asked for halfway between samples.
fn Model.status(self) -> Text {
  if @state is :left_for_staff(:uncalibrated | :unreadable) { return @state.describe() }

  idle_for = if @idle == 0 { 0s } else { 5s * @idle + 2s }
  "{@state.describe()}; idle for {records.in_words(idle_for)}"
}

// The visitor is only there for a spell's first sample.
fn check_against_model(spells: [Spell], is_calibrated: Bool) {
  in_room(() => {
    if is_calibrated { write_writer_profile() }
    writer = launch("run --idle 13s --grace 8s writer writer")
    var model = Model { is_calibrated }, wakeups = 0
    wait(2500ms)
    for spell in spells {
      for sample in 0..spell.samples {
        visitor: Visitor = if sample == 0 { spell.visitor } else { :away }
        if visitor is :works { wakeups += 1000 }
        if visitor is :keeps { writer.request_keep() }
        show_threads(writer, spell.descriptors, wakeups)
        earlier_reads = tables_read()
        wait(5s)

        is_needed = model.sample(visitor, spell.descriptors)
        if not is_needed { expect tables_read() - earlier_reads == 1 }
        expect asked_pids().size == if model.state is :asked { 1 } else { 0 }
        if model.state is :asked { return }
        expect run_command("--data data status").stdout.ends_with(" {model.status()}\n")
      }
    }
  })
}

test "every thread's descriptors are read in time, and only when they matter" (spells: Spells) {
  check_against_model(spells, is_calibrated: true)
}

test "an uncalibrated process has one table of descriptors read in each sample" (spells: Spells) {
  check_against_model(spells, is_calibrated: false)
}
