// Plays the same day with two different documents, and compares all that the sweeper writes.
import exec { Script }
import server/scenarios { main_host, run_command, set_disk_fault, wait }
import ./fake_proc { FakeEntry, OpenFile, read_only, write_only }
import ./room { Launched, deny, events, in_room, launch, show }

with scenarios

data Document { name: Text, contents: List<u8> }

// The document's name is on the command line too, as a single word.
fn launch_on(document: Document, command: Str) -> Launched {
  launch("{command} writer stubborn ./{document.name.percent_encode()}")
}

fn editing(document: Document, application: Launched, mode: OpenFile = read_only) -> FakeEntry {
  file = OpenFile { ..mode, contents: document.contents }
  FakeEntry { pid: application.pid, name: document.name, files: [file] }
}

// Returns what the sweeper has printed, and the name and contents of each file outside /proc.
fn written_by(application: Launched) -> List<Text> {
  files = main_host().edit_disk(disk => disk.files.filter_map((path, contents) => {
    if path.starts_with("/proc/") { none } else { "{path}: {contents.utf8_lossy()}" }
  }))

  status = run_command("--data data status")
  texts = files + [application.sweeper.stdout(), application.sweeper.stderr(), status.stdout]

  // The fakes go on numbering processes from one day to the next.
  texts.map(text => text.replace("{application.number()}", "NUMBER"))
}

type Turn = rests | works | is_kept | writes | hides | fills_the_disk | ignores_the_request

const signs_of_each_turn: List<Text> = [
  "warned", "in use", "kept", "a document", "can't be read", "can't be saved", "still running",
]

fn take_turn(turn: Turn, document: Document, writer: Launched) {
  resting = editing(document, writer)
  show(resting)
  match turn {
    :rests => {}
    :works => show(FakeEntry { ..resting, wakeups: 1000 })
    :is_kept => expect writer.keep().exit_code == 0
    :writes => show(editing(document, writer, write_only))
    :hides => {
      show(editing(document, writer, write_only))
      deny(["/proc/{writer.pid}/fd/1"])
    }
    :fills_the_disk => set_disk_fault(:full)
    :ignores_the_request => wait(1m)
  }

  // This is long enough for a warning, but not for a request.
  wait(if turn is :writes { 1m } else { 26s })
  deny([])
  set_disk_fault(:ok)
}

// Calibrates an application and watches a session of it. Returns what was written along the way.
fn day_with(document: Document) -> List<Text> {
  var written = List<Text>()
  in_room(() => {
    earlier_starts = Exec.calls.size
    calibration = launch_on(document, "calibrate --settle 5s --for 2m")
    show(editing(document, calibration, write_only))
    expect calibration.sweeper.wait_for_exit(3m) == 0
    written.append(written_by(calibration))

    writer = launch_on(document, "run --idle 20s --grace 20s")
    for turn in Turn.all {
      take_turn(turn, document, writer)
      written.append(written_by(writer))
    }

    for part in signs_of_each_turn { expect events().any(event => event.contains(part)) }

    for call in Exec.calls[earlier_starts..] {
      if call[0] != "stubborn" { written.extend(call) }
    }
  })

  written
}

test "nothing that's saved, printed or shown depends on a document's name or contents" (
  document: Document,
) {
  expect day_with(document) == day_with(Document { name: "", contents: [] })
}
