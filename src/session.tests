import exec { Script }
import unix
import server/scenarios {
  count_writes_containing, main_host, move_clock, power_loss, set_disk_fault, wait, write_file,
}
import ./fake_proc { FakeEntry, read_only, write_only }
import ./room { asked_pids, deny, events, in_room, launch, launch_writer, show }

with scenarios

// Without activity, it's warned after 2 minutes, and asked to exit 65 seconds later.
const times = "--idle 2m --grace 1m"
const editing = "writer letter-to-doctor.odt"

const warned = "warned: idle for 2 minutes"
const closing = "closing: the warning wasn't answered"
const kept = "kept: someone asked to keep it"
const in_use = "in use again: a process's wakeups rose above its resting level"

test "an application that only ticks is warned, and then asked to exit" {
  in_room(() => {
    writer = launch_writer(times, editing)
    for second in 0..184 {
      show(FakeEntry { pid: writer.pid, wakeups: second * 2, files: [read_only] })
      wait(1s)
    }

    expect events() == ["started", warned, closing] and asked_pids().is_empty()
    expect Exec.calls[0] == ["writer", "letter-to-doctor.odt"]
    expect Exec.calls[1].last() is some(message) and message.contains("closed in 1 minute")

    expect writer.sweeper.wait_for_exit(10s) == 0 and asked_pids() == [writer.pid]
    expect events() == ["started", warned, closing, "asked to exit", "exited"]
    expect count_writes_containing("letter-to-doctor") == 0 and writer.sweeper.stderr() == ""
    expect count_writes_containing("asked to exit") > 0
  })
}

test "one wakeup in a grandchild cancels the warning, and later the whole family is asked" {
  in_room(() => {
    writer = launch_writer(times, editing)
    show(FakeEntry { pid: writer.pid, children: [71] })
    show(FakeEntry { pid: 71, parent: writer.pid, start_time: 501, children: [70] })
    show(FakeEntry { pid: 70, parent: 71, start_time: 502 })
    show(FakeEntry { pid: 99 })  // This one is someone else's.
    for second in 0..300 {
      show(FakeEntry { pid: writer.pid, children: [71], wakeups: second * 2 })
      if second == 182 {
        show(FakeEntry { pid: 70, parent: 71, start_time: 502, wakeups: 1 })
      }

      wait(1s)
    }

    expect events() == ["started", warned, closing, in_use] and asked_pids().is_empty()

    // The program that showed the warning was the next to start, and it has been stopped.
    expect Exec.signals.first() == :int and not Process.is_alive(writer.pid + 1)
    expect Process.is_alive(writer.pid)
    wait(2m)
    expect asked_pids() == [writer.pid, 71, 70]
  })
}

test "the warning's button keeps the session" {
  in_room(() => {
    Exec.register_once("notify-send", Script { steps: [:sleep(50s), :stdout("keep\n")] })
    _ = launch_writer(times, editing)
    wait(280s)
    expect events() == ["started", warned, kept]
    wait(20s)
    expect events().last() == warned and asked_pids().is_empty()
  })
}

// This is how it looks when the computer wakes from sleep, too.
test "a jump in the date is neither idle time nor grace" {
  in_room(() => {
    writer = launch_writer(times, editing)
    wait(each(10s, 130s))
    told = events()
    move_clock(each(9h, -9h))
    wait(45s)
    expect events() == told and asked_pids().is_empty()
    expect writer.sweeper.wait_for_exit(135s) == 0 and asked_pids() == [writer.pid]
  })
}

test "the warning has a Keep button, or else is the one argument of the program that staff chose" {
  in_room(() => {
    Exec.register("sh", Script { steps: [:sleep(1000h)] })
    option = each("", "--warn-with banner")
    _ = launch_writer("--idle 2m --grace 119s {option}")
    wait(125s)
    message = "writer seems to have been left open, and will be closed in 1 minute. To keep it, just use it."
    if option == "" {
      expect Exec.calls[1].has("--action=keep=Keep") and Exec.calls[1].last() == message
    } else {
      expect Exec.calls[1][3..] == ["sh", "banner", message]
    }
  })
}

test "a document that's only open for one look brings a whole new warning" {
  in_room(() => {
    writer = launch_writer(times, editing)
    wait(172s)
    show(FakeEntry { pid: writer.pid, files: [write_only] })
    wait(5s)
    show(FakeEntry { pid: writer.pid })
    wait(67s)
    expect events()[3..] == ["warned: idle for 3 minutes", closing] and asked_pids().is_empty()
    expect Exec.calls.count(call => call[0] == "notify-send") == 2
    expect writer.sweeper.wait_for_exit(10s) == 0 and asked_pids() == [writer.pid]
  })
}

test "a session whose warning can't be shown is left for staff" {
  in_room(() => {
    Exec.register_once("notify-send", each(Script { code: 1 }, Script { runnable: false }))
    _ = launch_writer(times, editing)
    wait(9m)
    held = "left for staff: it's idle, but the warning couldn't be shown"
    expect events() == ["started", warned, held] and asked_pids().is_empty()
  })
}

test "a document that a child opens at the last moment holds the session" {
  in_room(() => {
    writer = launch_writer(times, editing)
    show(FakeEntry { pid: writer.pid, children: [70] })
    show(FakeEntry { pid: 70, parent: writer.pid })
    wait(184s)
    show(FakeEntry { pid: 70, parent: writer.pid, files: [write_only] })
    wait(9m)
    held = "left for staff: it's idle, but has a document open for writing"
    expect events() == ["started", warned, closing, held] and asked_pids().is_empty()
    expect count_writes_containing("letter-to-doctor") == 0
  })
}

test "a visitor who comes back while the data folder hangs doesn't lose the session" {
  in_room(() => {
    writer = launch_writer(times, editing)
    wait(184s)
    set_disk_fault(:stalled("data/sessions"))
    wait(5m)
    show(
      each(
        FakeEntry { pid: writer.pid, files: [write_only] },
        FakeEntry { pid: writer.pid, wakeups: 1000 },
      )
    )
    set_disk_fault(:ok)
    wait(1m)
    expect events()[..3] == ["started", warned, closing] and asked_pids().is_empty()
  })
}

test "the warning's button keeps the session while the data folder hangs" {
  in_room(() => {
    Exec.register_once("notify-send", Script { steps: [:sleep(2m), :stdout("keep\n")] })
    _ = launch_writer(times, editing)
    wait(184s)
    set_disk_fault(:stalled("data/sessions"))
    wait(5m)
    set_disk_fault(:ok)
    wait(1m)
    expect events() == ["started", warned, closing, kept] and asked_pids().is_empty()
  })
}

const uncalibrated = "left for staff: the application has no usable calibration"

test "an application with no profile is started and left for staff" {
  in_room(() => {
    writer = launch("run --idle 1m --grace 1m writer writer")
    wait(9m)
    expect events() == ["started", uncalibrated]
    expect Process.is_alive(writer.pid) and Exec.calls == [["writer"]]
  })
}

test "a damaged or outdated profile is no calibration, and staff are told to calibrate again" {
  in_room(() => {
    outdated = `{"sample_ms":1000,"pattern":{"peaks":[["wakeups",[51,0]]]}}`
    write_file("data/profiles/writer.json", each("", `{"sample_ms":0,"pattern":{}}`, outdated))
    writer = launch("run --idle 1m --grace 1m writer writer")
    wait(9m)
    advice = "calibrate again: its profile is out of date, or can't be read"
    expect events() == ["started", advice, uncalibrated]
    expect writer.sweeper.stderr()
      == "sweeper: writer has to be calibrated again: its profile is out of date, or can't be read\n"
    expect Process.is_alive(writer.pid) and Exec.calls == [["writer"]]
  })
}

test "that advice is the same whatever is wrong with the profile" (contents: List<u8>) {
  in_room(() => {
    name = each("notes", "my-notes_2")
    path = "data/profiles/{name}.json"
    write_file(path, contents)
    if each(true, false) { deny([path]) }
    expect launch("run {name} writer").sweeper.stderr()
      == "sweeper: {name} has to be calibrated again: its profile is out of date, or can't be read\n"
  })
}

test "a family with a member that can't be read is left for staff" {
  in_room(() => {
    writer = launch_writer(times, editing)
    show(FakeEntry { pid: writer.pid, children: [70] })
    show(FakeEntry { pid: 70, parent: writer.pid })
    deny(["/proc/70/io"])
    wait(9m)
    held = "left for staff: a process's counters or descriptors can't be read"
    expect events() == ["started", held] and asked_pids().is_empty()

    deny([])
    wait(1m)
    expect events() == ["started", held, "watching again: its processes can be read"]
  })
}

test "an application that ignores the request is asked once, and never killed" {
  in_room(() => {
    writer = launch_writer(times, "stubborn letter-to-doctor.odt")
    wait(9m)
    expect events().last() == "left for staff: it was asked to exit, and is still running"
    expect asked_pids() == [writer.pid] and Process.is_alive(writer.pid)
  })
}

test "nothing is closed until its reasons can be saved" {
  in_room(() => {
    writer = launch_writer(times, editing)
    wait(150s)
    set_disk_fault(:full)
    wait(9m)
    expect asked_pids().is_empty()

    set_disk_fault(:ok)
    expect writer.sweeper.wait_for_exit(2m) == 0
    expect events()[..4]
      == ["started", warned, closing, "left for staff: it's idle, but the records can't be saved"]
    expect events()[5..] == [closing, "asked to exit", "exited"]
  })
}

test "the reasons survive a power cut just after the request" {
  in_room(() => {
    _ = launch_writer(times, editing)
    wait(184s)
    while asked_pids().is_empty() { wait(10ms) }
    power_loss()
    expect events()[..3] == ["started", warned, closing]
  })
}

test "stopping the sweeper leaves the application running" {
  in_room(() => {
    writer = launch_writer(times, editing)
    wait(each(150s, 184s))
    writer.sweeper.signal(:term)
    expect writer.sweeper.wait_for_exit(10s) == 143 and Process.is_alive(writer.pid)
    expect events().last() is some(event) and event.starts_with("no longer watched")

    // Its warning has been taken down.
    expect asked_pids().is_empty() and Exec.signals.first() == :int
  })
}
