import exec { Script }
import tasks
import unix
import server/scenarios {
  CommandResult, count_writes_containing, main_host, read_file, run_command, set_disk_fault,
  start_command, wait, write_file,
}
import ./fake_proc { FakeEntry, OpenFile, read_only, write_only }
import ./room {
  Launched, asked_pids, deny, events, in_room, launch, launch_writer, second_thread, show,
  show_second_thread, warnings,
}

with scenarios

// Samples are 5 seconds apart.
const times = "--idle 10m --grace 20s"

const accepted = "is being warned"
const warned = "warned: by order of staff"
const closing = "closing: the warning wasn't answered"

fn full_record(start: Str) -> Text {
  log = read_file("data/records.log") else panic("there are no records")
  line = log.lines().first_where(each => each.contains(" {start}")) else panic("it isn't recorded")
  line.words().list()[3..].join(" ")
}

test "an order has a session warned at its next sample, and asked once after its whole grace" {
  in_room(() => {
    writer = launch_writer(times, "stubborn")
    wait(31s)
    expect writer.status() == "watching; idle for 31 seconds"
    expect writer.close() == accepted and writer.status() == "warned by staff; idle for 35 seconds"
    expect warnings() == [
      "Staff have asked to close writer, and it will be closed in 20 seconds. To keep it, just use it.",
    ]

    wait(6s)
    expect writer.close("--with-document") == "is already warned"

    // The warning began just after a sample, so its 20 seconds end just after one too.
    wait(19s)
    expect events() == ["started", warned, closing] and asked_pids().is_empty()
    expect full_record("closing")
      == "{closing}; by order of staff; idle for 1 minute; 1 process at rest; "
        + "no document open for writing; busiest sample/calibrated: 0/20 ms of CPU, 0/0 bytes read or written, 0/13 wakeups"
    wait(2s)
    expect asked_pids() == [writer.pid] and writer.status() == "asked to exit"

    expect writer.close() == "has already been asked to exit"
    wait(9m)
    expect asked_pids() == [writer.pid] and warnings().size == 1
  })
}

test "close says that a session isn't being watched, even if it only ends meanwhile" {
  in_room(() => {
    expect run_command("--data data close 7")
      == CommandResult { exit_code: 1, stdout: "session 7 isn't being watched\n" }

    Exec.register_once("writer", Script { steps: [:sleep(2s)] })
    writer = launch_writer(times)
    expect writer.close() == "isn't being watched" and events() == ["started", "exited"]
  })
}

test "close needs either a number or --all, and some time to wait" {
  in_room(() => {
    result =
      run_command("--data data close {each("", "--all 7", "--wait 0s 7", "--all --wait 0s")}")
    expect result.exit_code == 2 and result.stdout == ""
  })
}

test "close --all has nothing to say if no session is being watched" {
  in_room(() => {
    if each(true, false) { launch_writer(times).sweeper.signal(:kill) }
    wait(1s)
    expect run_command("--data data close --all") == CommandResult {}
  })
}

test "close --all answers in order of number, and a stuck sweeper delays no other's warning" {
  in_room(() => {
    sessions = List.filled_by(4, _ => launch_writer(times))
    [stuck, resting, busy, author] = sessions else panic("there are four")
    stuck.sweeper.signal(:stop)
    show(FakeEntry { pid: busy.pid, wakeups: 1000 })
    show(FakeEntry { pid: author.pid, files: [write_only] })
    closer = start_command("--data data close --all --wait 12s")
    wait(5s)
    expect warnings().size == 1 and resting.status().starts_with("warned by staff")

    wait(6900ms)
    expect closer.exit_code() is none and closer.wait_for_exit(200ms) == 1
    expect closer.stdout().lines() == [
      "session {stuck.number()} hasn't answered",
      "session {resting.number()} is being warned",
      "session {busy.number()} can't be closed: it's in use",
      "session {author.number()} can't be closed: it has a document open for writing",
    ]

    stuck.sweeper.signal(:cont)
    wait(1m)
    expect warnings().size == 1 and asked_pids() == [resting.pid]
  })
}

test "close --all succeeds if every session has a warning, old or new" {
  in_room(() => {
    _ = launch_writer("--idle 3s --grace 20s")
    _ = launch_writer(times)
    result = run_command("--data data close --all")
    expect result.exit_code == 0
    expect result.stdout.lines().map(line => line.words().list()[2..].join(" "))
      == ["is already warned", accepted]
  })
}

test "close --all goes on past an entry that it can't read" {
  in_room(() => {
    write_file("data/sessions/7", "")
    writer = launch_writer(times)
    result = run_command("--data data close --all")
    expect result.exit_code == 1 and result.stdout == "session {writer.number()} {accepted}\n"
    expect result.stderr.starts_with("sweeper: can't look up session 7")
  })
}

test "an order is void if its close is stopped or killed, or is suspended past its wait" {
  in_room(() => {
    writer = launch_writer(times)
    writer.sweeper.signal(:stop)
    closer = start_command("--data data close --wait 10s {writer.number()}")
    wait(1s)
    signal: unix.SignalKind = each(:term, :int, :kill, :stop)
    closer.signal(signal)
    wait(if signal is :stop { 10s } else { 1s })
    writer.sweeper.signal(:cont)
    wait(1m)
    expect warnings().is_empty() and events() == ["started"]

    if signal is :stop {
      closer.signal(:cont)
      expect closer.wait_for_exit(1s) == 1 and closer.stdout().ends_with(" hasn't answered\n")
    }
  })
}

test "an order goes with a sweeper that's stopped or killed" {
  in_room(() => {
    writer = launch_writer(times)
    closer = start_command("--data data close {writer.number()}")
    wait(1s)
    writer.sweeper.signal(each(:term, :kill))
    expect closer.wait_for_exit(1s) == 1 and closer.stdout().ends_with(" isn't being watched\n")
    expect warnings().is_empty()
  })
}

test "an order is void if its wait runs out while the sweeper is judging it" {
  in_room(() => {
    writer = launch_writer(times)
    closer = start_command("--data data close --wait 10s {writer.number()}")
    wait(1s)
    set_disk_fault(:stalled("data/records.log"))
    expect closer.wait_for_exit(10s) == 1 and closer.stdout().ends_with(" hasn't answered\n")
    set_disk_fault(:ok)
    wait(1m)
    expect warnings().is_empty() and events() == ["started"]
  })
}

// The sample comes 4.9 seconds after the orders.
test "of several orders whose waits end at about a sample, just those that say so take effect" {
  in_room(() => {
    writer = launch_writer(times)
    time = 4800 + 10 * each(0..20)
    answers = tasks.map_index(3, at => writer.close("--wait {time + at * 20}ms"))
    wait(1m)
    count = answers.count(answer => answer == accepted)
    expect count <= 1 and warnings().size == count and asked_pids().size == count
    expect answers.all(
      answer => answer is "is being warned" | "is already warned" | "hasn't answered"
    )
    if time == 4800 { expect count == 0 }
    if time == 4990 { expect count == 1 and not answers.has("hasn't answered") }
  })
}

const has_document = "can't be closed: it has a document open for writing"
const unreadable = "can't be closed: a process's counters or descriptors can't be read"
const in_use = "can't be closed: it's in use"

fn hold_log(writer: Launched, wakeups: Int = 0) {
  show(FakeEntry { pid: writer.pid, wakeups, files: [write_only] })
}

test "a document in any thread refuses an order, unless that overlooks it" {
  in_room(() => {
    writer = launch_writer(times)
    if each(true, false) { hold_log(writer) } else { show_second_thread(writer, [write_only]) }
    expect writer.close() == has_document and warnings().is_empty() and events() == ["started"]

    expect writer.close("--with-document") == accepted
    expect writer.sweeper.wait_for_exit(40s) == 0 and asked_pids() == [writer.pid]
    for start in ["warned", "closing"] {
      expect full_record(start).contains("by order of staff, with --with-document; idle for")
    }

    expect count_writes_containing("letter-to-doctor") == 0
    expect count_writes_containing("no document open for writing") == 0
  })
}

type Visitor = works | presses_keep | runs_keep

test "use or keeping cancels an order, whose options go with it" {
  in_room(() => {
    visitor = each(Visitor.all)
    if visitor is :presses_keep {
      Exec.register_once("notify-send", Script {
        steps: [:sleep(7s), :stdout("keep\n"), :sleep(1h)],
      })
    }

    writer = launch_writer("--idle 30s --grace 20s")
    hold_log(writer)
    expect writer.close("--with-document") == accepted
    wait(7s)
    if visitor is :works { hold_log(writer, wakeups: 1000) }
    if visitor is :runs_keep { expect writer.keep().exit_code == 0 }

    wait(4s)

    cause = if visitor is :works { "it's in use" } else { "someone has just asked to keep it" }
    expect events()[..3] == ["started", "{warned}, with --with-document", "order canceled: {cause}"]
    expect Exec.signals.first() == :int and writer.status().starts_with("watching")
    wait(9m)
    expect events()[4..] == ["left for staff: it's idle, but has a document open for writing"]
    expect warnings().size == 1 and asked_pids().is_empty()
  })
}

test "an order is refused in a sample that finds use or a request to keep" {
  in_room(() => {
    writer = launch_writer(times)
    hold_log(writer, wakeups: 1000)
    expect writer.close("--with-document --uncalibrated") == in_use
    writer.request_keep()
    expect writer.close() == "can't be closed: someone has just asked to keep it"
  })
}

test "a new document cancels an order, which a second one hasn't widened" {
  in_room(() => {
    writer = launch_writer(times)
    expect writer.close() == accepted and writer.close("--with-document") == "is already warned"
    wait(each(0s, 21s))
    if each(true, false) { hold_log(writer) } else { show_second_thread(writer, [write_only]) }
    wait(5s)
    expect events().last() == "order canceled: it has a document open for writing"

    show(FakeEntry { pid: writer.pid })
    show_second_thread(writer)
    wait(9m)
    expect warnings().size == 1 and asked_pids().is_empty()
    wait(50s)
    expect events().has("warned: idle for 10 minutes") and warnings()[1].contains("left open")
  })
}

test "a failed warning cancels an order, and another order tries it again" {
  in_room(() => {
    Exec.register("notify-send", Script { code: 1 })
    is_past_idle = each(true, false)
    writer = launch_writer(times)
    if is_past_idle { wait(11m) }
    for count in 1..=2 {
      expect writer.close() == accepted
      wait(1m)
      expect events().count(event => event == "order canceled: the warning couldn't be shown")
        == count
      expect warnings().size == count + if is_past_idle { 1 } else { 0 }
    }

    expect asked_pids().is_empty()
  })
}

test "orders that arrive together don't pool their options" {
  in_room(() => {
    writer = launch("run --grace 20s writer writer")
    hold_log(writer)
    expect tasks.map_index(2, at => writer.close(["--with-document", "--uncalibrated"][at]))
      == ["can't be closed: the application has no usable calibration", has_document]

    expect writer.close("--with-document --uncalibrated") == accepted
    expect writer.status() == "warned by staff"
    expect warnings() == [
      "Staff have asked to close writer, and it will be closed in 20 seconds. To keep it, press Keep or ask staff.",
    ]
    for second in 1..=31 {
      hold_log(writer, wakeups: second * 1000)
      wait(1s)
    }

    expect asked_pids() == [writer.pid]
    expect full_record("closing")
      == "{closing}; by order of staff, with --with-document and --uncalibrated"
  })
}

test "no order overlooks a process or a thread that can't be read" {
  in_room(() => {
    is_calibrated = each(true, false)
    writer = if is_calibrated {
      launch_writer(times)
    } else {
      launch("run --grace 20s writer writer")
    }

    hold_log(writer)
    show_second_thread(writer, [write_only, read_only])
    hidden =
      each("/proc/{writer.pid}/io", "/proc/{second_thread}/fd", "/proc/{second_thread}/fdinfo/2")
    deny([hidden])
    wait(6s)
    told = events()
    expect writer.close("--with-document --uncalibrated") == unreadable and events() == told

    deny([])
    expect writer.close("--with-document --uncalibrated") == accepted
    deny([hidden])
    wait(1m)
    expect events().has("order canceled: a process's counters or descriptors can't be read")
    expect asked_pids().is_empty()
  })
}

test "a refused order's search doesn't restart the idle time" {
  in_room(() => {
    writer = launch_writer(times)
    hold_log(writer)
    show_second_thread(writer)
    deny(["/proc/{second_thread}/fd"])
    wait(31s)
    expect writer.close() == unreadable and writer.status() == "watching; idle for 35 seconds"
  })
}

test "an order is refused or canceled while the records can't be saved" {
  in_room(() => {
    cannot_record = "can't be closed: the records can't be saved"
    writer = launch_writer(times)
    deny(["data/records.log"])
    expect writer.close() == cannot_record

    // Nothing shows that the disk is full until there's a record to save.
    deny([])
    set_disk_fault(:full)
    expect writer.close("--wait 6s") == accepted and writer.close() == cannot_record
    wait(1m)
    set_disk_fault(:ok)
    wait(1m)
    expect events() == ["started", warned, "order canceled: the records can't be saved"]
    expect asked_pids().is_empty()
  })
}
