import exec { Script }
import tasks
import unix
import server/scenarios {
  CommandResult, main_host, read_file, run_command, set_disk_fault, start_command, wait, write_file,
}
import ./fake_proc { FakeEntry, write_only }
import ./room { Launched, asked_pids, calibrate_writer, events, in_room, launch, show, warnings }

with scenarios

// Its samples are 5 seconds apart.
fn launch_writer(options: Str = "--idle 10m", program: Str = "writer") -> Launched {
  calibrate_writer()
  launch("run {options} --grace 20s writer {program}")
}

const accepted = "is being warned"
const warned = "warned: by order of staff"
const closing = "closing: the warning wasn't answered"

fn full_record(start: Str) -> Text {
  log = read_file("data/records.log") else panic("there are no records")
  line = log.lines().first_where(each => each.contains(" {start}")) else panic("it isn't recorded")
  line.words().list()[3..].join(" ")
}

test "an order has a session warned at its next sample, and asked once after its whole grace" {
  in_room(() => {
    Exec.register("stubborn", Script { steps: [:sleep(1000h)], ignores_signals: true })
    writer = launch_writer(program: "stubborn")
    wait(31s)
    expect writer.status() == "watching; idle for 31 seconds"
    expect writer.close() == accepted and writer.status() == "warned by staff; idle for 35 seconds"
    expect warnings() == [
      "Staff have asked to close writer, and it will be closed in 20 seconds. To keep it, just use it.",
    ]

    wait(6s)
    expect writer.close("--with-document") == "is already warned"

    // The warning began just after a sample, so its 20 seconds end just after one too.
    wait(19s)
    expect events() == ["started", warned, closing] and asked_pids().is_empty()
    expect full_record("closing")
      == "{closing}; by order of staff; idle for 1 minute; 1 process at rest; "
        + "no document open for writing; busiest sample/calibrated: 0/20 ms of CPU, 0/0 bytes read or written, 0/13 wakeups"
    wait(2s)
    expect asked_pids() == [writer.pid] and writer.status() == "asked to exit"

    expect writer.close() == "has already been asked to exit"
    wait(9m)
    expect asked_pids() == [writer.pid] and warnings().size == 1
  })
}

test "close says that a session isn't being watched, even if it only ends meanwhile" {
  in_room(() => {
    expect run_command("--data data close 7")
      == CommandResult { exit_code: 1, stdout: "session 7 isn't being watched\n" }

    Exec.register_once("writer", Script { steps: [:sleep(2s)] })
    writer = launch_writer()
    expect writer.close() == "isn't being watched" and events() == ["started", "exited"]
  })
}

test "close needs either a number or --all, and some time to wait" {
  in_room(() => {
    result =
      run_command("--data data close {each("", "--all 7", "--wait 0s 7", "--all --wait 0s")}")
    expect result.exit_code == 2 and result.stdout == ""
  })
}

test "close --all has nothing to say if no session is being watched" {
  in_room(() => {
    if each(true, false) { launch_writer().sweeper.signal(:kill) }
    wait(1s)
    expect run_command("--data data close --all") == CommandResult {}
  })
}

test "close --all answers in order of number, and a stuck sweeper delays no other's warning" {
  in_room(() => {
    sessions = List.filled_by(4, _ => launch_writer())
    [stuck, resting, busy, author] = sessions else panic("there are four")
    stuck.sweeper.signal(:stop)
    show(FakeEntry { pid: busy.pid, wakeups: 1000 })
    show(FakeEntry { pid: author.pid, files: [write_only] })
    closer = start_command("--data data close --all --wait 12s")
    wait(5s)
    expect warnings().size == 1 and resting.status().starts_with("warned by staff")

    wait(6900ms)
    expect closer.exit_code() is none and closer.wait_for_exit(200ms) == 1
    expect closer.stdout().lines() == [
      "session {stuck.number()} hasn't answered",
      "session {resting.number()} is being warned",
      "session {busy.number()} can't be closed: it's in use",
      "session {author.number()} can't be closed: it has a document open for writing",
    ]

    stuck.sweeper.signal(:cont)
    wait(1m)
    expect warnings().size == 1 and asked_pids() == [resting.pid]
  })
}

test "close --all succeeds if every session has a warning, old or new" {
  in_room(() => {
    _ = launch_writer("--idle 3s")
    _ = launch_writer()
    result = run_command("--data data close --all")
    expect result.exit_code == 0
    expect result.stdout.lines().map(line => line.words().list()[2..].join(" "))
      == ["is already warned", accepted]
  })
}

test "close --all goes on past an entry that it can't read" {
  in_room(() => {
    write_file("data/sessions/7", "")
    writer = launch_writer()
    result = run_command("--data data close --all")
    expect result.exit_code == 1 and result.stdout == "session {writer.number()} {accepted}\n"
    expect result.stderr.starts_with("sweeper: can't look up session 7")
  })
}

test "an order is void if its close is stopped or killed, or is suspended past its wait" {
  in_room(() => {
    writer = launch_writer()
    writer.sweeper.signal(:stop)
    closer = start_command("--data data close --wait 10s {writer.number()}")
    wait(1s)
    signal: unix.SignalKind = each(:term, :int, :kill, :stop)
    closer.signal(signal)
    wait(if signal is :stop { 10s } else { 1s })
    writer.sweeper.signal(:cont)
    wait(1m)
    expect warnings().is_empty() and events() == ["started"]

    if signal is :stop {
      closer.signal(:cont)
      expect closer.wait_for_exit(1s) == 1 and closer.stdout().ends_with(" hasn't answered\n")
    }
  })
}

test "an order goes with a sweeper that's stopped or killed" {
  in_room(() => {
    writer = launch_writer()
    closer = start_command("--data data close {writer.number()}")
    wait(1s)
    writer.sweeper.signal(each(:term, :kill))
    expect closer.wait_for_exit(1s) == 1 and closer.stdout().ends_with(" isn't being watched\n")
    expect warnings().is_empty()
  })
}

test "an order is void if its wait runs out while the sweeper is judging it" {
  in_room(() => {
    writer = launch_writer()
    closer = start_command("--data data close --wait 10s {writer.number()}")
    wait(1s)
    set_disk_fault(:stalled("data/records.log"))
    expect closer.wait_for_exit(10s) == 1 and closer.stdout().ends_with(" hasn't answered\n")
    set_disk_fault(:ok)
    wait(1m)
    expect warnings().is_empty() and events() == ["started"]
  })
}

// The sample comes 4.9 seconds after the orders.
test "of several orders whose waits end at about a sample, just those that say so take effect" {
  in_room(() => {
    writer = launch_writer()
    time = 4800 + 10 * each(0..20)
    answers = tasks.map_index(3, at => writer.close("--wait {time + at * 20}ms"))
    wait(1m)
    count = answers.count(answer => answer == accepted)
    expect count <= 1 and warnings().size == count and asked_pids().size == count
    expect answers.all(
      answer => answer is "is being warned" | "is already warned" | "hasn't answered"
    )
    if time == 4800 { expect count == 0 }
    if time == 4990 { expect count == 1 and not answers.has("hasn't answered") }
  })
}
