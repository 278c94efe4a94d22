import exec { Script }
import tasks
import unix
import server/scenarios {
  CommandResult, count_writes_containing, main_host, move_clock, read_file, run_command,
  set_disk_fault, start_command, wait, write_file,
}
import ./fake_proc { FakeEntry }
import ./room { asked_pids, deny, events, in_room, launch, launch_writer, show }

with scenarios

// Returns each line of the status, without its time or its session's number.
fn statuses() -> List<Text> {
  result = run_command("--data data status")
  expect result.exit_code == 0
  result.stdout.lines().map(line => {
    words = line.words().list()
    "{words[1]} {words[3..].join(" ")}"
  })
}

test "status lists the sessions that are being watched at the same time" {
  in_room(() => {
    expect statuses() == []
    _ = launch_writer("--idle 1m --grace 1m")
    _ = launch_writer()
    _ = launch("run other writer")
    wait(90s)
    uncalibrated = "other left for staff: the application has no usable calibration"
    expect statuses()
      == ["writer warned; idle for 1 minute", "writer watching; idle for 1 minute", uncalibrated]
    wait(1m)
    expect statuses() == ["writer watching; idle for 2 minutes", uncalibrated]
  })
}

test "the idle time in status follows use and keeping, and not the date" {
  in_room(() => {
    writer = launch_writer()
    began = run_command("--data data status").stdout.cut(' ').0
    wait(42s)
    move_clock(each(9h, -9h))
    expect statuses() == ["writer watching; idle for 42 seconds"]

    if each(true, false) {
      show(FakeEntry { pid: writer.pid, wakeups: 1000 })
    } else {
      writer.request_keep()
    }

    wait(5s)
    expect statuses() == ["writer watching; idle for 0 seconds"]
    wait(117s)
    expect statuses() == ["writer watching; idle for 1 minute"]
    wait(1s)
    expect statuses() == ["writer watching; idle for 2 minutes"]
    expect run_command("--data data status").stdout.starts_with(began)
  })
}

test "status has no idle time for a session that's uncalibrated, unreadable or asked to exit" {
  in_room(() => {
    _ = launch_writer("--idle 10s --grace 10s", "stubborn")
    hidden = launch_writer()
    deny(["/proc/{hidden.pid}/io"])
    wait(30s)
    _ = launch("run other writer")
    expect statuses() == [
      "writer asked to exit",
      "writer left for staff: a process's counters or descriptors can't be read",
      "other watching",
    ]

    wait(1m)
    expect statuses()[0] == "writer left for staff: it was asked to exit, and is still running"
  })
}

test "a status isn't saved again while its session stays in use, or stays at rest" {
  in_room(() => {
    writer = launch_writer()
    rate = each(0, 1000)
    var saves = List<Int>()
    for second in 0..60 {
      show(FakeEntry { pid: writer.pid, wakeups: second * rate })
      wait(1s)
      if second >= 10 { saves.push_unique(count_writes_containing(`"idle":`)) }
    }

    expect saves == [if rate == 0 { 2 } else { 1 }]
  })
}

test "a session that an older sweeper is watching is listed" {
  in_room(() => {
    writer = launch("run other writer")
    saved = `{"name":"other","state":"warned","since":"2026-03-01T12:00:00.000Z"}`
    write_file("{writer.folder()}/status.json", saved)
    expect statuses() == ["other warned"]
  })
}

test "a killed sweeper's session isn't listed, and the next sweeper removes its folder" {
  in_room(() => {
    launch("run other writer").sweeper.signal(:kill)
    wait(1s)
    expect statuses() == []
    _ = launch_writer()
    expect statuses() == ["writer watching; idle for 0 seconds"]
    expect main_host()
        .edit_disk(disk => disk.files.count((path, _) => path.ends_with("status.json")))
      == 1
  })
}

// Root leaves such a folder by trying `run` with a program that isn't there.
test "a session is watched even if a left-over folder can't be removed" {
  in_room(() => {
    write_file("data/sessions/7/status.json", "")
    deny(["data/sessions/7/status.json"])
    writer = launch_writer("--idle 1m --grace 1m")
    expect writer.sweeper.wait_for_exit(3m) == 0 and asked_pids() == [writer.pid]
  })
}

// What may be in sessions/ when a sweeper starts.
type Litter = stale_request | fixed_folder | private_folder | plain_file

fn drop_litter(litter: Litter, number: Int) {
  place = "data/sessions/{number}"
  write_file(if litter is :plain_file { place } else { "{place}/keep" }, "")
  main_host().edit_disk(disk => match litter {
    :fixed_folder => disk.denied.push("{place}/keep")
    :private_folder => disk.denied.push(place)
    :stale_request | :plain_file => {}
  })
}

test "a session is listed, warned and closed on time, whatever others have left behind" {
  in_room(() => {
    litter = [each(Litter.all), each(Litter.all)]
    drop_litter(litter[0], 7)
    drop_litter(litter[1], unix.first_child_pid + 99)
    drop_litter(:stale_request, unix.first_child_pid)  // This is the new session's own number.
    writer = launch_writer("--idle 1m --grace 1m")
    wait(65s)

    status = run_command("--data data status")
    expect status.stdout.cut(' ').1 == "writer {unix.first_child_pid} warned; idle for 1 minute\n"
    is_any_unknown = litter.has(:private_folder) or litter.has(:plain_file)
    expect status.exit_code == if is_any_unknown { 1 } else { 0 }
    wait(62s)
    expect asked_pids() == [writer.pid]
  })
}

test "a visitor gets their application even if the data folder can't be used" {
  in_room(() => {
    set_disk_fault(:full)
    writer = launch("run writer writer")
    expect writer.sweeper.wait_for_exit(5s) == 1 and Exec.calls == [["writer"]]
    expect writer.sweeper.stderr().contains("was started, but isn't being watched")
    expect Process.is_alive(writer.pid) and events() == []
  })
}

test "keep cancels the warning of that session alone" {
  in_room(() => {
    first = launch_writer("--idle 2m --grace 1m")
    second = launch_writer("--idle 2m --grace 1m")
    wait(150s)
    expect first.keep() == CommandResult { stdout: "session {first.number()} has been kept\n" }
    wait(100s)
    expect statuses() == ["writer watching; idle for 1 minute"] and asked_pids() == [second.pid]
    expect events().count(event => event.starts_with("kept")) == 1
  })
}

// The request to exit is due 125 seconds after the launch.
test "keep says that a session was kept exactly when it was, however late two people ask" {
  in_room(() => {
    writer = launch_writer("--idle 1m --grace 1m")
    delay = 100ms * each(0..10)
    wait(124_500ms + delay)
    results = tasks.map_index(2, _ => writer.keep())
    wait(30s)
    if delay == 0s { expect asked_pids().is_empty() }
    if delay == 900ms { expect asked_pids() == [writer.pid] }
    for result in results {
      expect result.exit_code == if asked_pids().is_empty() { 0 } else { 1 }
    }
  })
}

test "a session stays open while it can't be told whether someone has asked to keep it" {
  in_room(() => {
    writer = launch_writer("--idle 1m --grace 1m")
    wait(124s)
    deny(["{writer.folder()}/keep"])
    wait(9m)
    expect asked_pids().is_empty()

    deny([])
    expect writer.sweeper.wait_for_exit(3m) == 0 and asked_pids() == [writer.pid]
  })
}

test "keep fails if the sweeper is stopped before it has answered" {
  in_room(() => {
    writer = launch_writer()
    keeper = start_command("--data data keep {writer.number()}")
    wait(1s)
    writer.sweeper.signal(:term)
    expect keeper.wait_for_exit(5s) == 1 and writer.sweeper.wait_for_exit(5s) == 143
  })
}

// The sweeper hangs as it comes to an extra folder in its session's, so that `keep` looks just
// then.
test "keep isn't told that a session was kept by a sweeper that's leaving" {
  in_room(() => {
    is_stopped = each(true, false)
    is_request_removed = each(true, false)
    if not is_stopped { Exec.register_once("writer", Script { steps: [:sleep(2s)] }) }
    writer = launch_writer()
    number = writer.number()
    folder = writer.folder()

    // The fake disk lists the newest entry first.
    if is_request_removed { write_file("{folder}/pause/file", "") }
    keeper = start_command("--data data keep {number}")
    wait(1s)
    if not is_request_removed { write_file("{folder}/pause/file", "") }
    set_disk_fault(:stalled("{folder}/pause"))

    if is_stopped { writer.sweeper.signal(:term) }
    wait(4500ms)
    expect writer.sweeper.exit_code() is none and read_file("{folder}/status.json") is not none
    expect (read_file("{folder}/keep") is none) == is_request_removed

    set_disk_fault(:ok)
    expect keeper.wait_for_exit(1s) == 1 and keeper.stdout() == ""
    expect keeper.stderr() == "sweeper: session {number} isn't being watched\n"
    expect writer.sweeper.wait_for_exit(1s) == if is_stopped { 143 } else { 0 }
  })
}

test "keep refuses a session that isn't there" {
  in_room(() => {
    expect run_command("--data data keep 7")
      == CommandResult { exit_code: 1, stderr: "sweeper: session 7 isn't being watched\n" }
  })
}
