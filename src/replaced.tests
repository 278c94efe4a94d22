// Takes a session's place in the data folder away while it's being watched.
import io
import unix
import server/scenarios { main_host, remove_file, run_command, set_disk_fault, wait, write_file }
import ./fake_proc { FakeEntry, write_only }
import ./room {
  Launched, asked_pids, events, in_room, launch, launch_writer, second_thread, show,
  show_second_thread, warnings,
}

with scenarios

// It's warned after 20 seconds, and asked to exit 25 seconds later.
const times = "--idle 20s --grace 20s"

fn rename(from: Path, to: Path) {
  main_host().run_function(() => io.rename(from, to) catch _ { panic("it can't be renamed") })
}

fn has_data_folder() -> Bool { main_host().edit_disk(disk => disk.is_folder("data")) }

fn Launched.is_listed(self) -> Bool {
  run_command("--data data status").stdout.contains(" {@number()} ")
}

// The sweeper can mend the last four by itself.
type Mishap = moved | copied | emptied | no_sessions | no_entry | no_status | damaged_status

fn Mishap.begin(self, writer: Launched) {
  match self {
    :moved | :copied | :emptied => rename("data", "old")
    :no_sessions => rename("data/sessions", "old")
    :no_entry => rename("data/sessions/{writer.number()}", "old")
    :no_status => remove_file("{writer.folder()}/status.json")
    :damaged_status => write_file("{writer.folder()}/status.json", "")
  }
}

fn Mishap.end(self) {
  match self {
    :moved => rename("old", "data")
    :copied => for path, contents in main_host().edit_disk(disk => copy disk.files) {
      if path.strip_prefix("old/") is some(rest) { write_file("data/{rest}", contents) }
    }
    :emptied => write_file("data/records.log", "")
    else => {}
  }
}

type BeforeRequest = Int where 0 <= it <= 44
type SecondsAway = Int where 5 <= it <= 90

test "a session that can't be found isn't warned or asked, and then starts afresh" (
  mishap: Mishap,
  start: BeforeRequest,
  away: SecondsAway,
  is_ordered: Bool,
  is_kept: Bool,
) {
  in_room(() => {
    writer = launch_writer(times)
    if is_ordered {
      expect writer.close("--uncalibrated --with-document") == "is being warned"
    }

    wait(1s * if is_ordered { start % 29 } else { start })
    shown = warnings().size
    mishap.begin(writer)
    if not has_data_folder() {
      wait(1s * away)
      expect not has_data_folder() and not Process.is_alive(writer.pid + 1)
    }

    mishap.end()
    wait(10s)
    expect writer.is_listed() and writer.status().starts_with("watching")
    if is_kept { expect writer.keep().exit_code == 0 }

    wait(if is_kept { 19s } else { 9s })
    expect warnings().size == shown
    wait(25s)
    expect warnings().size == shown + 1 and asked_pids().is_empty()
    expect writer.sweeper.wait_for_exit(20s) == 0 and asked_pids() == [writer.pid]
    expect events().last_items(4).map(event => event.cut(':').0)
      == ["warned", "closing", "asked to exit", "exited"]
  })
}

fn stall_in_last_search() -> Launched {
  writer = launch_writer(times)
  show_second_thread(writer)
  wait(44s)
  set_disk_fault(:stalled("/proc/{second_thread}/fd"))
  wait(2s)
  writer
}

test "nor is one that's lost during its last search" {
  in_room(() => {
    writer = stall_in_last_search()
    each(Mishap.all).begin(writer)
    set_disk_fault(:ok)
    wait(40s)
    expect asked_pids().is_empty()
  })
}

test "a visitor who comes back while the folder hangs after the last search keeps the session" {
  in_room(() => {
    writer = stall_in_last_search()
    set_disk_fault(:stalled("data/sessions"))
    wait(5m)
    show(FakeEntry { pid: writer.pid, files: [write_only] })
    set_disk_fault(:ok)
    wait(5m)
    expect asked_pids().is_empty() and writer.is_listed()
  })
}

test "the records say that a session was lost, and that its order was canceled" {
  in_room(() => {
    writer = launch_writer(times)
    expect writer.close() == "is being warned"
    Mishap.copied.begin(writer)
    wait(1m)
    Mishap.copied.end()
    wait(10s)
    expect events()[2..] == [
      "no longer listed: it can't be found in the data folder, so it stays open",
      "order canceled: it can't be found in the data folder",
      "listed again",
    ]
  })
}

test "sessions that are lost together all come back, and one that was asked isn't asked again" {
  in_room(() => {
    asked = launch_writer(times, "stubborn")
    others = List.filled_by(3, _ => launch("run writer writer"))
    wait(45s)
    Mishap.copied.begin(asked)
    Mishap.copied.end()
    wait(10s)
    expect asked.status() == "asked to exit" and others.all(other => other.is_listed())
    wait(5m)
    expect asked_pids() == [asked.pid]
  })
}
