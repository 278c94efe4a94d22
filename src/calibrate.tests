import exec { Orphan, Script }
import unix
import server/scenarios { main_host, read_file, run_command, wait }
import ./fake_proc { FakeEntry, write_only }
import ./meter { Counter }
import ./room { Launched, asked_pids, deny, in_room, launch, show, write_writer_profile }

with scenarios

const command = "calibrate --settle 5s --for 2m writer writer"

test "calibration learns the ticking and not the start, and then asks the application to exit" {
  in_room(() => {
    launched = launch(command)
    for second in 0..126 {
      show(FakeEntry {
        pid: launched.pid,
        ticks: 900,
        bytes_read: 80_000 + second * 8,
        wakeups: second,
      })

      wait(1s)
    }

    expect launched.sweeper.exit_code() == 0 and asked_pids() == [launched.pid]
    expect launched.sweeper.stdout() == """
      writer is calibrated. Each process's resting level, with the busiest first:
        ms of CPU in 5s: [20]
        bytes read or written in 5s: [50]
        wakeups in 5s: [7]
        ms of CPU in 60s: [20]
        bytes read or written in 60s: [490]
        wakeups in 60s: [62]

      """
    expect read_file("data/profiles/writer.json") is some(saved)
      and saved.contains(`["io",{"launched":50,"helpers":[],"strangers":[]}]`)
  })
}

test "an application that has a file open for writing is calibrated and left open" {
  in_room(() => {
    launched = launch(command)
    show(FakeEntry { pid: launched.pid, files: [write_only] })
    expect launched.sweeper.wait_for_exit(3m) == 0 and asked_pids().is_empty()
    expect launched.sweeper.stdout().contains("please close it yourself")
  })
}

test "a process that can't be read only stops a calibration once the application has settled" {
  in_room(() => {
    launched = launch("calibrate --settle 20s --for 2m writer writer")
    deny(["/proc/{launched.pid}/io"])
    hidden_for = each(17s, 22s)
    wait(hidden_for)
    deny([])
    expect launched.sweeper.wait_for_exit(3m) == if hidden_for < 20s { 0 } else { 1 }
  })
}

test "a counter that's too large to add up fails a calibration, and doesn't crash it" {
  in_room(() => {
    launched = launch(command)
    show(FakeEntry { pid: launched.pid, bytes_read: Int.max_value() })
    expect launched.sweeper.wait_for_exit(3m) == 1 and asked_pids().is_empty()
  })
}

// A total that keeps falling is all new in every sample, which is the most that can be added up.
test "any counter is either learned or refused, however large it is" {
  in_room(() => {
    counter = each(Counter.all)
    bits = each(40, 56, 57, 60, 63)
    launched = launch(command)
    for sample in 0..26 {
      total = (Int.max_value() >> (63 - bits)) - sample * 10
      show(match counter {
        :cpu => FakeEntry { pid: launched.pid, ticks: total / 10 }
        :io => FakeEntry { pid: launched.pid, bytes_read: total }
        :wakeups => FakeEntry { pid: launched.pid, wakeups: total }
      })

      wait(5s)
    }

    expect launched.sweeper.exit_code() == if bits <= 56 { 0 } else { 1 }
  })
}

test "an application that exits early isn't calibrated" {
  in_room(() => {
    Exec.register("brief", Script { steps: [:sleep(1m)] })
    launched = launch("calibrate --for 2m brief brief")
    expect launched.sweeper.wait_for_exit(3m) == 1
    expect launched.sweeper.stderr() == "sweeper: the application exited before it was calibrated\n"
    expect read_file("data/profiles/brief.json") is none
  })
}

// Calibrates the writer again, with a silent helper that outlives it.
fn launch_with_helper(script: Script) -> Launched {
  Exec.register_once("writer", script)
  launched = launch("calibrate --settle 2s --every 250ms --for 12s writer writer")
  show(FakeEntry { pid: 70, parent: launched.number() })
  Exec.orphans = [Orphan { pid: 70, is_running: true }]
  launched
}

test "an application that dies beside its helper isn't calibrated, and its old profile stays" {
  in_room(() => {
    write_writer_profile()
    saved = read_file("data/profiles/writer.json")
    launched = launch_with_helper(Script { steps: [:sleep(4s)], code: 3 })
    expect launched.sweeper.wait_for_exit(20s) == 1
    expect read_file("data/profiles/writer.json") == saved
  })
}

test "only a launcher that exits with 0 while it settles is calibrated, however else it ends" {
  in_room(() => {
    life = each(200ms, 1s, 1900ms, 2100ms, 4s, 10s, 13_900ms)
    (code, is_killed) = each((0, false), (3, false), (0, true))
    write_writer_profile()
    saved = read_file("data/profiles/writer.json")
    launched = launch_with_helper(Script { steps: [:sleep(life)], code })
    if is_killed {
      wait(life - 150ms)
      expect ProcessControl.signal(launched.pid, :kill) is :done
    }

    is_launcher = code == 0 and not is_killed and life < 2s
    expect launched.sweeper.wait_for_exit(20s) == if is_launcher { 0 } else { 1 }
    expect (read_file("data/profiles/writer.json") != saved) == is_launcher
    if not is_launcher {
      expect launched.sweeper.stderr()
        == "sweeper: the application exited before it was calibrated\n"
      expect asked_pids().is_empty()
    }
  })
}

test "a wrong command line starts nothing" {
  in_room(() => {
    arguments = each("../up writer", "Essay.odt writer", "--for 1m a writer", "--every 0s a writer")
    expect run_command("calibrate {arguments}").exit_code == 2 and Exec.calls.is_empty()
  })
}
