import exec { Script }
import server/scenarios { CommandResult, read_file, run_command, start_command, wait }
import ./room { Launched, asked_pids, calibrate_writer, events, in_room, launch, show, warnings }

with scenarios

// Its samples are 5 seconds apart.
fn launch_writer(options: Str = "--idle 10m", program: Str = "writer") -> Launched {
  calibrate_writer()
  launch("run {options} --grace 20s writer {program}")
}

const accepted = "is being warned"
const warned = "warned: by order of staff"
const closing = "closing: the warning wasn't answered"

fn full_record(start: Str) -> Text {
  log = read_file("data/records.log") else panic("there are no records")
  line = log.lines().first_where(each => each.contains(" {start}")) else panic("it isn't recorded")
  line.words().list()[3..].join(" ")
}

test "an order has a session warned at its next sample, and asked once after its whole grace" {
  in_room(() => {
    Exec.register("stubborn", Script { steps: [:sleep(1000h)], ignores_signals: true })
    writer = launch_writer(program: "stubborn")
    wait(31s)
    expect writer.status() == "watching; idle for 31 seconds"
    expect writer.close() == accepted and writer.status() == "warned by staff; idle for 35 seconds"
    expect warnings() == [
      "Staff have asked to close writer, and it will be closed in 20 seconds. To keep it, just use it.",
    ]

    wait(6s)
    expect writer.close("--with-document") == "is already warned"

    // The warning began just after a sample, so its 20 seconds end just after one too.
    wait(19s)
    expect events() == ["started", warned, closing] and asked_pids().is_empty()
    expect full_record("closing")
      == "{closing}; by order of staff; idle for 1 minute; 1 process at rest; "
        + "no document open for writing; busiest sample/calibrated: 0/20 ms of CPU, 0/0 bytes read or written, 0/13 wakeups"
    wait(2s)
    expect asked_pids() == [writer.pid] and writer.status() == "asked to exit"

    expect writer.close() == "has already been asked to exit"
    wait(9m)
    expect asked_pids() == [writer.pid] and warnings().size == 1
  })
}

test "close says that a session isn't being watched, even if it only ends meanwhile" {
  in_room(() => {
    expect run_command("--data data close 7")
      == CommandResult { exit_code: 1, stdout: "session 7 isn't being watched\n" }

    Exec.register_once("writer", Script { steps: [:sleep(2s)] })
    writer = launch_writer()
    expect writer.close() == "isn't being watched" and events() == ["started", "exited"]
  })
}
