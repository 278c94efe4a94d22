import unix
import server/scenarios { main_host, run_command, set_disk_fault, wait }
import ./room { calibrate_writer, events, in_room, launch }

with scenarios

// Returns each line of the status, without its time or its session's number.
fn statuses() -> List<Text> {
  result = run_command("--data data status")
  expect result.exit_code == 0
  result.stdout.lines().map(line => {
    words = line.words().list()
    "{words[1]} {words[3..].join(" ")}"
  })
}

test "status lists the sessions that are being watched at the same time" {
  in_room(() => {
    expect statuses() == []
    calibrate_writer()
    _ = launch("run --idle 1m --grace 1m writer writer")
    _ = launch("run writer writer")
    _ = launch("run other writer")
    wait(90s)
    uncalibrated = "other left for staff: the application has no usable calibration"
    expect statuses() == ["writer warned", "writer watching", uncalibrated]
    wait(1m)
    expect statuses() == ["writer watching", uncalibrated]
  })
}

test "a killed sweeper's session isn't listed, and the next sweeper removes its folder" {
  in_room(() => {
    calibrate_writer()
    launch("run other writer").sweeper.signal(:kill)
    wait(1s)
    expect statuses() == []
    _ = launch("run writer writer")
    expect statuses() == ["writer watching"]
    expect main_host()
        .edit_disk(disk => disk.files.count((path, _) => path.ends_with("status.json")))
      == 1
  })
}

test "a visitor gets their application even if the data folder can't be used" {
  in_room(() => {
    set_disk_fault(:full)
    writer = launch("run writer writer")
    expect writer.sweeper.wait_for_exit(5s) == 1 and Exec.calls == [["writer"]]
    expect writer.sweeper.stderr().contains("was started, but isn't being watched")
    expect Process.is_alive(writer.pid) and events() == []
  })
}
