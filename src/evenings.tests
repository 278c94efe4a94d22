// Runs sessions around closing time, with five seconds between samples. The computer is on UTC
// unless a test says otherwise.
import exec { Script }
import time
import tzdata
import server/scenarios {
  checkpoint, move_clock, read_file, run_command, set_disk_fault, wait, write_file,
}
import ./fake_proc { FakeEntry, OpenFile, write_only }
import ./room {
  Launched, asked_pids, events, in_room, launch, second_thread, show, show_second_thread, warnings,
  write_writer_profile,
}

with scenarios

const at_eight = "--closing-time 20:00"

fn at(clock: Str, date: Str = "2027-01-08") -> Moment {
  seconds = if clock.size == 5 { ":00" } else { "" }
  time.parse("{date}T{clock}{seconds}Z") else panic("it isn't a time")
}

fn now() -> Moment { Moment.from_ms(checkpoint().at) }
fn set_clock(to: Moment) { move_clock(to - now()) }

// Returns how long it is from `start` until the clock next shows this time.
fn time_until(clock: Str, start: Moment) -> Duration {
  1ms * (at(clock) - start).ms().floor_mod(24h.ms())
}

// A long wait would skip samples.
fn wait_until(clock: Str) {
  end = now() + time_until(clock, now())
  while now() < end { wait(min(end - now(), 5m)) }
}

fn start_at(start: Moment, options: Str = at_eight, name: Str = "writer") -> Launched {
  write_writer_profile()
  set_clock(start)
  launch("run {options} {name} writer")
}

// Its wakeups go by the clock, so that each touch has more than the last.
fn touch(writer: Launched, files: List<OpenFile> = []) -> FakeEntry {
  entry = FakeEntry { pid: writer.pid, wakeups: now().ms(), files }
  show(entry)
  entry
}

fn use_until(writer: Launched, clock: Str) {
  while time_until(clock, now()) > 10s {
    _ = touch(writer)
    wait(10s)
  }

  wait_until(clock)
  _ = touch(writer)
}

// Each line has the time of a record, which may be up to four samples late, and its first words.
// It ends with a star if the record says "closing time". Starting and exiting are left out.
fn expect_records(expected: [Str]) {
  log = read_file("data/records.log") else panic("there are no records")
  lines = log.lines().filter(line => not line.ends_with("started") and not line.ends_with("exited"))
  kinds = lines.map(line => {
    star = if line.contains("closing time") { "*" } else { "" }
    "{line.words().list()[3..].join(" ").cut(':').0}{star}"
  })

  expect kinds == expected.map(line => line.words().list()[1..].join(" "))
  for index, line in lines {
    recorded = time.parse(line.cut(' ').0) else panic("a record begins with its time")
    expect time_until(expected[index].cut(' ').0, recorded - 20s) <= 20s
  }
}

const closed_at_eight: List<Str> = ["19:55 warned*", "20:00 closing*", "20:00 asked to exit"]

test "a session that was left at 19:40 is warned at 19:55, and asked to exit at 20:00" {
  in_room(() => {
    writer = start_at(at("19:39"))
    use_until(writer, "19:40")
    show(FakeEntry { ..touch(writer), children: [70] })
    show(FakeEntry { pid: 70, parent: writer.pid, start_time: 501 })
    wait_until("19:54")
    expect writer.status().starts_with("watching;")

    wait_until("19:57")
    expect writer.close() == "is already warned"
    wait_until("20:01")
    expect_records(closed_at_eight)
    expect asked_pids() == [writer.pid, 70]
    expect warnings() == [
      "writer seems to have been left open, and will be closed in 5 minutes. To keep it, just use it.",
    ]
  })
}

test "without the option it gets its whole idle time, and the time zone doesn't matter" {
  in_room(["TZ=Nowhere/Else"], () => {
    writer = start_at(at("19:40"), options: "")
    wait_until("20:16")
    expect_records(["20:10 warned", "20:15 closing", "20:15 asked to exit"])
    expect writer.sweeper.stderr() == ""
  })
}

test "in the afternoon it gets its whole idle time" {
  in_room(() => {
    use_until(start_at(at("13:59")), "14:00")
    wait_until("14:36")
    expect_records(["14:30 warned", "14:35 closing", "14:35 asked to exit"])
  })
}

test "an idle time of less than a minute stays as it is" {
  in_room(() => {
    use_until(start_at(at("19:54"), "{at_eight} --idle 20s"), "20:05")
    wait_until("20:11")
    expect_records(["20:05:20 warned", "20:10:20 closing", "20:10:20 asked to exit"])
  })
}

test "one that's in use past closing time is warned a minute after it's left" {
  in_room(() => {
    use_until(start_at(at("19:50")), "20:10")
    wait_until("20:17")
    expect_records(["20:11 warned*", "20:16 closing*", "20:16 asked to exit"])
  })
}

test "so is one that's started after closing time" {
  in_room(() => {
    _ = start_at(at("20:30"))
    wait_until("20:32")
    expect_records(["20:31 warned*"])
  })
}

test "a warning goes on after the hour has ended" {
  in_room(() => {
    use_until(start_at(at("20:55")), "20:57")
    wait_until("21:04")
    expect_records(["20:58 warned*", "21:03 closing*", "21:03 asked to exit"])
  })
}

test "one that's left in the hour's last minute gets its whole idle time" {
  in_room(() => {
    use_until(start_at(at("20:55")), "20:59:30")
    wait_until("21:30")
    expect_records(["21:29:30 warned"])
  })
}

test "keeping or using a session just before closing time brings a minute and a whole new warning" {
  in_room(() => {
    way = each("button", "keep", "use")
    if way == "button" {
      Exec.register_once("notify-send", Script { steps: [:sleep(270s), :stdout("keep\n")] })
    }

    writer = start_at(at("19:40"))
    wait_until("19:59:30")
    if way == "keep" { expect writer.keep().exit_code == 0 }

    if way == "use" { _ = touch(writer) }

    wait_until("20:06")
    expect_records([
      "19:55 warned*",
      if way == "use" { "19:59:30 in use again" } else { "19:59:30 kept" },
      "20:00:30 warned*",
      "20:05:30 closing*",
      "20:05:30 asked to exit",
    ])
  })
}

test "a document holds a session at closing time, until it's closed" {
  in_room(() => {
    writer = start_at(at("19:40"))
    entry = touch(writer, [write_only])
    wait_until("20:06")
    expect warnings().is_empty()

    show(FakeEntry { ..entry, files: [] })
    wait_until("20:12")
    expect_records([
      "19:55 left for staff",
      "20:06 warned*",
      "20:11 closing*",
      "20:11 asked to exit",
    ])
  })
}

test "an uncalibrated application is never warned" {
  in_room(() => {
    _ = start_at(at("19:50"), name: "unknown")
    wait_until("20:10")
    expect_records(["19:50 left for staff"])
    expect warnings().is_empty() and asked_pids().is_empty()
  })
}

test "the grace before closing time may begin the day before" {
  in_room(() => {
    _ = start_at(at("23:45"), "--closing-time 00:02")
    wait_until("00:03")
    expect_records(["23:57 warned*", "00:02 closing*", "00:02 asked to exit"])
  })
}

test "the hour after it may end the next day" {
  in_room(() => {
    use_until(start_at(at("23:58"), "--closing-time 23:30"), "00:10")
    wait_until("00:12")
    expect_records(["00:11 warned*"])
  })
}

test "closing time comes round again the next day" {
  in_room(() => {
    writer = start_at(at("21:30"))
    use_until(writer, "21:31")
    set_clock(at("19:39", "2027-01-09"))
    use_until(writer, "19:40")
    wait_until("20:01")
    expect_records(closed_at_eight)
  })
}

test "closing time is local, and the records and status stay in UTC" {
  path = each("/etc/localtime", "/usr/share/zoneinfo/America/New_York")
  settings: List<Str> = if path == "/etc/localtime" { [] } else { ["TZ=America/New_York"] }
  in_room(settings, () => {
    write_file(path, tzdata.tzif("America/New_York") else panic("no such zone"))
    (date, seven, eight) = each(("2027-01-09", "00", "01"), ("2027-07-08", "23", "00"))
    _ = start_at(at("{seven}:40", date))
    wait_until("{seven}:57")
    expect run_command("--data data status").stdout.starts_with("{date}T{seven}:55")

    wait_until("{eight}:01")
    expect_records(["{seven}:55 warned*", "{eight}:00 closing*", "{eight}:00 asked to exit"])
  })
}

test "if the time zone can't be found, run says so and watches with no closing time" {
  is_named = each(true, false)
  settings: List<Str> = if is_named { ["TZ=Nowhere/Else"] } else { [] }
  in_room(settings, () => {
    if not is_named { write_file("/etc/localtime", "damaged") }
    writer = start_at(at("19:40"))
    wait_until("20:11")
    expect_records(["20:10 warned"])
    expect writer.sweeper.stderr().starts_with("sweeper: the time zone can't be found")
    expect writer.sweeper.wait_for_exit(5m) == 0 and writer.sweeper.stderr().lines().size == 1
  })
}

test "a closing time that isn't from 00:00 to 23:59 starts nothing" {
  in_room(() => {
    clock = each("24:00", "20:60", "8pm")
    result = run_command("--data data run --closing-time {clock} writer writer")
    expect result.exit_code == 2 and result.stderr.contains("00:00 to 23:59")
    expect Exec.calls.is_empty()
  })
}

test "closing time doesn't cut short a warning that began just before it" {
  in_room(() => {
    cause = each("closing time", "its own idle time", "an order")
    writer =
      start_at(at("19:54"), at_eight + if cause == "its own idle time" { " --idle 1m" } else { "" })
    use_until(writer, if cause == "an order" { "19:57:30" } else { "19:57" })
    wait_until("19:58")
    if cause == "an order" { expect writer.close() == "is being warned" }

    wait_until("20:04")
    star = if cause == "closing time" { "*" } else { "" }
    expect_records(["19:58 warned{star}", "20:03 closing{star}", "20:03 asked to exit"])
  })
}

test "a session that's held for a document as the hour ends is watched for its whole idle time" {
  in_room(() => {
    entry = touch(start_at(at("20:50")), [write_only])
    wait_until("21:05")
    show(FakeEntry { ..entry, files: [] })
    wait_until("21:21")
    expect_records(["20:51 left for staff", "21:00 watching again", "21:20 warned"])
    expect events()[2] == "watching again: it now needs its whole idle time"
  })
}

test "a session whose warning failed at closing time stays left for staff" {
  in_room(() => {
    Exec.register_once("notify-send", Script { code: 1 })
    _ = start_at(at("20:50"))
    wait_until("21:30")
    expect_records(["20:51 warned*", "20:51 left for staff"])
  })
}

test "a search that outlasts the hour brings no early warning" {
  in_room(() => {
    writer = start_at(at("20:58"))
    show_second_thread(writer)
    set_disk_fault(:stalled("/proc/{second_thread}/fd"))
    wait_until("21:02")
    set_disk_fault(:ok)
    wait_until("21:29")
    expect_records(["21:28 warned"])
  })
}

// This is how it looks when the computer wakes from sleep, too.
test "a jump to closing time is no idle time, and a jump from it leaves a warning as it is" {
  in_room(() => {
    writer = start_at(at("14:00"))
    move_clock(at("19:56") - at("14:00"))
    wait_until("19:58")
    expect_records(["19:57 warned*"])

    move_clock(each(2m, 9h, -9h))
    wait(239s)
    expect asked_pids().is_empty() and writer.sweeper.wait_for_exit(20s) == 0
  })
}

// The levels are 13 wakeups in one sample and 123 in twelve.
test "light work at closing time brings no warning" {
  in_room(() => {
    writer = start_at(at("19:54"))
    for sample in 1..=150 {
      show(FakeEntry { pid: writer.pid, wakeups: 11 * sample })
      wait(5s)
    }

    expect_records([])
  })
}

test "a session that was left before closing time is asked within four samples of it" (
  minute: u16,
  grace_seconds: u8,
  spare_ms: u16,
) {
  in_room(() => {
    closes = at("00:00") + 1m * Int(minute)
    grace = 1s + 1s * Int(grace_seconds)
    left = closes - grace - 1m - 1ms * Int(spare_ms)
    writer = start_at(left, "--closing-time {time.format(closes)[11..16]} --grace {grace}")
    wait(closes - now())
    expect asked_pids().is_empty()
    wait(20s)
    expect asked_pids() == [writer.pid]
  })
}
