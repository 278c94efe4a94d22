import system { FakeDisk, FakeLog }

with Fs, Disk, FileInfo, FileControl = FakeDisk.new(), Log = FakeLog.new()

fn writer_records() -> Records {
  io.make_folders("data")
  Records("data", "writer", 42)
}

fn saved_events() -> List<Text> {
  io.read_text("data/records.log").lines().map(line => Text(line.cut(' ').1 else line))
}

test "a warning is recorded with its reasons" {
  busiest: [Comparison?; 3] = [
    Comparison { measure: :cpu, peak: 10, level: 20 },
    none,
    Comparison { measure: :wakeups, peak: 5, level: 6 },
  ]

  var records = writer_records()
  records.add(:warned(Reasons { rest: Rest { idle_for: 30m, process_count: 2, busiest } }))
  expect saved_events() == [
    "writer 42 warned: idle for 30 minutes; 2 processes at rest; no document open for writing; "
      + "busiest sample/calibrated: 10/20 ms of CPU, 5/6 wakeups",
  ]
}

test "an order's records name its options, and leave out what those overlook" {
  rest = Rest {
    idle_for: 9s,
    process_count: 1,
    busiest: [Comparison { measure: :cpu, peak: 0, level: 20 }, none, none],
  }

  var records = writer_records()
  records.add(:warned(Reasons { order: Order {}, rest }))
  records.add(:warned(Reasons { order: Order { overlooks_documents: true }, rest }))
  records.add(:warned(Reasons { order: Order { overlooks_calibration: true }, rest: none }))
  both = Order { overlooks_documents: true, overlooks_calibration: true }
  records.add(:closing(Reasons { order: both, rest: none }))
  records.add(:order_canceled(:in_use))
  expect saved_events() == [
    "writer 42 warned: by order of staff; idle for 9 seconds; 1 process at rest; "
      + "no document open for writing; busiest sample/calibrated: 0/20 ms of CPU",
    "writer 42 warned: by order of staff, with --with-document; idle for 9 seconds; "
      + "1 process at rest; busiest sample/calibrated: 0/20 ms of CPU",
    "writer 42 warned: by order of staff, with --uncalibrated; no document open for writing",
    "writer 42 closing: the warning wasn't answered; "
      + "by order of staff, with --with-document and --uncalibrated",
    "writer 42 order canceled: it's in use",
  ]
}

test "an early warning's records say that it's closing time, beside the usual reasons" {
  busiest: [Comparison?; 3] = [Comparison { measure: :cpu, peak: 0, level: 20 }, none, none]
  reasons = Reasons { is_early: true, rest: Rest { idle_for: 15m, process_count: 1, busiest } }
  usual = "idle for 15 minutes; 1 process at rest; no document open for writing; "
    + "busiest sample/calibrated: 0/20 ms of CPU"

  var records = writer_records()
  records.add(:warned(reasons))
  records.add(:closing(reasons))
  records.add(:needs_whole_idle)
  expect saved_events() == [
    "writer 42 warned: closing time; {usual}",
    "writer 42 closing: the warning wasn't answered; closing time; {usual}",
    "writer 42 watching again: it now needs its whole idle time",
  ]
}

test "records that a full disk refused are saved later, once each and in order" {
  var records = writer_records()
  records.add(:started)
  Fs.free_bytes = 0
  records.add(:asked)
  records.add(:exited)
  records.retry()
  expect records.has_unsaved()

  Fs.free_bytes = 1 << 20
  records.retry()
  expect not records.has_unsaved()
  expect saved_events() == ["writer 42 started", "writer 42 asked to exit", "writer 42 exited"]
}

expect [1s, 59s, 1m, 119s, 2h].map(period => in_words(period)).join(", ")
  == "1 second, 59 seconds, 1 minute, 1 minute, 120 minutes"
