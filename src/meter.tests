import ./proc { Pid }

fn process(pid: Pid, cpu_ms: Count, start_time: Count = 1) -> Snapshot {
  Snapshot { id: Id { pid, start_time }, cpu_ms }
}

fn with_threads(threads: [(Pid, Count)]) -> Snapshot {
  Snapshot { ..process(10, 0), wakeups_by_thread: Map.of_pairs(threads) }
}

fn Meter.peaks(self, measure: Measure) -> List<Count> {
  @readings(measure).map(member => member.peak)
}

// Returns a meter that has seen `before` and been restarted, and has then seen `after`.
fn meter_between(before: [Snapshot], after: [Snapshot]) -> Meter {
  var meter = Meter(:charged)
  meter.add(before)
  meter.restart()
  meter.add(after)
  meter
}

test "each member is charged for what it used since the last sample" {
  meter = meter_between([process(10, 900), process(11, 50)], [process(10, 910), process(11, 90)])
  expect meter.peaks(:cpu) == [10, 40]
}

test "a new process is charged for everything, even with an old one's ID" {
  expect meter_between([process(10, 900)], [process(10, 950, start_time: 2)]).peaks(:cpu) == [950]
}

test "a member that leaves doesn't hide another's work" {
  meter = meter_between([process(10, 0), process(11, 5000)], [process(10, 30)])
  expect meter.peaks(:cpu) == [30]
}

test "a thread that ends or is replaced doesn't hide another's wakeups" {
  before = with_threads([(10, 5), (11, 1000), (12, 1000)])
  after = with_threads([(10, 8), (12, 4), (13, 2)])
  expect meter_between([before], [after]).peaks(:wakeups) == [9]
}

test "bytes are counted while they can be seen" {
  before = Snapshot { ..process(10, 0), io_bytes: 100 }
  expect meter_between([before], [Snapshot { ..before, io_bytes: 164 }]).peaks(:io) == [64]
  expect meter_between([before], [Snapshot { ..before, io_bytes: none }]).peaks(:io) == [0]
}

test "the peaks are the busiest sample and the busiest twelve in a row" (amounts: List<u16>) {
  var meter = Meter(:charged), total: Count = 0, burst = 0, sustained = 0
  meter.add([process(10, 0)])
  for index, amount in amounts {
    total += amount
    meter.add([process(10, total)])
    burst = max(burst, Int(amount))
    sustained = max(sustained, amounts[max(index - 11, 0)..index + 1].sum(each => Int(each)))
  }

  expect meter.peaks(:cpu) == [burst] and meter.peaks(:sustained_cpu) == [sustained]
}

test "a session excuses a new thread's wakeups until the first look that finds it, and no later" {
  var meter = Meter(:excused)
  meter.add([with_threads([(10, 5), (11, 1000)])])
  expect meter.peaks(:wakeups) == [5]
  meter.add([with_threads([(10, 5), (11, 1007), (12, 1000)])])
  expect meter.peaks(:wakeups) == [7]
}
