import ./proc { Id, Pid, Snapshot }

// Feeds a meter with the bytes that each member reads in each sample.
type Feed { meter: Meter = Meter(), totals: Map<Int, Count> = Map() }

fn Feed.sample(edit self, amounts: [Count]) {
  var family = List<Snapshot>()
  for index, amount in amounts {
    @totals.get_or_insert(index, 0) += amount
    id = Id { pid: Pid(index + 10), start_time: 1 }
    family.push(Snapshot { id, io_bytes: @totals.get(index) })
  }

  @meter.add(family)
}

fn learned(samples: [List<Count>]) -> Pattern {
  var feed = Feed {}, pattern = Pattern {}
  for amounts in samples {
    feed.sample(amounts)
    pattern.learn(feed.meter)
  }

  pattern
}

// Returns what the first sample that isn't at rest has exceeded.
fn judged(pattern: Pattern, samples: [List<Count>]) -> Measure? {
  var feed = Feed {}
  for amounts in samples {
    feed.sample(amounts)
    if pattern.exceeded_by(feed.meter) is some(measure) { return measure }
  }

  none
}

// Makes 36 samples.
fn run_of(amounts_at: fn(Int) -> List<Count>) -> List<List<Count>> {
  List.filled_by(36, amounts_at)
}

test "ticking is rest, up to a quarter more than was calibrated" {
  pattern = learned(run_of(_ => [100]))
  expect judged(pattern, run_of(_ => [125])) is none
  expect judged(pattern, [[126]]) == :io
}

test "a noisy member doesn't hide a quiet one's work, in whichever order they started" {
  pattern = learned(run_of(_ => [0, 10_000]))
  expect judged(pattern, run_of(_ => [10_000, 0])) is none
  expect judged(pattern, [[1, 10_000]]) == :io
}

test "a member that's between its bursts doesn't lend its level to another" {
  pattern = learned(run_of(at => [0, if at % 10 == 0 { 10_000 } else { 0 }]))
  expect judged(pattern, [[0, 10_000], [0, 0], [1, 0]]) == :io
}

test "steady light work is noticed in a process that has larger bursts at rest" {
  pattern = learned(run_of(at => [if at % 12 == 0 { 1000 } else { 0 }]))
  expect judged(pattern, run_of(at => [if at % 12 == 5 { 1000 } else { 0 }])) is none
  expect judged(pattern, run_of(at => [if at % 12 == 5 { 1000 } else { 50 }])) == :sustained_io
}

test "a member that calibration didn't see has to be silent" {
  pattern = learned(run_of(_ => [100]))
  expect judged(pattern, [[100, 0]]) is none
  expect judged(pattern, [[100, 1]]) == :io
}

test "a touch during one half of a calibration isn't learned" {
  quiet = learned(run_of(_ => [100]))
  touched = learned(run_of(at => if at == 7 { [9000, 50] } else { [100] }))
  expect shared_by(quiet, touched) == quiet and shared_by(touched, quiet) == quiet
}

test "a family that repeats its calibration is at rest" (samples: List<List<u8>>) {
  amounts = samples.map(sample => sample.map(amount => Count(amount)))
  expect judged(learned(amounts), amounts) is none
}

// Tries every way to give each amount a level of its own.
fn can_be_matched(amounts: [Count], levels: [Count]) -> Bool {
  first = amounts.first() else return true
  if first == 0 { return can_be_matched(amounts[1..], levels) }

  for at, level in levels {
    others = levels[..at] + levels[at + 1..]
    if first * 4 < level * 5 + 4 and can_be_matched(amounts[1..], others) { return true }
  }

  false
}

type Few = List<u8> where it.size <= 5

test "a family is at rest exactly when each member can have a level of its own" (
  calibrated: Few,
  watched: Few,
) {
  levels = calibrated.map(amount => Count(amount % 16))
  amounts = watched.map(amount => Count(amount % 16))
  expect (judged(learned([levels]), [amounts]) is none) == can_be_matched(amounts, levels)
}
