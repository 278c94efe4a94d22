import ./learning { Study }
import ./lineup { Lineup }
import ./proc { Pid, Snapshot }

// Makes a family from the bytes that each member reads in a sample, with the launched one first.
// All but the first `lasting` are new processes each time.
type Feed { lasting: Size, samples: Count = 0, totals: Map<Id, Count> = Map() }

fn Feed.sample(edit self, amounts: [Count]) -> List<Snapshot> {
  @samples += 1
  var family = List<Snapshot>()
  for index, amount in amounts {
    is_lasting = index < @lasting
    id = Id { pid: Pid(index + 10), start_time: if is_lasting { 0 } else { @samples } }
    @totals.get_or_insert(id, 0) += amount
    family.push(Snapshot { id, io_bytes: @totals.get(id), is_launched: is_lasting and index == 0 })
  }

  family
}

fn learned_from(first: [List<Count>], second: [List<Count>], lasting: Size = 9) -> Pattern {
  var feed = Feed { lasting }, study = Study()
  study.add(feed.sample(first.first() else []))
  for half in [first, second] {
    study.begin_half()
    for amounts in half { study.add(feed.sample(amounts)) }
  }

  study.pattern(1)
}

fn learned(samples: [List<Count>], lasting: Size = 9) -> Pattern {
  learned_from(samples, samples, lasting)
}

// Returns what the first sample that isn't at rest has exceeded.
fn judged(pattern: Pattern, samples: [List<Count>], lasting: Size = 9) -> Measure? {
  var feed = Feed { lasting }, meter = Meter(:excused), places = Lineup()
  for amounts in samples {
    family = feed.sample(amounts)
    meter.add(family)
    places.add(pattern.arrival, lineup.helpers_of(family, pattern.arrival.includes_exited))
    if pattern.exceeded_by(meter, places.helpers) is some(measure) { return measure }
  }

  none
}

// Makes 36 samples.
fn run_of(amounts_at: fn(Int) -> List<Count>) -> List<List<Count>> {
  List.filled_by(36, amounts_at)
}

test "steady ticking is rest up to a quarter more in one sample, and a fiftieth more in twelve" {
  pattern = learned(run_of(_ => [100]))
  expect judged(pattern, [[125]]) is none
  expect judged(pattern, [[126]]) == :io
  expect judged(pattern, run_of(_ => [102])) is none
  expect judged(pattern, run_of(at => [if at == 20 { 103 } else { 102 }])) == :sustained_io
}

fn sustained_level(samples: [List<Count>]) -> Count? {
  learned(samples).levels_of(:sustained_io).launched
}

test "uneven ticking has a margin of three times its spread, and a quarter at most" {
  expect sustained_level(run_of(at => [if at % 2 == 0 { 90 } else { 110 }])) == 1200 + 60
  expect sustained_level(run_of(at => [if at < 18 { 95 } else { 100 }])) == 1200 + 180
  expect sustained_level(run_of(at => [if at % 2 == 0 { 0 } else { 200 }])) == 1200 + 300
}

test "a noisy member doesn't hide a quiet one's work, or lend it its level" {
  pattern = learned(run_of(_ => [0, 10_000]))
  expect judged(pattern, run_of(_ => [0, 10_000])) is none
  expect judged(pattern, [[10_000, 0]]) == :io
  expect judged(pattern, [[1, 10_000]]) == :io
}

// The older helper has `older_pid`. Each has read that many bytes, and the launched process none.
fn pair(
  older_pid: Pid,
  younger_pid: Pid,
  older_bytes: Count,
  younger_bytes: Count,
) -> List<Snapshot> {
  [
    Snapshot { id: Id { pid: younger_pid, start_time: 3 }, io_bytes: younger_bytes },
    Snapshot { id: Id { pid: older_pid, start_time: 2 }, io_bytes: older_bytes },
    Snapshot { id: Id { pid: 30_000, start_time: 1 }, is_launched: true },
  ]
}

test "helpers keep their own levels when process IDs wrap around" {
  var study = Study()
  for sample in 0..25 {
    if sample is 1 | 13 { study.begin_half() }
    study.add(pair(30_001, 30_002, sample * 100, 0))
  }

  pattern = study.pattern(1)
  (older_bytes, younger_bytes, verdict) = each((100, 0, none), (0, 100, some(Measure.io)))
  family = pair(32_767, 300, older_bytes, younger_bytes)
  var meter = Meter(:excused), places = Lineup()
  meter.add(family)
  places.add(pattern.arrival, lineup.helpers_of(family, pattern.arrival.includes_exited))
  expect pattern.exceeded_by(meter, places.helpers) == verdict
}

test "a member that's between its bursts doesn't lend its level to another" {
  pattern = learned(run_of(at => [0, if at % 10 == 0 { 10_000 } else { 0 }]))
  expect judged(pattern, [[0, 10_000], [0, 0], [1, 0]]) == :io
}

test "steady light work is noticed in a process that has larger bursts at rest" {
  pattern = learned(run_of(at => [if at % 12 == 0 { 1000 } else { 0 }]))
  expect judged(pattern, run_of(at => [if at % 12 == 5 { 1000 } else { 0 }])) is none
  expect judged(pattern, run_of(at => [if at % 12 == 5 { 1000 } else { 50 }])) == :sustained_io
}

test "a member that calibration didn't see has to be silent, unless it's light and only seen once" {
  pattern = learned(run_of(_ => [100]))
  expect judged(pattern, [[100, 0]]) is none
  expect judged(pattern, [[100, 1], [100, 0]]) == :io
  expect judged(pattern, [[100, 65_536], [100]]) is none
  expect judged(pattern, [[100, 65_537]]) == :io
}

test "a brief job may do as much as its nearest ancestor with a level, and not as much as another" {
  pattern = learned(run_of(_ => [800_000, 80_000, 8_000_000]))
  (ancestor, level) = each((10, 1_000_000), (11, 100_000), (12, 10_000_000), (1, 65_536))
  excess = each(0, 1)
  var feed = Feed { lasting: 3 }, meter = Meter(:excused)
  lasting = feed.sample([0, 0, 0])
  shell = Snapshot { id: Id { pid: 20, start_time: 9 }, parent: ancestor }
  job = Snapshot { id: Id { pid: 21, start_time: 9 }, parent: 20, io_bytes: level + excess }
  meter.add(lasting + [shell, job])
  helpers = lineup.helpers_of(lasting, pattern.arrival.includes_exited)
  expect (pattern.exceeded_by(meter, helpers) is none) == (excess == 0)
}

test "a touch during one half of a calibration isn't learned" {
  quiet = run_of(_ => [100])
  touched = run_of(at => if at == 7 { [9000, 50] } else { [100] })
  expect learned_from(quiet, touched) == learned(quiet)
  expect learned_from(touched, quiet) == learned(quiet)
}

test "a family that repeats its calibration is at rest" (samples: List<List<u8>>) {
  lasting = each(0..4)
  amounts = samples.map(sample => {
    List.filled_by(max(sample.size, lasting), index => Count(sample.get(index) else 0))
  })

  expect judged(learned(amounts, lasting), amounts, lasting) is none
}

// Tries every way to give each amount a level of its own.
fn can_be_matched(amounts: [Count], levels: [Count]) -> Bool {
  first = amounts.first() else return true
  if first == 0 { return can_be_matched(amounts[1..], levels) }

  for at, level in levels {
    others = levels[..at] + levels[at + 1..]
    if first * 4 < level * 5 + 4 and can_be_matched(amounts[1..], others) { return true }
  }

  false
}

type Few = List<u8> where it.size <= 5

test "heavy short-lived members are at rest exactly when each can have a level to itself" (
  calibrated: Few,
  watched: Few,
) {
  levels = calibrated.map(amount => Count(Int(amount % 16) * 100_001))
  amounts = watched.map(amount => Count(Int(amount % 16) * 100_001))
  expect (judged(learned([levels], 0), [amounts], 0) is none) == can_be_matched(amounts, levels)
}
