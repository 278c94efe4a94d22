// Runs an application that nobody touches, and saves what it does at rest.
import error
import tasks
import ./beat { Beat }
import ./family { Family }
import ./learning { Study }
import ./meter { Measure }
import ./proc { Count }
import ./profile { AppName, Profile, SampleMs }

pub data Plan { sample_ms: SampleMs, samples_to_settle: Count, samples_per_half: Int }

type Calibration {
  family: Family,
  beat: Beat,
  study: Study = Study(),
  has_settled: Bool = false,
  holds_document: Bool = false,
}

spec fn last_sample_found(holds_document: Bool) -> Bool {
  last Family.look returned :seen(members)
    and last Family.search returned found
    and found is not :unreadable
    and holds_document == (found is :document or members.any(each => each.holds_document))
}

pub fn calibrate(data: Path, name: AppName, take family: Family, plan: Plan) {
  claim Family.request_exit.calls.size <= 1
  claim before Family.request_exit(_) { last_sample_found(holds_document: false) }

  // A calibration that fails has saved nothing.
  claim if fails { profile.save never returned _ }

  // Printing to a closed pipe ends the program, which mustn't lose the calibration.
  claim before Console.print(_) { profile.save returned _ }

  interval = Duration.from_ms(plan.sample_ms)
  var calibration = Calibration { family, beat: Beat(interval, Clock.monotonic()) }

  // What an application does as it starts isn't rest, so only the last of those looks has to work.
  for _ in 1..plan.samples_to_settle { _ = calibration.try_sample() }
  calibration.sample()
  calibration.has_settled = true
  for _ in 0..2 {
    // The proof above is easily lost without this.
    invariant last_sample_found(calibration.holds_document)

    calibration.study.begin_half()
    for _ in 0..plan.samples_per_half { calibration.sample() }
  }

  pattern = calibration.study.pattern(plan.samples_to_settle)
  calibration.finish()

  profile.save(data, name, Profile { sample_ms: plan.sample_ms, pattern })
  Console.print("{name} is calibrated. Each process's resting level, with the busiest first:")
  for measure in Measure.all {
    levels = pattern.levels_of(measure).busiest_first()
    Console.print("  {measure.counter.unit} in {interval * measure.samples}: {levels}")
  }

  if calibration.holds_document {
    Console.print("{name} has a file open for writing, so please close it yourself.")
    Console.print("Its sessions will be left for staff whenever they do the same.")
  }
}

fn Calibration.sample(edit self) {
  claim if succeeds { last_sample_found(@holds_document) }

  if not @try_sample() {
    fail error.other("a process's counters or descriptors can't be read, so it's been left open")
  }
}

// Returns false if the family couldn't be read.
fn Calibration.try_sample(edit self) -> Bool {
  delay = @beat.next(Clock.monotonic())
  if tasks.sleep(delay) is not :woke { fail error.other("the calibration was interrupted") }

  earlier = @family.launched
  look = @family.look()

  // A launcher may hand over to the application, but only while that's starting.
  if look is :gone
      or @family.launched is :failed
      or (@has_settled and @family.launched != earlier) {
    fail error.other("the application exited before it was calibrated")
  }

  :seen(snapshots) = look else return false
  found = @family.search()
  if found is :unreadable { return false }

  @study.add(snapshots)
  @holds_document = found is :document or snapshots.any(each => each.holds_document)
  true
}

fn Calibration.finish(self) {
  claim if @holds_document { Family.request_exit never called }

  if not @holds_document { @family.request_exit() }
}
