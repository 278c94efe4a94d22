// Runs an application that nobody touches, and saves what it does at rest.
import error
import tasks
import ./beat { Beat }
import ./family { Family }
import ./meter { Measure, Meter }
import ./proc { Snapshot }
import ./profile { AppName, Profile, SampleMs }
import ./resting { Pattern }

pub data Plan { settle: Duration, sample_ms: SampleMs, samples_per_half: Int }

type Calibration { family: Family, meter: Meter = Meter(), holds_document: Bool = false }

pub fn calibrate(data: Path, name: AppName, take family: Family, plan: Plan) {
  var calibration = Calibration { family }

  // What an application does as it starts isn't rest.
  var beat = Beat(Duration.from_ms(plan.sample_ms), Clock.monotonic() + plan.settle)
  calibration.sample_after(plan.settle)
  first = calibration.learn_half(plan, edit beat)
  second = calibration.learn_half(plan, edit beat)
  pattern = resting.shared_by(first, second)
  calibration.finish(name)

  profile.save(data, name, Profile { sample_ms: plan.sample_ms, pattern })
  Console.print("{name} is calibrated. Each process's resting level, with the busiest first:")
  for measure in Measure.all {
    span = Duration.from_ms(plan.sample_ms) * measure.samples
    Console.print("  {measure.counter.unit} in {span}: {pattern.levels(measure)}")
  }
}

fn Calibration.learn_half(edit self, plan: Plan, edit beat: Beat) -> Pattern {
  var pattern = Pattern {}
  @meter.restart()
  for _ in 0..plan.samples_per_half {
    @sample_after(beat.next(Clock.monotonic()))
    pattern.learn(@meter)
  }

  pattern
}

fn Calibration.sample_after(edit self, delay: Duration) {
  if tasks.sleep(delay) is not :woke { fail error.other("the calibration was interrupted") }

  snapshots: List<Snapshot> = match @family.look() {
    :seen(found) => found
    :gone => fail error.other("the application exited before it was calibrated")
    :unreadable =>
      fail error.other("a process's counters or descriptors can't be read, so it's been left open")
  }

  @meter.add(snapshots)
  @holds_document = snapshots.any(each => each.holds_document)
}

fn Calibration.finish(self, name: AppName) {
  claim if @holds_document { Family.request_exit never called }

  if @holds_document {
    Console.print("{name} has a file open for writing, so please close it yourself.")
    Console.print("Its sessions will be left for staff whenever they do the same.")
  } else {
    @family.request_exit()
  }
}
