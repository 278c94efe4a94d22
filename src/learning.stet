// Learns an application's resting pattern from the samples of a calibration.
//
// It keeps only what both halves of the calibration showed. If a passing touch were learned as
// rest, a visitor's real work would look idle.
import ./lineup { Arrival }
import ./meter { Measure, Meter, Reading }
import ./proc { Count, Id, Snapshot }
import ./resting { Levels, Pattern }

pub type Study {
  // A session may see more of a thread's life after its first look, so the levels cover all of it.
  meter: Meter = Meter(:charged),
  looks: List<List<Id>> = [],  // the helpers that each look found
  earlier: Half = Half {},
  current: Half = Half {},
}

type Half {
  samples: Count = 0,
  members: Map<Measure, List<Reading>> = Map(),  // those that were there at its end
  unleveled: Map<Measure, List<Count>> = Map(),  // the levels of those that started during it
}

pub fn Study.new() -> Study { Study {} }

pub fn Study.add(edit self, family: [Snapshot]) {
  proved require proc.has_no_repeats(family)

  @meter.add(family)
  @looks.push(lineup.helpers_of(family, includes_exited: false))
  @current.add(@meter)
}

// The samples before the first half only show when the helpers start.
pub fn Study.begin_half(edit self) {
  @earlier = replace(edit @current, Half {})
  @meter.restart()
}

// `patience` is the number of looks that the application is given to start.
pub fn Study.pattern(self, patience: Count) -> Pattern {
  present = @looks.last() else panic("a calibration has samples")
  lasting = present.filter(id => @earlier.has(id))
  Pattern {
    arrival: Arrival.learn(@looks, lasting, patience),
    levels: Map.of(Measure.all, measure => (measure, @levels(measure, lasting))),
  }
}

fn Study.levels(self, measure: Measure, lasting: [Id]) -> Levels {
  Levels {
    launched: @shared_level(measure, member => member.is_launched),
    helpers: lasting.map(id => {
      @shared_level(measure, member => member.id == id) else panic("it's in both halves")
    }),
    unleveled: lower_of(
      @earlier.levels_for_unleveled(measure),
      @current.levels_for_unleveled(measure),
    ),
  }
}

fn Study.shared_level(self, measure: Measure, is_wanted: fn(Reading) -> Bool) -> Count? {
  first = try @earlier.readings(measure).first_where(is_wanted)
  second = try @current.readings(measure).first_where(is_wanted)
  min(level_for(measure, first.peak, first.spread), level_for(measure, second.peak, second.spread))
}

// Returns a peak with its margin. Light use only shows over the long span, so there a process that
// rested steadily gets a narrow margin. One sample can be late, and the CPU time that the same work
// takes depends on the machine's load, so those always get the wide one.
fn level_for(measure: Measure, peak: Count, spread: Count) -> Count {
  // What a process did in calibration is rest, and much more than that never is.
  claim peak <= result <= peak + (peak + 3) / 4 + 20

  // Steady ticking can't hide more than 2% of itself.
  claim if measure is :sustained_io | :sustained_wakeups and spread * 150 <= peak {
    result == peak + (peak + 49) / 50
  }

  wide = peak.ceil_div(4) + measure.counter.rounding
  if measure is not :sustained_io | :sustained_wakeups { return peak + wide }

  peak + min(max(3 * spread, peak.ceil_div(50)), wide)
}

fn Half.add(edit self, family: Meter) {
  @samples += 1
  for measure in Measure.all {
    members = family.readings(measure)

    // A process that comes and goes varies by all that it does.
    newcomers = members.filter(member => member.age <= @samples)
    levels = newcomers.map(member => level_for(measure, member.peak, spread: member.peak))
    edit highest = @unleveled.get_or_insert(measure, [])
    for rank, level in levels.sorted().reversed() {
      if rank < highest.size {
        highest[rank] = max(highest[rank], level)
      } else {
        highest.push(level)
      }
    }

    @members[measure] = members
  }
}

fn Half.has(self, id: Id) -> Bool { @readings(:cpu).any(member => member.id == id) }
fn Half.readings(self, measure: Measure) -> [Reading] { @members.get(measure) else [] }
fn Half.levels_for_unleveled(self, measure: Measure) -> [Count] { @unleveled.get(measure) else [] }

fn lower_of(first: [Count], second: [Count]) -> List<Count> {
  claim result.size == min(first.size, second.size)
  claim every rank in 0..result.size { result[rank] == min(first[rank], second[rank]) }

  List.filled_by(min(first.size, second.size), rank => min(first[rank], second[rank]))
}
