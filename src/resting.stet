// An application's resting pattern: how it's learned, and whether a family is within it.
//
// Processes are told apart by their counters alone. A family is at rest if its busiest member is
// within the busiest calibrated one's level, its second within the second's, and so on. So a noisy
// member can't hide a quiet one's work, as it would in a total for the family.
import json { Json }
import ./meter { Measure, Meter }
import ./proc { Count }

// For each measure, the peak of each calibrated process, with the busiest first.
pub data Pattern { peaks: Map<Measure, List<Count>> = Map() }

pub Pattern is Json

pub fn Pattern.levels(self, measure: Measure) -> [Count] { @peaks.get(measure) else [] }

// Returns a measure by which some member has been above its resting level, if there is one.
pub fn Pattern.exceeded_by(self, family: Meter) -> Measure? {
  for measure in Measure.all {
    if not fits(family.peaks(measure), @levels(measure), measure.counter.rounding) {
      return measure
    }
  }

  none
}

// The margin is a quarter of the level. A process that was silent at rest gets none.
spec fn allowance(level: Int, rounding: Int) -> Int { level + (level + 3) / 4 + rounding }

// A member that has no level of its own has to be silent.
fn fits(amounts: [Count], levels: [Count], rounding: Count) -> Bool {
  claim result == every rank in 0..amounts.size {
    amounts[rank] <= allowance(levels.get(rank) else 0, rounding)
  }

  // No member's work goes unnoticed if it's more than any process did at rest.
  claim every amount in amounts {
    if amount > rounding and every level in levels { amount > allowance(level, rounding) } {
      not result
    }
  }

  for rank, amount in amounts {
    level = levels.get(rank) else 0
    if amount > level and amount - level - level.ceil_div(4) > rounding { return false }
  }

  true
}

// Raises the pattern so that it covers the family as it's been since the meter's last restart.
pub fn Pattern.learn(edit self, family: Meter) {
  for measure in Measure.all {
    edit levels = @peaks.get_or_insert(measure, [])
    for rank, peak in family.peaks(measure) {
      if rank < levels.size { levels[rank] = max(levels[rank], peak) } else { levels.push(peak) }
    }
  }
}

// Keeps only what both halves of a calibration showed. If a passing touch were learned as rest, a
// visitor's real work would look idle.
pub fn shared_by(first: Pattern, second: Pattern) -> Pattern {
  var pattern = Pattern {}
  for measure in Measure.all {
    pattern.peaks[measure] = lower_of(first.levels(measure), second.levels(measure))
  }

  pattern
}

fn lower_of(first: [Count], second: [Count]) -> List<Count> {
  claim result.size == min(first.size, second.size)
  claim every rank in 0..result.size { result[rank] == min(first[rank], second[rank]) }

  List.filled_by(min(first.size, second.size), rank => min(first[rank], second[rank]))
}
