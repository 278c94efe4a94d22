// An application's resting pattern, and whether a family is within it.
//
// The launched process and each helper in the lineup are held to levels of their own. Any other
// member is unleveled, such as a child that comes and goes, and a new one may be a brief job.
import json { Json }
import ./lineup { Arrival }
import ./meter { Counter, Measure, Meter, Reading, long_span }
import ./proc { Count, Id, Snapshot }

// The most that's rest, by one measure. Any margin has been added already.
pub data Levels {
  launched: Count? = none,
  helpers: List<Count> = [],    // with the oldest first
  unleveled: List<Count> = [],  // what calibration's short-lived children did, busiest first
}

pub Levels is Json { unleveled as "strangers" }  // Saved profiles have that name for it.

pub data Pattern { arrival: Arrival, levels: Map<Measure, Levels> }

pub Pattern is Json

const no_levels = Levels {}

pub fn Pattern.levels_of(self, measure: Measure) -> read Levels {
  @levels.get(measure) else no_levels
}

// Returns a measure by which some member has been above its resting level, if there is one.
pub fn Pattern.exceeded_by(self, family: Meter, lineup: [Id]) -> Measure? {
  claim (result is none) == every measure: Measure {
    @levels_of(measure).cover(family.readings(measure), lineup, measure.counter)
  }

  claim if result is some(measure) {
    not @levels_of(measure).cover(family.readings(measure), lineup, measure.counter)
  }

  for measure in Measure.all {
    if not @levels_of(measure).cover(family.readings(measure), lineup, measure.counter) {
      return measure
    }
  }

  none
}

// The same, but only for the members that have levels of their own.
pub fn Pattern.own_level_exceeded_by(self, family: Meter, lineup: [Id]) -> Measure? {
  claim (result is none) == every measure: Measure { @keeps_own_levels(family, lineup, measure) }

  for measure in Measure.all {
    if not @levels_of(measure).cover_own(family.readings(measure), lineup) { return measure }
  }

  none
}

pub spec fn Pattern.keeps_own_levels(self, family: Meter, lineup: [Id], measure: Measure) -> Bool {
  every member in family.readings(measure) {
    if @levels_of(measure).at_place(member.id, member.is_launched, lineup) is some(level) {
      member.peak <= level
    }
  }
}

// The level of a member's own place, which an unleveled one doesn't have.
spec fn Levels.at_place(self, id: Id, is_launched: Bool, lineup: [Id]) -> Count? {
  if is_launched { return @launched }
  if lineup.find(id) is some(place) { @helpers.get(place) } else { none }
}

spec fn Levels.are_own_below(self, amount: Int) -> Bool {
  (if @launched is some(level) { level < amount }) and every level in @helpers { level < amount }
}

// A member's counters have grown by more than is rest for it, since the samples in `earlier`.
pub spec fn Pattern.shows_work(
  self,
  member: Snapshot,
  earlier: Meter,
  lineup: [Id],
  measure: Measure,
) -> Bool {
  levels = @levels_of(measure)
  amount = earlier.measured(member, measure)
  if levels.at_place(member.id, member.is_launched, lineup) is some(level) { return amount > level }

  may_be_excused = earlier.is_brief(member)
    and (measure.counter is :wakeups
      or (measure.counter is :io and amount <= 65_536)
      or not levels.are_own_below(amount))
  if may_be_excused { return false }

  rounding = if measure.counter is :cpu { 20 } else { 0 }
  (earlier.age_of(member.id) >= 12 and earlier.used_by(member, measure.counter) > rounding)
    or (amount > rounding and every level in levels.unleveled { amount > level })
}

// A member has a level of its own, and its counters have grown by more than that.
pub spec fn Pattern.exceeds_own_level(
  self,
  member: Snapshot,
  earlier: Meter,
  lineup: [Id],
  measure: Measure,
) -> Bool {
  @levels_of(measure).at_place(member.id, member.is_launched, lineup) is some(level)
    and earlier.measured(member, measure) > level
}

// A member has a level of its own, and has stayed within it since the meter was restarted.
pub spec fn Pattern.shows_rest(
  self,
  member: Snapshot,
  earlier: Meter,
  lineup: [Id],
  measure: Measure,
) -> Bool {
  @levels_of(measure).at_place(member.id, member.is_launched, lineup) is some(level)
    and earlier.measured(member, measure) <= level
    and earlier.peak_of(member.id, measure) <= level
}

// Joins the claims about readings to the members' own counters.
pub proof fn counters_decide(
  pattern: Pattern,
  later: Meter,
  earlier: Meter,
  family: [Snapshot],
  lineup: [Id],
  measure: Measure,
) {
  require later.follows(earlier, family)
  claim if pattern.levels_of(measure).cover(later.readings(measure), lineup, measure.counter) {
    every member in family { not pattern.shows_work(member, earlier, lineup, measure) }
  } else {
    any member in family { not pattern.shows_rest(member, earlier, lineup, measure) }
  }

  meter.readings_follow(later, earlier, family, measure)
}

pub proof fn own_counters_decide(
  pattern: Pattern,
  later: Meter,
  earlier: Meter,
  family: [Snapshot],
  lineup: [Id],
  measure: Measure,
) {
  require later.follows(earlier, family)
  claim if pattern.keeps_own_levels(later, lineup, measure) {
    every member in family {
      not pattern.exceeds_own_level(member, earlier, lineup, measure)
    }
  }

  meter.readings_follow(later, earlier, family, measure)
}

// Returns none for an unleveled member.
pub fn Levels.own(self, member: Reading, lineup: [Id]) -> Count? {
  claim result == @at_place(member.id, member.is_launched, lineup)
  claim if member.is_launched { result == @launched }

  // A helper only ever gets the level of its own place.
  claim if not member.is_launched and result is some(level) {
    range_list(0, min(lineup.size, @helpers.size))
      .any(place => { lineup[place] == member.id and @helpers[place] == level })
  }

  if member.is_launched { @launched } else { @helpers.get(try lineup.find(member.id)) }
}

pub fn Levels.busiest_first(self) -> List<Count> {
  ([@launched].filter_map(level => level) + @helpers + @unleveled).sorted().reversed()
}

fn Levels.cover_own(self, members: [Reading], lineup: [Id]) -> Bool {
  not members.any(member => @own(member, lineup) is some(level) and member.peak > level)
}

fn Levels.cover(self, members: [Reading], lineup: [Id], counter: Counter) -> Bool {
  // No member's work goes unnoticed because of what the others do, or don't do.
  claim every member in members {
    if @own(member, lineup) is some(level) {
      if member.peak > level { not result }
    } else {
      if member.age > 12 and member.latest > counter.rounding { not result }
    }
  }

  // An unleveled member can't do more than any that calibration saw, unless it may be a brief job.
  claim every member in members {
    if @own(member, lineup) is none
        and not @is_brief_job(member, members, lineup, counter)
        and member.peak > counter.rounding
        and every level in @unleveled { member.peak > level } {
      not result
    }
  }

  // A family whose members are all within their own levels is at rest.
  claim if members.all(member => @own(member, lineup) is some(level) and member.peak <= level) {
    result
  }

  var unleveled = List<Count>()
  for at, member in members {
    invariant every each in members[..at] {
      @own(each, lineup) is not none
        or @is_brief_job(each, members, lineup, counter)
        or unleveled.has(each.peak)
    }

    if @own(member, lineup) is some(level) {
      if member.peak > level { return false }
    } else if not @is_brief_job(member, members, lineup, counter) {
      // One that stays can't go on using a level that was learned from those that came and went.
      if member.age > long_span and member.latest > counter.rounding { return false }
      unleveled.push(member.peak)
    }
  }

  fits(unleveled.sorted().reversed(), @unleveled, counter.rounding)
}

// This is ample for loading a small program. Calibration may see none of a child's bytes unless its
// parent waits for it.
const bytes_to_start = 65_536

// Whether a look finds a brief job running is luck, so calibration can't give it a level. But the
// level of the process that waits for it does include its CPU time and bytes.
fn Levels.is_brief_job(
  self,
  member: Reading,
  members: [Reading],
  lineup: [Id],
  counter: Counter,
) -> Bool {
  member.is_brief()
    and (counter is :wakeups
      or (counter is :io and member.peak <= bytes_to_start)
      or (@of_nearest_ancestor(member, members, lineup) is some(level) and member.peak <= level))
}

fn Levels.of_nearest_ancestor(self, member: Reading, members: [Reading], lineup: [Id]) -> Count? {
  claim if result is some(level) { @launched == level or @helpers.has(level) }

  // An ID that's reused during a look could make the parents form a circle.
  var parent = member.parent
  for _ in members {
    ancestor = try members.first_where(each => each.id.pid == parent)
    if @own(ancestor, lineup) is some(level) { return level }
    parent = ancestor.parent
  }

  none
}

// An amount that has no level of its rank has to be silent.
fn fits(amounts: [Count], levels: [Count], rounding: Count) -> Bool {
  claim result
    == every rank in 0..amounts.size { amounts[rank] <= (levels.get(rank) else rounding) }

  // No member's work goes unnoticed if it's more than any process did at rest.
  claim every amount in amounts {
    if amount > rounding and every level in levels { amount > level } { not result }
  }

  for rank, amount in amounts {
    if amount > (levels.get(rank) else rounding) { return false }
  }

  true
}
