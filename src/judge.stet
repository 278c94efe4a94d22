// Judges each look at a session's family, by its resting pattern and the looks before.
import ./lineup { Lineup }
import ./meter { Measure, Meter }
import ./policy { Activity, LeveledActivity }
import ./proc { Snapshot }
import ./records { Comparison, Rest }
import ./resting { Pattern }

pub type Judge {
  pub readonly pattern: Pattern?,  // This is none if the application isn't calibrated.
  lineup: Lineup = Lineup(),
  meter: Meter = Meter(:excused),
  leveled_meter: Meter = Meter(:excused),  // This has the longer history that orders are held to.
  pub readonly was_activity_unleveled: Bool = false,  // The latest was all in unleveled processes.
}

pub data Judgment { activity: Activity, leveled_activity: LeveledActivity }

pub fn Judge.new(take pattern: Pattern?) -> Judge { Judge { pattern } }

// Takes in the next look. `snapshots` is none if the family couldn't be read.
pub fn Judge.assess(edit self, snapshots: [Snapshot]?) -> Judgment {
  proved require if snapshots is some(members) { proc.has_no_repeats(members) }

  // A family that's uncalibrated or can't be read is never taken to be at rest.
  claim if result.activity is :resting { old @pattern is not none and snapshots is not none }
  claim (result.leveled_activity is :unreadable) == (snapshots is none)

  // The look is judged once, by the session's own pattern and history.
  claim assess_all.calls.size == 1
  claim before assess_all(meter, places, pattern, given) {
    identical(meter, old @meter)
      and places == old @lineup
      and identical(pattern, old @pattern)
      and identical(given, snapshots)
  }

  claim any assess_all(meter, places, _, _) returned activity {
    identical(@meter, meter) and @lineup == places and result.activity == activity
  }

  // So it is for orders, by the history that they're held to.
  claim assess_leveled.calls.size == 1
  claim before assess_leveled(meter, usual, places, pattern, given) {
    identical(meter, old @leveled_meter)
      and identical(pattern, old @pattern)
      and identical(given, snapshots)
      and any assess_all(judged_meter, judged_places, _, _) returned _ {
        identical(usual, judged_meter) and places == judged_places
      }
  }

  claim any assess_leveled(meter, _, _, _, _) returned activity {
    identical(@leveled_meter, meter) and result.leveled_activity == activity
  }

  activity = assess_all(edit @meter, edit @lineup, @pattern, snapshots)
  leveled_activity = assess_leveled(edit @leveled_meter, @meter, @lineup, @pattern, snapshots)

  // Either kind is the latest activity, since the longer history may show light work that the usual
  // one misses. It's all unleveled only if no process was above a level of its own.
  if activity is :active(_) or leveled_activity is :active(_) {
    @was_activity_unleveled = leveled_activity is not :active(_)
  }

  Judgment { activity, leveled_activity }
}

// Judges a look by all of its processes.
fn assess_all(
  edit meter: Meter,
  edit places: Lineup,
  calibrated: Pattern?,
  snapshots: [Snapshot]?,
) -> Activity {
  proved require if snapshots is some(members) { proc.has_no_repeats(members) }

  // The look is added to the meter, whose history is only forgotten after activity.
  claim if snapshots is some(members) and calibrated is not none {
    if result is :resting {
      meter.follows(old meter, members)
    } else {
      result is :active(_) and meter.starts_from(old meter, members)
    }
  } else {
    identical(meter, old meter)
  }

  claim if result is :resting { calibrated is not none and snapshots is not none }
  claim if result is :resting and calibrated is some(pattern) {
    pattern.exceeded_by(meter, places.helpers) is none
  }

  // No member's work is taken for rest, and a family that's all at rest isn't taken for active.
  claim if snapshots is some(members) and calibrated is some(pattern) {
    if result is :resting {
      every member in members {
        every measure: Measure {
          not pattern.shows_work(member, old meter, places.helpers, measure)
        }
      }
    } else {
      any member in members {
        any measure: Measure {
          not pattern.shows_rest(member, old meter, places.helpers, measure)
        }
      }
    }
  }

  // Helpers take their places in the order that they started.
  claim if places.helpers != (old places).helpers {
    (old places).helpers.is_empty()
      and snapshots is some(members)
      and calibrated?.arrival is some(arrival)
      and places.helpers.is_prefix_of(lineup.helpers_of(members, arrival.includes_exited))
  }

  pattern = calibrated else return :uncalibrated
  members = snapshots else return :unreadable
  meter.add(members)
  places.add(pattern.arrival, lineup.helpers_of(members, pattern.arrival.includes_exited))
  prove every measure: Measure {
    if pattern.exceeded_by(meter, places.helpers) is none {
      every member in members {
        not pattern.shows_work(member, old meter, places.helpers, measure)
      }
    }
  } by {
    resting.counters_decide(pattern, meter, old meter, members, places.helpers, measure)
  }

  measure = pattern.exceeded_by(meter, places.helpers) else return :resting
  proof resting.counters_decide(pattern, meter, old meter, members, places.helpers, measure)

  // The next quiet spell is judged by itself.
  meter.restart()
  :active(measure)
}

// Judges the same look again, by only the processes that have levels of their own. `assess_all` has
// just used `usual`, which forgets their history whenever any process is active, and so can't see
// their light work beside an unleveled one that ticks.
fn assess_leveled(
  edit meter: Meter,
  usual: Meter,
  places: Lineup,
  calibrated: Pattern?,
  snapshots: [Snapshot]?,
) -> LeveledActivity {
  proved require if snapshots is some(members) { proc.has_no_repeats(members) }

  // A process that has a level is held to it, and keeps its history whatever unleveled ones do.
  claim if snapshots is some(members) and calibrated is some(pattern) and result is not :active(_) {
    every member in members {
      (every measure: Measure {
        not pattern.exceeds_own_level(member, old meter, places.helpers, measure)
      })
        and if member.is_launched or places.helpers.has(member.id) {
          meter.follows_for(old meter, member)
        }
    }
  }

  claim (result is :unreadable) == (snapshots is none)

  members = snapshots else return :unreadable
  pattern = calibrated else return :resting
  meter.add(members)
  prove every measure: Measure {
    if pattern.own_level_exceeded_by(meter, places.helpers) is none {
      every member in members {
        not pattern.exceeds_own_level(member, old meter, places.helpers, measure)
      }
    }
  } by {
    resting.own_counters_decide(pattern, meter, old meter, members, places.helpers, measure)
  }

  if pattern.own_level_exceeded_by(meter, places.helpers) is some(measure) {
    // It goes on from the usual one's history, so it misses no work that one would find.
    meter = usual
    return :active(measure)
  }

  // A helper that gets its place later isn't held to its level for how it started.
  meter.restart_unleveled(places.helpers)
  :resting
}

// Describes a family that has been at rest for that long, for the records.
pub fn Judge.rest(self, idle_for: Duration) -> Rest {
  Rest {
    idle_for,
    process_count: @meter.member_count(),
    busiest: [@busiest_by(:cpu), @busiest_by(:io), @busiest_by(:wakeups)],
  }
}

fn Judge.busiest_by(self, measure: Measure) -> Comparison? {
  pattern = @pattern else panic("only a calibrated session is at rest")
  levels = pattern.levels_of(measure)
  member = try @meter.readings(measure).max_by(each => each.peak)
  level =
    levels.own(member, @lineup.helpers) else levels.unleveled.first() else measure.counter.rounding
  Comparison { measure, peak: member.peak, level }
}
