// Tells which calibrated process each of a session's helpers is, by the order in which they
// started. A helper is any running member but the launched process, which is known by its ID.
import json { Json }
import ./proc { Count, Id, Snapshot }

// Returns the family's helpers, with the oldest first. A session takes `includes_exited` from its
// profile's Arrival.
pub fn helpers_of(family: [Snapshot], includes_exited: Bool) -> List<Id> {
  claim is_permutation(
    result,
    family
      .filter(each => not each.is_launched and (includes_exited or not each.has_exited))
      .map(each => each.id),
  )

  // Process IDs wrap around, so they only settle a tie.
  claim every later in 0..result.size {
    every earlier in 0..later { result[earlier].start_time <= result[later].start_time }
  }

  helpers = family.filter(each => not each.is_launched and (includes_exited or not each.has_exited))
  helpers.map(each => each.id).sorted_by(id => (id.start_time, id.pid))
}

// How many helpers lasted through calibration, and the looks at which a session's may be taken for
// them. Looks are counted from 1.
pub data Arrival {
  count: Size,
  first_look: Count,
  last_look: Count,
  // Only older profiles lack this field, and they have places for children that had exited.
  includes_exited: Bool = true,
}

pub Arrival is Json

// `looks` has the helpers that each look of a calibration found. A session's may be `patience`
// looks later in starting.
pub fn Arrival.learn(looks: [List<Id>], lasting: [Id], patience: Count) -> Arrival {
  unready = looks.count(present => present.first_items(lasting.size) != lasting)

  // A process that's only there while the application starts may stay a look longer next time.
  first_look = if unready == 0 { 1 } else { unready + 2 }
  Arrival {
    count: lasting.size,
    first_look,
    last_look: first_look + patience,
    includes_exited: false,
  }
}

// A session's helpers, in the order of the calibrated ones. It's empty until they can be told.
pub type Lineup { looks: Count = 0, pub readonly helpers: List<Id> = [] }

pub fn Lineup.new() -> Lineup { Lineup {} }

// `present` has the helpers that the next look found, with the oldest first.
pub fn Lineup.add(edit self, arrival: Arrival, present: [Id]) {
  // A place is never given to another process, whatever becomes of its owner.
  claim if not (old @helpers).is_empty() { @helpers == old @helpers }

  // If one is missing, it can't be told which, so none has a place.
  claim if @helpers != old @helpers {
    present.size >= arrival.count and @helpers == present[..arrival.count]
  }

  @looks += 1
  is_due = arrival.first_look <= @looks <= arrival.last_look
  if @helpers.is_empty() and is_due and present.size >= arrival.count {
    @helpers = copy present[..arrival.count]
  }
}
