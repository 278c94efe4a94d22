// Turns the running totals of a family's processes into how busy each one has been.
import json { Json }
import ./proc { Count, Id, Snapshot }

// The kernel rounds user time and system time to 10 ms each, so an unchanged workload can differ by
// that much between samples.
pub table Counter | unit: Str               | rounding: Count {
  cpu             | "ms of CPU"             | 20
  io              | "bytes read or written" | 0
  wakeups         | "wakeups"               | 0
}

// Each counter is measured over one sample and over several. The longer span tells steady, light
// work, such as typing, from a resting application's occasional bursts.
pub const long_span = 12

pub table Measure   | counter: Counter | samples: Size {
  cpu               | :cpu             | 1
  io                | :io              | 1
  wakeups           | :wakeups         | 1
  sustained_cpu     | :cpu             | long_span
  sustained_io      | :io              | long_span
  sustained_wakeups | :wakeups         | long_span
}

pub Measure is Json

// What one process used between two samples.
data Usage { cpu_ms: Count, io_bytes: Count, wakeups: Count }

type Member {
  latest: Snapshot,
  age: Count = 0,
  recent: List<Usage> = [],
  peaks: Map<Measure, Count> = Map(),
  troughs: Map<Measure, Count> = Map(),
}
  claim @recent.size <= long_span

// How busy one member has been by one measure, since the last restart.
pub data Reading {
  id: Id,
  is_launched: Bool,
  parent: Count,
  has_exited: Bool,
  age: Count,     // the number of samples that it has ever been in
  latest: Count,  // what it used in the last sample alone
  peak: Count,
  spread: Count,  // the widest gap between two of its amounts, over one sample or a long span
}

// It's new, and no second look has found it running.
pub fn Reading.is_brief(self) -> Bool {
  @age <= if @has_exited { 2 } else { 1 }
}

// Whether a process's new thread is charged for the wakeups that it had before a look found it.
// A calibration charges it, and a session excuses it.
pub type NewThreads = charged | excused

pub type Meter { new_threads: NewThreads, members: Map<Id, Member> = Map() }

// How much a total has grown. All of it is new if it has fallen.
spec fn rise(earlier: Int, later: Int) -> Int {
  later - if earlier <= later { earlier } else { 0 }
}

// What a process has used between two of its snapshots.
spec fn used_between(
  earlier: Snapshot,
  later: Snapshot,
  counter: Counter,
  new_threads: NewThreads,
) -> Int {
  match counter {
    :cpu => rise(earlier.cpu_ms, later.cpu_ms)
    :io => if earlier.io_bytes is some(first) and later.io_bytes is some(second) {
      rise(first, second)
    } else {
      0
    }
    :wakeups => later.wakeups_by_thread.entry_list().sum(thread => {
      is_new = thread.key != later.id.pid and not earlier.wakeups_by_thread.has(thread.key)
      if is_new and new_threads is :excused {
        0
      } else {
        rise(earlier.wakeups_by_thread.get(thread.key) else 0, thread.value)
      }
    })
  }
}

// A process that's new has used nothing yet, and one that has exited leaves no history.
spec fn Meter.known(self, id: Id) -> Member {
  member = @members.get(id) else Member { latest: Snapshot { id } }
  if member.latest.has_exited { Member { latest: member.latest, age: member.age } } else { member }
}

pub spec fn Meter.age_of(self, id: Id) -> Int { @known(id).age }

pub spec fn Meter.is_brief(self, next: Snapshot) -> Bool {
  @age_of(next.id) == 0 or (@age_of(next.id) == 1 and next.has_exited)
}

pub spec fn Meter.peak_of(self, id: Id, measure: Measure) -> Int {
  @known(id).peaks.get(measure) else 0
}

// What a process has used in the sample that ends with `next`, which hasn't been added yet.
pub spec fn Meter.used_by(self, next: Snapshot, counter: Counter) -> Int {
  used_between(@known(next.id).latest, next, counter, @new_threads)
}

// The same, with the rest of the measure's span, as far back as the last restart.
pub spec fn Meter.measured(self, next: Snapshot, measure: Measure) -> Int {
  earlier = @known(next.id).recent.last_items(measure.samples - 1)
  earlier.sum(usage => usage.amount(measure.counter)) + @used_by(next, measure.counter)
}

// It's what `earlier` becomes with one more sample.
spec fn Member.follows(self, earlier: Member, next: Snapshot, new_threads: NewThreads) -> Bool {
  identical(@latest, next)
    and @age == earlier.age + 1
    and @recent.size == min(earlier.recent.size + 1, 12)
    and @recent[..@recent.size - 1] == earlier.recent.last_items(11)
    and (every counter: Counter {
      @recent[@recent.size - 1].amount(counter)
        == used_between(earlier.latest, next, counter, new_threads)
    })
    and every measure: Measure {
      (@peaks.get(measure) else 0) == max(
        earlier.peaks.get(measure) else 0,
        @recent.last_items(measure.samples).sum(usage => usage.amount(measure.counter)),
      )
    }
}

// It's what `earlier` becomes with one more sample of `family`, and it has no other members.
pub spec fn Meter.follows(self, earlier: Meter, family: [Snapshot]) -> Bool {
  (every next in family {
    @members.get(next.id) is some(member)
      and member.follows(earlier.known(next.id), next, earlier.new_threads)
  })
    and every id, _ in @members {
      any next in family { next.id == id }
    }
}

// The same, of one member.
pub spec fn Meter.follows_for(self, earlier: Meter, next: Snapshot) -> Bool {
  @members.get(next.id) is some(member)
    and member.follows(earlier.known(next.id), next, earlier.new_threads)
}

// The reading is the one that a member has once its snapshot `next` has been added to `earlier`.
pub spec fn Reading.is_of(self, next: Snapshot, earlier: Meter, measure: Measure) -> Bool {
  @id == next.id
    and @is_launched == next.is_launched
    and @has_exited == next.has_exited
    and @age == earlier.age_of(next.id) + 1
    and @latest == earlier.used_by(next, measure.counter)
    and @peak == max(earlier.peak_of(next.id, measure), earlier.measured(next, measure))
}

// It has the totals and ages that `family` gives `earlier`, and no history.
pub spec fn Meter.starts_from(self, earlier: Meter, family: [Snapshot]) -> Bool {
  every next in family {
    @members.get(next.id) is some(member)
      and identical(member.latest, next)
      and member.age == earlier.age_of(next.id) + 1
      and member.recent.is_empty()
      and member.peaks.is_empty()
  }
}

pub fn Meter.new(new_threads: NewThreads) -> Meter { Meter { new_threads } }

// Takes the next sample. A process that's new is charged for all that it has done so far.
pub fn Meter.add(edit self, family: [Snapshot]) {
  proved require proc.has_no_repeats(family)
  claim @follows(old self, family)

  var members = Map<Id, Member>()
  for at, snapshot in family {
    invariant every next in family[at..] { identical(@known(next.id), (old self).known(next.id)) }
    invariant every next in family[..at] {
      members.get(next.id) is some(member)
        and member.follows((old self).known(next.id), next, @new_threads)
    }

    invariant every id, _ in members {
      any next in family[..at] { next.id == id }
    }

    var member = @members.swap_remove(snapshot.id)
      else Member { latest: Snapshot { id: snapshot.id } }

    // Its last work has been judged, and it would have gone by now if its parent had waited for it.
    if member.latest.has_exited { member = Member { latest: member.latest, age: member.age } }
    member.add(snapshot, @new_threads)
    members[snapshot.id] = member
  }

  @members = members
}

// Forgets how busy the members have been, and keeps their totals for the next sample.
pub fn Meter.restart(edit self) {
  claim every id, earlier in old @members {
    @members.get(id) is some(member)
      and identical(member.latest, earlier.latest)
      and member.age == earlier.age
      and member.recent.is_empty()
      and member.peaks.is_empty()
  }

  for _, edit member in @members { member.restart() }
}

// The same, but the launched process and these helpers keep their history.
pub fn Meter.restart_unleveled(edit self, helpers: [Id]) {
  claim every id, earlier in old @members {
    if earlier.latest.is_launched or helpers.has(id) {
      @members.get(id) is some(member) and identical(member, earlier)
    }
  }

  for id, edit member in @members {
    if not member.latest.is_launched and not helpers.has(id) { member.restart() }
  }
}

pub fn Meter.member_count(self) -> Size { @members.size }

pub fn Meter.readings(self, measure: Measure) -> List<Reading> {
  @members.map((id, member) => Reading {
    id,
    is_launched: member.latest.is_launched,
    parent: member.latest.parent,
    has_exited: member.latest.has_exited,
    age: member.age,
    latest: member.used(measure.counter, 1),
    peak: member.peak(measure),
    spread: member.spread(measure.counter),
  })
}

// Each member of the latest sample has a reading of its own counters, and there are no others.
pub proof fn readings_follow(later: Meter, earlier: Meter, family: [Snapshot], measure: Measure) {
  require later.follows(earlier, family)
  claim every next in family {
    any reading in later.readings(measure) { reading.is_of(next, earlier, measure) }
  }

  claim every reading in later.readings(measure) {
    any next in family { reading.is_of(next, earlier, measure) }
  }
}

fn Member.restart(edit self) {
  @recent.clear()
  @peaks.clear()
  @troughs.clear()
}

fn Member.peak(self, measure: Measure) -> Count { @peaks.get(measure) else 0 }

// A short calibration has few long spans, so single samples may show more of its unevenness.
fn Member.spread(self, counter: Counter) -> Count {
  var widest: Count = 0
  for measure, trough in @troughs {
    if measure.counter == counter { widest = max(widest, @peak(measure) - trough) }
  }

  widest
}

fn Member.add(edit self, snapshot: Snapshot, new_threads: NewThreads) {
  claim @follows(old self, snapshot, new_threads)

  @recent.push(usage_between(@latest, snapshot, new_threads))
  if @recent.size > long_span { _ = @recent.remove(0) }
  @latest = snapshot
  @age += 1

  for at, measure in Measure.all {
    // The proof is slow without this.
    invariant every each: Measure {
      earlier = (old @peaks).get(each) else 0
      span = @recent.last_items(each.samples).sum(usage => usage.amount(each.counter))
      (@peaks.get(each) else 0) == if Int(each) < at { max(earlier, span) } else { earlier }
    }

    amount = @used(measure.counter, measure.samples)
    @peaks[measure] = max(@peak(measure), amount)
    if @recent.size >= measure.samples {
      @troughs[measure] = min(@troughs.get(measure) else amount, amount)
    }
  }
}

fn Member.used(self, counter: Counter, samples: Size) -> Count {
  @recent.last_items(samples).sum(usage => usage.amount(counter))
}

fn Usage.amount(self, counter: Counter) -> Count {
  match counter {
    :cpu => @cpu_ms
    :io => @io_bytes
    :wakeups => @wakeups
  }
}

fn usage_between(earlier: Snapshot, later: Snapshot, new_threads: NewThreads) -> Usage {
  claim every counter: Counter {
    result.amount(counter) == used_between(earlier, later, counter, new_threads)
  }

  // Threads are compared one by one, since a total would fall when one of them ended.
  var wakeups: Count = 0
  for thread, total in later.wakeups_by_thread {
    before = earlier.wakeups_by_thread.get(thread)
    is_excused = new_threads is :excused and before is none and thread != later.id.pid
    if not is_excused { wakeups += growth(before else 0, total) }
  }

  // The bytes of an exited process may be hidden. Its parent gains them when it waits for it.
  io_bytes = match (earlier.io_bytes, later.io_bytes) {
    (some(first), some(second)) => growth(first, second)
    _ => 0
  }

  Usage { cpu_ms: growth(earlier.cpu_ms, later.cpu_ms), io_bytes, wakeups }
}

// A total that has fallen was started again, as when a new thread gets an old one's ID.
fn growth(earlier: Count, later: Count) -> Count {
  if later >= earlier { later - earlier } else { later }
}
