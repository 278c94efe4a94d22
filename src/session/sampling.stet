// Gathers the facts that the policy decides by. It acts on none of them.
part of session

type Sample {
  facts: Facts,
  // By any later time than this, the idle time may have passed with no search.
  time: MonotonicTime,
  has_family_gone: Bool,
  is_keep_requested: Bool,  // A `keep` is waiting for its answer.
  orders: List<Received>,
}

// This is long enough to read what the warning's program has already said.
const last_call = 20ms

// If the data folder hangs for longer than this after the last look, that look is out of date.
const longest_last_check = 1s

// Waits until the next sample is due, and takes it.
fn Session.take_sample(edit self, edit entry: Entry) -> Sample {
  // It reports what was found, and nothing else.
  claim reports_family(result.facts) and reports_visitor(result.facts)
  claim result.facts.has_unsaved_records == (old @records).has_unsaved()
  claim result.facts.is_closing_time == is_near_closing(old @setup)
  claim if result.facts.activity is :resting { old @setup.profile is not none }

  // What may be slow comes before the look, which would be out of date by then. So new orders are
  // judged by a look that came after them.
  claim before Notice.listen(_, period) { period <= 20ms or Family.look never called }
  claim before Entry.verify_or_unlist(_, patience) { patience <= 1s or Family.look never called }
  claim before Entry.is_keep_requested(_) { Family.look never called }
  claim before Entry.orders(_) { Family.look never called }

  // The latest look is judged once, by the session's own judge.
  claim Judge.assess.calls.size <= 1
  claim before Judge.assess(judge, snapshots) {
    identical(judge, old @judge)
      and last Family.look returned look
      and if look is :seen(found) {
        snapshots is some(given) and identical(given, found)
      } else {
        snapshots is none
      }
  }

  claim every Judge.assess(judge, _) returned _ { identical(@judge, judge) }

  // There's one search at most, of the family as the look left it.
  claim Family.search.calls.size <= 1
  claim before Family.search(searched, is_exhaustive) {
    is_exhaustive == (old @watch.order is not none)
      and any Family.look(looked) returned _ { searched == looked }
  }

  // Without an order, only a resting session pays for a search. Unless it's unreadable since a
  // search failed, it's also warned or has the idle time that it needs, and the look found no
  // document.
  claim before Family.search(_) {
    old @watch.order is not none
      or (last Judge.assess returned judged and judged.activity is :resting)
  }

  claim before Family.search(_) {
    if old @watch.order is none and not old @has_search_failed {
      last Clock.monotonic returned now
        and ((old @watch).state.is_warning()
          or policy.has_idle_time(
            old @watch.limits,
            now - old @watch.idle_since,
            is_near_closing(old @setup),
          ))
        and last Family.look returned :seen(members)
        and not members.any(each => each.holds_document)
    }
  }

  var sample = @wait_and_look(edit entry)
  @search_if_needed(edit sample)
  if @watch.state is :closing { @check_at_last_moment(edit sample, edit entry) }
  sample
}

fn Session.wait_and_look(edit self, edit entry: Entry) -> Sample {
  response = @notice.listen(@beat.next(Clock.monotonic()))
  is_listed = entry.verify_or_unlist()
  is_keep_requested = entry.is_keep_requested()
  orders = entry.orders()
  look = @family.look()
  snapshots = if look is :seen(found) { some(found) } else { none }
  judged = @judge.assess(snapshots)
  facts = Facts {
    activity: judged.activity,
    leveled_activity: judged.leveled_activity,
    holds_document: snapshots is some(found) and found.any(each => each.holds_document),
    is_kept: response.is_kept or is_keep_requested,
    is_unlisted: not is_listed,
    has_warning_failed: response.has_failed,
    has_unsaved_records: @records.has_unsaved(),
    is_closing_time: @setup.is_closing_time(),
  }

  Sample {
    facts,
    time: Clock.monotonic(),
    has_family_gone: look is :gone,
    is_keep_requested,
    orders,
  }
}

// Adds what a search finds to a look's facts, if that could matter.
fn Session.search_if_needed(edit self, edit sample: Sample) {
  // A failed search restarts the idle time, and only another can tell whether its cause has passed.
  is_retry = @has_search_failed and sample.facts.is_idle()
  if not is_retry and not @watch.is_due(sample.time, sample.facts) {
    if sample.facts.activity is not :unreadable { @has_search_failed = false }
    return
  }

  found = @family.search(is_exhaustive: @watch.order is not none)
  @has_search_failed = found is :unreadable
  sample.facts.add_search(found)

  // A slow search can outlast closing time.
  sample.facts.is_closing_time = @setup.is_closing_time()
  sample.time = Clock.monotonic()
}

// The request may follow this sample at once. During its look and its search, the session may have
// been lost from the data folder, or the visitor may have pressed Keep.
fn Session.check_at_last_moment(edit self, edit sample: Sample, edit entry: Entry) {
  if not entry.verify_or_unlist(longest_last_check) { sample.facts.is_unlisted = true }
  response = @notice.listen(last_call)
  if response.is_kept { sample.facts.is_kept = true }
  if response.has_failed { sample.facts.has_warning_failed = true }
  sample.time = Clock.monotonic()
}

fn Setup.is_closing_time(self) -> Bool {
  @closing_time is some(closing) and closing.is_near(Clock.now(), @limits.grace)
}

// It's closing time only with that option, and by the latest reading of the clock.
spec fn is_near_closing(setup: Setup) -> Bool {
  setup.closing_time is some(closing)
    and last Clock.now returned moment
    and closing.is_near(moment, setup.limits.grace)
}

// The activity and the documents are those of the look, with whatever a search has added.
spec fn reports_family(facts: Facts) -> Bool {
  last Judge.assess returned judged
    and facts.activity
      == (if Family.search returned :unreadable and judged.activity is :resting {
        :unreadable
      } else {
        judged.activity
      })
    and facts.leveled_activity
      == (if Family.search returned :unreadable { :unreadable } else { judged.leveled_activity })
    and last Family.look returned look
    and facts.holds_document
      == ((look is :seen(members) and members.any(each => each.holds_document))
        or Family.search returned :document)
}

// The facts say whether anyone has kept the session, and whether they could have.
spec fn reports_visitor(facts: Facts) -> Bool {
  last Entry.is_keep_requested returned is_requested
    and facts.is_kept == (is_requested or any Notice.listen(_, _) returned heard { heard.is_kept })
    and facts.has_warning_failed == (any Notice.listen(_, _) returned heard { heard.has_failed })
    and Entry.verify_or_unlist called
    and facts.is_unlisted == Entry.verify_or_unlist returned false
}
