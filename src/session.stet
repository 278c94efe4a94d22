// Watches one launched application until it has gone, and does what the policy decides.
part session/hearing

import io
import tasks
import ./beat { Beat }
import ./closing_time { ClosingTime }
import ./family { Family }
import ./judge { Judge }
import ./mailbox { Received }
import ./notice { Response, Notice }
import ./order { Order }
import ./policy { Facts, Limits, State, Watch }
import ./profile { AppName, Profile }
import ./records { Event, Records, SessionNumber }
import ./roster { Entry, Idle }
import ./warning

pub data Setup {
  data: Path,
  name: AppName,
  number: SessionNumber,
  profile: Profile?,
  is_profile_unusable: Bool,  // There's a saved one, but it couldn't be loaded.
  limits: Limits,
  closing_time: ClosingTime?,
  warning_program: Text?,
}

fn Setup.is_closing_time(self) -> Bool {
  @closing_time is some(closing) and closing.is_near(Clock.now(), @limits.grace)
}

type Session {
  setup: Setup,
  family: Family,
  beat: Beat,
  judge: Judge,
  watch: Watch,
  notice: Notice,
  records: Records,
  has_search_failed: Bool = false,  // A search found it unreadable, and it has been ever since.
  was_idle: Bool = false,           // The latest sample didn't restart the idle time.
  began: MonotonicTime,
  began_micros: Int,  // the same time, as other processes can read it
}
  claim @watch.limits == @setup.limits
  claim identical(@judge.pattern, @setup.profile?.pattern)

// This is long enough to read what the warning's program has already said.
const last_call = 20ms

// If the data folder hangs for longer than this after the last look, that look is out of date.
const longest_last_check = 1s

spec fn are_reasons_recorded() -> Bool {
  any Records.add(_, event) returned _ { event is :closing(_) }
}

// A search has read the family, and has found no document but one that the order overlooks.
spec fn search_allows(order: Order?) -> Bool {
  Family.search returned :no_document
    or (Family.search returned :document and order is some(given) and given.overlooks_documents)
}

spec fn is_near_closing(setup: Setup) -> Bool {
  setup.closing_time is some(closing)
    and last Clock.now returned moment
    and closing.is_near(moment, setup.limits.grace)
}

// Returns when the family has gone, or when the task is canceled, which leaves it running.
pub fn watch(take setup: Setup, take family: Family, edit entry: Entry) {
  // However long the session lasts, it's asked once at most, after a warning and its reasons.
  claim Family.request_exit.calls.size <= 1
  claim before Family.request_exit(_) { Notice.show called and are_reasons_recorded() }

  // A missing data folder is left for staff to put back.
  claim never uses io.make_folders

  // Orders are judged by what the latest sample found.
  claim before Session.hear(_, given, _) {
    last Watch.advance(_, _, told) returned _ and given == told
  }

  var session = Session {
    family,
    beat: Beat(setup.profile?.interval() else profile.usual_interval, Clock.monotonic()),
    judge: Judge(setup.profile?.pattern),
    watch: Watch(setup.limits, Clock.monotonic()),
    notice: Notice(setup.warning_program),
    records: Records(setup.data, setup.name, setup.number),
    began: Clock.monotonic(),
    began_micros: Clock.monotonic_micros(),
    setup,
  }

  session.publish(edit entry)
  session.records.add(:started)
  if session.setup.is_profile_unusable { session.records.add(:unusable_profile) }
  loop {
    invariant Family.request_exit.calls.size
      == if session.watch.state.has_been_asked() { 1 } else { 0 }
    invariant if session.watch.state.is_warning() { Notice.show called }
    invariant if session.watch.state is :closing { are_reasons_recorded() }

    session.records.retry()
    session.publish(edit entry)
    match session.step(edit entry) {
      :taken(facts, orders) => if not orders.is_empty() {
        session.hear(facts, orders)

        // Whoever reads an answer from `close` finds the same in `status`.
        session.publish(edit entry)
        for received in orders { received.release() }
      }
      :over(ending) => {
        session.notice.withdraw()
        as_cleanup(() => session.records.add(ending))
        return
      }
    }
  }
}

fn Session.publish(edit self, edit entry: Entry) {
  was_listed = entry.is_listed()
  entry.publish(@watch.state, is_ordered: @watch.order is not none, idle: @idle())
  if entry.is_listed() and not was_listed { @records.add(:listed_again) }
}

// Returns none if the idle time says nothing about the session.
fn Session.idle(self) -> Idle? {
  state = @watch.state
  if @setup.profile is none or state is :left_for_staff(:unreadable) or state.has_been_asked() {
    return none
  }

  since_micros = @began_micros + (@watch.idle_since - @began).micros()
  Idle {
    since_micros: if @was_idle { since_micros } else { none },
    was_activity_unleveled: @judge.was_activity_unleveled,
  }
}

// What a sample found and the orders that came before it, or else the session's last event.
type Sample = taken(Facts, List<Received>) | over(Event)

// Waits for the next sample, and gives it its usual effect.
fn Session.step(edit self, edit entry: Entry) -> Sample {
  // Each sample goes to the policy once, unless the session is over.
  claim Watch.advance.calls.size == if result is :taken(_, _) { 1 } else { 0 }
  claim before Watch.advance(watch, _, _) { watch == old @watch }
  claim every Watch.advance(watch, _, _) returned _ { @watch == watch }

  // The latest look is judged once, by the session's own judge.
  claim Judge.assess.calls.size <= 1
  claim before Judge.assess(judge, snapshots) {
    identical(judge, old @judge)
      and last Family.look returned look
      and if look is :seen(found) {
        snapshots is some(given) and identical(given, found)
      } else {
        snapshots is none
      }
  }

  claim every Judge.assess(judge, _) returned _ { identical(@judge, judge) }

  // The policy is told what was found, and nothing else.
  claim before Watch.advance(_, now, facts) {
    last Clock.monotonic returned time
      and now == time
      and last Judge.assess returned judged
      and facts.activity
        == (if Family.search returned :unreadable and judged.activity is :resting {
          :unreadable
        } else {
          judged.activity
        })
      and facts.leveled_activity
        == (if Family.search returned :unreadable { :unreadable } else { judged.leveled_activity })
      and facts.has_warning_failed == (any Notice.listen(_, _) returned heard { heard.has_failed })
      and last Entry.is_keep_requested returned is_requested
      and facts.is_kept
        == (is_requested or any Notice.listen(_, _) returned heard { heard.is_kept })
      and last Family.look returned look
      and facts.holds_document
        == ((look is :seen(members) and members.any(each => each.holds_document))
          or Family.search returned :document)
      and facts.has_unsaved_records == (old @records).has_unsaved()
  }

  claim before Watch.advance(_, _, facts) {
    Entry.verify_or_unlist called and facts.is_unlisted == Entry.verify_or_unlist returned false
  }

  // No request is made unless `keep` could still find the session after its last search.
  claim before Family.request_exit(_) {
    not Entry.verify_or_unlist returned false
      and after Family.search(_) returned _ { Entry.verify_or_unlist called }
  }

  // It's closing time only with that option, and by the latest reading of the clock.
  claim before Watch.advance(_, _, facts) { facts.is_closing_time == is_near_closing(old @setup) }

  // New orders are judged by those same facts, and by a look that came after them.
  claim if result is :taken(facts, _) {
    last Watch.advance(_, _, told) returned _ and told == facts
  }

  claim before Entry.orders(_) { Family.look never called }

  // No warning starts or stands, and no request is made, unless a search has just allowed it.
  claim Family.search.calls.size <= 1
  claim before Family.search(searched, is_exhaustive) {
    is_exhaustive == (old @watch.order is not none)
      and any Family.look(looked) returned _ { searched == looked }
  }

  claim if result is :taken(_, _) and @watch.state.is_warning() { search_allows(old @watch.order) }
  claim before Family.request_exit(_) { search_allows(old @watch.order) }

  // Without an order, only a resting session pays for a search. Unless it's unreadable since a
  // search failed, it's also warned or has the idle time that it needs, and the look found no
  // document.
  claim before Family.search(_) {
    old @watch.order is not none
      or (last Judge.assess returned judged and judged.activity is :resting)
  }

  claim before Family.search(_) {
    if old @watch.order is none and not old @has_search_failed {
      last Clock.monotonic returned now
        and ((old @watch).state.is_warning()
          or policy.has_idle_time(
            old @watch.limits,
            now - old @watch.idle_since,
            is_near_closing(old @setup),
          ))
        and last Family.look returned :seen(members)
        and not members.any(each => each.holds_document)
    }
  }

  // A session that becomes warned is shown a warning with its grace period, which stays up.
  claim Notice.show.calls.size
    == if @watch.state is :warned and old @watch.state is not :warned { 1 } else { 0 }
  claim before Notice.show(_, message) {
    message == warning.message(old @setup.name, (old @watch).limits.grace, none)
  }

  claim Notice.withdraw called
    == ((old @watch).state.is_warning() and not @watch.state.is_warning())

  // Its reasons are recorded one sample before a request, which waits until they're saved.
  claim if result is :taken(_, _) and @watch.state is :closing { are_reasons_recorded() }

  // `keep` only hears of success if the policy was told of its request in time.
  claim before Entry.confirm_keep(_) {
    any Watch.advance(watch, _, facts) returned _ {
      facts.is_kept and not watch.state.has_been_asked()
    }
  }

  // The request is made exactly when the policy says so.
  claim Family.request_exit.calls.size <= 1
  claim before Family.request_exit(_) { last Watch.advance returned true }
  claim after Watch.advance(_, _, _) returned true { Family.request_exit called }

  claim before Family.request_exit(_) {
    (old @setup.profile is not none or old @watch.order?.overlooks_calibration == true)
      and old @watch.state is :closing
      and not (old @records).has_unsaved()
  }

  claim before Family.request_exit(_) {
    last Family.look returned :seen(members)
      and (not members.any(each => each.holds_document)
        or old @watch.order?.overlooks_documents == true)
  }

  // The data folder can hang, and a look from before that would be out of date.
  claim before Entry.is_keep_requested(_) { Family.look never called }
  claim before Entry.verify_or_unlist(_, patience) { patience <= 1s or Family.look never called }
  claim before Family.request_exit(_) { Records.save never called }

  // The visitor has the last word, however long the data folder or the look has taken.
  claim before Family.request_exit(_) {
    after Family.look(_) returned _ { Notice.listen called }
  }

  claim before Family.request_exit(_) {
    after Family.search(_) returned _ { Notice.listen called }
  }

  claim before Notice.listen(_, period) {
    Watch.advance never called and (period <= 20ms or Family.look never called)
  }

  response = @notice.listen(@beat.next(Clock.monotonic()))
  was_listed = entry.is_listed()
  is_listed = entry.verify_or_unlist()
  is_keep_requested = entry.is_keep_requested()
  orders = entry.orders()
  look = @family.look()
  snapshots = if look is :seen(found) { some(found) } else { none }
  judged = @judge.assess(snapshots)
  var facts = Facts {
    activity: judged.activity,
    leveled_activity: judged.leveled_activity,
    holds_document: snapshots is some(found) and found.any(each => each.holds_document),
    is_kept: response.is_kept or is_keep_requested,
    is_unlisted: not is_listed,
    has_warning_failed: response.has_failed,
    has_unsaved_records: @records.has_unsaved(),
    is_closing_time: @setup.is_closing_time(),
  }

  var now = @search_if_needed(edit facts)
  if @watch.state is :closing {
    if not entry.verify_or_unlist(longest_last_check) { facts.is_unlisted = true }
    late_response = @notice.listen(last_call)
    if late_response.is_kept { facts.is_kept = true }
    if late_response.has_failed { facts.has_warning_failed = true }
    now = Clock.monotonic()
  }

  if tasks.is_canceled() { return :over(:unwatched) }
  if look is :gone { return :over(:exited) }

  earlier = @watch
  if @watch.advance(now, facts) { @family.request_exit() }
  @was_idle = facts.is_idle()
  if was_listed and facts.is_unlisted { @records.add(:unlisted) }
  @announce(earlier, facts)
  if is_keep_requested and not @watch.state.has_been_asked() { entry.confirm_keep() }
  :taken(facts, orders)
}

// Adds what a search finds to a look's facts, if that could matter. Returns the time to judge them
// at, since by any later one the idle time may have passed with no search.
fn Session.search_if_needed(edit self, edit facts: Facts) -> MonotonicTime {
  now = Clock.monotonic()

  // A failed search restarts the idle time, and only another can tell whether its cause has passed.
  if not @watch.is_due(now, facts) and not (@has_search_failed and facts.is_idle()) {
    if facts.activity is not :unreadable { @has_search_failed = false }
    return now
  }

  found = @family.search(is_exhaustive: @watch.order is not none)
  @has_search_failed = found is :unreadable
  facts.add_search(found)

  // A slow search can outlast closing time.
  facts.is_closing_time = @setup.is_closing_time()
  Clock.monotonic()
}

// Tells the visitor and the records what has changed.
fn Session.announce(edit self, earlier: Watch, facts: Facts) {
  state = @watch.state
  if earlier.state.is_warning() and not state.is_warning() { @notice.withdraw() }
  if earlier.order is some(order) and order.cause_to_cancel(facts) is some(cause) {
    @records.add(:order_canceled(cause))
  }

  is_kept = facts.is_kept and not state.has_been_asked()
  if is_kept { @records.add(:kept) }
  if state == earlier.state { return }

  match state {
    :watching => if not is_kept {
      if facts.activity is :active(measure) {
        @records.add(:active(measure))
      } else if earlier.state is :left_for_staff(hold) {
        @records.add(if hold is :unreadable { :readable_again } else { :needs_whole_idle })
      }
    }
    :warned => @warn()
    :closing => @records.add(:closing(warning.reasons(@watch, @judge)))
    :asked => @records.add(:asked)
    :left_for_staff(hold) => @records.add(:left_for_staff(hold))
  }
}

fn Session.warn(edit self) {
  @notice.show(warning.message(@setup.name, @setup.limits.grace, @watch.order))
  @records.add(:warned(warning.reasons(@watch, @judge)))
}
