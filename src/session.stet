// Watches one launched application until it has gone, and does what the policy decides.
part session/sampling, session/hearing

import io
import tasks
import ./beat { Beat }
import ./closing_time { ClosingTime }
import ./family { Family }
import ./judge { Judge }
import ./mailbox { Received }
import ./notice { Notice }
import ./order { Order }
import ./policy { Facts, Limits, State, Watch }
import ./profile { AppName, Profile }
import ./records { Event, Records, SessionNumber }
import ./roster { Entry, Idle }
import ./warning

pub data Setup {
  data: Path,
  name: AppName,
  number: SessionNumber,
  profile: Profile?,
  is_profile_unusable: Bool,  // There's a saved one, but it couldn't be loaded.
  limits: Limits,
  closing_time: ClosingTime?,
  warning_program: Text?,
}

type Session {
  setup: Setup,
  family: Family,
  beat: Beat,
  judge: Judge,
  watch: Watch,
  notice: Notice,
  records: Records,
  has_search_failed: Bool = false,  // A search found it unreadable, and it has been ever since.
  was_idle: Bool = false,           // The latest sample didn't restart the idle time.
  began: MonotonicTime,
  began_micros: Int,  // the same time, as other processes can read it
}
  claim @watch.limits == @setup.limits
  claim identical(@judge.pattern, @setup.profile?.pattern)

spec fn are_reasons_recorded() -> Bool {
  any Records.add(_, event) returned _ { event is :closing(_) }
}

// Returns when the family has gone, or when the task is canceled, which leaves it running.
pub fn watch(take setup: Setup, take family: Family, edit entry: Entry) {
  // However long the session lasts, it's asked once at most, after a warning and its reasons.
  claim Family.request_exit.calls.size <= 1
  claim before Family.request_exit(_) { Notice.show called and are_reasons_recorded() }

  // A missing data folder is left for staff to put back.
  claim never uses io.make_folders

  // The claims on taking a sample and on hearing orders cover every one of these calls.
  claim never uses Notice.listen except [Session.take_sample]
  claim never uses Entry.verify_or_unlist except [Session.take_sample]
  claim never uses Entry.is_keep_requested except [Session.take_sample]
  claim never uses Entry.orders except [Session.take_sample]
  claim never uses Family.look except [Session.take_sample]
  claim never uses Judge.assess except [Session.take_sample]
  claim never uses Family.search except [Session.take_sample, Session.hear]

  // Orders are judged by what the latest sample found.
  claim before Session.hear(_, given, _) {
    last Watch.advance(_, _, told) returned _ and given == told
  }

  var session = Session {
    family,
    beat: Beat(setup.profile?.interval() else profile.usual_interval, Clock.monotonic()),
    judge: Judge(setup.profile?.pattern),
    watch: Watch(setup.limits, Clock.monotonic()),
    notice: Notice(setup.warning_program),
    records: Records(setup.data, setup.name, setup.number),
    began: Clock.monotonic(),
    began_micros: Clock.monotonic_micros(),
    setup,
  }

  session.publish(edit entry)
  session.records.add(:started)
  if session.setup.is_profile_unusable { session.records.add(:unusable_profile) }
  loop {
    invariant Family.request_exit.calls.size
      == if session.watch.state.has_been_asked() { 1 } else { 0 }
    invariant if session.watch.state.is_warning() { Notice.show called }
    invariant if session.watch.state is :closing { are_reasons_recorded() }

    session.records.retry()
    session.publish(edit entry)
    match session.step(edit entry) {
      :taken(facts, orders) => if not orders.is_empty() {
        session.hear(facts, orders)

        // Whoever reads an answer from `close` finds the same in `status`.
        session.publish(edit entry)
        for received in orders { received.release() }
      }
      :over(ending) => {
        session.notice.withdraw()
        as_cleanup(() => session.records.add(ending))
        return
      }
    }
  }
}

fn Session.publish(edit self, edit entry: Entry) {
  was_listed = entry.is_listed()
  entry.publish(@watch.state, is_ordered: @watch.order is not none, idle: @idle())
  if entry.is_listed() and not was_listed { @records.add(:listed_again) }
}

// Returns none if the idle time says nothing about the session.
fn Session.idle(self) -> Idle? {
  state = @watch.state
  if @setup.profile is none or state is :left_for_staff(:unreadable) or state.has_been_asked() {
    return none
  }

  since_micros = @began_micros + (@watch.idle_since - @began).micros()
  Idle {
    since_micros: if @was_idle { since_micros } else { none },
    was_activity_unleveled: @judge.was_activity_unleveled,
  }
}

// What a sample found and the orders that came before it, or else the session's last event.
type Step = taken(Facts, List<Received>) | over(Event)

// Waits for the next sample, and gives it its usual effect.
fn Session.step(edit self, edit entry: Entry) -> Step {
  // It takes one sample, and the policy is told just that, once, unless the session is over.
  claim Session.take_sample.calls.size == 1
  claim before Session.take_sample(sampled, _) { identical(sampled, old self) }
  claim every Session.take_sample(sampled, _) returned _ { identical(@judge, sampled.judge) }
  claim Watch.advance.calls.size == if result is :taken(_, _) { 1 } else { 0 }
  claim every Watch.advance(watch, _, _) returned _ { @watch == watch }
  claim before Watch.advance(watch, now, facts) {
    watch == old @watch
      and last Clock.monotonic returned time
      and now == time
      and any Session.take_sample(_, _) returned sample { facts == sample.facts }
  }

  // New orders are judged by those same facts.
  claim if result is :taken(facts, _) {
    last Watch.advance(_, _, told) returned _ and told == facts
  }

  // `keep` only hears of success if the policy was told of its request in time.
  claim before Entry.confirm_keep(_) {
    any Watch.advance(watch, _, facts) returned _ {
      facts.is_kept and not watch.state.has_been_asked()
    }
  }

  // No warning starts or stands unless a search has just allowed it. A new one is shown with its
  // grace period, and stays up. Its reasons are recorded one sample before a request.
  claim if result is :taken(_, _) and @watch.state.is_warning() { search_allows(old @watch.order) }
  claim Notice.show.calls.size
    == if @watch.state is :warned and old @watch.state is not :warned { 1 } else { 0 }
  claim Notice.withdraw called
    == ((old @watch).state.is_warning() and not @watch.state.is_warning())
  claim if result is :taken(_, _) and @watch.state is :closing { are_reasons_recorded() }
  claim before Notice.show(_, message) {
    message == warning.message(old @setup.name, (old @watch).limits.grace, none)
  }

  // The request is made exactly when the policy says so, and never with anything in its way.
  claim Family.request_exit.calls.size <= 1
  claim after Watch.advance(_, _, _) returned true { Family.request_exit called }
  claim before Family.request_exit(_) { last Watch.advance returned true }
  claim before Family.request_exit(_) { (old self).is_ready_to_be_asked() }
  claim before Family.request_exit(_) { look_allows(old @watch.order) }
  claim before Family.request_exit(_) { search_allows(old @watch.order) }
  claim before Family.request_exit(_) { visitor_had_last_word() }

  // The data folder can hang, and a look from before that would be out of date.
  claim before Family.request_exit(_) { Records.save never called }

  was_listed = entry.is_listed()
  sample = @take_sample(edit entry)
  if tasks.is_canceled() { return :over(:unwatched) }
  if sample.has_family_gone { return :over(:exited) }

  facts = sample.facts
  earlier = @watch
  if @watch.advance(sample.time, facts) { @family.request_exit() }
  @was_idle = facts.is_idle()
  if was_listed and facts.is_unlisted { @records.add(:unlisted) }
  @announce(earlier, facts)
  if sample.is_keep_requested and not @watch.state.has_been_asked() { entry.confirm_keep() }
  :taken(facts, take sample.orders)
}

// Its warning has run its course, and its reasons have been saved. It's calibrated, unless its
// order overlooks that.
spec fn Session.is_ready_to_be_asked(self) -> Bool {
  @watch.state is :closing
    and not @records.has_unsaved()
    and (@setup.profile is not none or @watch.order?.overlooks_calibration == true)
}

// The latest look has read the family, and has found no document but one that the order overlooks.
spec fn look_allows(order: Order?) -> Bool {
  last Family.look returned :seen(members)
    and (not members.any(each => each.holds_document) or order?.overlooks_documents == true)
}

// A search has read the family, and has found no document but one that the order overlooks.
spec fn search_allows(order: Order?) -> Bool {
  Family.search returned :no_document
    or (Family.search returned :document and order is some(given) and given.overlooks_documents)
}

// However long the look and the search took, `keep` could find the session before and after them,
// and the warning's program was listened to once they were over.
spec fn visitor_had_last_word() -> Bool {
  not Entry.verify_or_unlist returned false
    and (after Family.search(_) returned _ { Entry.verify_or_unlist called })
    and (after Family.look(_) returned _ { Notice.listen called })
    and (after Family.search(_) returned _ { Notice.listen called })
}

// Tells the visitor and the records what has changed.
fn Session.announce(edit self, earlier: Watch, facts: Facts) {
  state = @watch.state
  if earlier.state.is_warning() and not state.is_warning() { @notice.withdraw() }
  if earlier.order is some(order) and order.cause_to_cancel(facts) is some(cause) {
    @records.add(:order_canceled(cause))
  }

  is_kept = facts.is_kept and not state.has_been_asked()
  if is_kept { @records.add(:kept) }
  if state == earlier.state { return }

  match state {
    :watching => if not is_kept {
      if facts.activity is :active(measure) {
        @records.add(:active(measure))
      } else if earlier.state is :left_for_staff(hold) {
        @records.add(if hold is :unreadable { :readable_again } else { :needs_whole_idle })
      }
    }
    :warned => @warn()
    :closing => @records.add(:closing(warning.reasons(@watch, @judge)))
    :asked => @records.add(:asked)
    :left_for_staff(hold) => @records.add(:left_for_staff(hold))
  }
}

fn Session.warn(edit self) {
  @notice.show(warning.message(@setup.name, @setup.limits.grace, @watch.order))
  @records.add(:warned(warning.reasons(@watch, @judge)))
}
