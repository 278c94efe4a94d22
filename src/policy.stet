// Decides when a session is warned, asked to exit or left for staff.
import json { Json }
import ./family { Search }
import ./meter { Measure }
import ./order { Order, Verdict }

pub type Period = Duration where 0s < it, "has to be more than 0s"

// `grace` is how long a visitor has to answer a warning, and then how long the application has to
// exit before it's left for staff.
pub data Limits { idle: Period, grace: Period }

fn Limits.idle_needed(self, is_closing_time: Bool) -> Duration {
  if is_closing_time { min(@idle, 1m) } else { @idle }
}

pub type Activity = resting | active(Measure) | unreadable | uncalibrated

// The activity of just the processes that have levels of their own. An uncalibrated application has
// none of those, so it's resting if it can be read.
pub type LeveledActivity = resting | active(Measure) | unreadable

// What one look at a session found.
pub data Facts {
  activity: Activity,
  leveled_activity: LeveledActivity = :resting,
  holds_document: Bool = false,
  is_kept: Bool = false,      // Someone has asked to keep it.
  is_unlisted: Bool = false,  // `status` and `keep` can't find it.
  has_warning_failed: Bool = false,
  has_unsaved_records: Bool = false,
  is_closing_time: Bool = false,  // This lasts from `grace` before it until an hour after it.
}

pub fn Facts.is_idle(self) -> Bool { @activity is :resting and not @is_kept and not @is_unlisted }

// A search is only made if no process is above its own level. If the look has found some other
// activity, or the application is uncalibrated, that still stands.
pub fn Facts.add_search(edit self, found: Search) {
  if found is :document { @holds_document = true }
  if found is :unreadable {
    @leveled_activity = :unreadable
    if @activity is :resting { @activity = :unreadable }
  }
}

pub table Hold    | reason: Str {
  uncalibrated    | "the application has no usable calibration"
  unreadable      | "a process's counters or descriptors can't be read"
  document_open   | "it's idle, but has a document open for writing"
  cannot_warn     | "it's idle, but the warning couldn't be shown"
  cannot_record   | "it's idle, but the records can't be saved"
  ignored_request | "it was asked to exit, and is still running"
}

// A session is `closing` for one sample. Its reasons are saved meanwhile, so that nothing slow
// comes between the last look and the request.
pub type State = watching | warned | closing | asked | left_for_staff(Hold)

pub State is Json

pub fn State.describe(self) -> Text {
  match self {
    :watching => "watching"
    :warned | :closing => "warned"
    :asked => "asked to exit"
    :left_for_staff(hold) => "left for staff: {hold.reason}"
  }
}

pub fn State.is_warning(self) -> Bool { self is :warned | :closing }
pub fn State.has_been_asked(self) -> Bool { self is :asked | :left_for_staff(:ignored_request) }

pub type Watch {
  pub readonly limits: Limits,
  pub readonly state: State = :watching,
  pub readonly since: MonotonicTime,  // when it entered that state
  pub readonly idle_since: MonotonicTime,
  pub readonly order: Order? = none,    // what its warning was given for, if not its idle time
  pub readonly is_early: Bool = false,  // Closing time brought its warning before `limits.idle`.
}
  claim if @order is not none { @state.is_warning() }
  claim if @is_early { @state.is_warning() and @order is none and @limits.idle > 1m }
  claim if @order is none and @state is :warned {
    @since - @idle_since >= idle_before_warning(@limits, @is_early)
  }
  claim if @order is none and @state is :closing {
    @since - @idle_since >= idle_before_warning(@limits, @is_early) + @limits.grace
  }

spec fn idle_before_warning(limits: Limits, is_early: Bool) -> Duration {
  if is_early { 1m } else { limits.idle }
}

// The session has had its whole idle time, or else a minute of it at closing time.
pub spec fn has_idle_time(limits: Limits, idle_for: Duration, is_closing_time: Bool) -> Bool {
  idle_for >= limits.idle or (is_closing_time and idle_for >= 1m)
}

pub fn Watch.new(limits: Limits, now: MonotonicTime) -> Watch {
  Watch { limits, since: now, idle_since: now }
}

// Nobody has touched the session, and nothing stands in the way of closing it.
spec fn is_clear(facts: Facts) -> Bool {
  facts.activity is :resting
    and not facts.is_kept
    and not facts.is_unlisted
    and not facts.holds_document
    and not facts.has_warning_failed
    and not facts.has_unsaved_records
}

// Nothing cancels the warning of an order.
spec fn upholds(facts: Facts, order: Order) -> Bool {
  order.is_clear(facts) and not facts.has_warning_failed
}

// Returns false if the session won't be warned or asked, whatever documents the facts leave out.
pub fn Watch.is_due(self, now: MonotonicTime, facts: Facts) -> Bool {
  if @order is some(order) { return order.cause_to_cancel(facts) is none }

  @seems_abandoned(now, facts) and not facts.holds_document and not @state.has_been_asked()
}

// A warning for its idle time goes on even if closing time is over.
fn Watch.seems_abandoned(self, now: MonotonicTime, facts: Facts) -> Bool {
  is_warned = @state.is_warning() and @order is none
  facts.is_idle() and (is_warned or now - @idle_since >= @limits.idle_needed(facts.is_closing_time))
}

// Returns true if the session is to be asked to exit now.
pub fn Watch.advance(edit self, now: MonotonicTime, facts: Facts) -> Bool {
  require now >= @since
  claim @limits == old @limits
  claim @since == if @state == old @state { old @since } else { now }

  // Any sign of use starts the idle time again, as does being unlisted, and nothing else does. It
  // cancels a warning too, unless an order overlooks it.
  claim if facts.is_kept or facts.is_unlisted or facts.activity is not :resting {
    @idle_since == now
      and (not @state.is_warning() or (old @order is some(order) and order.overlooks_calibration))
  } else {
    @idle_since == old @idle_since
  }

  // The way to a request is a warning, its whole grace period and one more look, all of them clear.
  claim if @state.is_warning() and old @order is none { is_clear(facts) }
  claim if @state is :closing { old @state is :warned and now - old @since >= @limits.grace }
  claim result
    == (old @state is :closing
      and if old @order is some(order) { upholds(facts, order) } else { is_clear(facts) })

  // Only closing time brings a warning before the whole idle time. It's marked for as long as it
  // stands, and no other is.
  claim if @state.is_warning() and not (old @state).is_warning() {
    has_idle_time(@limits, now - @idle_since, facts.is_closing_time)
      and @is_early == (now - @idle_since < @limits.idle)
  } else {
    @is_early == (old @is_early and @state.is_warning())
  }

  // An order lasts just as long as its one warning, which goes on exactly when nothing cancels it.
  claim @order == if @state.is_warning() { old @order } else { none }
  claim if old @order is some(order) { (result or @state.is_warning()) == upholds(facts, order) }

  // Nobody loses a session that was in use during its idle time or its grace period, unless it's by
  // an order. No order overlooks a request to keep it, or a process that's above its own level.
  claim if result and old @order is none {
    now - @idle_since >= idle_before_warning(@limits, old @is_early) + @limits.grace
  }

  claim if old @order is not none and (facts.is_kept or facts.leveled_activity is :active(_)) {
    not result and not @state.is_warning()
  }

  // A session that nobody can keep has no warning, no order and no request.
  claim if facts.is_unlisted { not result and not @state.is_warning() and @order is none }

  // It's asked once at most, since many applications take a second request as an order to quit.
  claim @state.has_been_asked() == (result or (old @state).has_been_asked())

  // An abandoned session does get warned, and does get closed.
  claim if old @order is none and is_clear(facts) {
    is_time = has_idle_time(@limits, now - @idle_since, facts.is_closing_time)
    (if old @state is :watching and is_time { @state is :warned })
      and (if old @state is :warned and now - old @since >= @limits.grace { @state is :closing })
  }

  claim if @order is not none and now - old @since >= @limits.grace { @state is :closing }

  idle_since = if facts.is_idle() { @idle_since } else { now }
  state = @next_state(now, facts)
  is_new = state != @state
  order = if state.is_warning() { @order } else { none }
  is_early = if @state.is_warning() { @is_early } else { now - idle_since < @limits.idle }
  self = Watch {
    limits: @limits,
    state,
    since: if is_new { now } else { @since },
    idle_since,
    order,
    is_early: is_early and state.is_warning(),
  }

  is_new and state is :asked
}

fn Watch.next_state(self, now: MonotonicTime, facts: Facts) -> State {
  is_grace_over = now - @since >= @limits.grace
  if @state.has_been_asked() {
    return if is_grace_over { :left_for_staff(:ignored_request) } else { @state }
  }

  if @order is some(order) and order.cause_to_cancel(facts) is none {
    return @cleared_state(is_grace_over)
  }

  if facts.activity is :uncalibrated { return :left_for_staff(:uncalibrated) }
  if facts.activity is :unreadable { return :left_for_staff(:unreadable) }
  if not @seems_abandoned(now, facts) {
    // The end of closing time is no reason to try a failed warning again.
    is_still_held = facts.is_idle() and @state is :left_for_staff(:cannot_warn)
    return if is_still_held { @state } else { :watching }
  }

  if facts.holds_document { return :left_for_staff(:document_open) }
  if facts.has_warning_failed { return :left_for_staff(:cannot_warn) }
  if facts.has_unsaved_records { return :left_for_staff(:cannot_record) }

  // A canceled order's warning doesn't go on as a usual one.
  if @order is none { @cleared_state(is_grace_over) } else { :watching }
}

// The next state, if nothing is in the way of closing the session.
fn Watch.cleared_state(self, is_grace_over: Bool) -> State {
  match @state {
    // A failed warning isn't tried again until the session has been used, kept, ordered closed,
    // lost from the data folder or left for staff for another reason.
    :left_for_staff(:cannot_warn) | :asked => @state
    :watching | :left_for_staff(_) => :warned
    :warned => if is_grace_over { :closing } else { :warned }
    :closing => :asked
  }
}

// Judges a new order, once the sample that found these facts has had its usual effect.
pub fn Watch.verdict(self, order: Order, facts: Facts) -> Verdict {
  claim (result is :accepted)
    == (not @state.has_been_asked() and not @state.is_warning() and order.is_clear(facts))

  if @state.has_been_asked() { return :already_asked }
  if @state.is_warning() { return :already_warned }
  if order.obstacle(facts) is some(obstacle) { :refused(obstacle) } else { :accepted }
}

// Starts an order's warning, with the whole of its grace period ahead.
pub fn Watch.obey(edit self, now: MonotonicTime, order: Order) {
  // A warning that stands is neither shortened nor widened, and nobody is asked twice.
  proved require not @state.is_warning() and not @state.has_been_asked()
  claim @state is :warned and @since == now and @order == order and not @is_early
  claim @limits == old @limits and @idle_since == old @idle_since

  self = Watch { ..self, state: :warned, since: now, order }
}
