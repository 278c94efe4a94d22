// Plays histories of use, documents, orders and closing time, and compares each sample with a plain
// model.
import server/scenarios {
  checkpoint, main_host, move_clock, read_file, start_command, wait, write_file,
}
import ./fake_proc { FakeEntry, write_only }
import ./records
import ./room {
  Launched, asked_pids, events, in_room, launch, show, warnings, write_writer_profile,
}

with scenarios

// The launched process's levels are 13 wakeups in one sample and 30 in twelve. Its child has none.
table Work | wakeups: Int {
  rests    | 0
  light    | 13
  busy     | 14
}

type Accident = nothing | keep | look_fails
type Samples = Int where 1 <= it <= 4

// An order or an accident only comes in a spell's first sample.
data Spell {
  work: Work,
  is_child_ticking: Bool,
  holds_document: Bool,
  is_closing_time: Bool,
  accident: Accident,
  order: Order?,
  samples: Samples,
}

type Spells = List<Spell> where it.size <= 6

// The idle time takes four samples, and a request comes three samples after its warning.
type Model {
  interval: Duration,
  has_closing_time: Bool,
  is_calibrated: Bool,
  unseen: Int = 0,
  has_child_ticked: Bool = false,
  is_child_known: Bool = false,  // Its wakeups only count once a second look has found it.
  since_activity: List<Int> = [],
  since_own_activity: List<Int> = [],
  is_active: Bool = false,
  is_launched_active: Bool = false,
  was_only_child_active: Bool = false,
  idle: Int = 0,
  is_idle_enough: Bool = false,
  warning_age: Int? = none,
  order: Order? = none,
  is_early: Bool = false,
  warning_count: Int = 0,
  closing_time_records: Int = 0,
  cancel_count: Int = 0,
}

fn is_above_level(history: [Int]) -> Bool {
  history.any(amount => amount > 13) or history.last_items(12).sum() > 30
}

fn Model.measure(edit self, spell: Spell) {
  @unseen += spell.work.wakeups
  @has_child_ticked = @has_child_ticked or spell.is_child_ticking
  @is_active = false
  @is_launched_active = false
  if not @is_calibrated or spell.accident is :look_fails { return }

  @since_activity.push(@unseen)
  @since_own_activity.push(@unseen)
  @is_active = is_above_level(@since_activity) or (@has_child_ticked and @is_child_known)
  @is_launched_active = is_above_level(@since_activity) or is_above_level(@since_own_activity)
  if @is_active { @since_activity = [] }
  if @is_launched_active { @since_own_activity = @since_activity }
  if @is_active or @is_launched_active { @was_only_child_active = not @is_launched_active }
  @unseen = 0
  if @is_active { @has_child_ticked = false }
  @is_child_known = true
}

fn Model.refusal(self, order: Order, spell: Spell) -> Text? {
  is_strict = not order.overlooks_calibration
  reasons = [
    (spell.accident is :keep, "someone has just asked to keep it"),
    (is_strict and not @is_calibrated, "the application has no usable calibration"),
    (@is_launched_active or (is_strict and @is_active), "it's in use"),
    (spell.accident is :look_fails, "a process's counters or descriptors can't be read"),
    (spell.holds_document and not order.overlooks_documents, "it has a document open for writing"),
  ]

  reasons.first_where(each => each.0).map(each => Text(each.1))
}

// Returns the answer to the spell's order, if it has one.
fn Model.sample(edit self, spell: Spell) -> Text? {
  @measure(spell)
  @idle = if @is_calibrated and not @is_active and spell.accident is :nothing {
    @idle + 1
  } else {
    0
  }

  @is_idle_enough = @idle >= 4
    or (@has_closing_time and spell.is_closing_time and @interval * @idle >= 1m)
    or (@warning_age is not none and @order is none and @idle > 0)

  is_warned = if @order is some(order) {
    @refusal(order, spell) is none
  } else {
    @is_idle_enough and not spell.holds_document
  }

  if is_warned and @warning_age is none {
    @warning_count += 1
    @is_early = @idle < 4
  }

  @warning_age = if is_warned { (@warning_age else -1) + 1 } else { none }
  if not is_warned and @order.take() is not none { @cancel_count += 1 }
  if @is_early and @warning_age is some(0 | 2) { @closing_time_records += 1 }

  order = try spell.order
  if @warning_age == 3 { return "has already been asked to exit" }
  if is_warned { return "is already warned" }
  if @refusal(order, spell) is some(reason) { return "can't be closed: {reason}" }
  @order = order
  @is_early = false
  @warning_age = 0
  @warning_count += 1
  "is being warned"
}

// It's asked for two and a half seconds after a sample.
fn Model.status(self, spell: Spell) -> Text {
  if @warning_age == 3 { return "asked to exit" }
  if not @is_calibrated {
    return if @order is none {
      "left for staff: the application has no usable calibration"
    } else {
      "warned by staff"
    }
  }

  if spell.accident is :look_fails {
    return "left for staff: a process's counters or descriptors can't be read"
  }

  state = if @order is not none {
    "warned by staff"
  } else if @warning_age is not none {
    "warned"
  } else if @is_idle_enough and spell.holds_document {
    "left for staff: it's idle, but has a document open for writing"
  } else {
    "watching"
  }

  idle_for = records.in_words(if @idle == 0 { 0s } else { @interval * @idle + 2s })
  cause = if @was_only_child_active { "; last active only in a process with no level" } else { "" }
  "{state}; idle for {idle_for}{cause}"
}

fn stage(writer: Launched, spell: Spell, wakeups: Int, child_wakeups: Int) {
  files = if spell.holds_document { [write_only][..] } else { [] }
  show(FakeEntry { pid: writer.pid, wakeups, files, children: [70] })
  show(FakeEntry { pid: 70, parent: writer.pid, start_time: 501, wakeups: child_wakeups })
  main_host().edit_disk(
    disk => disk.denied = if spell.accident is :look_fails { ["/proc/70/io"] } else { [] }
  )
  if spell.accident is :keep { writer.request_keep() }

  now = Moment.from_ms(checkpoint().at)
  move_clock(now.round_down(24h) + (if spell.is_closing_time { 20h } else { 14h }) - now)
}

fn check_against_model(spells: [Spell], is_calibrated: Bool, has_closing_time: Bool = false) {
  // Closing time only matters if the idle time is over a minute.
  interval = if has_closing_time { 35s } else { 5s }
  in_room(() => {
    if is_calibrated { write_writer_profile(interval, sustained: 30) }
    limits = "--idle {interval * 4 - 2s} --grace {interval * 2 - 2s}"
    closing_time = if has_closing_time { "--closing-time 20:00" } else { "" }
    writer = launch("run {limits} {closing_time} writer stubborn")
    var model = Model { interval, has_closing_time, is_calibrated }, wakeups = 0, child_wakeups = 0
    wait(2500ms)
    for first in spells {
      for sample in 0..first.samples {
        spell = if sample == 0 { first } else { Spell { ..first, accident: :nothing, order: none } }
        wakeups += spell.work.wakeups
        if spell.is_child_ticking { child_wakeups += 1 }
        stage(writer, spell, wakeups, child_wakeups)
        closer = spell.order.map(order => {
          start_command("--data data close {order.options().join(" ")} {writer.number()}")
        })

        wait(interval)
        answer = model.sample(spell)
        expect closer?.stdout() == answer.map(words => "session {writer.number()} {words}\n")
        expect writer.status() == model.status(spell) and warnings().size == model.warning_count
        expect events().count(event => event.starts_with("order canceled")) == model.cancel_count
        expect read_file("data/records.log")?.count("closing time") == model.closing_time_records
        expect asked_pids().size == if model.warning_age == 3 { 2 } else { 0 }
        if model.warning_age == 3 { return }
      }
    }
  })
}

test "orders are answered, upheld and canceled as the model says" (spells: Spells) {
  check_against_model(spells, is_calibrated: true)
}

test "so are those for an application that isn't calibrated" (spells: Spells) {
  check_against_model(spells, is_calibrated: false)
}

test "closing time comes and goes among orders as the model says" (spells: Spells) {
  check_against_model(spells, is_calibrated: true, has_closing_time: true)
}

// Few of those histories rest for long.
test "so it does when nobody is working" (spells: Spells) {
  quiet = spells.map(spell => Spell { ..spell, work: :rests, is_child_ticking: false })
  check_against_model(quiet, is_calibrated: true, has_closing_time: true)
}

test "so it does whenever closing time ends, with one thing happening at any sample" {
  end = each(2..=4)
  at = each(1..5)
  quiet = Spell {
    work: :rests,
    is_child_ticking: false,
    holds_document: false,
    is_closing_time: false,
    accident: :nothing,
    order: none,
    samples: 1,
  }

  happening = each(
    Spell { ..quiet, work: :busy },
    Spell { ..quiet, holds_document: true },
    Spell { ..quiet, accident: :keep },
    Spell { ..quiet, accident: :look_fails },
    Spell { ..quiet, order: Order {} },
  )

  spells = List.filled_by(9, sample => {
    spell = if sample == at { happening } else { quiet }
    Spell { ..spell, is_closing_time: sample < end }
  })

  check_against_model(spells, is_calibrated: true, has_closing_time: true)
}
