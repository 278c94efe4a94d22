// The log of what happened to each session, and why. An event has only numbers and cases, so it has
// nowhere to put the name or the contents of a document.
import io
import time
import ./meter { Measure }
import ./order { Obstacle, Order }
import ./policy { Hold }
import ./proc { Count }
import ./profile { AppName }

// A session's number is the process ID of the sweeper that watches it.
pub type SessionNumber = Int where 0 < it

pub type Event =
  | started
  | unusable_profile
  | warned(Reasons)
  | closing(Reasons)
  | asked
  | order_canceled(Obstacle)
  | kept
  | active(Measure)
  | readable_again
  | needs_whole_idle
  | unlisted
  | listed_again
  | left_for_staff(Hold)
  | exited
  | unwatched

pub data Reasons {
  order: Order? = none,
  is_early: Bool = false,  // Closing time brought the warning before the session's own idle time.
  rest: Rest?,             // This is none if the order doesn't need the family to be at rest.
}

pub data Rest { idle_for: Duration, process_count: Size, busiest: [Comparison?; 3] }

// The most that any process used in a sample of the idle time, and the level that it was held to.
pub data Comparison { measure: Measure, peak: Count, level: Count }

// A plain value neither owns nor borrows memory, so this doesn't compile if an event can hold text.
fn without_text<T: Plain>(value: T) -> T { value }

fn Event.describe(self) -> Text {
  match self {
    :started => "started"
    :unusable_profile => "calibrate again: its profile is out of date, or can't be read"
    :warned(reasons) => "warned: {reasons.describe()}"
    :closing(reasons) => "closing: the warning wasn't answered; {reasons.describe()}"
    :asked => "asked to exit"
    :order_canceled(obstacle) => "order canceled: {obstacle.reason}"
    :kept => "kept: someone asked to keep it"
    :active(measure) =>
      "in use again: a process's {measure.counter.unit} rose above its resting level"
    :readable_again => "watching again: its processes can be read"
    :needs_whole_idle => "watching again: it now needs its whole idle time"
    :unlisted => "no longer listed: it can't be found in the data folder, so it stays open"
    :listed_again => "listed again"
    :left_for_staff(hold) => "left for staff: {hold.reason}"
    :exited => "exited"
    :unwatched => "no longer watched: the sweeper was stopped, and the application was left running"
  }
}

fn Reasons.describe(self) -> Text {
  var parts = List<Text>()
  if @order is some(order) {
    options = order.options()
    parts.push(
      "by order of staff{if options.is_empty() { "" } else { ", with " }}{options.join(" and ")}"
    )
  }

  if @is_early { parts.push("closing time") }
  if @rest is some(rest) {
    parts.push("idle for {in_words(rest.idle_for)}")
    parts.push("{rest.process_count.with_noun("process", "processes")} at rest")
  }

  if @order?.overlooks_documents != true { parts.push("no document open for writing") }
  if @rest is some(rest) {
    amounts = rest.busiest
      .filter_map(each => each)
      .map(each => "{each.peak}/{each.level} {each.measure.counter.unit}")
    parts.push("busiest sample/calibrated: {amounts.join(", ")}")
  }

  parts.join("; ")
}

// Rounds down, so that it never promises a visitor more time than they have.
pub fn in_words(period: Duration) -> Text {
  if period >= 1m {
    (period / 1m).with_noun("minute", "minutes")
  } else {
    period.seconds().with_noun("second", "seconds")
  }
}

// Every session appends to the same file, and one that's stuck mustn't hold the others up for long.
const longest_wait = 2s

pub type Records { data: Path, name: AppName, number: SessionNumber, unsaved: Text = "" }

pub fn Records.new(data: Path, name: AppName, number: SessionNumber) -> Records {
  Records { data, name, number }
}

pub fn Records.add(edit self, event: Event) {
  // The event's line is on the disk after those that were waiting, or else it waits with them.
  claim any Clock.now returned now {
    lines = old @unsaved + (old self).line(now, event)
    if @has_unsaved() {
      @unsaved == lines
    } else {
      any io.append_lines(_, saved, _, _) returned _ { saved == lines.bytes }
    }
  }

  @unsaved.add(@line(Clock.now(), event))
  @save() catch e { Log.line("sweeper: can't save a record yet: {e}") }
}

fn Records.line(self, now: Moment, event: Event) -> Text uses nothing {
  description = without_text(event).describe()
  "{time.format(Moment.from_seconds(now.seconds()))} {@name} {@number} {description}\n"
}

pub fn Records.has_unsaved(self) -> Bool { not @unsaved.is_empty() }

// Tries again to save what couldn't be saved before. The first failure has been logged already.
pub fn Records.retry(edit self) {
  claim @unsaved == old @unsaved
    or any io.append_lines(_, saved, _, _) returned _ { saved == (old @unsaved).bytes }

  if @has_unsaved() {
    @save() catch _ {}
  }
}

// Saves what's waiting, and returns false if it can't. Even if nothing is, the log has to open.
pub fn Records.try_save(edit self) -> Bool {
  claim before io.append_lines(_, lines, _, _) { lines == (old @unsaved).bytes }
  claim @unsaved == old @unsaved or io.append_lines returned _

  @save() catch _ { return false }
  true
}

fn Records.save(edit self) {
  claim if succeeds { io.append_lines returned _ } else { @unsaved == old @unsaved }
  claim before io.append_lines(_, lines, header, _) {
    lines == (old @unsaved).bytes and header.is_empty()
  }

  claim never uses files except [io.append_lines]

  io.append_lines("{@data}/records.log", @unsaved, wait: longest_wait)
  @unsaved.clear()
}
