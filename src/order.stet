// An order from staff to close a session: what it overlooks, and what stands in its way.
import ./policy { Facts }

pub data Order {
  overlooks_documents: Bool = false,
  // This covers the activity of processes that have no level of their own, too.
  overlooks_calibration: Bool = false,
}

// The options of `close` that make this order.
pub fn Order.options(self) -> List<Text> {
  var options = List<Text>()
  if @overlooks_documents { options.push("--with-document") }
  if @overlooks_calibration { options.push("--uncalibrated") }
  options
}

// Returns none unless these are just an order's `options`.
pub fn Order.from_options(options: [Str]) -> Order? {
  order = Order {
    overlooks_documents: options.has("--with-document"),
    overlooks_calibration: options.has("--uncalibrated"),
  }

  if order.options().size == options.size { order } else { none }
}

// Why an order is refused or canceled.
pub table Obstacle | reason: Str {
  kept             | "someone has just asked to keep it"
  uncalibrated     | "the application has no usable calibration"
  in_use           | "it's in use"
  unreadable       | "a process's counters or descriptors can't be read"
  document_open    | "it has a document open for writing"
  cannot_record    | "the records can't be saved"
  cannot_warn      | "the warning couldn't be shown"
  unlisted         | "it can't be found in the data folder"
}

// A sweeper's answer to an order.
pub type Verdict = already_asked | already_warned | refused(Obstacle) | accepted

// Nobody has touched the session and nothing is in the way, but for what the options name.
pub spec fn Order.is_clear(self, facts: Facts) -> Bool {
  not facts.is_kept
    and not facts.is_unlisted
    and facts.leveled_activity is :resting
    and facts.activity is not :unreadable
    and (facts.activity is :resting or @overlooks_calibration)
    and (not facts.holds_document or @overlooks_documents)
    and not facts.has_unsaved_records
}

// Returns the first reason to refuse the order. An earlier warning that failed isn't one.
pub fn Order.obstacle(self, facts: Facts) -> Obstacle? {
  claim (result is none) == @is_clear(facts)

  if facts.is_kept { return :kept }
  if facts.is_unlisted { return :unlisted }
  if not @overlooks_calibration {
    if facts.activity is :uncalibrated { return :uncalibrated }
    if facts.activity is :active(_) { return :in_use }
  }

  if facts.leveled_activity is :active(_) { return :in_use }
  if facts.activity is :unreadable or facts.leveled_activity is :unreadable { return :unreadable }
  if facts.holds_document and not @overlooks_documents { return :document_open }
  if facts.has_unsaved_records { return :cannot_record }
  none
}

// Returns the first reason to cancel the order, once its warning has begun.
pub fn Order.cause_to_cancel(self, facts: Facts) -> Obstacle? {
  @obstacle(facts) else if facts.has_warning_failed { :cannot_warn } else { none }
}
