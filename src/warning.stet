// Words a warning for the visitor, and gathers its reasons for the records.
import ./judge { Judge }
import ./order { Order }
import ./policy { Watch }
import ./profile { AppName }
import ./records { Reasons }

pub fn message(name: AppName, grace: Duration, order: Order?) -> Text {
  cause = if order is none {
    "{name} seems to have been left open, and"
  } else {
    "Staff have asked to close {name}, and it"
  }

  // Such an order may overlook the visitor's use.
  remedy = if order?.overlooks_calibration == true {
    "press Keep or ask staff"
  } else {
    "just use it"
  }

  "{cause} will be closed in {records.in_words(grace)}. To keep it, {remedy}."
}

pub fn reasons(watch: Watch, judge: Judge) -> Reasons {
  order = watch.order
  idle_for = watch.since - watch.idle_since
  Reasons {
    order,
    is_early: watch.is_early,
    rest: if order?.overlooks_calibration == true { none } else { judge.rest(idle_for) },
  }
}
