// Answers the orders that staff have given a session.
part of session

// Judges the orders that came before a sample, one at a time. What it finds out is only for them.
fn Session.hear(edit self, sampled: Facts, orders: [Received]) {
  // An order takes effect exactly when its `close` has been told so.
  claim before Watch.obey(_, now, order) {
    last Received.answer(received, verdict) returned true
      and verdict is :accepted
      and received.order == order
      and last Clock.monotonic returned time
      and now == time
  }

  claim Watch.obey called == any Received.answer(_, verdict) returned true { verdict is :accepted }
  claim if Watch.obey called {
    any Watch.obey(watch, _, _) returned _ { @watch == watch }
  } else {
    @watch == old @watch
  }

  // It only ever starts a warning, and leaves one that stands as it is.
  claim Family.request_exit never called
  claim @watch.idle_since == old @watch.idle_since
  claim @watch == old @watch
    or (@watch.state is :warned
      and Notice.show called
      and not (old @watch).state.is_warning()
      and not (old @watch).state.has_been_asked())

  // Its own options have to cover all that the sample and a whole search have found.
  claim before Family.search(searched, is_exhaustive) { searched == old @family and is_exhaustive }
  claim before Watch.obey(_, _, order) {
    order.is_clear(Facts { ..sampled, has_unsaved_records: false }) and search_allows(order)
  }

  // There's one warning at most, with the whole grace period, and a refusal leaves no record.
  claim Watch.obey.calls.size <= 1
  claim Notice.show called == Watch.obey called
  claim Records.add called == Watch.obey called
  claim before Notice.show(_, message) {
    any Watch.obey(_, _, order) returned _ {
      message == warning.message(old @setup.name, (old @watch).limits.grace, order)
    }
  }

  var facts = sampled
  is_undecided = orders.any(each => {
    @watch.verdict(each.order, facts) is :accepted | :refused(:document_open | :cannot_record)
  })

  if is_undecided {
    facts.add_search(@family.search(is_exhaustive: true))
    facts.has_unsaved_records = not @records.try_save()
  }

  for received in orders {
    invariant Watch.obey.calls.size <= if @watch.state.is_warning() { 1 } else { 0 }

    verdict = @watch.verdict(received.order, facts)
    if received.answer(verdict) and verdict is :accepted {
      @watch.obey(Clock.monotonic(), received.order)
      @warn()
    }
  }
}
