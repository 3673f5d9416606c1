// The terms in which forecast.stet says what its figures mean, and what follows from them.
part of forecast

// Whether `amount` is enough for that many costumes.
spec fn is_enough(amount: Int, costumes: Int, pace: Pace) -> Bool {
  costumes * pace.amount <= amount * pace.costumes
}

// What a batch holds if every `per` costumes take `amount`, multiplied by `per`.
spec fn holding(batch: OpenBatch, amount: Int, per: Int) -> Int {
  max(0, min(batch.kept * per - batch.finished * amount, batch.to_go * amount))
}

spec fn Standing.holdings(self, amount: Int, per: Int) -> Int {
  @batches.sum(batch => holding(batch, amount, per))
}

// What a batch has neither used nor holds, multiplied by the pace's costumes.
spec fn overdrawn(batch: OpenBatch, pace: Pace) -> Int {
  unused = max(0, batch.kept * pace.costumes - batch.finished * pace.amount)
  unused - holding(batch, pace.amount, pace.costumes)
}

// Whether the store, what's bought and what the batches hold are enough for that many costumes.
spec fn Standing.covers(self, costumes: Int, pace: Pace, bought: Int) -> Bool {
  costumes * pace.amount
    <= (@in_store + bought) * pace.costumes + @holdings(pace.amount, pace.costumes)
}

spec fn Standing.can_give(self, each: Int) -> Bool {
  each * (@copies - @finished) <= @in_store + @holdings(each, 1)
}

// What a batch holds if its finished costumes took `pace` and those to go take `each`, multiplied
// by the pace's costumes.
spec fn holding_after(batch: OpenBatch, pace: Pace, each: Int) -> Int {
  unused = batch.kept * pace.costumes - batch.finished * pace.amount
  max(0, min(unused, batch.to_go * each * pace.costumes))
}

spec fn Standing.holdings_after(self, pace: Pace, each: Int) -> Int {
  @batches.sum(batch => holding_after(batch, pace, each))
}

spec fn Standing.can_give_after(self, pace: Pace, each: Int) -> Bool {
  each * (@copies - @finished) * pace.costumes
    <= @in_store * pace.costumes + @holdings_after(pace, each)
}

// A table that follows the suggestion does the others no harm. Whatever number of costumes it makes
// with that amount, of those that no batch has, the store has it, and the costumes after those can
// have at least as much.
pub proof fn following_the_suggestion_is_safe(now: Standing, later: Standing, each: Amount) {
  require now.suggested() == each
  require later.copies == now.copies and later.finished >= now.finished
  require identical(later.batches, now.batches)

  spec taken = each * (later.finished - now.finished)
  claim taken <= now.in_store
  claim if later.in_store == now.in_store - taken and later.suggested() is some(next) {
    next >= each
  }

  holdings_are_bounded(now, each, 1)
  if later.suggested() is some(next) { less_is_enough_too(later, next + 1, each) }
}

// `leaning` says when the best case runs out no sooner.
pub proof fn the_best_case_suggests_no_less(now: Standing) {
  spec best = now.at_best()
  claim best.ration() >= now.ration()
  claim if now.suggested() is some(each) { best.suggested() is some(hope) and hope >= each }

  if now.suggested() is some(each) and best.suggested() is some(hope) {
    less_is_enough_too(best, hope + 1, each)
  }
}

spec fn is_no_faster(pace: Pace, other: Pace) -> Bool {
  pace.amount * other.costumes <= other.amount * pace.costumes
}

proof fn a_slower_pace_is_no_worse(now: Standing, best: Standing, pace: Pace, slower: Pace) {
  require best.copies == now.copies and best.finished == now.finished
  require best.in_store >= now.in_store and identical(best.batches, now.batches)

  claim if is_no_faster(slower, pace) { now.to_buy(pace) >= best.to_buy(slower) }
  claim if is_no_faster(slower, pace) and best.runs_out_at(slower) is some(hope) {
    now.runs_out_at(pace) is some(costume) and costume <= hope
  }

  still_enough(now, now.to_buy(pace), now.left(), pace, slower)
  if best.runs_out_at(slower) is some(hope) {
    still_enough(now, 0, hope - now.finished, pace, slower)
  }
}

proof fn still_enough(now: Standing, bought: Int, costumes: Int, pace: Pace, slower: Pace) {
  require costumes >= 0 and bought >= 0

  claim if is_no_faster(slower, pace) and now.covers(costumes, pace, bought) {
    now.covers(costumes, slower, bought)
  }

  if is_no_faster(slower, pace) {
    a_lower_rate_goes_further(
      now,
      now.in_store + bought,
      costumes,
      (pace.amount, pace.costumes),
      (slower.amount, slower.costumes),
    )
  }
}

proof fn less_is_enough_too(now: Standing, less: Int, more: Int) {
  require less >= 0

  claim if less <= more and now.can_give(more) { now.can_give(less) }

  if less < more {
    a_lower_rate_goes_further(now, now.in_store, now.left(), (more, 1), (less, 1))
  }
}

// Each rate is an amount, and the costumes that take it.
proof fn a_lower_rate_goes_further(
  now: Standing,
  stock: Int,
  costumes: Int,
  high: (Int, Int),
  low: (Int, Int),
) {
  require stock >= 0 and high.0 > 0 and high.1 > 0 and low.0 >= 0 and low.1 > 0
  require low.0 * high.1 <= high.0 * low.1

  spec (held_high, held_low) = (now.holdings(high.0, high.1), now.holdings(low.0, low.1))
  claim if costumes * high.0 <= stock * high.1 + held_high {
    costumes * low.0 <= stock * low.1 + held_low
  }

  prove every batch in now.batches {
    low.0 * holding(batch, high.0, high.1) <= high.0 * holding(batch, low.0, low.1)
  } by {
    scales(batch, high.0, high.1, low.0)
    scales(batch, low.0, low.1, high.0)
    prove batch.kept * (low.0 * high.1) <= batch.kept * (high.0 * low.1)
  }

  sum_scaled(
    now.batches,
    low.0,
    it => holding(it, high.0, high.1),
    it => low.0 * holding(it, high.0, high.1),
  )
  sum_scaled(
    now.batches,
    high.0,
    it => holding(it, low.0, low.1),
    it => high.0 * holding(it, low.0, low.1),
  )
  sum_le(
    now.batches,
    it => low.0 * holding(it, high.0, high.1),
    it => high.0 * holding(it, low.0, low.1),
  )
  prove low.0 * held_high <= high.0 * held_low
  prove stock * (low.0 * high.1) <= stock * (high.0 * low.1)
  if costumes * high.0 <= stock * high.1 + held_high {
    prove low.0 * (costumes * high.0) <= low.0 * (stock * high.1 + held_high)
    prove high.0 * (costumes * low.0) <= high.0 * (stock * low.1 + held_low)
  }
}

proof fn scales(batch: OpenBatch, amount: Int, per: Int, factor: Int) {
  require factor >= 0

  claim factor * holding(batch, amount, per) == holding(batch, factor * amount, factor * per)
}

proof fn holdings_are_bounded(now: Standing, amount: Int, per: Int) {
  require amount >= 0 and per >= 0

  claim 0 <= now.holdings(amount, per) <= amount * now.batches.sum(batch => batch.to_go)
  claim now.holdings(amount, per) <= per * now.batches.sum(batch => batch.kept)

  sum_scaled(now.batches, amount, it => it.to_go, it => amount * it.to_go)
  sum_le(now.batches, it => holding(it, amount, per), it => amount * it.to_go)
  sum_scaled(now.batches, per, it => it.kept, it => per * it.kept)
  sum_le(now.batches, it => holding(it, amount, per), it => per * it.kept)
}

proof fn excess_is_bounded(now: Standing, pace: Pace) {
  claim now.batches.sum(batch => overdrawn(batch, pace)) <= pace.costumes * now.used

  sum_scaled(now.batches, pace.costumes, it => it.kept, it => pace.costumes * it.kept)
  sum_le(now.batches, it => overdrawn(it, pace), it => pace.costumes * it.kept)
}

// What a batch needs from the store, to give its costumes to go `each`.
spec fn lack(batch: OpenBatch, each: Int) -> Int { each * batch.to_go - holding(batch, each, 1) }

proof fn the_store_has_every_lack(now: Standing, each: Int) {
  require now.can_give(each)

  claim now.batches.sum(it => lack(it, each)) + each * now.unclaimed() <= now.in_store

  sum_scaled(now.batches, each, it => it.to_go, it => each * it.to_go)
  prove now.batches.sum(it => lack(it, each))
    == now.batches.sum(it => each * it.to_go) - now.holdings(each, 1)
}

proof fn one_batch_lacks_no_more_than_all(now: Standing, batch: OpenBatch, each: Amount) {
  require now.can_give(each) and now.batches.has(batch)

  claim lack(batch, each) <= now.in_store

  the_store_has_every_lack(now, each)
  prove every it in now.batches { lack(it, each) >= 0 }
}

// Every remaining costume can have the suggested amount, and no table needs another's trim for
// that. Each batch comes with what its finished costumes really took, which is at most their even
// share.
pub proof fn the_store_has_what_the_batches_lack(
  now: Standing,
  each: Amount,
  sewn: [(OpenBatch, Int)],
) {
  require now.suggested() == each and identical(now.batches, sewn.map(it => it.0))
  require every (batch, taken) in sewn {
    taken * (batch.finished + batch.to_go) <= batch.kept * batch.finished and taken <= batch.kept
  }

  spec lacking = sewn.sum(((batch, taken)) => max(0, each * batch.to_go - (batch.kept - taken)))
  claim lacking + each * now.unclaimed() <= now.in_store

  the_store_has_every_lack(now, each)
  prove every it in sewn {
    max(0, each * it.0.to_go - (it.0.kept - it.1)) <= lack(it.0, each)
  } by {
    an_even_share_is_safe(it.0, it.1, each)
  }

  sum_le(
    sewn,
    ((batch, taken)) => max(0, each * batch.to_go - (batch.kept - taken)),
    it => lack(it.0, each),
  )
}

proof fn an_even_share_is_safe(batch: OpenBatch, taken: Int, each: Amount) {
  require taken * (batch.finished + batch.to_go) <= batch.kept * batch.finished
  require taken <= batch.kept

  claim max(0, each * batch.to_go - (batch.kept - taken)) <= lack(batch, each)

  // Either its finished costumes took no more than `each`, or it has that much for all the rest.
  size = batch.finished + batch.to_go
  if size == 0 { return }
  if batch.kept <= each * size {
    prove batch.kept * batch.finished <= each * size * batch.finished
    prove taken <= each * batch.finished
  } else {
    prove each * size * batch.to_go <= batch.kept * batch.to_go
    prove each * batch.to_go * size <= (batch.kept - taken) * size
    prove each * batch.to_go <= batch.kept - taken
  }
}

// The lower of the amounts that are shown never needs more than remains, or another table's trim.
// Each batch comes with what its finished costumes really took, which is at most the forecast's
// pace.
pub proof fn the_lower_amount_is_safe(now: Standing, each: Amount, sewn: [(OpenBatch, Int)]) {
  spec pace = now.pace()

  require now.lower_suggestion() == each
    or (now.lower_suggestion() is none and now.suggested() == each)
  require identical(now.batches, sewn.map(it => it.0))
  require every (batch, taken) in sewn {
    taken * pace.costumes <= pace.amount * batch.finished and taken <= batch.kept
  }

  spec lacking = sewn.sum(it => shortfall(it, each))
  claim lacking + each * now.unclaimed() <= now.in_store

  per = pace.costumes
  prove every it in sewn {
    per * shortfall(it, each) <= (each * per) * it.0.to_go - holding_after(it.0, pace, each)
  }

  sum_scaled(sewn, per, it => shortfall(it, each), it => per * shortfall(it, each))
  sum_le(
    sewn,
    it => per * shortfall(it, each),
    it => (each * per) * it.0.to_go - holding_after(it.0, pace, each),
  )
  sum_scaled(now.batches, each * per, it => it.to_go, it => (each * per) * it.to_go)
  prove per * lacking
    <= (each * per) * now.batches.sum(it => it.to_go) - now.holdings_after(pace, each)
  prove per * (lacking + each * now.unclaimed()) <= per * now.in_store
}

// What a batch needs from the store, given what its finished costumes took.
spec fn shortfall(sewn: (OpenBatch, Int), each: Int) -> Int {
  (batch, taken) = sewn
  max(0, each * batch.to_go - (batch.kept - taken))
}

proof fn holdings_after_are_bounded(now: Standing, pace: Pace, each: Int) {
  claim 0 <= now.holdings_after(pace, each) <= pace.costumes * now.used

  sum_scaled(now.batches, pace.costumes, it => it.kept, it => pace.costumes * it.kept)
  sum_le(now.batches, it => holding_after(it, pace, each), it => pace.costumes * it.kept)
}

proof fn less_is_enough_after_too(now: Standing, pace: Pace, less: Int, more: Int) {
  require less >= 0

  claim if less <= more and now.can_give_after(pace, more) { now.can_give_after(pace, less) }

  if less >= more { return }
  step = (more - less) * pace.costumes
  prove every it in now.batches {
    holding_after(it, pace, more) <= holding_after(it, pace, less) + step * it.to_go
  }

  sum_scaled(now.batches, step, it => it.to_go, it => step * it.to_go)
  sum_le(
    now.batches,
    it => holding_after(it, pace, more),
    it => holding_after(it, pace, less) + step * it.to_go,
  )
  prove now.batches.sum(it => holding_after(it, pace, less) + step * it.to_go)
    == now.holdings_after(pace, less) + now.batches.sum(it => step * it.to_go)
  prove step * now.batches.sum(it => it.to_go) <= step * now.left()
}

// With no open batch, every figure goes by the store alone.
pub proof fn no_batch_changes_nothing(now: Standing, pace: Pace) {
  require now.batches.is_empty()

  claim now.to_buy(pace) == max(0, now.needed(pace) - now.in_store)
  claim (now.runs_out_at(pace) is none) == is_enough(now.in_store, now.left(), pace)
  claim if now.runs_out_at(pace) is some(costume) {
    costume == now.finished + now.in_store * pace.costumes / pace.amount + 1
  }

  claim if now.suggested() is some(each) { each == now.in_store / now.left() }
  claim now.lower_suggestion() is none
  claim now.to_spare(pace) == now.in_store - now.needed(pace)
  claim now.in_batches(pace) == 0 and now.excess(pace) == 0
}
