// The terms in which forecast.stet says what its figures mean, and what follows from them.
part of forecast

// Whether `amount` is enough for that many costumes.
spec fn is_enough(amount: Int, costumes: Int, pace: Pace) -> Bool {
  costumes * pace.amount <= amount * pace.costumes
}

// What a batch holds, in parts.
spec fn holding(batch: OpenBatch, shares: Shares) -> Int {
  max(0, min(batch.kept * shares.per - batch.finished * shares.took, batch.to_go * shares.needs))
}

spec fn Standing.holdings(self, shares: Shares) -> Int {
  @batches.sum(batch => holding(batch, shares))
}

// What a batch has neither used nor holds, multiplied by the pace's costumes.
spec fn overdrawn(batch: OpenBatch, pace: Pace) -> Int {
  unused = max(0, batch.kept * pace.costumes - batch.finished * pace.amount)
  unused - holding(batch, at_pace(pace))
}

// Whether the store, what's bought and what the batches hold are enough for that many costumes.
spec fn Standing.covers(self, costumes: Int, pace: Pace, bought: Int) -> Bool {
  costumes * pace.amount <= (@in_store + bought) * pace.costumes + @holdings(at_pace(pace))
}

// Whether the store and what the batches hold give every remaining costume what it needs.
spec fn Standing.can_give(self, shares: Shares) -> Bool {
  shares.needs * (@copies - @finished) <= @in_store * shares.per + @holdings(shares)
}

// A table that follows the suggestion does the others no harm. Whatever number of costumes it makes
// with that amount, of those that no batch has, the store has it, and the costumes after those can
// have at least as much.
pub proof fn following_the_suggestion_is_safe(now: Standing, later: Standing, each: Amount) {
  require now.suggested() == each
  require later.copies == now.copies and later.finished >= now.finished
  require identical(later.batches, now.batches)

  spec taken = each * (later.finished - now.finished)
  claim taken <= now.in_store
  claim if later.in_store == now.in_store - taken and later.suggested() is some(next) {
    next >= each
  }

  holdings_are_bounded(now, at_amount(each))
  prove later.finished - now.finished <= now.unclaimed()
  prove taken <= each * now.unclaimed()
  if later.suggested() is some(next) {
    less_is_enough_too(later, at_amount(next + 1), at_amount(each))
  }
}

// `leaning` says when the best case runs out no sooner.
pub proof fn the_best_case_suggests_no_less(now: Standing) {
  spec best = now.at_best()
  claim best.ration() >= now.ration()
  claim if now.suggested() is some(each) { best.suggested() is some(hope) and hope >= each }

  if now.suggested() is some(each) and best.suggested() is some(hope) {
    less_is_enough_too(best, at_amount(hope + 1), at_amount(each))
  }
}

spec fn is_no_faster(pace: Pace, other: Pace) -> Bool {
  pace.amount * other.costumes <= other.amount * pace.costumes
}

proof fn a_slower_pace_is_no_worse(now: Standing, best: Standing, pace: Pace, slower: Pace) {
  require best.copies == now.copies and best.finished == now.finished
  require best.in_store >= now.in_store and identical(best.batches, now.batches)

  claim if is_no_faster(slower, pace) { now.to_buy(pace) >= best.to_buy(slower) }
  claim if is_no_faster(slower, pace) and best.runs_out_at(slower) is some(hope) {
    now.runs_out_at(pace) is some(costume) and costume <= hope
  }

  still_enough(now, now.to_buy(pace), now.left(), pace, slower)
  if best.runs_out_at(slower) is some(hope) {
    still_enough(now, 0, hope - now.finished, pace, slower)
  }
}

proof fn less_is_enough_too(now: Standing, less: Shares, more: Shares) {
  require less.per == more.per

  spec is_less = less.took <= more.took and less.needs <= more.needs
  claim if is_less and now.can_give(more) { now.can_give(less) }

  if not is_less { return }
  step = more.needs - less.needs
  prove every it in now.batches { holding(it, more) <= holding(it, less) + step * it.to_go }

  sum_scaled(now.batches, step, it => it.to_go, it => step * it.to_go)
  sum_le(now.batches, it => holding(it, more), it => holding(it, less) + step * it.to_go)
  prove now.batches.sum(it => holding(it, less) + step * it.to_go)
    == now.holdings(less) + now.batches.sum(it => step * it.to_go)
  prove step * now.batches.sum(it => it.to_go) <= step * now.left()
}

proof fn still_enough(now: Standing, bought: Int, costumes: Int, pace: Pace, slower: Pace) {
  require bought >= 0

  claim if is_no_faster(slower, pace) and now.covers(costumes, pace, bought) {
    now.covers(costumes, slower, bought)
  }

  if not is_no_faster(slower, pace) { return }
  (high, low, stock) = (at_pace(pace), at_pace(slower), now.in_store + bought)
  prove every batch in now.batches {
    low.needs * holding(batch, high) <= high.needs * holding(batch, low)
  } by {
    scales(batch, high, low.needs)
    scales(batch, low, high.needs)
    prove batch.kept * (low.needs * high.per) <= batch.kept * (high.needs * low.per)
  }

  sum_scaled(now.batches, low.needs, it => holding(it, high), it => low.needs * holding(it, high))
  sum_scaled(now.batches, high.needs, it => holding(it, low), it => high.needs * holding(it, low))
  sum_le(now.batches, it => low.needs * holding(it, high), it => high.needs * holding(it, low))
  prove low.needs * now.holdings(high) <= high.needs * now.holdings(low)
  prove stock * (low.needs * high.per) <= stock * (high.needs * low.per)
  if now.covers(costumes, pace, bought) {
    prove low.needs * (costumes * high.needs) <= low.needs * (stock * high.per + now.holdings(high))
    prove high.needs * (costumes * low.needs) <= high.needs * (stock * low.per + now.holdings(low))
  }
}

proof fn scales(batch: OpenBatch, shares: Shares, factor: Int) {
  require factor >= 0

  spec unsewn = batch.kept * (factor * shares.per) - batch.finished * (factor * shares.took)
  claim factor * holding(batch, shares)
    == max(0, min(unsewn, batch.to_go * (factor * shares.needs)))
}

proof fn holdings_are_bounded(now: Standing, shares: Shares) {
  claim 0 <= now.holdings(shares) <= shares.needs * now.batches.sum(batch => batch.to_go)
  claim now.holdings(shares) <= shares.per * now.batches.sum(batch => batch.kept)

  sum_scaled(now.batches, shares.needs, it => it.to_go, it => shares.needs * it.to_go)
  sum_le(now.batches, it => holding(it, shares), it => shares.needs * it.to_go)
  sum_scaled(now.batches, shares.per, it => it.kept, it => shares.per * it.kept)
  sum_le(now.batches, it => holding(it, shares), it => shares.per * it.kept)
}

proof fn excess_is_bounded(now: Standing, pace: Pace) {
  claim now.batches.sum(batch => overdrawn(batch, pace)) <= pace.costumes * now.used

  sum_scaled(now.batches, pace.costumes, it => it.kept, it => pace.costumes * it.kept)
  sum_le(now.batches, it => overdrawn(it, pace), it => pace.costumes * it.kept)
}

// What a batch needs from the store, to give its costumes to go `each`.
spec fn lack(batch: OpenBatch, each: Amount) -> Int {
  each * batch.to_go - holding(batch, at_amount(each))
}

proof fn the_store_has_every_lack(now: Standing, each: Amount) {
  require now.can_give(at_amount(each))

  claim now.batches.sum(it => lack(it, each)) + each * now.unclaimed() <= now.in_store

  sum_scaled(now.batches, each, it => it.to_go, it => each * it.to_go)
  prove now.batches.sum(it => lack(it, each))
    == now.batches.sum(it => each * it.to_go) - now.holdings(at_amount(each))
}

proof fn one_batch_lacks_no_more_than_all(now: Standing, batch: OpenBatch, each: Amount) {
  require now.can_give(at_amount(each)) and now.batches.has(batch)

  claim lack(batch, each) <= now.in_store

  the_store_has_every_lack(now, each)
  prove every it in now.batches { lack(it, each) >= 0 }
}

// Every remaining costume can have the suggested amount, and no table needs another's trim for
// that. Each batch comes with what its finished costumes really took, which is at most their even
// share.
pub proof fn the_store_has_what_the_batches_lack(
  now: Standing,
  each: Amount,
  sewn: [(OpenBatch, Int)],
) {
  require now.suggested() == each and identical(now.batches, sewn.map(it => it.0))
  require every (batch, taken) in sewn {
    taken * (batch.finished + batch.to_go) <= batch.kept * batch.finished and taken <= batch.kept
  }

  spec lacking = sewn.sum(((batch, taken)) => max(0, each * batch.to_go - (batch.kept - taken)))
  claim lacking + each * now.unclaimed() <= now.in_store

  the_store_has_every_lack(now, each)
  prove every it in sewn {
    max(0, each * it.0.to_go - (it.0.kept - it.1)) <= lack(it.0, each)
  } by {
    an_even_share_is_safe(it.0, it.1, each)
  }

  sum_le(
    sewn,
    ((batch, taken)) => max(0, each * batch.to_go - (batch.kept - taken)),
    it => lack(it.0, each),
  )
}

proof fn an_even_share_is_safe(batch: OpenBatch, taken: Int, each: Amount) {
  require taken * (batch.finished + batch.to_go) <= batch.kept * batch.finished
  require taken <= batch.kept

  claim max(0, each * batch.to_go - (batch.kept - taken)) <= lack(batch, each)

  // Either its finished costumes took no more than `each`, or it has that much for all the rest.
  size = batch.finished + batch.to_go
  if size == 0 { return }
  if batch.kept <= each * size {
    prove batch.kept * batch.finished <= each * size * batch.finished
    prove taken <= each * batch.finished
  } else {
    prove each * size * batch.to_go <= batch.kept * batch.to_go
    prove each * batch.to_go * size <= (batch.kept - taken) * size
    prove each * batch.to_go <= batch.kept - taken
  }
}

// The lower of the amounts that are shown never needs more than remains, or another table's trim.
// Each batch comes with what its finished costumes really took, which is at most the forecast's
// pace.
pub proof fn the_lower_amount_is_safe(now: Standing, each: Amount, sewn: [(OpenBatch, Int)]) {
  spec pace = now.pace()

  require now.lower_suggestion() == each
    or (now.lower_suggestion() is none and now.suggested() == each)
  require identical(now.batches, sewn.map(it => it.0))
  require every (batch, taken) in sewn {
    taken * pace.costumes <= pace.amount * batch.finished and taken <= batch.kept
  }

  spec lacking = sewn.sum(it => shortfall(it, each))
  claim lacking + each * now.unclaimed() <= now.in_store

  (per, shares) = (pace.costumes, cut_from(pace, each))
  prove every it in sewn {
    per * shortfall(it, each) <= shares.needs * it.0.to_go - holding(it.0, shares)
  }

  sum_scaled(sewn, per, it => shortfall(it, each), it => per * shortfall(it, each))
  sum_le(
    sewn,
    it => per * shortfall(it, each),
    it => shares.needs * it.0.to_go - holding(it.0, shares),
  )
  sum_scaled(now.batches, shares.needs, it => it.to_go, it => shares.needs * it.to_go)
  prove per * lacking <= shares.needs * now.batches.sum(it => it.to_go) - now.holdings(shares)
  prove per * (lacking + each * now.unclaimed()) <= per * now.in_store
}

// What a batch needs from the store, given what its finished costumes took.
spec fn shortfall(sewn: (OpenBatch, Int), each: Int) -> Int {
  (batch, taken) = sewn
  max(0, each * batch.to_go - (batch.kept - taken))
}

// With no open batch, every figure goes by the store alone.
pub proof fn no_batch_changes_nothing(now: Standing, pace: Pace) {
  require now.batches.is_empty()

  claim now.to_buy(pace) == max(0, now.needed(pace) - now.in_store)
  claim (now.runs_out_at(pace) is none) == is_enough(now.in_store, now.left(), pace)
  claim if now.runs_out_at(pace) is some(costume) {
    costume == now.finished + now.in_store * pace.costumes / pace.amount + 1
  }

  claim if now.suggested() is some(each) { each == now.in_store / now.left() }
  claim now.lower_suggestion() is none
  claim now.to_spare(pace) == now.in_store - now.needed(pace)
  claim now.in_batches(pace) == 0 and now.excess(pace) == 0
}
