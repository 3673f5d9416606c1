// The terms in which forecast.stet says what its figures mean, and what follows from them.
part of forecast

// Whether `amount` is enough for that many costumes.
spec fn is_enough(amount: Int, costumes: Int, pace: Pace) -> Bool {
  costumes * pace.amount <= amount * pace.costumes
}

// What a batch holds if every `per` costumes take `amount`, multiplied by `per`.
spec fn holding(batch: OpenBatch, amount: Int, per: Int) -> Int {
  max(0, min(batch.kept * per - batch.finished * amount, batch.to_go * amount))
}

spec fn Standing.holdings(self, amount: Int, per: Int) -> Int {
  @batches.sum(batch => holding(batch, amount, per))
}

// What a batch has neither used nor holds, multiplied by the pace's costumes.
spec fn overdrawn(batch: OpenBatch, pace: Pace) -> Int {
  unused = max(0, batch.kept * pace.costumes - batch.finished * pace.amount)
  unused - holding(batch, pace.amount, pace.costumes)
}

// Whether the store, what's bought and what the batches hold are enough for that many costumes.
spec fn Standing.covers(self, costumes: Int, pace: Pace, bought: Int) -> Bool {
  costumes * pace.amount
    <= (@in_store + bought) * pace.costumes + @holdings(pace.amount, pace.costumes)
}

spec fn Standing.can_give(self, each: Int) -> Bool {
  each * (@copies - @finished) <= @in_store + @holdings(each, 1)
}

// A table that follows the suggestion does the others no harm. Whatever number of costumes it makes
// with that amount, of those that no batch has, the store has it, and the costumes after those can
// have at least as much.
pub proof fn following_the_suggestion_is_safe(now: Standing, later: Standing, each: Amount) {
  require now.suggested() == each
  require later.copies == now.copies and later.finished >= now.finished
  require later.batches == now.batches

  spec taken = each * (later.finished - now.finished)
  claim taken <= now.in_store
  claim if later.in_store == now.in_store - taken and later.suggested() is some(next) {
    next >= each
  }
}

// `leaning` says when the best case runs out no sooner.
pub proof fn the_best_case_suggests_no_less(now: Standing) {
  spec best = now.at_best()
  claim best.ration() >= now.ration()
  claim if now.suggested() is some(each) { best.suggested() is some(hope) and hope >= each }
}

spec fn is_no_faster(pace: Pace, other: Pace) -> Bool {
  pace.amount * other.costumes <= other.amount * pace.costumes
}

proof fn a_slower_pace_is_no_worse(now: Standing, best: Standing, pace: Pace, slower: Pace) {
  require best.copies == now.copies and best.finished == now.finished
  require best.in_store >= now.in_store and best.batches == now.batches

  claim if is_no_faster(slower, pace) { now.to_buy(pace) >= best.to_buy(slower) }
  claim if is_no_faster(slower, pace) and best.runs_out_at(slower) is some(hope) {
    now.runs_out_at(pace) is some(costume) and costume <= hope
  }

  still_enough(now, now.to_buy(pace), now.left(), pace, slower)
  if best.runs_out_at(slower) is some(hope) {
    still_enough(now, 0, hope - now.finished, pace, slower)
  }
}

proof fn still_enough(now: Standing, bought: Int, costumes: Int, pace: Pace, slower: Pace) {
  require costumes >= 0 and bought >= 0

  claim if is_no_faster(slower, pace) and now.covers(costumes, pace, bought) {
    now.covers(costumes, slower, bought)
  }
}
