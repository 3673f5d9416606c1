// Will a trim last? Everything here is exact arithmetic on whole steps.
must not panic

part forecast_claims

import ./amounts { Amount, Copies, Count, Portion, max_amount }

// A rate of use, which is `amount` for every `costumes`. It's a fraction so that nothing is rounded
// before the last step.
pub data Pace { amount: Portion, costumes: Copies = 1 }

// So that nothing is rounded, an amount may be counted in parts, with one to a step for each of a
// pace's costumes.
pub type Parts = Int where 0 <= it <= max_amount * 100_000

// The ledger doesn't say how much of an open batch's trim is sewn on. So to say what one holds, a
// figure has to suppose what each of its finished costumes `took`, as well as what each remaining
// one `needs`. Both are in parts, with `per` to a step. Unlike a pace, they may be nothing.
pub data Shares { took: Parts, needs: Parts, per: Copies }

// The verdict and the shopping list suppose that every costume takes a pace.
pub fn at_pace(pace: Pace) -> Shares {
  claim result.took == result.needs == pace.amount and result.per == pace.costumes

  Shares { took: pace.amount, needs: pace.amount, per: pace.costumes }
}

// The suggestion supposes that every costume takes one whole amount. The claims try one step more
// than the largest, so `each` isn't an Amount.
pub fn at_amount(each: Parts) -> Shares {
  claim result.took == result.needs == each and result.per == 1

  Shares { took: each, needs: each, per: 1 }
}

// The lower amount supposes that finished costumes took a pace, and only the rest get `each`.
fn cut_from(pace: Pace, each: Amount) -> Shares {
  claim result.took == pace.amount and result.per == pace.costumes
  claim result.needs == each * pace.costumes

  Shares { took: pace.amount, needs: each * pace.costumes, per: pace.costumes }
}

// One table's open batch. `kept` is what it has drawn of a trim and not handed back.
pub data OpenBatch { kept: Amount, finished: Count, to_go: Count }

// All that a trim's forecast depends on. `prototype` is the amount on the prototype costume.
// `measured` and `measured_use` are the finished costumes and the use that count toward the pace.
// `on_tables` is the part of `used` that tables with no open batch drew for costumes that aren't
// finished yet, and `measured_on_tables` is how much of that is in `measured_use`.
pub data Standing {
  copies: Count,
  finished: Count,
  measured: Count,
  prototype: Portion,
  used: Amount,
  measured_use: Amount,
  in_store: Amount,
  on_tables: Amount = 0,
  measured_on_tables: Amount = 0,
  batches: List<OpenBatch> = [],
  kept_by_batches: Amount = 0,
}
  where measured <= finished <= copies
    and on_tables + kept_by_batches <= used
    and used + in_store <= max_amount
    and measured_on_tables <= min(on_tables, measured_use)
    and batches.sum(batch => batch.to_go) <= copies - finished
    and batches.sum(batch => batch.kept) == kept_by_batches

// `tight` lasts, with less than a twentieth to spare.
pub type Outlook = short | tight | enough

// Which way the forecast errs by counting the trim that's on the tables as used.
pub type Leaning = neither | cautious | hopeful

// The costumes that are still to be made.
pub fn Standing.left(self) -> Count {
  claim @finished + result == @copies

  @copies - @finished
}

// The remaining costumes that no batch has.
pub fn Standing.unclaimed(self) -> Count {
  claim @finished + @batches.sum(batch => batch.to_go) + result == @copies

  @left() - sum_within(@batches, @left(), batch => batch.to_go)
}

// The check for overflow can't follow a sum, so it's given a limit. Each caller's claim shows that
// the limit takes nothing off.
fn sum_within(batches: [OpenBatch], limit: Parts, part: fn(OpenBatch) -> Parts) -> Parts {
  claim result <= limit
  claim result == min(limit, batches.sum(part))

  var total: Parts = 0
  for done, batch in batches {
    invariant total <= limit
    invariant total == min(limit, batches[..done].sum(part))

    total = min(limit, total + part(batch))
  }

  total
}

// What a batch has kept and not sewn on, up to what its costumes to go need. A product that's too
// large for an Int is far more than it kept, so saturating changes nothing.
fn OpenBatch.parts_held(self, shares: Shares) -> Parts {
  claim result == holding(self, shares)

  unsewn = @kept * shares.per - shares.took.saturating_mul(@finished)
  unsewn.clamp(0, shares.needs.saturating_mul(@to_go))
}

// What one batch holds, rounded down.
pub fn OpenBatch.held(self, pace: Pace) -> Int {
  claim 0 <= holding(self, at_pace(pace)) - result * pace.costumes < pace.costumes

  // So the question about a batch's costumes to go is never skipped while it holds something.
  claim if @to_go == 0 { result == 0 }

  @parts_held(at_pace(pace)) / pace.costumes
}

pub fn Standing.parts_held(self, shares: Shares) -> Parts {
  claim result == @holdings(shares)

  proof holdings_are_bounded(self, shares)
  sum_within(@batches, @used * shares.per, batch => batch.parts_held(shares))
}

fn Standing.parts_available(self, shares: Shares) -> Int {
  claim result == @in_store * shares.per + @holdings(shares)

  @in_store * shares.per + @parts_held(shares)
}

// Whether there's enough for every remaining costume.
fn Standing.is_covered(self, shares: Shares) -> Bool {
  claim result == @can_give(shares)

  shares.needs.saturating_mul(@left()) <= @parts_available(shares)
}

// What the batches hold, rounded down.
pub fn Standing.in_batches(self, pace: Pace) -> Int {
  claim 0 <= @holdings(at_pace(pace)) - result * pace.costumes < pace.costumes

  @parts_held(at_pace(pace)) / pace.costumes
}

// What batches drew and kept beyond what all their costumes take, rounded down.
pub fn Standing.excess(self, pace: Pace) -> Int {
  spec exact = @batches.sum(batch => overdrawn(batch, pace))
  claim 0 <= exact - result * pace.costumes < pace.costumes

  proof excess_is_bounded(self, pace)
  parts = sum_within(@batches, @used * pace.costumes, batch => {
    max(0, batch.kept * pace.costumes - pace.amount * (batch.finished + batch.to_go))
  })

  parts / pace.costumes
}

// The forecast only relies on the store and on what batches hold. This is the hopeful view, in
// which all that's on the other tables goes to the remaining costumes too.
pub fn Standing.at_best(self) -> Standing {
  // What's on the tables moves to the store, and no trim or costume appears or goes missing.
  claim result.in_store == @in_store + @on_tables and result.on_tables == 0
  claim result.used + result.in_store == @used + @in_store
  claim result == Standing {
    ..self,
    used: result.used,
    measured_use: @measured_use - @measured_on_tables,
    in_store: result.in_store,
    on_tables: 0,
    measured_on_tables: 0,
  }

  Standing {
    ..self,
    used: @used - @on_tables,
    measured_use: @measured_use - @measured_on_tables,
    in_store: @in_store + @on_tables,
    on_tables: 0,
    measured_on_tables: 0,
  }
}

// A trim that nobody has drawn yet has no pace, or it would seem to last forever.
pub fn real_pace(used: Amount, measured: Count) -> Pace? {
  claim (result is none) == (used == 0 or measured == 0)
  claim if result is some(pace) { pace.amount == used and pace.costumes == measured }

  if measured == 0 or used == 0 { return none }
  Pace { amount: used, costumes: measured }
}

pub fn Standing.real_pace(self) -> Pace? { real_pace(@measured_use, @measured) }

pub fn Standing.prototype_pace(self) -> Pace { Pace { amount: @prototype } }

// The pace that the forecast goes by.
pub fn Standing.pace(self) -> Pace {
  claim if @measured > 0 and @measured_use > 0 {
    result.amount == @measured_use and result.costumes == @measured
  } else {
    result.amount == @prototype and result.costumes == 1
  }

  @real_pace() else @prototype_pace()
}

// Returns the number of the first costume that can't have all of its share, or none if the last
// one can.
pub fn Standing.runs_out_at(self, pace: Pace) -> Int? {
  claim (result is none) == @covers(@copies - @finished, pace, 0)
  claim if result is some(costume) {
    @finished < costume <= @copies
      and @covers(costume - 1 - @finished, pace, 0)
      and not @covers(costume - @finished, pace, 0)
  }

  covered = @parts_available(at_pace(pace)) / pace.amount
  if covered >= @left() { none } else { @finished + covered + 1 }
}

// Returns the most that every remaining costume can have, or none if they're all finished.
pub fn Standing.suggested(self) -> Amount? {
  claim (result is none) == (@finished == @copies)

  // It never needs more than is available, and one step more would.
  claim if result is some(each) {
    @can_give(at_amount(each)) and not @can_give(at_amount(each + 1))
  }

  if @left() == 0 { return none }

  // What's held depends on the amount. It's between nothing and all that the batches kept.
  proof holdings_are_bounded(self, at_amount(@in_store / @left()))
  proof holdings_are_bounded(self, at_amount((@in_store + @kept_by_batches) / @left() + 1))
  most: Amount = (@in_store + @kept_by_batches) / @left()
  largest_that_fits(@in_store / @left(), most, each => @is_covered(at_amount(each)))
}

// `low` is taken to fit.
fn largest_that_fits(low: Amount, high: Amount, fits: fn(Amount) -> Bool) -> Amount {
  proved require low <= high

  claim low <= result <= high
  claim (result == low or fits(result)) and (result == high or not fits(result + 1))

  var enough = low, most = high
  while enough < most {
    invariant low <= enough <= most <= high
    invariant (enough == low or fits(enough)) and (most == high or not fits(most + 1))

    middle = (enough + most + 1) / 2
    if fits(middle) { enough = middle } else { most = middle - 1 }
  }

  enough
}

// The most that the rest can have if open batches' finished costumes took the forecast's pace, or
// none if that's no less than the suggestion.
pub fn Standing.lower_suggestion(self) -> Amount? {
  claim (result is none)
    == (@finished == @copies or @suggested() is some(each) and @can_give(cut_from(@pace(), each)))
  claim if result is some(lower) {
    @suggested() is some(each)
      and lower < each
      and @can_give(cut_from(@pace(), lower))
      and not @can_give(cut_from(@pace(), lower + 1))
  }

  (suggested, pace) = (try @suggested(), @pace())
  most = largest_that_fits(0, suggested, each => @is_covered(cut_from(pace, each)))
  proof holdings_are_bounded(self, cut_from(pace, 0))
  if most == suggested { return none }
  proof less_is_enough_too(self, cut_from(pace, most + 1), cut_from(pace, suggested))
  most
}

// What's left if every remaining costume has `each`. It's negative if they can't.
pub fn Standing.left_over(self, each: Amount) -> Int {
  claim result == @in_store + @holdings(at_amount(each)) - each * (@copies - @finished)

  @parts_available(at_amount(each)) - each * @left()
}

// What a table should put on its next costume. Having trim to spare is no reason to outdo the
// prototype.
pub fn Standing.ration(self) -> Amount {
  claim result <= @prototype and @can_give(at_amount(result))
  claim result == @prototype or @suggested() == result

  proof less_is_enough_too(self, at_amount(@prototype), at_amount(@suggested() else @prototype))
  proof holdings_are_bounded(self, at_amount(@prototype))
  min(@prototype, @suggested() else @prototype)
}

// What a table with no open batch should draw. `wanted` is cut to the costumes that no batch has.
pub fn Standing.for_costumes(self, wanted: Copies) -> Int {
  spec costumes = min(wanted, @copies - @finished - @batches.sum(batch => batch.to_go))
  claim result == costumes * @ration()

  // The store has that much, and as much each is still available for all the other costumes.
  claim result <= @in_store and result <= wanted * @prototype
  claim @in_store - result + @holdings(at_amount(@ration()))
    >= @ration() * (@copies - @finished - costumes)

  proof holdings_are_bounded(self, at_amount(@ration()))
  @ration() * min(wanted, @unclaimed())
}

// What an open batch has still to draw.
pub fn Standing.for_batch(self, batch: OpenBatch) -> Int {
  require @batches.has(batch)

  claim result == batch.to_go * @ration() - holding(batch, at_amount(@ration()))
  claim 0 <= result <= @in_store

  each = @ration()
  proof one_batch_lacks_no_more_than_all(self, batch, each)
  batch.to_go * each - batch.parts_held(at_amount(each))
}

// Returns the least that has to be bought to reach the last costume.
pub fn Standing.to_buy(self, pace: Pace) -> Int {
  claim result >= 0 and @covers(@copies - @finished, pace, result)
  claim result == 0 or not @covers(@copies - @finished, pace, result - 1)

  max(0, -@to_spare(pace))
}

// What's available beyond the remaining costumes' need, rounded down. It's negative if that's
// short.
fn Standing.to_spare(self, pace: Pace) -> Int {
  claim @covers(@copies - @finished, pace, -result)
  claim not @covers(@copies - @finished, pace, -result - 1)

  (@parts_available(at_pace(pace)) - @left() * pace.amount).floor_div(pace.costumes)
}

// What the remaining costumes would take, rounded up.
pub fn Standing.needed(self, pace: Pace) -> Int {
  claim is_enough(result, @copies - @finished, pace)
  claim not is_enough(result - 1, @copies - @finished, pace)

  (@left() * pace.amount + pace.costumes - 1) / pace.costumes
}

pub fn Standing.outlook(self) -> Outlook {
  claim (result is :short) == (not @covers(@copies - @finished, @pace(), 0))

  spec to_spare = @to_spare(@pace())
  claim (result is :tight) == (0 <= to_spare and 20 * to_spare < @needed(@pace()))

  // With no warning, what's available would do if every remaining costume took a twentieth more.
  claim if result is :enough {
    Pace { amount, costumes } = @pace()
    available = @in_store * costumes + @holdings(at_pace(@pace()))
    21 * (@copies - @finished) * amount <= 20 * available
  }

  spare = @to_spare(@pace())
  if spare < 0 { return :short }
  if spare * 20 < @needed(@pace()) { :tight } else { :enough }
}

// A pace can be too low for reasons that the ledger doesn't show. So for a trim that's said to
// last, this gives the costume at which it would run out at the prototype's amount.
pub fn Standing.hidden_shortage(self) -> Int? {
  spec planned = Pace { amount: @prototype }
  claim (result is none) == (@outlook() is :short or @can_give(at_amount(@prototype)))
  claim if result is some(costume) {
    @finished < costume <= @copies
      and @covers(costume - 1 - @finished, planned, 0)
      and not @covers(costume - @finished, planned, 0)
  }

  // Any trim that the tables are told to skimp on is either short or has this to warn of.
  claim if @ration() < @prototype { @outlook() is :short or result is not none }

  proof less_is_enough_too(self, at_amount(@ration() + 1), at_amount(@prototype))
  if @outlook() is :short { none } else { @runs_out_at(@prototype_pace()) }
}

pub fn Standing.leaning(self) -> Leaning {
  claim (result is :neither) == (@on_tables == 0 or @finished == @copies)

  // Unless it's called hopeful, the forecast hides no shortage that the best case would show.
  spec best = @at_best()
  claim if result is not :hopeful and best.runs_out_at(best.pace()) is some(hope) {
    @runs_out_at(@pace()) is some(costume) and costume <= hope
  }

  claim if result is not :hopeful { @to_buy(@pace()) >= best.to_buy(best.pace()) }

  // It's hopeful only if trim that's all still on the tables has put a lower pace in place of the
  // prototype's amount.
  claim if result is :hopeful {
    0 < @measured_use == @measured_on_tables and @measured_use < @measured * @prototype
  }

  proof a_slower_pace_is_no_worse(self, best, @pace(), best.pace())
  if @on_tables == 0 or @left() == 0 { return :neither }
  if 0 < @measured_use == @measured_on_tables and @measured_use < @measured * @prototype {
    :hopeful
  } else {
    :cautious
  }
}

// How far a pace is above the prototype's amount, or below it, to the nearest percent.
pub fn Pace.percent_over(self, prototype: Portion) -> Int {
  spec error = (100 + result) * prototype * @costumes - 100 * @amount
  claim -prototype * @costumes < 2 * error <= prototype * @costumes

  planned = prototype * @costumes
  (@amount * 200 + planned) / (planned * 2) - 100
}
