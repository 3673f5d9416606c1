// Will a trim last? Everything here is exact arithmetic on whole steps.
must not panic

import ./amounts { Amount, Copies, Count, Portion, max_amount }

// A rate of use, which is `amount` for every `costumes`. It's a fraction so that nothing is rounded
// before the last step.
pub data Pace { amount: Portion, costumes: Copies = 1 }

// All that a trim's forecast depends on. `prototype` is the amount on the prototype costume.
// `measured` and `measured_use` are the finished costumes and the use that count toward the pace.
// `on_tables` is the part of `used` that was drawn for batches that aren't finished yet, and
// `measured_on_tables` is how much of that is in `measured_use`.
pub data Standing {
  copies: Count,
  finished: Count,
  measured: Count,
  prototype: Portion,
  used: Amount,
  measured_use: Amount,
  in_store: Amount,
  on_tables: Amount = 0,
  measured_on_tables: Amount = 0,
}
  where measured <= finished <= copies
    and on_tables <= used
    and used + in_store <= max_amount
    and measured_on_tables <= min(on_tables, measured_use)

// `tight` lasts, with less than a twentieth to spare.
pub type Outlook = short | tight | enough

// Which way the forecast errs by counting the trim that's on the tables as used.
pub type Leaning = neither | cautious | hopeful

// The costumes that are still to be made.
pub fn Standing.left(self) -> Count {
  claim @finished + result == @copies

  @copies - @finished
}

// The forecast only relies on what's in the store. This is the hopeful view, in which all that's on
// the tables goes to the remaining costumes too.
pub fn Standing.at_best(self) -> Standing {
  // What's on the tables moves to the store, and no trim or costume appears or goes missing.
  claim result.in_store == @in_store + @on_tables and result.on_tables == 0
  claim result.used + result.in_store == @used + @in_store
  claim result == Standing {
    ..self,
    used: result.used,
    measured_use: @measured_use - @measured_on_tables,
    in_store: result.in_store,
    on_tables: 0,
    measured_on_tables: 0,
  }

  Standing {
    ..self,
    used: @used - @on_tables,
    measured_use: @measured_use - @measured_on_tables,
    in_store: @in_store + @on_tables,
    on_tables: 0,
    measured_on_tables: 0,
  }
}

// A trim that nobody has drawn yet has no pace, or it would seem to last forever.
pub fn real_pace(used: Amount, measured: Count) -> Pace? {
  claim (result is none) == (used == 0 or measured == 0)
  claim if result is some(pace) { pace.amount == used and pace.costumes == measured }

  if measured == 0 or used == 0 { return none }
  Pace { amount: used, costumes: measured }
}

pub fn Standing.real_pace(self) -> Pace? { real_pace(@measured_use, @measured) }

pub fn Standing.prototype_pace(self) -> Pace { Pace { amount: @prototype } }

// The pace that the forecast goes by.
pub fn Standing.pace(self) -> Pace {
  claim if @measured > 0 and @measured_use > 0 {
    result.amount == @measured_use and result.costumes == @measured
  } else {
    result.amount == @prototype and result.costumes == 1
  }

  @real_pace() else @prototype_pace()
}

// Whether `amount` is enough for that many costumes.
pub spec fn is_enough(amount: Int, costumes: Int, pace: Pace) -> Bool {
  costumes * pace.amount <= amount * pace.costumes
}

// Returns the number of the first costume that can't have all of its share, or none if the last
// one can.
pub fn Standing.runs_out_at(self, pace: Pace) -> Int? {
  claim (result is none) == is_enough(@in_store, @copies - @finished, pace)
  claim if result is some(costume) {
    @finished < costume <= @copies
      and is_enough(@in_store, costume - 1 - @finished, pace)
      and not is_enough(@in_store, costume - @finished, pace)
  }

  covered = @in_store * pace.costumes / pace.amount
  if covered >= @left() { none } else { @finished + covered + 1 }
}

// Returns the most that every remaining costume can have, or none if they're all finished.
pub fn Standing.suggested(self) -> Amount? {
  claim (result is none) == (@finished == @copies)

  // It never needs more than remains, and one step more would.
  claim if result is some(each) {
    each * (@copies - @finished) <= @in_store < (each + 1) * (@copies - @finished)
  }

  if @left() == 0 { none } else { @in_store / @left() }
}

// What a table should put on its next costume. Having trim to spare is no reason to outdo the
// prototype.
pub fn Standing.ration(self) -> Amount {
  claim result <= @prototype and result * (@copies - @finished) <= @in_store
  claim result == @prototype or @suggested() == result

  min(@prototype, @suggested() else @prototype)
}

// What to draw for a batch. A batch is cut to the costumes that are left.
pub fn Standing.for_batch(self, batch: Copies) -> Amount {
  spec costumes = min(batch, @copies - @finished)
  claim result == costumes * @ration()

  // The store has that much, and is left with as much each for all the other costumes.
  claim result <= @in_store and result <= batch * @prototype
  claim (@in_store - result) * costumes >= result * (@copies - @finished - costumes)

  @ration() * min(batch, @left())
}

// Returns the least that has to be bought to reach the last costume.
pub fn Standing.to_buy(self, pace: Pace) -> Int {
  claim result >= 0 and is_enough(@in_store + result, @copies - @finished, pace)
  claim result == 0 or not is_enough(@in_store + result - 1, @copies - @finished, pace)

  max(0, @needed(pace) - @in_store)
}

// What the remaining costumes would take, rounded up.
pub fn Standing.needed(self, pace: Pace) -> Int {
  claim is_enough(result, @copies - @finished, pace)
  claim not is_enough(result - 1, @copies - @finished, pace)

  (@left() * pace.amount + pace.costumes - 1) / pace.costumes
}

pub fn Standing.outlook(self) -> Outlook {
  claim (result is :short) == (not is_enough(@in_store, @copies - @finished, @pace()))

  spec to_spare = @in_store - @needed(@pace())
  claim (result is :tight) == (0 <= to_spare and 20 * to_spare < @needed(@pace()))

  // A trim that's shown with no warning would still last if every costume took a twentieth more.
  claim if result is :enough {
    is_enough(20 * @in_store, 21 * (@copies - @finished), @pace())
  }

  needed = @needed(@pace())
  if @in_store < needed { return :short }
  if (@in_store - needed) * 20 < needed { :tight } else { :enough }
}

pub fn Standing.leaning(self) -> Leaning {
  claim (result is :neither) == (@on_tables == 0 or @finished == @copies)

  // Unless it's called hopeful, the forecast hides no shortage that the best case would show.
  spec best = @at_best()
  claim if result is not :hopeful and best.runs_out_at(best.pace()) is some(hope) {
    @runs_out_at(@pace()) is some(costume) and costume <= hope
  }

  claim if result is not :hopeful { @to_buy(@pace()) >= best.to_buy(best.pace()) }

  // It's hopeful only if trim that's all still on the tables has put a lower pace in place of the
  // prototype's amount.
  claim if result is :hopeful {
    0 < @measured_use == @measured_on_tables and @measured_use < @measured * @prototype
  }

  proof a_slower_pace_is_no_worse(self, best, @pace(), best.pace())
  if @on_tables == 0 or @left() == 0 { return :neither }
  if 0 < @measured_use == @measured_on_tables and @measured_use < @measured * @prototype {
    :hopeful
  } else {
    :cautious
  }
}

// How far a pace is above the prototype's amount, or below it, to the nearest percent.
pub fn Pace.percent_over(self, prototype: Portion) -> Int {
  spec error = (100 + result) * prototype * @costumes - 100 * @amount
  claim -prototype * @costumes < 2 * error <= prototype * @costumes

  planned = prototype * @costumes
  (@amount * 200 + planned) / (planned * 2) - 100
}

// A table that follows the suggestion does the others no harm. Whatever number of costumes it makes
// with that amount, the store has it, and the costumes after those can have at least as much.
pub proof fn following_the_suggestion_is_safe(now: Standing, later: Standing, each: Amount) {
  require now.suggested() == each
  require later.copies == now.copies and later.finished >= now.finished

  spec taken = each * (later.finished - now.finished)
  claim taken <= now.in_store
  claim if later.in_store == now.in_store - taken and later.suggested() is some(next) {
    next >= each
  }
}

// `leaning` says when the best case runs out no sooner.
pub proof fn the_best_case_suggests_no_less(now: Standing) {
  spec best = now.at_best()
  claim best.ration() >= now.ration()
  claim if now.suggested() is some(each) { best.suggested() is some(hope) and hope >= each }
}

spec fn is_no_faster(pace: Pace, other: Pace) -> Bool {
  pace.amount * other.costumes <= other.amount * pace.costumes
}

proof fn a_slower_pace_is_no_worse(now: Standing, best: Standing, pace: Pace, slower: Pace) {
  require best.copies == now.copies and best.finished == now.finished
  require best.in_store >= now.in_store

  claim if is_no_faster(slower, pace) { now.to_buy(pace) >= best.to_buy(slower) }
  claim if is_no_faster(slower, pace) and best.runs_out_at(slower) is some(hope) {
    now.runs_out_at(pace) is some(costume) and costume <= hope
  }

  still_enough(now.in_store + now.to_buy(pace), now.left(), pace, slower)
  if best.runs_out_at(slower) is some(hope) {
    still_enough(now.in_store, hope - now.finished, pace, slower)
  }
}

proof fn still_enough(amount: Int, costumes: Int, pace: Pace, slower: Pace) {
  require costumes >= 0

  claim if is_no_faster(slower, pace) and is_enough(amount, costumes, pace) {
    is_enough(amount, costumes, slower)
  }
}
