// The only code that writes the ledger, and the totals that follow from it.
part of state

// Why the totals can't take an entry, or can't do without one.
pub type Refusal = store_too_low | table_too_low | too_many_costumes | supply_too_large

pub fn State.stock_of(self, trim_id: Str) -> Stock {
  claim result == (@stock.row(trim_id) else Stock { supply: 0, used: 0 })

  @stock.get(trim_id) else Stock {}
}

// What a table has drawn of a trim and not handed back.
pub fn State.used_at(self, table_id: Str, trim_id: Str) -> Amount {
  claim result == (@table_use.row((table_id, trim_id)) else 0)

  @table_use.get((table_id, trim_id)) else 0
}

pub fn State.finished_at(self, table_id: Str) -> Count {
  claim result == (@table_output.row(table_id) else 0)

  @table_output.get(table_id) else 0
}

pub fn State.copies(self) -> Count { @costume?.copies else 0 }

// Whether the totals would still be possible with `amount` more of an entry's kind. That's negative
// if some is taken off.
pub spec fn State.has_room_for(self, entry: Entry, amount: Int) -> Bool {
  trim_id = entry.trim_id else return @has_room_for_costumes(entry, amount)
  in_store = @stock_of(trim_id).in_store() + amount * into_store(entry.kind)
  used = @stock_of(trim_id).used + amount * onto_table(entry.kind)
  table_id = entry.table_id else return in_store >= 0 and in_store + used <= max_amount
  in_store >= 0
    and used >= 0
    and 0 <= @used_at(table_id, trim_id) + amount * onto_table(entry.kind) <= max_amount
}

// A tally in an open batch changes what that has to go, as well as what's finished.
pub spec fn State.has_room_for_costumes(self, tally: Entry, change: Int) -> Bool {
  table_id = tally.table_key()
  here = match @open_batches.row(table_id) {
    some(batch) if tally.batch_id == batch.id =>
      max(0, batch.size - @finished_in(table_id, batch.id) - change)
    else => @to_go_at(table_id)
  }

  @finished + change + here + (@all_to_go() - @to_go_at(table_id)) <= (@costume?.copies else 0)
}

// Whether the totals differ from `was` by just that.
pub spec fn State.has_moved_by(self, was: State, entry: Entry, amount: Int) -> Bool {
  costumes = if entry.kind is :finish { amount } else { 0 }
  stocks_moved = every trim_id: Text {
    moved = if entry.trim_id == trim_id { amount } else { 0 }
    @stock_of(trim_id).in_store()
        == was.stock_of(trim_id).in_store() + moved * into_store(entry.kind)
      and @stock_of(trim_id).used == was.stock_of(trim_id).used + moved * onto_table(entry.kind)
  }

  uses_moved = every table_id: Text {
    every trim_id: Text {
      moved = if entry.table_id == table_id and entry.trim_id == trim_id { amount } else { 0 }
      @used_at(table_id, trim_id) == was.used_at(table_id, trim_id) + moved * onto_table(entry.kind)
    }
  }

  outputs_moved = every table_id: Text {
    @finished_at(table_id)
      == was.finished_at(table_id) + if entry.table_id == table_id { costumes } else { 0 }
  }

  batches_moved = every table_id: Text {
    every batch_id: Text {
      is_its_own = entry.table_id == table_id and entry.batch_id == batch_id
      @finished_in(table_id, batch_id)
        == was.finished_in(table_id, batch_id) + if is_its_own { costumes } else { 0 }
    }
  }

  at = entry.table_key()
  stocks_moved
    and uses_moved
    and outputs_moved
    and batches_moved
    and @finished == was.finished + costumes
    and @all_to_go() - @to_go_at(at) == was.all_to_go() - was.to_go_at(at)
}

pub fn State.record(edit self, id: Str, take entry: Entry) {
  require entry.struck_out is none

  // The rules would all hold if every entry were refused, so this says exactly when one fits.
  claim succeeds == (old self).has_room_for(old entry, old entry.amount)
  claim if succeeds { @has_moved_by(old self, old entry, old entry.amount) }
  claim if succeeds {
    old @ledger.row(id) is none
      and @ledger.row(id) == old entry
      and @ledger.differs_only_at(old @ledger, id)
      and @ledger.size() == old @ledger.size() + 1
  }

  @add_to_totals(entry, entry.effect())
  @ledger.insert(id, entry)
}

pub fn State.strike_out(edit self, id: Str, take signature: Signature) {
  claim if old @ledger.row(id) is some(mistake) and mistake.struck_out is none {
    succeeds == (old self).has_room_for(mistake, -mistake.amount)
      and if succeeds {
        @has_moved_by(old self, mistake, -mistake.amount)
          and @ledger.row(id) == Entry { ..mistake, struck_out: old signature }
          and @ledger.differs_only_at(old @ledger, id)
      }
  }

  entry = @ledger.get(id) else panic("the caller has just found it")
  Effect { supply, used, finished } = entry.effect()
  @add_to_totals(entry, Effect { supply: -supply, used: -used, finished: -finished })
  @ledger.put(id, Entry { ..entry, struck_out: signature })
}

// Only the difference has to fit. The totals may not be able to do without the old entry, even for
// a moment, as when some of a draw has been handed back.
pub fn State.correct(edit self, id: Str, right_id: Str, amount: Portion, signature: Signature) {
  claim if old @ledger.row(id) is some(wrong) and wrong.struck_out is none {
    succeeds == (old self).has_room_for(wrong, amount - wrong.amount)
      and if succeeds { @has_moved_by(old self, wrong, amount - wrong.amount) }
  }

  claim if succeeds {
    old @ledger.row(id) is some(wrong)
      and old @ledger.row(right_id) is none
      and @ledger.row(id) == Entry { ..wrong, struck_out: signature }
      and @ledger.row(right_id) == wrong.corrected(id, amount, signature)
      and @ledger.size() == old @ledger.size() + 1
  }

  wrong = @ledger.get(id) else panic("the caller has just found it")
  right = wrong.corrected(id, amount, signature)
  (was, now) = (wrong.effect(), right.effect())
  @add_to_totals(wrong, Effect {
    supply: now.supply - was.supply,
    used: now.used - was.used,
    finished: now.finished - was.finished,
  })

  @ledger.put(id, Entry { ..wrong, struck_out: signature })
  @ledger.insert(right_id, right)
}

fn State.add_to_totals(edit self, entry: Entry, effect: Effect) {
  if entry.kind is :finish {
    @add_costumes(entry, effect.finished)
    return
  }

  if entry.table_id is some(table_id) { @add_use(table_id, entry.trim_key(), effect.used) }
  @stock.put(entry.trim_key(), @stock_of(entry.trim_key()).after(effect))
}

fn Stock.after(self, effect: Effect) -> Stock {
  // The rules would all hold if every entry were refused, so this says exactly when one fits.
  claim succeeds == (0 <= @used + effect.used <= @supply + effect.supply <= max_amount)

  (supply, used) = (@supply + effect.supply, @used + effect.used)
  if used < 0 { fail Refusal.table_too_low }
  if used > supply { fail Refusal.store_too_low }
  if supply > max_amount { fail Refusal.supply_too_large }
  Stock { supply, used }
}

fn State.add_use(edit self, table_id: Str, trim_id: Str, change: Int) {
  used = @used_at(table_id, trim_id) + change
  if used < 0 { fail Refusal.table_too_low }
  @table_use.put((table_id, trim_id), Amount.of(used) else fail Refusal.store_too_low)
}

fn State.add_costumes(edit self, tally: Entry, change: Int) {
  table_id = tally.table_key()
  if @finished + change + @under_way_after(tally, change) > @copies() {
    fail Refusal.too_many_costumes
  }

  if tally.batch_id is some(batch_id) {
    made = Count.of(@finished_in(table_id, batch_id) + change) else panic("it's a sum of entries")
    @batch_output.put((table_id, batch_id), made)
  }

  @table_output.put(
    table_id,
    Count.of(@finished_at(table_id) + change) else panic("it's a sum of entries"),
  )
  @finished = Count.of(@finished + change) else panic("it's a sum of entries")
  proof others_are_unmoved(old self, self, table_id)
}

// The walk has to be one that gives each of its rows once, as `all_with_key` does.
pub fn add_up(
  take entries: store.Iter<Text, Entry, store.InMemory, store.ByIndex<Text>>,
  amount: fn(Entry) -> Int,
) -> Int {
  proved require entries.plan.is_exact and not entries.plan.is_limited

  spec all = (old entries).rows_left().entry_list().sum(row => amount(row.value))
  claim result == all

  var total = 0
  spec var unread = entries.rows_left()
  for row in take entries {
    invariant every id: Text { identical(_rest.rows_left().get(id), unread.get(id)) }
    invariant total + unread.entry_list().sum(it => amount(it.value)) == all

    total += amount(row.value())
    spec unread = unread.without(row.key())
  }

  prove every it in unread.entry_list() { identical(unread.get(it.key), some(it.value)) }
  prove unread.entry_list().is_empty()
  total
}
