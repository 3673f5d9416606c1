// The only code that writes the ledger, and the totals that follow from it.
part of state

// Why the totals can't take an entry, or can't do without one.
pub type Refusal = store_too_low | table_too_low | too_many_costumes | supply_too_large

pub fn State.stock_of(self, trim_id: Str) -> Stock { @stock.get(trim_id) else Stock {} }

// What a table has drawn of a trim and not handed back.
pub fn State.used_at(self, table_id: Str, trim_id: Str) -> Amount {
  @table_use.get((table_id, trim_id)) else 0
}

pub fn State.finished_at(self, table_id: Str) -> Count { @table_output.get(table_id) else 0 }

pub fn State.copies(self) -> Count { @costume?.copies else 0 }

pub fn State.record(edit self, id: Str, take entry: Entry) {
  @add_to_totals(entry, entry.effect())
  @ledger.insert(id, entry)
}

pub fn State.strike_out(edit self, id: Str, take signature: Signature) {
  entry = @ledger.get(id) else panic("the caller has just found it")
  Effect { supply, used, finished } = entry.effect()
  @add_to_totals(entry, Effect { supply: -supply, used: -used, finished: -finished })
  @ledger.put(id, Entry { ..entry, struck_out: signature })
}

fn State.add_to_totals(edit self, entry: Entry, effect: Effect) {
  if entry.kind is :finish {
    @add_costumes(entry.table_key(), effect.finished)
    return
  }

  if entry.table_id is some(table_id) { @add_use(table_id, entry.trim_key(), effect.used) }
  @stock.put(entry.trim_key(), @stock_of(entry.trim_key()).after(effect))
}

fn Stock.after(self, effect: Effect) -> Stock {
  // The rules would all hold if every entry were refused, so this says exactly when one fits.
  claim succeeds == (0 <= @used + effect.used <= @supply + effect.supply <= max_amount)

  (supply, used) = (@supply + effect.supply, @used + effect.used)
  if used < 0 { fail Refusal.table_too_low }
  if used > supply { fail Refusal.store_too_low }
  if supply > max_amount { fail Refusal.supply_too_large }
  Stock { supply, used }
}

fn State.add_use(edit self, table_id: Str, trim_id: Str, change: Int) {
  used = @used_at(table_id, trim_id) + change
  if used < 0 { fail Refusal.table_too_low }
  @table_use.put((table_id, trim_id), Amount.of(used) else fail Refusal.store_too_low)
}

fn State.add_costumes(edit self, table_id: Str, change: Int) {
  if @finished + change > @copies() { fail Refusal.too_many_costumes }
  @table_output.put(
    table_id,
    Count.of(@finished_at(table_id) + change) else panic("it's a sum of entries"),
  )
  @finished = Count.of(@finished + change) else panic("it's a sum of entries")
}
