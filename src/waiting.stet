// The finished costumes that a pace leaves out for now. They're in an open batch, or all the use of
// the trim was in other tables' batches when they were recorded, and those are all still open. A
// new tally notes those batches, from `awaited_batches`, and `waiting_at` reads the note.
part of state

// The batches that a table's new costumes have to wait for. If they counted while all the use of a
// trim was left out, the next small draw would make a pace that's far too low.
pub fn awaited_batches(db: State, table_id: Str) -> List<Awaited> {
  claim every it in result { db.open_batches.row(it.table_id)?.id == it.batch_id }
  claim every id: Text {
    if db.is_in_costume(id) and db.worktables.row(table_id) is not none {
      (any it in result { it.trim_id == id }) == has_to_wait(db, table_id, id)
    }
  }

  if db.open_batches.size() == 0 { return [] }
  var awaited = List<Awaited>()
  trim_ids = db.trims.all().keys()
  for done, trim_id in trim_ids {
    invariant every it in awaited { db.open_batches.row(it.table_id)?.id == it.batch_id }
    invariant every id: Text {
      if db.worktables.row(table_id) is not none {
        (any it in awaited { it.trim_id == id })
          == (trim_ids[..done].has(id) and has_to_wait(db, table_id, id))
      }
    }

    more = awaited_for(db, table_id, trim_id)
    awaited.extend(more)
  }

  awaited
}

fn awaited_for(db: State, table_id: Str, trim_id: Str) -> List<Awaited> {
  claim every it in result {
    it.trim_id == trim_id and db.open_batches.row(it.table_id)?.id == it.batch_id
  }

  claim if db.worktables.row(table_id) is not none {
    result.is_empty() != has_to_wait(db, table_id, trim_id)
  }

  if use_once_closed(db, table_id, trim_id) > 0 { return [] }
  users = db.worktables.all().keys().filter(id => use_once_closed(db, id, trim_id) > 0)
  if users.any(id => measured_use(db, id, trim_id) > 0) { return [] }
  users.map(id => Awaited {
    trim_id,
    table_id: id,
    batch_id: db.open_batch_id(id) else panic("only an open batch keeps use from counting"),
  })
}

// Whether all of a trim's use is in the open batches of other tables than this.
spec fn has_to_wait(db: State, table_id: Str, trim_id: Str) -> Bool {
  has_use(db, trim_id)
    and not has_settled_use(db, trim_id)
    and use_that_would_count(db, table_id, trim_id) <= 0
}

// A table's finished costumes that would count for a trim, if every batch were closed.
fn State.waiting_at(self, table_id: Str, trim_id: Str) -> Int {
  claim result == @costumes_waiting_at(table_id, trim_id)

  @waiting_for_own_batch(table_id, trim_id) + @waiting_for_others(table_id, trim_id)
}

fn State.waiting_for_own_batch(self, table_id: Str, trim_id: Str) -> Int {
  claim result == @rows().sum(row => if @is_in_open_batch(row.value) {
    @waiting(row.value, table_id, trim_id)
  } else {
    0
  })

  batch_id = @open_batch_id(table_id) else return 0
  (first, designs) = (@pace_start(trim_id).design, @designs_with(trim_id))
  tallies = @ledger.all_with_key(it => it.in_batch, (table_id, batch_id))
  proof sums_agree(
    tallies.rows_left(),
    @ledger.contents(),
    row => costumes_for(row.value, trim_id, designs, first),
    row => if @is_in_open_batch(row.value) { @waiting(row.value, table_id, trim_id) } else { 0 },
  )
  add_up(tallies, tally => costumes_for(tally, trim_id, designs, first))
}

fn State.waiting_for_others(self, table_id: Str, trim_id: Str) -> Int {
  claim result == @rows().sum(row => if @is_in_open_batch(row.value) {
    0
  } else {
    @waiting(row.value, table_id, trim_id)
  })

  (first, designs) = (@pace_start(trim_id).design, @designs_with(trim_id))
  tallies = @ledger.all_with_key(it => it.awaiting, table_id)
  proof sums_agree(
    tallies.rows_left(),
    @ledger.contents(),
    row => if @still_awaits(row.value, trim_id) and not @is_in_open_batch(row.value) {
      costumes_for(row.value, trim_id, designs, first)
    } else {
      0
    },
    row => if @is_in_open_batch(row.value) { 0 } else { @waiting(row.value, table_id, trim_id) },
  )
  add_up(tallies, tally => if @still_awaits(tally, trim_id) and not @is_in_open_batch(tally) {
    costumes_for(tally, trim_id, designs, first)
  } else {
    0
  })
}

// `designs` are those that have the trim, and its pace starts at `first`.
fn costumes_for(tally: Entry, trim_id: Str, designs: [Int], first: Int) -> Int {
  would_count =
    tally.design >= first and designs.has(tally.design) and not tally.unused_trims.has(trim_id)
  if would_count { tally.amount } else { 0 }
}

fn State.is_in_open_batch(self, entry: Entry) -> Bool {
  entry.batch_id is not none and entry.batch_id == @open_batch_id(entry.table_key())
}

fn State.still_awaits(self, tally: Entry, trim_id: Str) -> Bool {
  claim result == awaits_others(tally, trim_id, @open_batches.contents())

  tally.awaited.any(it => it.trim_id == trim_id)
    and tally.awaited.all(it => it.trim_id != trim_id or @open_batch_id(it.table_id) == it.batch_id)
}
