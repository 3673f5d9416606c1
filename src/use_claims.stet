// The terms in which mid_batch.stet says which use counts, and why no tally changes it.
part of mid_batch

pub spec fn has_same_use(was: State, db: State) -> Bool {
  every table_id: Text {
    every trim_id: Text {
      use_that_counts(db, table_id, trim_id) == use_that_counts(was, table_id, trim_id)
    }
  }
}

// Whether some table has use that counts, and that closing its batch wouldn't take away.
pub spec fn has_settled_use(db: State, trim_id: Str) -> Bool {
  any table_id: Text {
    db.worktables.row(table_id) is not none
      and use_that_counts(db, table_id, trim_id) > 0
      and use_that_would_count(db, table_id, trim_id) > 0
  }
}

// Whether some table would have use that counts, if every batch were closed.
pub spec fn has_use(db: State, trim_id: Str) -> Bool {
  any table_id: Text {
    db.worktables.row(table_id) is not none and use_that_would_count(db, table_id, trim_id) > 0
  }
}

// Whether all of a trim's use is in the open batches of other tables than this.
spec fn has_to_wait(db: State, table_id: Str, trim_id: Str) -> Bool {
  has_use(db, trim_id)
    and not has_settled_use(db, trim_id)
    and use_that_would_count(db, table_id, trim_id) <= 0
}

pub spec fn use_that_counts(db: State, table_id: Str, trim_id: Str) -> Int {
  if is_outdated(db, table_id, trim_id) { return 0 }
  max(0, use_that_would_count(db, table_id, trim_id) - transfers_in_batch(db, table_id, trim_id))
}

// Whether a table's open batch was already open when the trim's pace started.
pub spec fn is_outdated(db: State, table_id: Str, trim_id: Str) -> Bool {
  db.open_batches.row(table_id) is some(batch)
    and db.pace_start(trim_id).open_batch_ids.get(table_id) == batch.id
}

// `use_that_counts` with the table's batch closed, but it may be negative.
spec fn use_that_would_count(db: State, table_id: Str, trim_id: Str) -> Int {
  start = db.pace_start(trim_id)
  if start.moment is none { return db.used_at(table_id, trim_id) }
  outdated = start.open_batch_ids.get(table_id)
  later = transfers_between(db, table_id, trim_id, start.moment, none, outdated)
  if outdated is not none { return later }
  used_then = db.used_at(table_id, trim_id) - later
  since_tally = transfers_between(
    db,
    table_id,
    trim_id,
    start.last_tallies.get(table_id) else none,
    start.moment,
    none,
  )
  max(0, min(since_tally, used_then)) + later
}

spec fn transfers_in_batch(db: State, table_id: Str, trim_id: Str) -> Int {
  batch = db.open_batches.row(table_id) else return 0
  transfers_between(db, table_id, trim_id, batch.id, none, none)
}

// The draws less the hand-backs, added up from the whole ledger.
spec fn transfers_between(
  db: State,
  table_id: Str,
  trim_id: Str,
  start: Text?,
  end: Text?,
  skipped: Text?,
) -> Int {
  db.ledger.contents().entry_list().sum(row => kept_by(row, table_id, trim_id, start, end, skipped))
}

spec fn is_transfer_between(
  id: Text,
  entry: Entry,
  table_id: Str,
  trim_id: Str,
  start: Text?,
  end: Text?,
) -> Bool {
  entry.table_id == table_id
    and entry.trim_id == trim_id
    and (if start is some(first) { first < entry.place(id) })
    and (if end is some(last) { entry.place(id) < last })
}

spec fn kept_by(
  row: MapEntry<Text, Entry>,
  table_id: Str,
  trim_id: Str,
  start: Text?,
  end: Text?,
  skipped: Text?,
) -> Int {
  if is_transfer_between(row.key, row.value, table_id, trim_id, start, end)
      and row.value.struck_out is none
      and (if skipped is not none { row.value.batch_id != skipped }) {
    row.value.amount * onto_table(row.value.kind)
  } else {
    0
  }
}

// No entry for finished costumes, whether it's added or struck out, changes the use that counts.
pub proof fn a_tally_changes_no_use(was: State, db: State) {
  require has_same_transfers(was, db) and identical(db.open_batches, was.open_batches)
  require every trim_id: Text {
    identical(db.pace_start(trim_id), was.pace_start(trim_id)) and every table_id: Text {
      db.used_at(table_id, trim_id) == was.used_at(table_id, trim_id)
    }
  }

  claim has_same_use(was, db)

  prove every table_id: Text {
    every trim_id: Text {
      use_that_counts(db, table_id, trim_id) == use_that_counts(was, table_id, trim_id)
    }
  } by {
    start = was.pace_start(trim_id)
    a_tally_is_no_transfer(
      was,
      db,
      table_id,
      trim_id,
      start.moment,
      none,
      start.open_batch_ids.get(table_id),
    )
    a_tally_is_no_transfer(was, db, table_id, trim_id, was.open_batch_id(table_id), none, none)
    a_tally_is_no_transfer(
      was,
      db,
      table_id,
      trim_id,
      start.last_tallies.get(table_id) else none,
      start.moment,
      none,
    )
  }
}

spec fn has_same_transfers(was: State, db: State) -> Bool {
  every id: Text {
    identical(db.ledger.row(id), was.ledger.row(id))
      or (was.ledger.row(id)?.trim_id is none and db.ledger.row(id)?.trim_id is none)
  }
}

proof fn a_tally_is_no_transfer(
  was: State,
  db: State,
  table_id: Str,
  trim_id: Str,
  start: Text?,
  end: Text?,
  skipped: Text?,
) {
  require has_same_transfers(was, db)

  claim transfers_between(db, table_id, trim_id, start, end, skipped)
    == transfers_between(was, table_id, trim_id, start, end, skipped)

  state.sums_agree(
    was.ledger.contents(),
    db.ledger.contents(),
    row => kept_by(row, table_id, trim_id, start, end, skipped),
    row => kept_by(row, table_id, trim_id, start, end, skipped),
  )
}

// Whether each stretch of the ledger adds up as if the entry `id` had been for `amount` all along.
// The paces and the batches have to start where they did.
pub spec fn is_as_if_typed(was: State, db: State, id: Text, amount: Int) -> Bool {
  identical(db.open_batches, was.open_batches) and every trim_id: Text {
    identical(db.pace_start(trim_id), was.pace_start(trim_id)) and every table_id: Text {
      every start: Text? {
        every end: Text? {
          every skipped: Text? {
            transfers_between(db, table_id, trim_id, start, end, skipped)
              == transfers_if_typed(was, id, amount, table_id, trim_id, start, end, skipped)
          }
        }
      }
    }
  }
}

spec fn transfers_if_typed(
  db: State,
  id: Text,
  amount: Int,
  table_id: Str,
  trim_id: Str,
  start: Text?,
  end: Text?,
  skipped: Text?,
) -> Int {
  wrong = db.ledger.row(id) else return 0
  portion = Portion.of(amount) else return 0
  retyped = db.ledger.contents().with_entry(id, Entry { ..wrong, amount: portion })
  retyped.entry_list().sum(row => kept_by(row, table_id, trim_id, start, end, skipped))
}

pub proof fn a_correction_is_as_if_typed(
  was: State,
  db: State,
  id: Text,
  right_id: Text,
  amount: Portion,
) {
  require was.ledger.row(id) is some(wrong)
    and db.ledger.row(right_id) is some(right)
    and right == wrong.corrected(id, amount, right.recorded)
  require was.ledger.row(right_id) is none and db.ledger.row(id)?.struck_out is not none
  require every other_id: Text {
    other_id == id
      or other_id == right_id
      or identical(db.ledger.row(other_id), was.ledger.row(other_id))
  }

  require identical(db.open_batches, was.open_batches)
  require every trim_id: Text { identical(db.pace_start(trim_id), was.pace_start(trim_id)) }

  claim is_as_if_typed(was, db, id, amount)

  prove every trim_id: Text {
    every table_id: Text {
      every start: Text? {
        every end: Text? {
          every skipped: Text? {
            transfers_between(db, table_id, trim_id, start, end, skipped)
              == transfers_if_typed(was, id, amount, table_id, trim_id, start, end, skipped)
          }
        }
      }
    }
  } by {
    state.sums_agree(
      was.ledger.contents().without(id),
      db.ledger.contents().without(id).without(right_id),
      row => kept_by(row, table_id, trim_id, start, end, skipped),
      row => kept_by(row, table_id, trim_id, start, end, skipped),
    )
  }
}
