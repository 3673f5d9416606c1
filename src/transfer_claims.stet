// The terms in which transfers.stet says what it adds up, and what a tally or a correction does to
// those sums.
part of transfers

pub spec fn transfers_in_batch(db: State, table_id: Str, trim_id: Str) -> Int {
  batch = db.open_batches.row(table_id) else return 0
  transfers_between(db, table_id, trim_id, batch.id, none, none)
}

// The draws less the hand-backs, added up from the whole ledger.
pub spec fn transfers_between(
  db: State,
  table_id: Str,
  trim_id: Str,
  start: Text?,
  end: Text?,
  skipped: Text?,
) -> Int {
  db.ledger.contents().entry_list().sum(row => kept_by(row, table_id, trim_id, start, end, skipped))
}

spec fn is_transfer_between(
  id: Text,
  entry: Entry,
  table_id: Str,
  trim_id: Str,
  start: Text?,
  end: Text?,
) -> Bool {
  entry.table_id == table_id
    and entry.trim_id == trim_id
    and (if start is some(first) { first < entry.place(id) })
    and (if end is some(last) { entry.place(id) < last })
}

spec fn kept_by(
  row: MapEntry<Text, Entry>,
  table_id: Str,
  trim_id: Str,
  start: Text?,
  end: Text?,
  skipped: Text?,
) -> Int {
  if is_transfer_between(row.key, row.value, table_id, trim_id, start, end)
      and row.value.struck_out is none
      and (if skipped is not none { row.value.batch_id != skipped }) {
    row.value.amount * onto_table(row.value.kind)
  } else {
    0
  }
}

pub spec fn has_same_transfers(was: State, db: State) -> Bool {
  every id: Text {
    identical(db.ledger.row(id), was.ledger.row(id))
      or (was.ledger.row(id)?.trim_id is none and db.ledger.row(id)?.trim_id is none)
  }
}

pub proof fn a_tally_is_no_transfer(
  was: State,
  db: State,
  table_id: Str,
  trim_id: Str,
  start: Text?,
  end: Text?,
  skipped: Text?,
) {
  require has_same_transfers(was, db)

  claim transfers_between(db, table_id, trim_id, start, end, skipped)
    == transfers_between(was, table_id, trim_id, start, end, skipped)

  state.sums_agree(
    was.ledger.contents(),
    db.ledger.contents(),
    row => kept_by(row, table_id, trim_id, start, end, skipped),
    row => kept_by(row, table_id, trim_id, start, end, skipped),
  )
}

// Whether each stretch of the ledger adds up as if the entry `id` had been for `amount` all along.
// The paces and the batches have to start where they did.
pub spec fn is_as_if_typed(was: State, db: State, id: Text, amount: Int) -> Bool {
  identical(db.open_batches, was.open_batches) and every trim_id: Text {
    identical(db.pace_start(trim_id), was.pace_start(trim_id)) and every table_id: Text {
      every start: Text? {
        every end: Text? {
          every skipped: Text? {
            transfers_between(db, table_id, trim_id, start, end, skipped)
              == transfers_if_typed(was, id, amount, table_id, trim_id, start, end, skipped)
          }
        }
      }
    }
  }
}

spec fn transfers_if_typed(
  db: State,
  id: Text,
  amount: Int,
  table_id: Str,
  trim_id: Str,
  start: Text?,
  end: Text?,
  skipped: Text?,
) -> Int {
  wrong = db.ledger.row(id) else return 0
  portion = Portion.of(amount) else return 0
  retyped = db.ledger.contents().with_entry(id, Entry { ..wrong, amount: portion })
  retyped.entry_list().sum(row => kept_by(row, table_id, trim_id, start, end, skipped))
}

pub proof fn a_correction_is_as_if_typed(
  was: State,
  db: State,
  id: Text,
  right_id: Text,
  amount: Portion,
) {
  require was.ledger.row(id) is some(wrong)
    and db.ledger.row(right_id) is some(right)
    and right == wrong.corrected(id, amount, right.recorded)
  require was.ledger.row(right_id) is none and db.ledger.row(id)?.struck_out is not none
  require every other_id: Text {
    other_id == id
      or other_id == right_id
      or identical(db.ledger.row(other_id), was.ledger.row(other_id))
  }

  require identical(db.open_batches, was.open_batches)
  require every trim_id: Text { identical(db.pace_start(trim_id), was.pace_start(trim_id)) }

  claim is_as_if_typed(was, db, id, amount)

  prove every trim_id: Text {
    every table_id: Text {
      every start: Text? {
        every end: Text? {
          every skipped: Text? {
            transfers_between(db, table_id, trim_id, start, end, skipped)
              == transfers_if_typed(was, id, amount, table_id, trim_id, start, end, skipped)
          }
        }
      }
    }
  } by {
    state.sums_agree(
      was.ledger.contents().without(id),
      db.ledger.contents().without(id).without(right_id),
      row => kept_by(row, table_id, trim_id, start, end, skipped),
      row => kept_by(row, table_id, trim_id, start, end, skipped),
    )
  }
}
