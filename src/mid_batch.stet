// The trim that's out on a table, for costumes that aren't finished yet, and the part of a table's
// use that a pace goes by.
part use_claims

import ../share/amounts { Amount, Portion, max_amount }
import ../share/forecast { OpenBatch }
import ./entry { Awaited, Entry, onto_table }
import ./state
import ./state { State }

// What a table has drawn of a trim, and kept, since it last finished a costume that has it. A table
// with an open batch is left out.
pub fn on_table(db: State, table_id: Str, trim_id: Str) -> Int {
  spec transfers =
    transfers_between(db, table_id, trim_id, db.last_tally_with(table_id, trim_id), none, none)
  claim if db.open_batches.row(table_id) is none {
    result == max(0, min(transfers, db.used_at(table_id, trim_id)))
  } else {
    result == 0
  }

  if db.open_batches.has(table_id) { return 0 }
  kept = kept_between(db, table_id, trim_id, db.last_tally_with(table_id, trim_id), none)
  kept.clamp(0, db.used_at(table_id, trim_id))
}

// A table's open batch, as a trim's forecast sees it.
pub fn open_batch(db: State, table_id: Str, trim_id: Str) -> OpenBatch? {
  claim (result is none) == (db.open_batches.row(table_id) is none)
  claim if result is some(shown) and db.open_batches.row(table_id) is some(batch) {
    shown.kept
        == max(0, min(transfers_in_batch(db, table_id, trim_id), db.used_at(table_id, trim_id)))
      and shown.finished == db.finished_in(table_id, batch.id)
      and shown.to_go == max(0, batch.size - shown.finished)
  }

  batch_id = try db.open_batch_id(table_id)
  OpenBatch {
    // Otherwise, striking out an older draw and not its hand-back would add to the supply.
    kept: kept_in_batch(db, table_id, trim_id).clamp(0, db.used_at(table_id, trim_id)),
    finished: db.finished_in(table_id, batch_id),
    to_go: db.to_go_at(table_id),
  }
}

// A table's use of a trim that counts toward the pace.
pub fn measured_use(db: State, table_id: Str, trim_id: Str) -> Amount {
  claim result == min(use_that_counts(db, table_id, trim_id), max_amount)

  if db.is_batch_outdated(table_id, trim_id) { return 0 }

  // Striking out an older draw and not its hand-back can leave this above the table's use, or any
  // supply.
  (use_once_closed(db, table_id, trim_id) - kept_in_batch(db, table_id, trim_id)).clamp(
    0,
    max_amount,
  )
}

// What was on a table when the trim's amount was last changed, with its draws and hand-backs since,
// including those of an open batch. If it had a batch open then, it's just those since that was
// closed. It may be negative.
fn use_once_closed(db: State, table_id: Str, trim_id: Str) -> Int {
  claim result == use_that_would_count(db, table_id, trim_id)

  (start, used) = (db.pace_start(trim_id), db.used_at(table_id, trim_id))
  if start.moment is none { return used }
  if start.open_batch_ids.get(table_id) is some(outdated) {
    return kept_between(db, table_id, trim_id, start.moment, none, skipped: outdated)
  }

  last_tally = start.last_tallies.get(table_id) else none
  kept_then = kept_between(db, table_id, trim_id, last_tally, start.moment)
  since = kept_between(db, table_id, trim_id, start.moment, none)
  max(0, min(kept_then, used - since)) + since
}

fn kept_in_batch(db: State, table_id: Str, trim_id: Str) -> Int {
  claim result == transfers_in_batch(db, table_id, trim_id)

  batch_id = db.open_batch_id(table_id) else return 0
  kept_between(db, table_id, trim_id, batch_id, none)
}

// The trims in the costume that a table's new costumes will never count for. Either no table has
// any use that counts, even with its batch closed, or this one's batch began with another amount.
pub fn unused_trims(db: State, table_id: Str) -> List<Text> {
  claim every id: Text {
    result.has(id)
      == (db.is_in_costume(id) and (is_outdated(db, table_id, id) or not has_use(db, id)))
  }

  table_ids = db.worktables.all().keys()
  db.trims.all().keys().filter(id => {
    db.trims.get(id)?.is_dropped == false
      and (db.is_batch_outdated(table_id, id)
        or table_ids.all(other => use_once_closed(db, other, id) <= 0))
  })
}

// The batches that a table's new costumes have to wait for. If they counted while all the use of a
// trim was left out, the next small draw would make a pace that's far too low.
pub fn awaited_batches(db: State, table_id: Str) -> List<Awaited> {
  claim every it in result { db.open_batches.row(it.table_id)?.id == it.batch_id }
  claim every id: Text {
    if db.is_in_costume(id) and db.worktables.row(table_id) is not none {
      (any it in result { it.trim_id == id }) == has_to_wait(db, table_id, id)
    }
  }

  if db.open_batches.size() == 0 { return [] }
  var awaited = List<Awaited>()
  trim_ids = db.trims.all().keys()
  for done, trim_id in trim_ids {
    invariant every it in awaited { db.open_batches.row(it.table_id)?.id == it.batch_id }
    invariant every id: Text {
      if db.worktables.row(table_id) is not none {
        (any it in awaited { it.trim_id == id })
          == (trim_ids[..done].has(id) and has_to_wait(db, table_id, id))
      }
    }

    more = awaited_for(db, table_id, trim_id)
    awaited.extend(more)
  }

  awaited
}

fn awaited_for(db: State, table_id: Str, trim_id: Str) -> List<Awaited> {
  claim every it in result {
    it.trim_id == trim_id and db.open_batches.row(it.table_id)?.id == it.batch_id
  }

  claim if db.worktables.row(table_id) is not none {
    result.is_empty() != has_to_wait(db, table_id, trim_id)
  }

  if use_once_closed(db, table_id, trim_id) > 0 { return [] }
  users = db.worktables.all().keys().filter(id => use_once_closed(db, id, trim_id) > 0)
  if users.any(id => measured_use(db, id, trim_id) > 0) { return [] }
  users.map(id => Awaited {
    trim_id,
    table_id: id,
    batch_id: db.open_batch_id(id) else panic("only an open batch keeps use from counting"),
  })
}

// Both ends are places in the ledger. Where one is none, there's no limit on that side. What
// belongs to the batch `skipped` is left out.
fn kept_between(
  db: State,
  table_id: Str,
  trim_id: Str,
  start: Text?,
  end: Text?,
  skipped: Text? = none,
) -> Int {
  claim result == transfers_between(db, table_id, trim_id, start, end, skipped)

  originals =
    db.ledger.all_with_key(it => it.transfers, (table_id, trim_id)).after(start).before(end)

  // A correction's id says nothing of its place, so each one has to be looked at.
  corrections = db.ledger.all_with_key(it => it.transfer_corrections, (table_id, trim_id))
  proof state.sums_agree(
    originals.rows_left(),
    db.ledger.contents(),
    row => kept_outside(row.value, skipped),
    row => if row.value.correction is none {
      kept_by(row, table_id, trim_id, start, end, skipped)
    } else {
      0
    },
  )
  proof state.sums_agree(
    corrections.rows_left(),
    db.ledger.contents(),
    row => if stands_between(row.value, start, end) { kept_outside(row.value, skipped) } else { 0 },
    row => if row.value.correction is none {
      0
    } else {
      kept_by(row, table_id, trim_id, start, end, skipped)
    },
  )
  state.add_up(originals, transfer => kept_outside(transfer, skipped))
    + state.add_up(corrections, transfer => if stands_between(transfer, start, end) {
      kept_outside(transfer, skipped)
    } else {
      0
    })
}

fn kept_outside(transfer: Entry, batch_id: Text?) -> Int {
  if batch_id is none or transfer.batch_id != batch_id { transfer.effect().used } else { 0 }
}

fn stands_between(transfer: Entry, start: Text?, end: Text?) -> Bool {
  place = transfer.correction?.place else return false
  (start is none or start is some(first) and first < place)
    and (end is none or end is some(last) and place < last)
}
