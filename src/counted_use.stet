// The part of a table's use of a trim that a pace goes by.
part use_claims

import ../share/amounts { Amount, max_amount }
import ./state { State }
import ./transfers {
  a_tally_is_no_transfer, has_same_transfers, kept_between, kept_in_batch, transfers_between,
  transfers_in_batch,
}

// A table's use of a trim that counts toward the pace.
pub fn measured_use(db: State, table_id: Str, trim_id: Str) -> Amount {
  claim result == min(use_that_counts(db, table_id, trim_id), max_amount)

  if db.is_batch_outdated(table_id, trim_id) { return 0 }

  // Striking out an older draw and not its hand-back can leave this above the table's use, or any
  // supply.
  (use_once_closed(db, table_id, trim_id) - kept_in_batch(db, table_id, trim_id)).clamp(
    0,
    max_amount,
  )
}

// What was on a table when the trim's amount was last changed, with its draws and hand-backs since,
// including those of an open batch. If it had a batch open then, it's just those since that was
// closed. It may be negative.
pub fn use_once_closed(db: State, table_id: Str, trim_id: Str) -> Int {
  claim result == use_that_would_count(db, table_id, trim_id)

  (start, used) = (db.pace_start(trim_id), db.used_at(table_id, trim_id))
  if start.moment is none { return used }
  if start.open_batch_ids.get(table_id) is some(outdated) {
    return kept_between(db, table_id, trim_id, start.moment, none, skipped: outdated)
  }

  last_tally = start.last_tallies.get(table_id) else none
  kept_then = kept_between(db, table_id, trim_id, last_tally, start.moment)
  since = kept_between(db, table_id, trim_id, start.moment, none)
  max(0, min(kept_then, used - since)) + since
}

// The trims in the costume that a table's new costumes will never count for. Either no table has
// any use that counts, even with its batch closed, or this one's batch began with another amount.
pub fn unused_trims(db: State, table_id: Str) -> List<Text> {
  claim every id: Text {
    result.has(id)
      == (db.is_in_costume(id) and (is_outdated(db, table_id, id) or not has_use(db, id)))
  }

  table_ids = db.worktables.all().keys()
  db.trims.all().keys().filter(id => {
    db.trims.get(id)?.is_dropped == false
      and (db.is_batch_outdated(table_id, id)
        or table_ids.all(other => use_once_closed(db, other, id) <= 0))
  })
}
