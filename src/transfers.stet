// What a table kept of a trim over a stretch of the ledger, which is its draws less its hand-backs.
part transfer_claims

import ../share/amounts { Portion }
import ./entry { Entry, onto_table }
import ./state
import ./state { State }

// It's nothing if the table has no open batch.
pub fn kept_in_batch(db: State, table_id: Str, trim_id: Str) -> Int {
  claim result == transfers_in_batch(db, table_id, trim_id)

  batch_id = db.open_batch_id(table_id) else return 0
  kept_between(db, table_id, trim_id, batch_id, none)
}

// Both ends are places in the ledger. Where one is none, there's no limit on that side. What
// belongs to the batch `skipped` is left out.
pub fn kept_between(
  db: State,
  table_id: Str,
  trim_id: Str,
  start: Text?,
  end: Text?,
  skipped: Text? = none,
) -> Int {
  claim result == transfers_between(db, table_id, trim_id, start, end, skipped)

  originals =
    db.ledger.all_with_key(it => it.transfers, (table_id, trim_id)).after(start).before(end)

  // A correction's id says nothing of its place, so each one has to be looked at.
  corrections = db.ledger.all_with_key(it => it.transfer_corrections, (table_id, trim_id))
  proof state.sums_agree(
    originals.rows_left(),
    db.ledger.contents(),
    row => kept_outside(row.value, skipped),
    row => if row.value.correction is none {
      kept_by(row, table_id, trim_id, start, end, skipped)
    } else {
      0
    },
  )
  proof state.sums_agree(
    corrections.rows_left(),
    db.ledger.contents(),
    row => if stands_between(row.value, start, end) { kept_outside(row.value, skipped) } else { 0 },
    row => if row.value.correction is none {
      0
    } else {
      kept_by(row, table_id, trim_id, start, end, skipped)
    },
  )
  state.add_up(originals, transfer => kept_outside(transfer, skipped))
    + state.add_up(corrections, transfer => if stands_between(transfer, start, end) {
      kept_outside(transfer, skipped)
    } else {
      0
    })
}

fn kept_outside(transfer: Entry, batch_id: Text?) -> Int {
  if batch_id is none or transfer.batch_id != batch_id { transfer.effect().used } else { 0 }
}

fn stands_between(transfer: Entry, start: Text?, end: Text?) -> Bool {
  place = transfer.correction?.place else return false
  (start is none or start is some(first) and first < place)
    and (end is none or end is some(last) and place < last)
}
