// The trim that's out on a table, or in its open batch, for costumes that aren't finished yet.
import ../share/forecast { OpenBatch }
import ./state { State }
import ./transfers { kept_between, kept_in_batch, transfers_between, transfers_in_batch }

// What a table has drawn of a trim, and kept, since it last finished a costume that has it. A table
// with an open batch is left out.
pub fn on_table(db: State, table_id: Str, trim_id: Str) -> Int {
  spec transfers =
    transfers_between(db, table_id, trim_id, db.last_tally_with(table_id, trim_id), none, none)
  claim if db.open_batches.row(table_id) is none {
    result == max(0, min(transfers, db.used_at(table_id, trim_id)))
  } else {
    result == 0
  }

  if db.open_batches.has(table_id) { return 0 }
  kept = kept_between(db, table_id, trim_id, db.last_tally_with(table_id, trim_id), none)
  kept.clamp(0, db.used_at(table_id, trim_id))
}

// A table's open batch, as a trim's forecast sees it.
pub fn open_batch(db: State, table_id: Str, trim_id: Str) -> OpenBatch? {
  claim (result is none) == (db.open_batches.row(table_id) is none)
  claim if result is some(shown) and db.open_batches.row(table_id) is some(batch) {
    shown.kept
        == max(0, min(transfers_in_batch(db, table_id, trim_id), db.used_at(table_id, trim_id)))
      and shown.finished == db.finished_in(table_id, batch.id)
      and shown.to_go == max(0, batch.size - shown.finished)
  }

  batch_id = try db.open_batch_id(table_id)
  OpenBatch {
    // Otherwise, striking out an older draw and not its hand-back would add to the supply.
    kept: kept_in_batch(db, table_id, trim_id).clamp(0, db.used_at(table_id, trim_id)),
    finished: db.finished_in(table_id, batch_id),
    to_go: db.to_go_at(table_id),
  }
}
