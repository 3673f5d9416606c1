// The terms in which counted_use.stet says which use counts, and why no tally changes it.
part of counted_use

pub spec fn has_same_use(was: State, db: State) -> Bool {
  every table_id: Text {
    every trim_id: Text {
      use_that_counts(db, table_id, trim_id) == use_that_counts(was, table_id, trim_id)
    }
  }
}

// Whether some table has use that counts, and that closing its batch wouldn't take away.
pub spec fn has_settled_use(db: State, trim_id: Str) -> Bool {
  any table_id: Text {
    db.worktables.row(table_id) is not none
      and use_that_counts(db, table_id, trim_id) > 0
      and use_that_would_count(db, table_id, trim_id) > 0
  }
}

// Whether some table would have use that counts, if every batch were closed.
pub spec fn has_use(db: State, trim_id: Str) -> Bool {
  any table_id: Text {
    db.worktables.row(table_id) is not none and use_that_would_count(db, table_id, trim_id) > 0
  }
}

pub spec fn use_that_counts(db: State, table_id: Str, trim_id: Str) -> Int {
  if is_outdated(db, table_id, trim_id) { return 0 }
  max(0, use_that_would_count(db, table_id, trim_id) - transfers_in_batch(db, table_id, trim_id))
}

// Whether a table's open batch was already open when the trim's pace started.
pub spec fn is_outdated(db: State, table_id: Str, trim_id: Str) -> Bool {
  db.open_batches.row(table_id) is some(batch)
    and db.pace_start(trim_id).open_batch_ids.get(table_id) == batch.id
}

// `use_that_counts` with the table's batch closed, but it may be negative.
pub spec fn use_that_would_count(db: State, table_id: Str, trim_id: Str) -> Int {
  start = db.pace_start(trim_id)
  if start.moment is none { return db.used_at(table_id, trim_id) }
  outdated = start.open_batch_ids.get(table_id)
  later = transfers_between(db, table_id, trim_id, start.moment, none, outdated)
  if outdated is not none { return later }
  used_then = db.used_at(table_id, trim_id) - later
  since_tally = transfers_between(
    db,
    table_id,
    trim_id,
    start.last_tallies.get(table_id) else none,
    start.moment,
    none,
  )
  max(0, min(since_tally, used_then)) + later
}

// No entry for finished costumes, whether it's added or struck out, changes the use that counts.
pub proof fn a_tally_changes_no_use(was: State, db: State) {
  require has_same_transfers(was, db) and identical(db.open_batches, was.open_batches)
  require every trim_id: Text {
    identical(db.pace_start(trim_id), was.pace_start(trim_id)) and every table_id: Text {
      db.used_at(table_id, trim_id) == was.used_at(table_id, trim_id)
    }
  }

  claim has_same_use(was, db)

  prove every table_id: Text {
    every trim_id: Text {
      use_that_counts(db, table_id, trim_id) == use_that_counts(was, table_id, trim_id)
    }
  } by {
    start = was.pace_start(trim_id)
    a_tally_is_no_transfer(
      was,
      db,
      table_id,
      trim_id,
      start.moment,
      none,
      start.open_batch_ids.get(table_id),
    )
    a_tally_is_no_transfer(was, db, table_id, trim_id, was.open_batch_id(table_id), none, none)
    a_tally_is_no_transfer(
      was,
      db,
      table_id,
      trim_id,
      start.last_tallies.get(table_id) else none,
      start.moment,
      none,
    )
  }
}
