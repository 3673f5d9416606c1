// The terms in which mid_batch.stet says which use counts, and why no tally changes it.
part of mid_batch

pub spec fn has_same_use(was: State, db: State) -> Bool {
  every table_id: Text {
    every trim_id: Text {
      use_that_counts(db, table_id, trim_id) == use_that_counts(was, table_id, trim_id)
    }
  }
}

pub spec fn has_use(db: State, trim_id: Str) -> Bool {
  any table_id: Text {
    db.worktables.row(table_id) is not none and use_that_would_count(db, table_id, trim_id) > 0
  }
}

pub spec fn use_that_counts(db: State, table_id: Str, trim_id: Str) -> Int {
  max(0, use_that_would_count(db, table_id, trim_id) - slips_in_batch(db, table_id, trim_id))
}

// The same with the table's batch closed, but it may be negative.
spec fn use_that_would_count(db: State, table_id: Str, trim_id: Str) -> Int {
  start = db.pace_start(trim_id)
  if start.moment is none { return db.used_at(table_id, trim_id) }
  later = slips_between(db, table_id, trim_id, start.moment, none)
  used_then = db.used_at(table_id, trim_id) - later
  since_tally =
    slips_between(db, table_id, trim_id, start.last_tallies.get(table_id) else none, start.moment)
  max(0, min(since_tally, used_then)) + later
}

spec fn slips_in_batch(db: State, table_id: Str, trim_id: Str) -> Int {
  batch = db.open_batches.row(table_id) else return 0
  slips_between(db, table_id, trim_id, batch.id, none)
}

// The draws less the hand-backs, added up from the whole ledger.
spec fn slips_between(db: State, table_id: Str, trim_id: Str, start: Text?, end: Text?) -> Int {
  db.ledger.contents().entry_list().sum(row => kept_by(row, table_id, trim_id, start, end))
}

spec fn is_slip_between(
  id: Text,
  entry: Entry,
  table_id: Str,
  trim_id: Str,
  start: Text?,
  end: Text?,
) -> Bool {
  entry.table_id == table_id
    and entry.trim_id == trim_id
    and (if start is some(first) { first < id })
    and (if end is some(last) { id < last })
}

spec fn kept_by(
  row: MapEntry<Text, Entry>,
  table_id: Str,
  trim_id: Str,
  start: Text?,
  end: Text?,
) -> Int {
  if is_slip_between(row.key, row.value, table_id, trim_id, start, end)
      and row.value.struck_out is none {
    row.value.amount * onto_table(row.value.kind)
  } else {
    0
  }
}

// No entry for finished costumes, whether it's added or struck out, changes the use that counts.
pub proof fn a_tally_changes_no_use(was: State, db: State, id: Text) {
  require differ_by_a_tally(was, db, id)
  require every trim_id: Text {
    identical(db.pace_start(trim_id), was.pace_start(trim_id)) and every table_id: Text {
      db.used_at(table_id, trim_id) == was.used_at(table_id, trim_id)
    }
  }

  claim has_same_use(was, db)

  prove every table_id: Text {
    every trim_id: Text {
      use_that_counts(db, table_id, trim_id) == use_that_counts(was, table_id, trim_id)
    }
  } by {
    start = was.pace_start(trim_id)
    a_tally_is_no_slip(was, db, id, table_id, trim_id, start.moment, none)
    a_tally_is_no_slip(
      was,
      db,
      id,
      table_id,
      trim_id,
      start.last_tallies.get(table_id) else none,
      start.moment,
    )
  }
}

spec fn differ_by_a_tally(was: State, db: State, id: Text) -> Bool {
  db.ledger.differs_only_at(was.ledger, id)
    and was.ledger.row(id)?.trim_id is none
    and db.ledger.row(id)?.trim_id is none
}

proof fn a_tally_is_no_slip(
  was: State,
  db: State,
  id: Text,
  table_id: Str,
  trim_id: Str,
  start: Text?,
  end: Text?,
) {
  require differ_by_a_tally(was, db, id)

  claim slips_between(db, table_id, trim_id, start, end)
    == slips_between(was, table_id, trim_id, start, end)

  sums_agree(
    was.ledger.contents(),
    db.ledger.contents(),
    row => kept_by(row, table_id, trim_id, start, end),
  )
}

proof fn sums_agree(
  a: SpecMap<Text, Entry>,
  b: SpecMap<Text, Entry>,
  amount: fn(MapEntry<Text, Entry>) -> Int,
) {
  require every key: Text {
    (if a.get(key) is some(value) { amount(MapEntry { key, value }) } else { 0 })
      == (if b.get(key) is some(value) { amount(MapEntry { key, value }) } else { 0 })
  }

  claim a.entry_list().sum(amount) == b.entry_list().sum(amount)
  decreases a.size()

  if a.entry_list().first() is some(row) {
    sums_agree(a.without(row.key), b.without(row.key), amount)
  } else {
    prove every it in b.entry_list() { identical(b.get(it.key), some(it.value)) }
    prove every it in b.entry_list() { amount(it) == 0 }
  }
}
