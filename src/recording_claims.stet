// The terms in which recording.stet says what's accepted, and what's saved.
part of recording

pub spec fn is_leader(db: State, user: User, table_id: Str) -> Bool {
  db.worktables.row(table_id) is some(worktable) and worktable.leader_ids.has(user.id)
}

// The pieces, centimeters or grams that were typed. It's 0 if the line is blank, there's no such
// trim, or it's for part of a piece or of a gram.
pub spec fn steps_typed(db: State, line: Line) -> Int {
  quantity = line.quantity else return 0
  trim = db.trims.row(line.trim_id) else return 0
  if trim.unit is :meters { return quantity.units }
  if quantity.units % 100 == 0 { quantity.units / 100 } else { 0 }
}

// A trim may be on several lines of a slip.
spec fn total_typed(db: State, lines: [Line], trim_id: Str) -> Int {
  lines.sum(line => if line.trim_id == trim_id { steps_typed(db, line) } else { 0 })
}

spec fn is_valid_line(db: State, kind: EntryKind, line: Line) -> Bool {
  line.quantity is none
    or (steps_typed(db, line) > 0
      and not (kind is :draw and db.trims.row(line.trim_id)?.is_dropped == true))
}

// The most of a trim that a slip can move. The totals' rules keep a table's use within the whole
// workroom's, so the limit is the store's for a draw, and the table's for a hand-back.
spec fn most_allowed(db: State, kind: EntryKind, table_id: Str, trim_id: Str) -> Int {
  if kind is :draw {
    min(db.stock_of(trim_id).in_store(), max_amount - db.used_at(table_id, trim_id))
  } else {
    min(db.used_at(table_id, trim_id), db.stock_of(trim_id).used)
  }
}

spec fn slip_fits(db: State, kind: EntryKind, table_id: Str, lines: [Line]) -> Bool {
  (every line in lines { is_valid_line(db, kind, line) }) and every trim_id: Text {
    total_typed(db, lines, trim_id) <= most_allowed(db, kind, table_id, trim_id)
  }
}

spec fn is_well_formed(db: State, lines: [Line]) -> Bool {
  lines.size <= db.trims.size() and any line in lines { line.quantity is not none }
}

// Just what was typed has moved between the store and this table.
spec fn slip_has_moved(
  was: State,
  db: State,
  kind: EntryKind,
  table_id: Str,
  lines: [Line],
) -> Bool {
  stocks_moved = every trim_id: Text {
    typed = total_typed(was, lines, trim_id)
    db.stock_of(trim_id).in_store() == was.stock_of(trim_id).in_store() + typed * into_store(kind)
      and db.stock_of(trim_id).used == was.stock_of(trim_id).used + typed * onto_table(kind)
  }

  uses_moved = every other_id: Text {
    every trim_id: Text {
      typed = if other_id == table_id { total_typed(was, lines, trim_id) } else { 0 }
      db.used_at(other_id, trim_id) == was.used_at(other_id, trim_id) + typed * onto_table(kind)
    }
  }

  stocks_moved and uses_moved and db.finished == was.finished
}

// The ledger has gained an entry for each line that isn't blank, and no other.
spec fn slip_is_in_ledger(
  was: State,
  db: State,
  kind: EntryKind,
  table_id: Str,
  lines: [Line],
) -> Bool {
  db.ledger.size() == was.ledger.size() + lines.count(line => line.quantity is not none)
    and every id: Text {
      if was.ledger.row(id) is none and db.ledger.row(id) is some(entry) {
        entry.kind == kind and entry.table_id == table_id and any line in lines {
          entry.trim_id == line.trim_id and entry.amount == steps_typed(was, line)
        }
      }
    }
}

// The ledger has gained this entry, and no other.
spec fn gains_one_entry(
  was: State,
  db: State,
  kind: EntryKind,
  table_id: Text?,
  trim_id: Text?,
  amount: Int,
) -> Bool {
  db.ledger.size() == was.ledger.size() + 1 and every id: Text {
    if was.ledger.row(id) is none and db.ledger.row(id) is some(entry) {
      entry.kind == kind
        and entry.table_id == table_id
        and entry.trim_id == trim_id
        and entry.amount == amount
    }
  }
}

spec fn supply_fits(db: State, kind: EntryKind, line: Line) -> Bool {
  (typed, stock) = (steps_typed(db, line), db.stock_of(line.trim_id))
  0 < typed <= if kind is :delivery { max_amount - stock.supply } else { stock.in_store() }
}

spec fn supply_is_saved(was: State, db: State, kind: EntryKind, line: Line) -> Bool {
  typed = steps_typed(was, line)
  db.stock_of(line.trim_id).in_store()
      == was.stock_of(line.trim_id).in_store() + typed * into_store(kind)
    and gains_one_entry(was, db, kind, none, line.trim_id, typed)
}

// Nothing calls this. Changes take effect one at a time, so it stands for any two draws that race.
// If both are accepted, the store had all that was typed on the two slips.
pub fn two_tables_cannot_both_draw_the_last(
  edit db: State,
  edit tx: Tx,
  users: (User, User),
  table_ids: (Text, Text),
  slips: (List<Line>, List<Line>),
) -> ProofOnly<Bool> fails nothing {
  claim result

  spec start = db
  draw(users.0, edit db, edit tx, table_ids.0, slips.0) catch _ { return proof_only(true) }
  draw(users.1, edit db, edit tx, table_ids.1, slips.1) catch _ { return proof_only(true) }
  proof_only(
    every trim_id: Text {
      total_typed(start, slips.0, trim_id) + total_typed(start, slips.1, trim_id)
        <= start.stock_of(trim_id).in_store()
    }
  )
}
