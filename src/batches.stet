// Starting, resizing and closing a table's batch. None of these is written in the ledger.
import calls { Edit }
import server/backend { Tx, User }
import ../share/amounts { Copies, Count }
import ./access
import ./on_tables { on_table }
import ./recording { is_leader }
import ./state { State }

// An open batch, as the page shows it.
pub data Batch { id: Text, size: Copies, to_go: Count }

pub fn shown(db: State, table_id: Str) -> Batch? {
  batch = try db.open_batches.get(table_id)
  Batch { id: batch.id, size: batch.size, to_go: db.to_go_at(table_id) }
}

export mutation start(user: User, edit db: State, edit tx: Tx, table_id: Text, size: Copies) {
  claim succeeds == (is_leader(old db, user, table_id) and can_start(old db, table_id, size))
  claim if succeeds {
    db.open_batches.row(table_id)?.size == size
      and db.to_go_at(table_id) == size
      and db.all_to_go() == (old db).all_to_go() + size
      and changes_only_batch_at(old db, db, table_id)
  }

  access.check_leads(db, user, table_id)
  if db.open_batches.has(table_id) {
    fail calls.invalid("This table already has an open batch. Close that one first.")
  }

  db.start_batch(table_id, tx.new_id(), size) catch _ {
    fail calls.invalid(costumes_left(db, table_id), field: "size")
  }
}

// Returns false, and starts nothing, if the table has trim on it that would then count as used. The
// page can't look first, since a draw could get between its look and the start.
export mutation start_if_clear(
  user: User,
  edit db: State,
  edit tx: Tx,
  table_id: Text,
  size: Copies,
) -> Bool {
  spec is_clear = every id: Text {
    if (old db).is_in_costume(id) { on_table(old db, table_id, id) == 0 }
  }

  claim succeeds
    == (is_leader(old db, user, table_id) and (not is_clear or can_start(old db, table_id, size)))
  claim if succeeds {
    result == is_clear and changes_only_batch_at(old db, db, table_id)
  }

  claim if succeeds {
    if result { db.open_batches.row(table_id)?.size == size } else { identical(db, old db) }
  }

  access.check_leads(db, user, table_id)
  has_trim = db.trims.all().keys().any(id => {
    db.trims.get(id)?.is_dropped == false and on_table(db, table_id, id) > 0
  })

  if has_trim { return false }
  start(user, edit db, edit tx, table_id, size)
  true
}

export mutation resize(
  user: User,
  edit db: State,
  table_id: Text,
  id: Text,
  change: Edit<Copies>,
) -> Copies {
  claim if succeeds {
    old db.open_batches.row(table_id)?.id == id
      and db.open_batches.row(table_id) == state.Batch { id, size: result }
      and changes_only_batch_at(old db, db, table_id)
  }

  access.check_leads(db, user, table_id)
  size = change.over(find_open(db, table_id, id).size)
  db.resize_batch(table_id, size) catch _ {
    most = db.finished_in(table_id, id) + db.to_go_at(table_id) + db.unclaimed()
    fail calls.invalid(
      "This batch can be of at most {most.with_commas()}. {costumes_left(db, table_id)}"
    )
  }

  size
}

export mutation close(user: User, edit db: State, table_id: Text, id: Text) {
  claim succeeds
    == (is_leader(old db, user, table_id) and old db.open_batches.row(table_id)?.id == id)
  claim if succeeds {
    db.open_batches.row(table_id) is none
      and db.all_to_go() == (old db).all_to_go() - (old db).to_go_at(table_id)
      and changes_only_batch_at(old db, db, table_id)
  }

  access.check_leads(db, user, table_id)
  _ = find_open(db, table_id, id)
  db.close_batch(table_id)
}

// The id keeps a screen that still shows an earlier batch from changing this one.
fn find_open(db: State, table_id: Str, id: Str) -> state.Batch {
  if db.open_batches.get(table_id) is some(batch) and batch.id == id { return batch }
  fail calls.invalid("That batch has been closed.")
}

// Says why a table can't take on or finish any more costumes than it can.
pub fn costumes_left(db: State, table_id: Str) -> Text {
  if db.costume is none {
    return "The designer hasn't yet said how many copies to make."
  }

  (left, elsewhere) = (db.copies() - db.finished, db.under_way() - db.to_go_at(table_id))
  if elsewhere > 0 {
    costumes = left.with_noun("costume", "costumes")
    return "Other tables' batches have {elsewhere.with_commas()} of the {costumes} left to make."
  }

  match left {
    0 => "Every costume is already finished."
    1 => "There's only 1 costume left to make."
    else => "There are only {left} costumes left to make."
  }
}

spec fn can_start(db: State, table_id: Str, size: Int) -> Bool {
  db.open_batches.row(table_id) is none
    and db.finished + db.all_to_go() + size <= (db.costume?.copies else 0)
}

spec fn changes_only_batch_at(was: State, db: State, table_id: Str) -> Bool {
  db.open_batches.differs_only_at(was.open_batches, table_id)
    and identical(db.ledger, was.ledger)
    and db.finished == was.finished
}

// Nothing calls this. Changes take effect one at a time, so it stands for any two starts that race.
// If both are accepted, there were that many costumes that no batch had.
pub fn two_tables_cannot_both_take_the_last(
  edit db: State,
  edit tx: Tx,
  users: (User, User),
  table_ids: (Text, Text),
  sizes: (Copies, Copies),
) -> ProofOnly<Bool> fails nothing {
  claim result

  spec unclaimed = (db.costume?.copies else 0) - db.finished - db.all_to_go()
  start(users.0, edit db, edit tx, table_ids.0, sizes.0) catch _ { return proof_only(true) }
  start(users.1, edit db, edit tx, table_ids.1, sizes.1) catch _ { return proof_only(true) }
  proof_only(sizes.0 + sizes.1 <= unclaimed)
}
