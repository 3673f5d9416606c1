// Starting, resizing and closing a table's batch. None of these is written in the ledger.
import calls { Edit }
import server/backend { Tx, User }
import ../share/amounts { Copies, Count }
import ./access
import ./state { State }

// An open batch, as the page shows it.
pub data Batch { id: Text, size: Copies, to_go: Count }

pub fn shown(db: State, table_id: Str) -> Batch? {
  batch = try db.open_batches.get(table_id)
  Batch { id: batch.id, size: batch.size, to_go: db.to_go_at(table_id) }
}

export mutation start(user: User, edit db: State, edit tx: Tx, table_id: Text, size: Copies) {
  access.check_leads(db, user, table_id)
  if db.open_batches.has(table_id) {
    fail calls.invalid("This table already has an open batch. Close that one first.")
  }

  db.start_batch(table_id, tx.new_id(), size) catch _ {
    fail calls.invalid(costumes_left(db, table_id), field: "size")
  }
}

export mutation resize(
  user: User,
  edit db: State,
  table_id: Text,
  id: Text,
  change: Edit<Copies>,
) -> Copies {
  access.check_leads(db, user, table_id)
  size = change.over(find_open(db, table_id, id).size)
  db.resize_batch(table_id, size) catch _ {
    most = db.finished_in(table_id, id) + db.to_go_at(table_id) + db.unclaimed()
    fail calls.invalid(
      "This batch can be of at most {most.with_commas()}. {costumes_left(db, table_id)}"
    )
  }

  size
}

export mutation close(user: User, edit db: State, table_id: Text, id: Text) {
  access.check_leads(db, user, table_id)
  _ = find_open(db, table_id, id)
  db.close_batch(table_id)
}

// The id keeps a screen that still shows an earlier batch from changing this one.
fn find_open(db: State, table_id: Str, id: Str) -> state.Batch {
  if db.open_batches.get(table_id) is some(batch) and batch.id == id { return batch }
  fail calls.invalid("That batch has been closed.")
}

// Says why a table can't take on or finish any more costumes than it can.
pub fn costumes_left(db: State, table_id: Str) -> Text {
  if db.costume is none {
    return "The designer hasn't yet said how many copies to make."
  }

  (left, elsewhere) = (db.copies() - db.finished, db.under_way() - db.to_go_at(table_id))
  if elsewhere > 0 {
    costumes = left.with_noun("costume", "costumes")
    return "Other tables' batches have {elsewhere.with_commas()} of the {costumes} left to make."
  }

  match left {
    0 => "Every costume is already finished."
    1 => "There's only 1 costume left to make."
    else => "There are only {left} costumes left to make."
  }
}
