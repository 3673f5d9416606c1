// Everything that people write in the ledger.
part recording_claims

import calls
import server/backend { Staff, Tx, User }
import ../share/amounts { Copies, Quantity, max_amount }
import ../share/entry_kinds { EntryKind }
import ./access
import ./batches { costumes_left }
import ./counted_use {
  a_tally_changes_no_use, has_same_use, has_settled_use, has_use, is_outdated, unused_trims,
}
import ./entry { Entry, Note, Signature, into_store, onto_table }
import ./state { Refusal, State, awaited_batches }
import ./trims

// A *slip* is the whole form on which a table draws or hands back, and each line that's filled in
// becomes an entry. The page sends a line for every trim, and most are left blank.
pub data Line { trim_id: Text, quantity: Quantity? }

// A slip is one transaction, so if one of its lines is refused, none is saved.
export mutation draw(user: User, edit db: State, edit tx: Tx, table_id: Text, lines: List<Line>) {
  claim succeeds
    == (is_leader(old db, user, table_id)
      and is_well_formed(old db, lines)
      and slip_fits(old db, :draw, table_id, lines))
  claim if succeeds { slip_has_moved(old db, db, :draw, table_id, lines) }
  claim if succeeds { slip_is_in_ledger(old db, db, :draw, table_id, lines) }

  access.check_leads(db, user, table_id)
  record_slip(edit db, edit tx, :draw, table_id, lines)
}

export mutation hand_back(
  user: User,
  edit db: State,
  edit tx: Tx,
  table_id: Text,
  lines: List<Line>,
) {
  claim succeeds
    == (is_leader(old db, user, table_id)
      and is_well_formed(old db, lines)
      and slip_fits(old db, :hand_back, table_id, lines))
  claim if succeeds { slip_has_moved(old db, db, :hand_back, table_id, lines) }
  claim if succeeds { slip_is_in_ledger(old db, db, :hand_back, table_id, lines) }

  access.check_leads(db, user, table_id)
  record_slip(edit db, edit tx, :hand_back, table_id, lines)
}

export mutation finish(user: User, edit db: State, edit tx: Tx, table_id: Text, costumes: Copies) {
  spec still_to_go = (old db).all_to_go() - min(costumes, (old db).to_go_at(table_id))
  claim succeeds
    == (is_leader(old db, user, table_id)
      and old db.finished + costumes + still_to_go <= old (db.costume?.copies else 0))
  claim if succeeds {
    db.finished == old db.finished + costumes
      and db.finished_at(table_id) == old db.finished_at(table_id) + costumes
      and gains_one_entry(old db, db, :finish, table_id, none, costumes)
  }

  // They count for the trims that are in the costume and in use, and leave every other pace alone.
  claim if succeeds and (old db).is_valid() {
    every trim_id: Text {
      db.stock_of(trim_id) == (old db).stock_of(trim_id)
        and db.costumes_with(trim_id)
          == (old db).costumes_with(trim_id)
            + if db.is_in_costume(trim_id)
                and has_settled_use(old db, trim_id)
                and db.open_batches.row(table_id) is none {
                  costumes
                } else {
                  0
                }
    }
  }

  claim if succeeds { has_same_use(old db, db) }

  // They come off what the table's batch has to go, and it stays open even if that's none.
  claim if succeeds {
    db.to_go_at(table_id) == max(0, (old db).to_go_at(table_id) - costumes)
      and db.all_to_go() == still_to_go
      and identical(db.open_batches, old db.open_batches)
  }

  access.check_leads(db, user, table_id)
  record(edit db, edit tx, new_tally(db, table_id, costumes, signature(tx)), "costumes")
}

fn new_tally(db: State, table_id: Text, costumes: Copies, take recorded: Signature) -> Entry {
  // Once the batches are closed, only a change of amount in this one can have made a difference.
  claim every trim_id: Text {
    if db.is_valid() {
      db.would_count(result, trim_id)
        == (db.is_in_costume(trim_id)
          and has_use(db, trim_id)
          and not is_outdated(db, table_id, trim_id))
    }
  }

  claim every trim_id: Text {
    if db.is_valid() and db.worktables.row(table_id) is not none {
      db.counts_for(result, trim_id)
        == (db.is_in_costume(trim_id)
          and has_settled_use(db, trim_id)
          and db.open_batches.row(table_id) is none)
    }
  }

  Entry {
    kind: :finish,
    table_id,
    trim_id: none,
    amount: costumes,
    recorded,
    design: db.design,
    unused_trims: unused_trims(db, table_id),
    batch_id: db.open_batch_id(table_id),
    awaited: awaited_batches(db, table_id),
  }
}

export mutation deliver(
  _: Staff,
  edit db: State,
  edit tx: Tx,
  trim_id: Text,
  quantity: Quantity,
  note: Note,
) {
  claim succeeds == supply_fits(old db, :delivery, Line { trim_id, quantity })
  claim if succeeds {
    supply_is_saved(old db, db, :delivery, Line { trim_id, quantity })
  }

  record_supply(edit db, edit tx, :delivery, trim_id, quantity, note)
}

// For trim in the store that's spoiled or missing.
export mutation write_off(
  _: Staff,
  edit db: State,
  edit tx: Tx,
  trim_id: Text,
  quantity: Quantity,
  note: Note,
) {
  claim succeeds == supply_fits(old db, :write_off, Line { trim_id, quantity })
  claim if succeeds {
    supply_is_saved(old db, db, :write_off, Line { trim_id, quantity })
  }

  record_supply(edit db, edit tx, :write_off, trim_id, quantity, note)
}

pub fn record_supply(
  edit db: State,
  edit tx: Tx,
  kind: EntryKind,
  trim_id: Str,
  quantity: Quantity,
  note: Note,
) {
  require kind is :delivery | :write_off

  amount = trims.steps(trims.find(db, trim_id).unit, quantity, "quantity")
  entry = Entry {
    kind,
    table_id: none,
    trim_id: Text(trim_id),
    amount,
    note,
    recorded: signature(tx),
  }

  record(edit db, edit tx, entry, "quantity")
}

fn record_slip(edit db: State, edit tx: Tx, kind: EntryKind, table_id: Str, lines: [Line]) {
  require kind is :draw | :hand_back

  claim succeeds == (is_well_formed(old db, lines) and slip_fits(old db, kind, table_id, lines))
  claim if succeeds { slip_has_moved(old db, db, kind, table_id, lines) }
  claim if succeeds { slip_is_in_ledger(old db, db, kind, table_id, lines) }

  // Entries are never removed, so one slip mustn't be able to add thousands.
  if lines.size > db.trims.size() {
    fail calls.invalid("That slip has more lines than there are trims.")
  }

  if lines.all(line => line.quantity is none) {
    fail calls.invalid("Enter an amount for at least one trim.")
  }

  for i, line in lines {
    invariant slip_fits(old db, kind, table_id, lines[..i])
    invariant slip_has_moved(old db, db, kind, table_id, lines[..i])
    invariant slip_is_in_ledger(old db, db, kind, table_id, lines[..i])

    quantity = line.quantity else continue
    field: Text = "lines[{i}].quantity"
    trim = trims.find(db, line.trim_id)
    if trim.is_dropped and kind is :draw {
      fail calls.invalid("The designer has dropped {trim.name} from the costume.", field: field)
    }

    amount = trims.steps(trim.unit, quantity, field)
    entry = Entry {
      kind,
      table_id: Text(table_id),
      trim_id: line.trim_id,
      amount,
      recorded: signature(tx),
      batch_id: db.open_batch_id(table_id),
    }

    record(edit db, edit tx, entry, field)
  }
}

pub fn signature(tx: Tx) -> Signature { Signature { user_id: tx.user_id, at: tx.now } }

// A refusal is shown at `field`.
fn record(edit db: State, edit tx: Tx, entry: Entry, field: Str) {
  id = tx.new_id()
  db.record(id, entry) catch refusal {
    fail calls.invalid(explain(db, entry, refusal), field: field)
  }

  if entry.kind is :finish {
    proof a_tally_changes_no_use(old db, db)
  }
}

fn explain(db: State, entry: Entry, refusal: Refusal) -> Text {
  trim = db.trims.get(entry.trim_key()) else return costumes_left(db, entry.table_key())
  in_store = db.stock_of(entry.trim_key()).in_store()
  at_table = db.used_at(entry.table_key(), entry.trim_key())
  match refusal {
    :store_too_low if in_store == 0 => "The store has run out of {trim.name}."
    :store_too_low => "The store has only {trim.unit.show(in_store)} of {trim.name}."
    :table_too_low if at_table == 0 => "This table has no {trim.name} to hand back."
    :table_too_low => "This table can hand back at most {trim.unit.show(at_table)} of {trim.name}."
    else => "That's more than the store can count."
  }
}
