// Mending a mistake in the ledger, by striking it out or correcting it. This is a part of ledger
// so that its calls' addresses begin with that name.
part of ledger

// An entry never changes, so its id is all that's needed of what the person saw.
export mutation strike_out(user: User, edit db: State, edit tx: Tx, id: Text) {
  claim succeeds
    == (old db.ledger.row(id) is some(mistake)
      and mistake.struck_out is none
      and access.could_record(old db, user, mistake)
      and (old db).has_room_for(mistake, -mistake.amount))
  claim if succeeds {
    old db.ledger.row(id) is some(mistake)
      and db.has_moved_by(old db, mistake, -mistake.amount)
      and db.ledger.row(id)?.struck_out is not none
  }

  // Costumes come off the count of just the trims that they counted for.
  claim if succeeds and old db.ledger.row(id) is some(mistake) {
    every trim_id: Text {
      db.costumes_with(trim_id)
        == (old db).costumes_with(trim_id) - (old db).counted(mistake, trim_id)
    }
  }

  claim if succeeds and old db.ledger.row(id)?.kind == :finish { has_same_use(old db, db) }

  entry = find_mistake(db, user, id, "strike out")
  db.strike_out(id, recording.signature(tx)) catch refusal {
    fail calls.invalid(why_not_struck_out(refusal))
  }

  if entry.kind is :finish {
    proof a_tally_changes_no_use(old db, db)
  }
}

// Corrects a tally.
export mutation correct(user: User, edit db: State, edit tx: Tx, id: Text, costumes: Copies) {
  claim succeeds
    == (old db.ledger.row(id) is some(wrong)
      and state.is_tally(wrong)
      and access.could_record(old db, user, wrong)
      and (old db).has_room_for_costumes(wrong, costumes - wrong.amount))
  claim if succeeds and old db.ledger.row(id) is some(wrong) {
    db.finished == old db.finished - wrong.amount + costumes
      and is_replaced(old db, db, id, costumes)
  }

  // The new count takes the old one's place in each pace that had it, and no other pace changes.
  claim if succeeds and old db.ledger.row(id) is some(wrong) {
    every trim_id: Text {
      db.costumes_with(trim_id)
        == (old db).costumes_with(trim_id)
          + if (old db).counts_for(wrong, trim_id) { costumes - wrong.amount } else { 0 }
    }
  }

  claim if succeeds { has_same_use(old db, db) }

  entry = find_mistake(db, user, id, "correct")
  if entry.kind is not :finish {
    fail calls.invalid("Only finished costumes have a count to correct.")
  }

  if entry.design > db.design { panic("an invariant rules this out") }
  db.correct(id, tx.new_id(), costumes, recording.signature(tx)) catch _ {
    fail calls.invalid(why_not_that_count(db, entry, costumes), field: "costumes")
  }

  proof a_tally_changes_no_use(old db, db)
}

// Corrects one transfer, and not the whole slip that it came from. The name stays, since it's part
// of the call's address.
export mutation correct_slip(
  user: User,
  edit db: State,
  edit tx: Tx,
  id: Text,
  quantity: Quantity,
) {
  spec line = Line { trim_id: old db.ledger.row(id)?.trim_id else "", quantity }
  spec typed = recording.steps_typed(old db, line)
  claim succeeds
    == (old db.ledger.row(id) is some(wrong)
      and wrong.kind is :draw | :hand_back
      and wrong.struck_out is none
      and access.could_record(old db, user, wrong)
      and typed > 0
      and (wrong.kind is :hand_back
        or typed <= wrong.amount
        or (old db).is_in_costume(line.trim_id))
      and (old db).has_room_for(wrong, typed - wrong.amount))
  claim if succeeds and old db.ledger.row(id) is some(wrong) {
    db.has_moved_by(old db, wrong, typed - wrong.amount) and is_replaced(old db, db, id, typed)
  }

  // The same costumes count for each trim.
  claim if succeeds {
    every trim_id: Text {
      db.costumes_with(trim_id) == (old db).costumes_with(trim_id) and every tally: Entry {
        db.counts_for(tally, trim_id) == (old db).counts_for(tally, trim_id)
      }
    }
  }

  claim if succeeds { is_as_if_typed(old db, db, id, typed) }

  entry = find_mistake(db, user, id, "correct")
  if entry.kind is not :draw | :hand_back {
    fail calls.invalid("Only a draw or a hand-back has an amount to correct.")
  }

  trim = trims.find(db, entry.trim_key())
  amount = trims.steps(trim.unit, quantity, "quantity")
  if trim.is_dropped and entry.kind is :draw and amount > entry.amount {
    fail calls.invalid(why_no_more_of(trim.name), field: "quantity")
  }

  right_id = tx.new_id()
  db.correct(id, right_id, amount, recording.signature(tx)) catch refusal {
    fail calls.invalid(
      why_not_that_amount(db, entry, amount, trim.unit, refusal),
      field: "quantity",
    )
  }

  proof a_correction_is_as_if_typed(old db, db, id, right_id, amount)
}

// Gives an entry that this person may strike out or correct.
fn find_mistake(db: State, user: User, id: Str, verb: Str) -> Entry {
  entry = find(db, id)
  access.check_could_record(db, user, entry, verb)
  if entry.struck_out is not none { fail calls.invalid("That entry is already struck out.") }
  entry
}

table why_not_struck_out(refusal: Refusal) -> Str {
  :store_too_low => "That can't be struck out, since the store no longer has that much."
  :table_too_low => "The table has handed some of that back. Strike out the hand-back first."
  else           => "That can't be struck out, since the totals would be too large."
}

fn why_not_that_count(db: State, wrong: Entry, costumes: Copies) -> Text {
  more = costumes - wrong.amount
  (total, under_way) = (db.finished + more, db.under_way_after(wrong, more))
  besides: Text = if under_way > 0 { " with {under_way.with_commas()} more under way," } else { "" }
  "That would make {total.with_commas()} costumes,{besides} out of {db.copies().with_commas()}."
}

fn why_no_more_of(dropped_trim: Str) -> Text {
  "The designer has dropped {dropped_trim} from the costume, so no more can be drawn."
}

fn why_not_that_amount(db: State, wrong: Entry, amount: Int, unit: Unit, refusal: Refusal) -> Text {
  (reason, room) = if refusal is :table_too_low {
    (
      "This table would have handed back more than it drew.",
      db.used_at(wrong.table_key(), wrong.trim_key()),
    )
  } else {
    ("The store doesn't have enough for that.", db.stock_of(wrong.trim_key()).in_store())
  }

  if amount > wrong.amount {
    "{reason} The amount has to be at most {unit.show(wrong.amount + room)}."
  } else {
    "{reason} The amount has to be at least {unit.show(wrong.amount - room)}."
  }
}
