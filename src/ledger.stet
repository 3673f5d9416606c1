// Reading the ledger, and striking out or correcting a mistake.
import calls
import fields
import text_search
import extra/data_table { Query, ServerPage }
import server/backend { Tx, User }
import ../share/amounts { Copies, Quantity }
import ../share/entry_kinds { EntryKind }
import ./access
import ./account
import ./counted_use { a_tally_changes_no_use, has_same_use }
import ./entry { Entry }
import ./recording { Line }
import ./state
import ./state { Refusal, State }
import ./transfers { a_correction_is_as_if_typed, is_as_if_typed }
import ./trims

// `trim` is none for finished costumes, and `table_name` is "" for a change to the supply.
// `corrects` is the amount that a correction replaced.
pub data LedgerRow {
  key id: Text,
  at: Moment,
  kind: EntryKind,
  amount: Int,
  trim: trims.Trim?,
  table_name: Text,
  author: Text,
  note: Text,
  corrects: Int?,
  struck_out_by: Text?,
  may_strike_out: Bool,
}

pub LedgerRow is fields.Fields

fn shown(db: State, user: User, id: Str, entry: Entry) -> LedgerRow {
  LedgerRow {
    id,
    at: entry.recorded.at,
    kind: entry.kind,
    amount: entry.amount,
    trim: db.trims.get(entry.trim_key()).map(saved => trims.shown(entry.trim_key(), saved)),
    table_name: db.worktables.get(entry.table_key())?.name else "",
    author: account.name_of(db, entry.recorded.user_id),
    note: entry.note,
    corrects: entry.correction.map(
      it => (db.ledger.get(it.replaces) else panic("it's never removed")).amount
    ),
    struck_out_by: entry.struck_out.map(signature => account.name_of(db, signature.user_id)),
    may_strike_out: entry.struck_out is none and access.could_record(db, user, entry),
  }
}

// Gives the newest entries first.
export query list(user: User, db: State, query: Query) -> ServerPage<LedgerRow> {
  check_size(db, query)
  (kinds, table_ids, trim_ids) =
    (query.filter_values("kind"), query.filter_values("table"), query.filter_values("trim"))
  words = query.search_words()
  var ids = List<Text>()
  for row in db.ledger.all().reversed() {
    entry = row.value()
    is_chosen = allows(kinds, entry.kind.name)
      and allows(table_ids, entry.table_key())
      and allows(trim_ids, entry.trim_key())
    if is_chosen and (words.is_empty() or mentions_all(shown(db, user, row.key(), entry), words)) {
      ids.push(row.key())
    }
  }

  page = query.page_of(ids)
  ServerPage {
    rows: page.rows.map(id => shown(db, user, id, find(db, id))),
    total: page.total,
    query: page.query,
  }
}

// Each word and each ticked value is tried on every entry. There's room for a whole note, and for
// every choice that the filters offer.
fn check_size(db: State, query: Query) {
  if query.search.char_count() > 200 { fail calls.invalid("Keep the search to 200 characters.") }
  if query.filter.size > 1000 + 50 * (db.trims.size() + db.worktables.size()) {
    fail calls.invalid("That filter is too long.")
  }
}

// A filter with nothing ticked lets everything through.
fn allows(ticked: [Text], value: Str) -> Bool { ticked.is_empty() or ticked.any(it => it == value) }

// `words` are already folded.
fn mentions_all(row: LedgerRow, words: [Text]) -> Bool {
  text = text_search.fold("{row.trim?.name else ""} {row.table_name} {row.author} {row.note}")
  words.all(word => text.contains(word))
}

export query latest_at(user: User, db: State, table_id: Text) -> List<LedgerRow> {
  newest_first = db.ledger.all_with_key(it => it.by_table, table_id).reversed()
  newest_first.limit(10).map(row => shown(db, user, row.key(), row.value()))
}

// An entry never changes, so its id is all that's needed of what the person saw.
export mutation strike_out(user: User, edit db: State, edit tx: Tx, id: Text) {
  claim succeeds
    == (old db.ledger.row(id) is some(mistake)
      and mistake.struck_out is none
      and access.could_record(old db, user, mistake)
      and (old db).has_room_for(mistake, -mistake.amount))
  claim if succeeds {
    old db.ledger.row(id) is some(mistake)
      and db.has_moved_by(old db, mistake, -mistake.amount)
      and db.ledger.row(id)?.struck_out is not none
  }

  // Costumes come off the count of just the trims that they counted for.
  claim if succeeds and old db.ledger.row(id) is some(mistake) {
    every trim_id: Text {
      db.costumes_with(trim_id)
        == (old db).costumes_with(trim_id) - (old db).counted(mistake, trim_id)
    }
  }

  claim if succeeds and old db.ledger.row(id)?.kind == :finish { has_same_use(old db, db) }

  entry = find_mistake(db, user, id, "strike out")
  db.strike_out(id, recording.signature(tx)) catch refusal { fail calls.invalid(explain(refusal)) }
  if entry.kind is :finish {
    proof a_tally_changes_no_use(old db, db)
  }
}

export mutation correct(user: User, edit db: State, edit tx: Tx, id: Text, costumes: Copies) {
  claim succeeds
    == (old db.ledger.row(id) is some(wrong)
      and state.is_tally(wrong)
      and access.could_record(old db, user, wrong)
      and (old db).has_room_for_costumes(wrong, costumes - wrong.amount))
  claim if succeeds and old db.ledger.row(id) is some(wrong) {
    db.finished == old db.finished - wrong.amount + costumes
      and is_replaced(old db, db, id, costumes)
  }

  // The new count takes the old one's place in each pace that had it, and no other pace changes.
  claim if succeeds and old db.ledger.row(id) is some(wrong) {
    every trim_id: Text {
      db.costumes_with(trim_id)
        == (old db).costumes_with(trim_id)
          + if (old db).counts_for(wrong, trim_id) { costumes - wrong.amount } else { 0 }
    }
  }

  claim if succeeds { has_same_use(old db, db) }

  entry = find_mistake(db, user, id, "correct")
  if entry.kind is not :finish {
    fail calls.invalid("Only finished costumes have a count to correct.")
  }

  if entry.design > db.design { panic("an invariant rules this out") }
  db.correct(id, tx.new_id(), costumes, recording.signature(tx)) catch _ {
    more = costumes - entry.amount
    (total, copies) = (db.finished + more, db.copies())
    under_way = db.under_way_after(entry, more)
    besides: Text = if under_way > 0 {
      " with {under_way.with_commas()} more under way,"
    } else {
      ""
    }

    fail calls.invalid(
      "That would make {total.with_commas()} costumes,{besides} out of {copies.with_commas()}.",
      field: "costumes",
    )
  }

  proof a_tally_changes_no_use(old db, db)
}

export mutation correct_slip(
  user: User,
  edit db: State,
  edit tx: Tx,
  id: Text,
  quantity: Quantity,
) {
  spec line = Line { trim_id: old db.ledger.row(id)?.trim_id else "", quantity }
  spec typed = recording.steps_typed(old db, line)
  claim succeeds
    == (old db.ledger.row(id) is some(wrong)
      and wrong.kind is :draw | :hand_back
      and wrong.struck_out is none
      and access.could_record(old db, user, wrong)
      and typed > 0
      and (wrong.kind is :hand_back
        or typed <= wrong.amount
        or (old db).is_in_costume(line.trim_id))
      and (old db).has_room_for(wrong, typed - wrong.amount))
  claim if succeeds and old db.ledger.row(id) is some(wrong) {
    db.has_moved_by(old db, wrong, typed - wrong.amount) and is_replaced(old db, db, id, typed)
  }

  // The same costumes count for each trim.
  claim if succeeds {
    every trim_id: Text {
      db.costumes_with(trim_id) == (old db).costumes_with(trim_id) and every tally: Entry {
        db.counts_for(tally, trim_id) == (old db).counts_for(tally, trim_id)
      }
    }
  }

  claim if succeeds { is_as_if_typed(old db, db, id, typed) }

  entry = find_mistake(db, user, id, "correct")
  if entry.kind is not :draw | :hand_back {
    fail calls.invalid("Only a draw or a hand-back has an amount to correct.")
  }

  trim = trims.find(db, entry.trim_key())
  amount = trims.steps(trim.unit, quantity, "quantity")
  if trim.is_dropped and entry.kind is :draw and amount > entry.amount {
    fail calls.invalid(
      "The designer has dropped {trim.name} from the costume, so no more can be drawn.",
      field: "quantity",
    )
  }

  right_id = tx.new_id()
  db.correct(id, right_id, amount, recording.signature(tx)) catch refusal {
    (reason, room) = if refusal is :table_too_low {
      (
        "This table would have handed back more than it drew.",
        db.used_at(entry.table_key(), entry.trim_key()),
      )
    } else {
      ("The store doesn't have enough for that.", db.stock_of(entry.trim_key()).in_store())
    }

    limit: Text = if amount > entry.amount {
      "at most {trim.unit.show(entry.amount + room)}"
    } else {
      "at least {trim.unit.show(entry.amount - room)}"
    }

    fail calls.invalid("{reason} The amount has to be {limit}.", field: "quantity")
  }

  proof a_correction_is_as_if_typed(old db, db, id, right_id, amount)
}

// The entry `id` is struck out, and the ledger has gained one like it for `amount`, in its place.
// No other entry has changed.
spec fn is_replaced(was: State, db: State, id: Text, amount: Int) -> Bool {
  wrong = was.ledger.row(id) else return false
  db.ledger.row(id)?.struck_out is not none
    and db.ledger.size() == was.ledger.size() + 1
    and every other_id: Text {
      if was.ledger.row(other_id) is none and db.ledger.row(other_id) is some(right) {
        right.amount == amount
          and right.struck_out is none
          and right.kind == wrong.kind
          and right.table_id == wrong.table_id
          and right.trim_id == wrong.trim_id
          and right.batch_id == wrong.batch_id
          and right.correction?.replaces == id
          and right.place(other_id) == wrong.place(id)
      } else {
        other_id == id or db.ledger.row(other_id) == was.ledger.row(other_id)
      }
    }
}

// Nothing calls this. Changes take effect one at a time, so it stands for any two corrections of a
// draw or a hand-back that race.
pub fn only_one_correction_is_accepted(
  edit db: State,
  edit tx: Tx,
  users: (User, User),
  id: Text,
  quantities: (Quantity, Quantity),
) -> ProofOnly<Bool> fails nothing {
  claim result

  correct_slip(users.0, edit db, edit tx, id, quantities.0) catch _ { return proof_only(true) }
  correct_slip(users.1, edit db, edit tx, id, quantities.1) catch _ { return proof_only(true) }
  proof_only(false)
}

table explain(refusal: Refusal) -> Str {
  :store_too_low => "That can't be struck out, since the store no longer has that much."
  :table_too_low => "The table has handed some of that back. Strike out the hand-back first."
  else           => "That can't be struck out, since the totals would be too large."
}

// Gives an entry that this person may strike out or correct.
fn find_mistake(db: State, user: User, id: Str, verb: Str) -> Entry {
  entry = find(db, id)
  access.check_could_record(db, user, entry, verb)
  if entry.struck_out is not none { fail calls.invalid("That entry is already struck out.") }
  entry
}

fn find(db: State, id: Str) -> Entry {
  db.ledger.get(id) else fail calls.not_found("There's no such entry.")
}
