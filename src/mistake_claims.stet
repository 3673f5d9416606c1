// The terms in which mistakes.stet says what a correction saves, and what follows from them.
part of ledger

// The entry `id` is struck out, and the ledger has gained one like it for `amount`, in its place.
// No other entry has changed.
spec fn is_replaced(was: State, db: State, id: Text, amount: Int) -> Bool {
  wrong = was.ledger.row(id) else return false
  db.ledger.row(id)?.struck_out is not none
    and db.ledger.size() == was.ledger.size() + 1
    and every other_id: Text {
      if was.ledger.row(other_id) is none and db.ledger.row(other_id) is some(right) {
        right.amount == amount
          and right.struck_out is none
          and right.kind == wrong.kind
          and right.table_id == wrong.table_id
          and right.trim_id == wrong.trim_id
          and right.batch_id == wrong.batch_id
          and right.correction?.replaces == id
          and right.place(other_id) == wrong.place(id)
      } else {
        other_id == id or db.ledger.row(other_id) == was.ledger.row(other_id)
      }
    }
}

// Nothing calls this. Changes take effect one at a time, so it stands for any two corrections of a
// draw or a hand-back that race.
pub fn only_one_correction_is_accepted(
  edit db: State,
  edit tx: Tx,
  users: (User, User),
  id: Text,
  quantities: (Quantity, Quantity),
) -> ProofOnly<Bool> fails nothing {
  claim result

  correct_slip(users.0, edit db, edit tx, id, quantities.0) catch _ { return proof_only(true) }
  correct_slip(users.1, edit db, edit tx, id, quantities.1) catch _ { return proof_only(true) }
  proof_only(false)
}
