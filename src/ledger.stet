// Reading and searching the ledger. Its parts mend the mistakes in it.
part mistake_claims
part mistakes

import calls
import fields
import json { Json }
import text_search
import extra/data_table { Query, ServerPage }
import server/backend { Tx, User }
import ../share/amounts { Copies, Quantity, Unit }
import ../share/entry_kinds { EntryKind }
import ./access
import ./account
import ./counted_use { a_tally_changes_no_use, has_same_use }
import ./entry { Entry }
import ./recording { Line }
import ./state
import ./state { Refusal, State }
import ./transfers { a_correction_is_as_if_typed, is_as_if_typed }
import ./trims

// `trim` is none for finished costumes, and `table_name` is "" for a change to the supply.
// `corrects` is the amount that a correction replaced. `may_mend` says whether this person may
// strike the entry out or, if it's a table's, correct it.
pub data LedgerRow {
  key id: Text,
  at: Moment,
  kind: EntryKind,
  amount: Int,
  trim: trims.Trim?,
  table_name: Text,
  author: Text,
  note: Text,
  corrects: Int?,
  struck_out_by: Text?,
  may_mend: Bool,
}

pub LedgerRow is fields.Fields

// A page that was opened before a deploy knows the field by its old name.
pub LedgerRow is Json { may_mend as "may_strike_out" }

fn shown(db: State, user: User, id: Str, entry: Entry) -> LedgerRow {
  LedgerRow {
    id,
    at: entry.recorded.at,
    kind: entry.kind,
    amount: entry.amount,
    trim: db.trims.get(entry.trim_key()).map(saved => trims.shown(entry.trim_key(), saved)),
    table_name: db.worktables.get(entry.table_key())?.name else "",
    author: account.name_of(db, entry.recorded.user_id),
    note: entry.note,
    corrects: entry.correction.map(
      it => (db.ledger.get(it.replaces) else panic("it's never removed")).amount
    ),
    struck_out_by: entry.struck_out.map(signature => account.name_of(db, signature.user_id)),
    may_mend: entry.struck_out is none and access.could_record(db, user, entry),
  }
}

// Gives the newest entries first.
export query list(user: User, db: State, query: Query) -> ServerPage<LedgerRow> {
  check_size(db, query)
  (kinds, table_ids, trim_ids) =
    (query.filter_values("kind"), query.filter_values("table"), query.filter_values("trim"))
  words = query.search_words()
  var ids = List<Text>()
  for row in db.ledger.all().reversed() {
    entry = row.value()
    is_chosen = allows(kinds, entry.kind.name)
      and allows(table_ids, entry.table_key())
      and allows(trim_ids, entry.trim_key())
    if is_chosen and (words.is_empty() or mentions_all(shown(db, user, row.key(), entry), words)) {
      ids.push(row.key())
    }
  }

  page = query.page_of(ids)
  ServerPage {
    rows: page.rows.map(id => shown(db, user, id, find(db, id))),
    total: page.total,
    query: page.query,
  }
}

// Each word and each ticked value is tried on every entry. There's room for a whole note, and for
// every choice that the filters offer.
fn check_size(db: State, query: Query) {
  if query.search.char_count() > 200 { fail calls.invalid("Keep the search to 200 characters.") }
  if query.filter.size > 1000 + 50 * (db.trims.size() + db.worktables.size()) {
    fail calls.invalid("That filter is too long.")
  }
}

// A filter with nothing ticked lets everything through.
fn allows(ticked: [Text], value: Str) -> Bool { ticked.is_empty() or ticked.any(it => it == value) }

// `words` are already folded.
fn mentions_all(row: LedgerRow, words: [Text]) -> Bool {
  text = text_search.fold("{row.trim?.name else ""} {row.table_name} {row.author} {row.note}")
  words.all(word => text.contains(word))
}

export query latest_at(user: User, db: State, table_id: Text) -> List<LedgerRow> {
  newest_first = db.ledger.all_with_key(it => it.by_table, table_id).reversed()
  newest_first.limit(10).map(row => shown(db, user, row.key(), row.value()))
}

fn find(db: State, id: Str) -> Entry {
  db.ledger.get(id) else fail calls.not_found("There's no such entry.")
}
