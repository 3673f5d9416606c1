// The trim that's out on a table, for a batch that isn't finished yet.
import ./entry { Entry, onto_table }
import ./state { State }

// What a table has drawn of a trim, and kept, since it last finished a costume that has it.
pub fn on_table(db: State, table_id: Str, trim_id: Str) -> Int {
  spec slips = slips_since(db, table_id, trim_id, db.last_measured_at(table_id, trim_id))
  claim result == max(0, min(slips, db.used_at(table_id, trim_id)))

  kept = kept_since(db, table_id, trim_id, db.last_measured_at(table_id, trim_id))
  kept.clamp(0, db.used_at(table_id, trim_id))
}

fn kept_since(db: State, table_id: Str, trim_id: Str, last_batch: Text?) -> Int {
  claim result == slips_since(db, table_id, trim_id, last_batch)

  var kept = 0
  spec var unread = db.ledger.contents()
  for row in db.ledger.all_with_key(it => it.slips, (table_id, trim_id)).after(last_batch) {
    invariant every id: Text {
      if _rest.rows_left().has(id) { identical(_rest.rows_left().get(id), unread.get(id)) }
    }

    invariant every id: Text {
      if unread.get(id) is some(entry) {
        _rest.rows_left().has(id) == is_slip_since(id, entry, table_id, trim_id, last_batch)
      }
    }

    invariant kept + unread.entry_list().sum(it => kept_by(it, table_id, trim_id, last_batch))
      == slips_since(db, table_id, trim_id, last_batch)

    kept += row.value().effect().used
    spec unread = unread.without(row.key())
  }

  prove every it in unread.entry_list() { identical(unread.get(it.key), some(it.value)) }
  prove every it in unread.entry_list() { kept_by(it, table_id, trim_id, last_batch) == 0 }
  kept
}

// The draws less the hand-backs, added up from the whole ledger.
spec fn slips_since(db: State, table_id: Str, trim_id: Str, last_batch: Text?) -> Int {
  db.ledger.contents().entry_list().sum(row => kept_by(row, table_id, trim_id, last_batch))
}

spec fn is_slip_since(
  id: Text,
  entry: Entry,
  table_id: Str,
  trim_id: Str,
  last_batch: Text?,
) -> Bool {
  entry.table_id == table_id
    and entry.trim_id == trim_id
    and if last_batch is some(last) { last < id }
}

spec fn kept_by(row: MapEntry<Text, Entry>, table_id: Str, trim_id: Str, last_batch: Text?) -> Int {
  if is_slip_since(row.key, row.value, table_id, trim_id, last_batch)
      and row.value.struck_out is none {
    row.value.amount * onto_table(row.value.kind)
  } else {
    0
  }
}
