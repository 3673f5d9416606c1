// A line of the ledger, and what it does to the workroom's totals.
import server/store
import ../share/amounts { Portion }
import ../share/entry_kinds { EntryKind }

pub type Note = Text where it.char_count() <= 200, "Keep the note to 200 characters."

// Who did something, and when.
pub data Signature { user_id: Text, at: Moment }

// `amount` is in steps of the trim's unit, or else it's a number of finished costumes.
pub data Entry {
  kind: EntryKind,
  table_id: Text?,
  trim_id: Text?,
  amount: Portion,
  note: Note = "",
  recorded: Signature,
  struck_out: Signature? = none,
}
  where (table_id is none) == (kind is :delivery | :write_off)
    and (trim_id is none) == (kind is :finish)

pub data Effect { supply: Int = 0, used: Int = 0, finished: Int = 0 }

pub fn Entry.effect(self) -> Effect {
  if @struck_out is not none { return Effect {} }
  match @kind {
    :delivery => Effect { supply: @amount }
    :write_off => Effect { supply: -@amount }
    :draw => Effect { used: @amount }
    :hand_back => Effect { used: -@amount }
    :finish => Effect { finished: @amount }
  }
}

// The keys of the totals that an entry adds to. One that has no trim or no table adds 0 under "".
pub fn Entry.trim_key(self) -> Text { @trim_id else "" }
pub fn Entry.table_key(self) -> Text { @table_id else "" }

pub data EntryIndexes { by_table: store.Index<Text>, by_trim: store.Index<Text> }

pub EntryIndexes is store.Indexes<Text, Entry> {
  fn add_keys(edit self, _id: Text, entry: Entry) {
    if entry.table_id is some(id) { @by_table.add(id) }
    if entry.trim_id is some(id) { @by_trim.add(id) }
  }
}
