// What the server saves. Rows are held in memory, and each change is synced to a log on disk before
// the reply is sent. rules.stet has the rules that every change follows.
part batch_claims
part design_claims
part design_lemmas
part designs
part open_batches
part pace_starts
part rules
part totals
part waiting

import time
import unicode
import server/members
import server/saved_state
import server/store
import ../share/amounts { Amount, Copies, Count, Portion, Unit, max_amount }
import ../share/looks { Color, TrimKind }
import ./counted_use {
  has_settled_use, has_use, measured_use, use_once_closed, use_that_would_count,
}
import ./entry { Awaited, Effect, Entry, EntryIndexes, Signature, into_store, onto_table }
import ./roles { Role }

// A form shows the message that follows each `where`.
pub type UserName = Text
  where not it.is_blank() and it.char_count() <= 100, "Enter a name of up to 100 characters."

pub type Name = Text
  where not it.is_blank() and it.char_count() <= 60, "Enter a name of up to 60 characters."

pub data Costume { name: Name, copies: Copies, parade: time.Date? }

// One of the things that are sewn or glued onto the costume. One that's dropped from the design
// keeps its history.
pub data Trim {
  name: Name,
  kind: TrimKind,
  color: Color,
  unit: Unit,
  per_costume: Portion,
  is_dropped: Bool = false,

  // The designs that had it, before the present one. The default is for a trim that was saved
  // before designs had numbers, so a new trim has to give its own.
  past_designs: List<Int> = [0],
}

// A table may have several leaders, as for a day and a night shift, and a person may lead several.
pub data Worktable { name: Name, leader_ids: List<Text> }

// `supply` is what was delivered and not written off, and `used` is what the tables have drawn and
// not handed back. No value of this type can have more used than supplied.
pub data Stock { supply: Amount = 0, used: Amount = 0 } where used <= supply

pub fn Stock.in_store(self) -> Amount {
  claim @used + result == @supply

  @supply - @used
}

// Everyone in the workroom may see all of these rows.
pub type State {
  // By user id. Show these to others, and not email addresses.
  pub names: store.Table<Text, UserName> = store.Table(),
  pub costume: Costume? = none,
  pub trims: store.Table<Text, Trim> = store.Table(),            // by id
  pub worktables: store.Table<Text, Worktable> = store.Table(),  // by id

  // The number of the design that's being made now.
  pub readonly design: Int = 1,

  pace_starts: store.Table<Text, PaceStart> = store.Table(),     // by trim
  old_paces: store.Table<(Text, Int), OldPace> = store.Table(),  // by trim and amount

  pub readonly open_batches: store.Table<Text, Batch> = store.Table(),  // by table

  // By id, and so in the order that they were recorded.
  pub readonly ledger: store.Table<Text, Entry, store.InMemory, EntryIndexes> = store.Table(),

  // The ledger's totals.
  stock: store.Table<Text, Stock> = store.Table(),               // by trim
  table_use: store.Table<(Text, Text), Amount> = store.Table(),  // by table and trim
  table_output: store.Table<Text, Count> = store.Table(),        // finished costumes, by table
  pub readonly finished: Count = 0,

  // Finished costumes, by table and batch. Every batch that was ever started has a row.
  batch_output: store.Table<(Text, Text), Count> = store.Table(),
}

pub State is store.Tables

pub const database = saved_state.Database<State>.new()

// Users sign in with an email address that they've shown is theirs. Their session is in a cookie.
pub const store_options: saved_state.Options = saved_state.Options {
  members: members.Options {
    token_transport: :cookie,
    names: :confirmed_emails,
    // So that an admin who leaves can be removed by another. Any admin can then demote or disable
    // the rest, so say that in your README.
    top_role: Role.admin.rank(),
  },
}
