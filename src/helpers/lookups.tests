// Asking the server how the workroom stands.
import extra/data_table { Query }
import /share/forecast { Standing }
import /src/batches { Batch }
import /src/ledger { LedgerRow }
import /src/trim_report
import /src/trims
import /src/worktables { TableDetails, Worktable }
import ./workroom { Workroom }

// Gives the plumes and the centimeters of braid that are in the store.
pub fn in_store(room: Workroom) -> List<Int> {
  room.dora.send(Server.trims.list()).map(listed => listed.in_store)
}

fn worktable(room: Workroom, id: Str) -> Worktable {
  listed = room.dora.send(Server.worktables.list())
  copy listed.first_where(it => it.id == id) else panic("there's no such table")
}

pub fn batch_at(room: Workroom, table_id: Str) -> Batch {
  copy worktable(room, table_id).batch else panic("the table has no open batch")
}

// Gives the size of a table's open batch, and its costumes to go.
pub fn progress(room: Workroom, table_id: Str) -> (Int, Int)? {
  worktable(room, table_id).batch.map(batch => (Int(batch.size), Int(batch.to_go)))
}

pub fn table_details(room: Workroom, table_id: Str) -> TableDetails {
  copy worktable(room, table_id).details
}

pub fn standing_of(room: Workroom, trim_id: Str) -> Standing {
  room.dora.send(Server.trim_report.one(trim_id)).standing
}

// Gives the newest first.
pub fn ledger_rows(room: Workroom) -> List<LedgerRow> {
  room.ana.send(Server.ledger.list(Query {})).rows
}

pub fn newest_id(room: Workroom) -> Text { copy ledger_rows(room)[0].id }

// The id of Window's latest entry for that many costumes.
pub fn tally_of(room: Workroom, costumes: Int) -> Text {
  rows = room.ana.send(Server.ledger.latest_at(room.window))
  copy rows.filter(row => row.kind is :finish and row.amount == costumes)[0].id
}
