// Asking the server how the workroom stands.
import extra/data_table { Query }
import /src/batches { Batch }
import /src/ledger
import /src/trims
import /src/worktables
import ./workroom { Workroom }

// Gives the plumes and the centimeters of braid that are in the store.
pub fn in_store(room: Workroom) -> List<Int> {
  room.dora.send(Server.trims.list()).map(listed => listed.in_store)
}

fn open_batch(room: Workroom, table_id: Str) -> Batch? {
  copy room.dora.send(Server.worktables.list()).first_where(it => it.id == table_id)?.batch
}

pub fn batch_at(room: Workroom, table_id: Str) -> Batch {
  open_batch(room, table_id) else panic("the table has no open batch")
}

// Gives the size of a table's open batch, and its costumes to go.
pub fn progress(room: Workroom, table_id: Str) -> (Int, Int)? {
  open_batch(room, table_id).map(batch => (Int(batch.size), Int(batch.to_go)))
}

pub fn ledger_rows(room: Workroom) -> List<ledger.LedgerRow> {
  room.ana.send(Server.ledger.list(Query {})).rows
}

pub fn newest_id(room: Workroom) -> Text {
  copy room.dora.send(Server.ledger.list(Query {})).rows[0].id
}

// The id of Window's latest entry for that many costumes.
pub fn tally_of(room: Workroom, costumes: Int) -> Text {
  rows = room.ana.send(Server.ledger.latest_at(room.window))
  copy rows.filter(row => row.kind is :finish and row.amount == costumes)[0].id
}
