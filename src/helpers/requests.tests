// The calls that scenes make most. `Server.FILE.NAME(…)` makes the call that the page would, and a
// client's `send` sends it and returns the result, or fails as it would on the page.
import calls { Edit, ExportCall }
import server/scenarios { TestClient }
import /share/amounts { Copies, Quantity }
import /src/batches { Batch }
import /src/ledger
import /src/recording { Line }
import /src/trims { TrimDetails }
import /src/worktables { TableDetails }
import ./lookups { batch_at, table_details, tally_of }
import ./workroom { Workroom }

// Adds a trim of which each costume takes 10 pieces, and gives its id.
pub fn add_stones(room: Workroom, name: Str, supply: Quantity?) -> Text {
  details = TrimDetails { name, kind: :stones, color: :red, per_costume: 10 }
  room.dora.send(Server.trims.add(details, :pieces, supply))
}

// Adds a third table, which Ana leads too, and gives its id.
pub fn add_hall(room: Workroom) -> Text {
  details = TableDetails { ..table_details(room, room.window), name: "Hall" }
  room.dora.send(Server.worktables.add(details))
}

pub fn edit_trim(room: Workroom, trim_id: Str, change: fn(edit TrimDetails)) {
  was = copy room.dora.send(Server.trims.list()).filter(it => it.trim.id == trim_id)[0].details
  var details = copy was
  change(edit details)
  _ = room.dora.send(Server.trims.update(trim_id, Edit.of(was, details)))
}

pub fn set_amount(room: Workroom, trim_id: Str, amount: Quantity) {
  edit_trim(room, trim_id, details => details.per_costume = amount)
}

pub fn drawing(table_id: Str, trim_id: Str, quantity: Quantity) -> ExportCall<()> {
  Server.recording.draw(table_id, [Line { trim_id, quantity }])
}

pub fn handing_back(table_id: Str, trim_id: Str, quantity: Quantity) -> ExportCall<()> {
  Server.recording.hand_back(table_id, [Line { trim_id, quantity }])
}

pub fn starting(table_id: Str, size: Copies) -> ExportCall<()> {
  Server.batches.start(table_id, size)
}

pub fn closing(room: Workroom, table_id: Str) -> ExportCall<()> {
  Server.batches.close(table_id, batch_at(room, table_id).id)
}

pub fn strike_out_tally(room: Workroom, costumes: Int) {
  room.ana.send(Server.ledger.strike_out(tally_of(room, costumes)))
}

// Gives the message that a call is refused with, or "" if it's accepted.
pub fn refusal(client: TestClient, call: ExportCall<()>) -> Text {
  client.send(call) catch e { return copy e.message }
  ""
}

// The same for a new size, from someone whose screen shows `batch`.
pub fn resize_refusal(client: TestClient, table_id: Str, batch: Batch, size: Copies) -> Text {
  call = Server.batches.resize(table_id, batch.id, Edit.of(batch.size, size))
  _ = client.send(call) catch e { return copy e.message }
  ""
}
