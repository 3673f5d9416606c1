// The workroom that most scenes start from.
import calls { Edit, ExportCall }
import time
import server/scenarios { TestClient }
import ../share/amounts { Copies, Quantity }
import ./batches { Batch }
import ./costume { Costume }
import ./people { invited }
import ./recording { Line }
import ./trims { TrimDetails }
import ./worktables { TableDetails }

// Dora is the designer. Ana leads the Window table, and Beto the Door table. The rest are ids.
pub data Workroom {
  dora: TestClient,
  ana: TestClient,
  beto: TestClient,
  window: Text,
  door: Text,
  plumes: Text,
  braid: Text,
}

// There are 100 Firebirds to make. Each takes 10 of the 1,050 plumes, and 2.5 of the 300 meters of
// braid.
pub fn open_workroom() -> Workroom {
  ((dora, _), (ana, ana_id), (beto, beto_id)) =
    (invited("Dora", :designer), invited("Ana"), invited("Beto"))
  describe_costume(dora, 100)
  plumes = TrimDetails { name: "Plumes", kind: :feathers, color: :pink, per_costume: 10 }
  braid = TrimDetails { name: "Braid", kind: :braid, color: :gold, per_costume: 2.5 }
  Workroom {
    window: dora.send(Server.worktables.add(TableDetails { name: "Window", leader_ids: [ana_id] })),
    door: dora.send(Server.worktables.add(TableDetails { name: "Door", leader_ids: [beto_id] })),
    plumes: dora.send(Server.trims.add(plumes, :pieces, 1050)),
    braid: dora.send(Server.trims.add(braid, :meters, 300)),
    dora,
    ana,
    beto,
  }
}

// Window makes 12 costumes with 168 plumes and 27 m of braid, and Door makes 8 with 82 and 18 m.
// That leaves 800 plumes and 255 m in the store.
pub fn make_twenty(room: Workroom) {
  room.ana.send(drawing(room.window, room.plumes, 180))
  room.ana.send(drawing(room.window, room.braid, 27))
  room.ana.send(Server.recording.finish(room.window, 12))
  room.ana.send(handing_back(room.window, room.plumes, 12))
  room.beto.send(drawing(room.door, room.plumes, 82))
  room.beto.send(drawing(room.door, room.braid, 18))
  room.beto.send(Server.recording.finish(room.door, 8))
}

pub fn describe_costume(designer: TestClient, copies: Copies, parade: time.Date? = none) {
  saved = designer.send(Server.costume.details())
  firebird = Costume { name: "Firebird", copies, parade }
  _ = designer.send(Server.costume.describe(Edit.of(saved, some(firebird))))
}

pub fn edit_trim(room: Workroom, trim_id: Str, change: fn(edit TrimDetails)) {
  was = copy room.dora.send(Server.trims.list()).filter(it => it.trim.id == trim_id)[0].details
  var details = copy was
  change(edit details)
  _ = room.dora.send(Server.trims.update(trim_id, Edit.of(was, details)))
}

pub fn set_amount(room: Workroom, trim_id: Str, amount: Quantity) {
  edit_trim(room, trim_id, details => details.per_costume = amount)
}

pub fn drawing(table_id: Str, trim_id: Str, quantity: Quantity) -> ExportCall<()> {
  Server.recording.draw(table_id, [Line { trim_id, quantity }])
}

pub fn handing_back(table_id: Str, trim_id: Str, quantity: Quantity) -> ExportCall<()> {
  Server.recording.hand_back(table_id, [Line { trim_id, quantity }])
}

pub fn starting(table_id: Str, size: Copies) -> ExportCall<()> {
  Server.batches.start(table_id, size)
}

pub fn closing(room: Workroom, table_id: Str) -> ExportCall<()> {
  Server.batches.close(table_id, batch_at(room, table_id).id)
}

fn open_batch(room: Workroom, table_id: Str) -> Batch? {
  copy room.dora.send(Server.worktables.list()).first_where(it => it.id == table_id)?.batch
}

pub fn batch_at(room: Workroom, table_id: Str) -> Batch {
  open_batch(room, table_id) else panic("the table has no open batch")
}

// Gives the size of a table's open batch, and its costumes to go.
pub fn progress(room: Workroom, table_id: Str) -> (Int, Int)? {
  open_batch(room, table_id).map(batch => (Int(batch.size), Int(batch.to_go)))
}

// Gives the plumes and the centimeters of braid that are in the store.
pub fn in_store(room: Workroom) -> List<Int> {
  room.dora.send(Server.trims.list()).map(listed => listed.in_store)
}

// Gives the message that a call is refused with, or "" if it's accepted.
pub fn refusal(client: TestClient, call: ExportCall<()>) -> Text {
  client.send(call) catch e { return copy e.message }
  ""
}

// The same for a new size, from someone whose screen shows `batch`.
pub fn resize_refusal(client: TestClient, table_id: Str, batch: Batch, size: Copies) -> Text {
  call = Server.batches.resize(table_id, batch.id, Edit.of(batch.size, size))
  _ = client.send(call) catch e { return copy e.message }
  ""
}
