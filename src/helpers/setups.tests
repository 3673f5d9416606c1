// Stretches of a season that scenes on several subjects start with.
import /share/amounts { Copies, Quantity }
import /src/recording
import ./requests { add_stones, drawing, handing_back, set_amount, starting }
import ./workroom { Workroom, open_workroom }

// Window makes 12 costumes with 168 plumes and 27 m of braid, and Door makes 8 with 82 and 18 m.
// That leaves 800 plumes and 255 m in the store.
pub fn make_twenty(room: Workroom) {
  room.ana.send(drawing(room.window, room.plumes, 180))
  room.ana.send(drawing(room.window, room.braid, 27))
  room.ana.send(Server.recording.finish(room.window, 12))
  room.ana.send(handing_back(room.window, room.plumes, 12))
  room.beto.send(drawing(room.door, room.plumes, 82))
  room.beto.send(drawing(room.door, room.braid, 18))
  room.beto.send(Server.recording.finish(room.door, 8))
}

// Window starts a batch, draws plumes for it and finishes costumes. The batch is left open.
pub fn batch_at_window(room: Workroom, size: Copies, drawn: Quantity, finished: Copies) {
  room.ana.send(starting(room.window, size))
  room.ana.send(drawing(room.window, room.plumes, drawn))
  room.ana.send(Server.recording.finish(room.window, finished))
}

// Window finishes 50 of the 100 costumes. Dora then adds 300 Stones, at 10 each, and Window draws
// 100 of them. Gives the Stones' id.
pub fn add_stones_halfway(room: Workroom) -> Text {
  room.ana.send(Server.recording.finish(room.window, 50))
  stones = add_stones(room, "Stones", 300)
  room.ana.send(drawing(room.window, stones, 100))
  stones
}

// Window then makes 10 costumes with those, exactly as planned.
pub fn make_ten_with_stones(room: Workroom) -> Text {
  stones = add_stones_halfway(room)
  room.ana.send(Server.recording.finish(room.window, 10))
  stones
}

// When the amount is doubled, Window has 20 plumes left over, and Door has 100 on its table.
pub fn double_with_trim_on_tables() -> Workroom {
  room = open_workroom()
  room.ana.send(drawing(room.window, room.plumes, 220))
  room.ana.send(Server.recording.finish(room.window, 20))
  room.beto.send(drawing(room.door, room.plumes, 100))
  set_amount(room, room.plumes, 20)
  room.ana.send(handing_back(room.window, room.plumes, 20))
  room.beto.send(drawing(room.door, room.plumes, 110))
  room.beto.send(Server.recording.finish(room.door, 10))
  room
}
