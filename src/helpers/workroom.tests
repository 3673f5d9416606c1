// The workroom that most scenes start from.
import calls { Edit }
import time
import server/scenarios { TestClient }
import /share/amounts { Copies }
import /src/costume { Costume }
import /src/recording
import /src/trims { TrimDetails }
import /src/worktables { TableDetails }
import ./accounts { invited }

// Dora is the designer. Ana leads the Window table, and Beto the Door table. The rest are ids.
pub data Workroom {
  dora: TestClient,
  ana: TestClient,
  beto: TestClient,
  window: Text,
  door: Text,
  plumes: Text,
  braid: Text,
}

// There are 100 Firebirds to make. Each takes 10 of the 1,050 plumes, and 2.5 of the 300 meters of
// braid.
pub fn open_workroom() -> Workroom {
  ((dora, _), (ana, ana_id), (beto, beto_id)) =
    (invited("Dora", :designer), invited("Ana"), invited("Beto"))
  describe_costume(dora, 100)
  plumes = TrimDetails { name: "Plumes", kind: :feathers, color: :pink, per_costume: 10 }
  braid = TrimDetails { name: "Braid", kind: :braid, color: :gold, per_costume: 2.5 }
  Workroom {
    window: dora.send(Server.worktables.add(TableDetails { name: "Window", leader_ids: [ana_id] })),
    door: dora.send(Server.worktables.add(TableDetails { name: "Door", leader_ids: [beto_id] })),
    plumes: dora.send(Server.trims.add(plumes, :pieces, 1050)),
    braid: dora.send(Server.trims.add(braid, :meters, 300)),
    dora,
    ana,
    beto,
  }
}

// The costume has 10 of the 1,050 plumes, and no other trim.
pub fn plumes_only() -> Workroom {
  room = open_workroom()
  room.dora.send(Server.trims.set_dropped(room.braid, true))
  room
}

pub fn describe_costume(designer: TestClient, copies: Copies, parade: time.Date? = none) {
  saved = designer.send(Server.costume.details())
  firebird = Costume { name: "Firebird", copies, parade }
  _ = designer.send(Server.costume.describe(Edit.of(saved, some(firebird))))
}

pub fn with_600_plumes() -> Workroom {
  room = plumes_only()
  room.dora.send(Server.recording.write_off(room.plumes, 450, ""))
  room
}
