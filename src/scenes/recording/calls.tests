// Recording draws, hand-backs and finished costumes. These call the server directly, as anyone
// could.
import calls { Edit, Seen }
import tasks
import server/scenarios { anonymous, kill, start }
import /src/main { play }
import /src/recording { Line }
import /src/trims
import /src/worktables { TableDetails }
import /src/helpers/lookups { in_store, table_details }
import /src/helpers/requests { drawing, handing_back, refusal }
import /src/helpers/workroom { Workroom, describe_costume, open_workroom }

with scenarios

test "the store follows draws, hand-backs, deliveries and write-offs" {
  play(() => {
    room = open_workroom()
    room.ana.send(drawing(room.window, room.plumes, 200))
    room.beto.send(drawing(room.door, room.braid, 12.75))
    room.ana.send(handing_back(room.window, room.plumes, 30))
    room.dora.send(Server.recording.deliver(room.plumes, 5, "Found"))
    room.dora.send(Server.recording.write_off(room.braid, 0.25, "Frayed"))
    expect in_store(room) == [885, 287_00]
  })
}

test "only a table's leaders record for it" {
  play(() => {
    room = open_workroom()
    room.ana.send(drawing(room.window, room.plumes, 20))
    for call in [
      drawing(room.window, room.plumes, 1),
      handing_back(room.window, room.plumes, 1),
      Server.recording.finish(room.window, 1),
    ] {
      expect refusal(room.beto, call) == "Only this table's leaders can record for it."
      expect refusal(room.dora, call) == "Only this table's leaders can record for it."
      expect anonymous().send(call) fails e and e.kind is :signed_out
      expect refusal(room.ana, call) == ""
    }
  })
}

test "a leader who is taken off a table can no longer record for it" {
  play(() => {
    room = open_workroom()
    was = table_details(room, room.window)
    _ = room.dora.send(Server.worktables.update(room.window, Edit.of(was, TableDetails {
      ..was,
      leader_ids: [],
    })))

    expect room.ana.send(drawing(room.window, room.plumes, 1)) fails e and e.kind is :forbidden
  })
}

test "when two tables race for the last of a trim, exactly one gets it" {
  play(() => {
    simulate(only: [], () => {
      room = open_workroom()
      racers = [(copy room.ana, copy room.window), (copy room.beto, copy room.door)]
      replies =
        tasks.map_index(2, i => racers[i].0.post_call(drawing(racers[i].1, room.plumes, 1050)))
      expect replies.count(reply => reply.status() == 200) == 1
      expect replies.count(reply => reply.contains("The store has run out of Plumes.")) == 1
      expect in_store(room) == [0, 300_00]
    })
  })
}

test "a slip is saved whole or not at all" {
  play(() => {
    room = open_workroom()
    lines = [
      Line { trim_id: room.plumes, quantity: 600 },
      Line { trim_id: room.braid, quantity: 300.01 },
    ]
    expect refusal(room.ana, Server.recording.draw(room.window, lines))
      == "The store has only 300 m of Braid."
    expect room.ana.send(Server.recording.draw(room.window, [copy lines[0], copy lines[0]])) fails _
    expect in_store(room) == [1050, 300_00]
  })
}

test "a slip may have as many lines as there are trims, and no more" {
  play(() => {
    room = open_workroom()
    line = Line { trim_id: room.plumes, quantity: 1 }
    room.ana.send(Server.recording.draw(room.window, List.filled(2, line)))
    room.ana.send(drawing(room.window, room.plumes, 8))
    for call in [
      Server.recording.draw(room.window, List.filled(3, line)),
      Server.recording.hand_back(room.window, List.filled(3, line)),
    ] {
      expect refusal(room.ana, call) == "That slip has more lines than there are trims."
    }

    expect in_store(room) == [1040, 300_00]
  })
}

test "each mistake is explained" {
  play(() => {
    room = open_workroom()
    Workroom { dora, ana, beto, window, door, plumes, braid } = room
    ana.send(drawing(window, plumes, 20))
    expect refusal(ana, Server.recording.draw(window, []))
      == "Enter an amount for at least one trim."
    expect refusal(ana, drawing(window, plumes, 0.5)) == "Enter a whole number of pieces."
    expect refusal(ana, drawing(window, "beads", 1)) == "There's no such trim."
    expect refusal(ana, handing_back(window, plumes, 21))
      == "This table can hand back at most 20 pcs of Plumes."
    expect refusal(beto, handing_back(door, plumes, 1)) == "This table has no Plumes to hand back."
    expect refusal(dora, Server.recording.write_off(plumes, 1031, ""))
      == "The store has only 1,030 pcs of Plumes."

    dora.send(Server.trims.set_dropped(plumes, true))
    expect refusal(ana, drawing(window, plumes, 1))
      == "The designer has dropped Plumes from the costume."
    expect refusal(ana, handing_back(window, plumes, 20)) == ""

    ana.send(drawing(window, braid, 1))
    seen = Seen.of(table_details(room, window))
    expect refusal(dora, Server.worktables.remove(window, seen))
      .starts_with("This table is in the ledger")
  })
}

test "the tables can't finish more costumes than are to be made" {
  play(() => {
    room = open_workroom()
    room.ana.send(Server.recording.finish(room.window, 97))
    expect refusal(room.beto, Server.recording.finish(room.door, 4))
      == "There are only 3 costumes left to make."
    room.beto.send(Server.recording.finish(room.door, 3))
    expect refusal(room.ana, Server.recording.finish(room.window, 1))
      == "Every costume is already finished."
    expect describe_costume(room.dora, 99) fails e
      and e.message == "The tables have already finished 100."
    describe_costume(room.dora, 101)
    describe_costume(room.dora, 100)
  })
}

test "a draw is saved once, even if the server crashes or its disk fails" {
  play(() => {
    room = open_workroom()
    same_call = room.ana.with_header("idempotency-key", "first-draw")
    _ = simulate(() => same_call.post_call(drawing(room.window, room.plumes, 50)))
    same_call.send(drawing(room.window, room.plumes, 50))
    kill()
    start([])
    expect in_store(room) == [1000, 300_00]
  })
}
