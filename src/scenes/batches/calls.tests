// Starting, resizing and closing batches. These call the server directly, as anyone could.
import calls { Seen }
import tasks
import extra/data_table { Query }
import server/scenarios { kill }
import /src/batches
import /src/ledger
import /src/main { play }
import /src/overview
import /src/recording
import /src/worktables
import /src/helpers/lookups { batch_at, progress, table_details, tally_of }
import /src/helpers/requests {
  add_hall, closing, refusal, resize_refusal, starting, strike_out_tally,
}
import /src/helpers/workroom { describe_costume, open_workroom }

with scenarios

test "a batch counts down what its table finishes, and stays open until it's closed" {
  play(() => {
    room = open_workroom()
    room.ana.send(starting(room.window, 20))
    room.ana.send(Server.recording.finish(room.window, 1))
    room.beto.send(Server.recording.finish(room.door, 7))
    kill()
    scenarios.start([])
    expect progress(room, room.window) == (20, 19) and progress(room, room.door) is none

    room.ana.send(Server.recording.finish(room.window, 21))
    expect progress(room, room.window) == (20, 0)
    expect resize_refusal(room.ana, room.window, batch_at(room, room.window), 25) == ""
    expect progress(room, room.window) == (25, 3)
    room.ana.send(closing(room, room.window))
    expect progress(room, room.window) is none

    // The ledger has the two first supplies and the three tallies.
    expect room.ana.send(Server.ledger.list(Query {})).total == 5
  })
}

test "a correction belongs where the old entry did, and what's struck out belongs nowhere" {
  play(() => {
    room = open_workroom()
    room.ana.send(Server.recording.finish(room.window, 1))
    room.ana.send(starting(room.window, 5))
    room.ana.send(Server.recording.finish(room.window, 2))
    room.ana.send(closing(room, room.window))
    room.ana.send(starting(room.window, 20))
    room.ana.send(Server.recording.finish(room.window, 3))

    room.ana.send(Server.ledger.correct(tally_of(room, 1), 11))
    room.ana.send(Server.ledger.correct(tally_of(room, 2), 12))
    expect progress(room, room.window) == (20, 17)
    room.ana.send(Server.ledger.correct(tally_of(room, 3), 13))
    expect progress(room, room.window) == (20, 7)
    strike_out_tally(room, 12)
    expect progress(room, room.window) == (20, 7)
    strike_out_tally(room, 13)
    expect progress(room, room.window) == (20, 20)
  })
}

test "only a table's leaders run its batch, and it has one at most" {
  play(() => {
    room = open_workroom()
    room.ana.send(starting(room.window, 60))
    batch = batch_at(room, room.window)
    expect refusal(room.ana, starting(room.window, 1))
      == "This table already has an open batch. Close that one first."
    not_theirs = "Only this table's leaders can record for it."
    for outsider in [room.beto, room.dora] {
      expect refusal(outsider, starting(room.window, 1)) == not_theirs
      expect resize_refusal(outsider, room.window, batch, 50) == not_theirs
      expect refusal(outsider, closing(room, room.window)) == not_theirs
    }

    expect room.beto.send(Server.batches.close(room.door, batch.id)) fails _
    expect batch_at(room, room.window) == batch
  })
}

test "a table can't be removed while it has an open batch" {
  play(() => {
    room = open_workroom()
    room.ana.send(starting(room.window, 60))
    seen = Seen.of(table_details(room, room.window))
    removing = Server.worktables.remove(room.window, seen)
    expect refusal(room.dora, removing)
      == "This table has an open batch. One of its leaders has to close that first."
    room.ana.send(closing(room, room.window))
    expect refusal(room.dora, removing) == ""
  })
}

test "a screen that's out of date can't change a later batch, or undo a new size" {
  play(() => {
    room = open_workroom()
    room.ana.send(starting(room.window, 70))
    (first, closing_first) = (batch_at(room, room.window), closing(room, room.window))
    room.ana.send(closing_first)
    expect resize_refusal(room.ana, room.window, first, 5) == "That batch has been closed."
    room.ana.send(starting(room.window, 70))
    expect refusal(room.ana, closing_first) == "That batch has been closed."
    expect resize_refusal(room.ana, room.window, first, 5) == "That batch has been closed."

    second = batch_at(room, room.window)
    expect resize_refusal(room.ana, room.window, second, 60) == ""
    expect resize_refusal(room.ana, room.window, second, 50) != ""
    expect progress(room, room.window) == (60, 60)
  })
}

test "nothing may put more costumes under way than are left to make" {
  play(() => {
    room = open_workroom()
    room.ana.send(starting(room.window, 60))
    before = room.dora.send(Server.overview.everything())
    taken = "Other tables' batches have 60 of the 100 costumes left to make."
    expect refusal(room.beto, starting(room.door, 41)) == taken
    expect refusal(room.beto, Server.recording.finish(room.door, 41)) == taken
    expect describe_costume(room.dora, 59) fails e
      and e.message == "The tables have finished 0, and have 60 more under way."
    expect room.dora.send(Server.overview.everything()) == before

    room.beto.send(starting(room.door, 40))
    room.ana.send(Server.recording.finish(room.window, 10))
    expect refusal(room.ana, Server.ledger.correct(tally_of(room, 10), 61))
      == "That would make 61 costumes, with 40 more under way, out of 100."
    expect resize_refusal(room.ana, room.window, batch_at(room, room.window), 61)
      == "This batch can be of at most 60. Other tables' batches have 40 of the 90 costumes left to make."
    expect refusal(room.ana, Server.recording.finish(room.window, 51)) != ""
    expect progress(room, room.window) == (60, 50)

    room.beto.send(closing(room, room.door))
    room.ana.send(Server.recording.finish(room.window, 55))
    expect progress(room, room.window) == (60, 0)
  })
}

test "with every costume taken, a batch's own counts can still be mended, but no older one raised" {
  play(() => {
    room = open_workroom()
    room.ana.send(Server.recording.finish(room.window, 5))
    room.ana.send(starting(room.window, 95))
    room.ana.send(Server.recording.finish(room.window, 10))
    expect refusal(room.ana, Server.ledger.correct(tally_of(room, 5), 6))
      == "That would make 16 costumes, with 85 more under way, out of 100."
    room.ana.send(Server.ledger.correct(tally_of(room, 10), 95))
    strike_out_tally(room, 95)
    expect progress(room, room.window) == (95, 95)
    describe_costume(room.dora, 100)
  })
}

test "when two tables race for the last costumes, exactly one gets them" {
  play(() => {
    simulate(only: [], () => {
      room = open_workroom()
      hall = add_hall(room)
      room.ana.send(starting(room.window, 70))
      racers = [(copy room.beto, starting(room.door, 30)), (copy room.ana, starting(hall, 30))]
      refusals = tasks.map_index(2, i => refusal(racers[i].0, racers[i].1))
      expect refusals.sorted()
        == ["", "Other tables' batches have 100 of the 100 costumes left to make."]
      for i, table_id in [room.door, hall] {
        expect (progress(room, table_id) is none) == (refusals[i] != "")
      }
    })
  })
}
