// How the screens show the costumes and the use that a pace leaves out.
import test_tabs
import server/scenarios
import /src/ledger
import /src/main { play }
import /src/recording
import /src/helpers/lookups { tally_of }
import /src/helpers/requests { drawing }
import /src/helpers/screens { points, table_paces }
import /src/helpers/setups { double_with_trim_on_tables, make_ten_with_stones }
import /src/helpers/workroom { open_workroom }

with scenarios, test_tabs

test "the prototype's line starts after the costumes from before a trim was added" {
  play(() => {
    room = open_workroom()
    stones = make_ten_with_stones(room)
    room.ana.send(Server.ledger.correct(tally_of(room, 50), 49))
    tab = room.ana.open_tab("/trims/{stones}")

    // The top is 510, and the supply is 300.
    expect points(tab, "planned") == "49.0,100.0 100.0,0.0"
    expect points(tab, "supply") == "0.0,41.2 100.0,41.2"
  })
}

test "the prototype's line starts above the use from before a new amount" {
  play(() => {
    room = double_with_trim_on_tables()
    tab = room.ana.open_tab("/trims/{room.plumes}")

    // It goes from 200 to the top, which is 1,800. The supply is 1,050.
    expect points(tab, "planned") == "20.0,88.9 100.0,0.0"
    expect points(tab, "supply") == "0.0,41.7 100.0,41.7"
  })
}

test "a table's pace says what it goes by, if that isn't all of its costumes and use" {
  play(() => {
    room = open_workroom()
    stones = make_ten_with_stones(room)
    room.ana.send(Server.ledger.correct(tally_of(room, 50), 49))
    room.beto.send(drawing(room.door, stones, 20))
    room.beto.send(Server.recording.finish(room.door, 2))
    expect table_paces(room.ana.open_tab("/trims/{stones}"))
      == ["10 pcs 100 pcs on 10 costumes", "10 pcs"]
  })
}
