// Reading and searching the ledger.
import calls
import test_tabs { css }
import extra/data_table { Query }
import server/scenarios { wait }
import /share/entry_kinds { EntryKind }
import /src/ledger
import /src/main { play }
import /src/overview
import /src/recording
import /src/trims { TrimDetails }
import /src/worktables { TableDetails }
import /src/helpers/requests { drawing }
import /src/helpers/screens { column }
import /src/helpers/setups { make_twenty }
import /src/helpers/workroom { open_workroom, plumes_only }

with scenarios

test "the ledger lists the newest entries first, and can be searched and filtered" with test_tabs {
  play(() => {
    room = open_workroom()
    make_twenty(room)
    room.dora.send(Server.recording.write_off(room.braid, 1.5, "Frayed"))
    tab = room.ana.open_tab("/ledger")
    expect tab.count(css("tbody tr")) == 10
    for (heading, newest, next) in [
      ("Trim", "1.5 m of Braid Frayed", "8 costumes"),
      ("What", "Written off", "Finished"),
      ("Table", "", "Door"),
      ("Who", "Dora", "Beto"),
    ] {
      expect column(tab, heading)[..2] == [newest, next]
    }

    tab.type(css("input[type=search]"), "beto braid")
    wait(2s)
    expect column(tab, "Trim") == ["18 m of Braid"]
    tab.visit("/ledger?filter=table:{room.window},trim:{room.plumes}")
    expect column(tab, "Trim") == ["12 pcs of Plumes", "180 pcs of Plumes"]
    tab.visit("/ledger?filter=kind:finish")
    expect column(tab, "Trim") == ["8 costumes", "12 costumes"]
  })
}

test "the second page starts where the first one ends" {
  play(() => {
    room = open_workroom()
    make_twenty(room)
    second = room.ana.send(Server.ledger.list(Query { page: 2, page_size: 4 }))
    expect second.total == 9 and second.rows.map(row => row.amount) == [12, 27_00, 180, 300_00]
  })
}

test "the ledger shows the name that someone has chosen" with test_tabs {
  play(() => {
    tab = open_workroom().dora.open_tab("/account")
    tab.type("Your name, as the ledger shows it", "Dona Dora")
    tab.click("Change name")
    tab.click("Ledger")
    expect column(tab, "Who") == ["Dona Dora", "Dona Dora"]
  })
}

test "a search or a filter that's far longer than a person's is refused" {
  play(() => {
    room = open_workroom()
    query = each(
      Query { search: "a".repeat(201) },
      Query { filter: List.filled_by(1000, i => "kind:{i}").join(",") },
    )
    expect room.ana.send(Server.ledger.list(query)) fails e and e.kind is :invalid
  })
}

test "a large workroom can search for a whole note, with every filter ticked" {
  play(() => {
    room = open_workroom()
    note = "é".repeat(200)
    room.dora.send(Server.recording.deliver(room.plumes, 1, note))
    var filters = EntryKind.all.map(kind => "kind:{kind.name}") + ["trim:{room.plumes}"]
    var table_filters: List<Text> = ["table:{room.window}"]
    for i in 0..100 {
      details = TrimDetails { name: "Stones {i}", kind: :stones, color: :red, per_costume: 1 }
      filters.push("trim:{room.dora.send(Server.trims.add(details, :pieces, none))}")
      hall = TableDetails { name: "Hall {i}", leader_ids: [] }
      table_filters.push("table:{room.dora.send(Server.worktables.add(hall))}")
    }

    room.ana.send(drawing(room.window, room.plumes, 5))
    by_note = Query { search: note, filter: filters.join(",") }
    expect room.ana.send(Server.ledger.list(by_note)).rows.map(row => row.amount) == [1]
    by_table = Query { filter: (filters + table_filters).join(",") }
    expect room.ana.send(Server.ledger.list(by_table)).rows.map(row => row.amount) == [5]
  })
}

test "a search finds a table's name, but no amount" with test_tabs {
  play(() => {
    room = plumes_only()
    room.ana.send(drawing(room.window, room.plumes, 240))
    tab = room.ana.open_tab("/ledger")
    tab.type("Search", "window")
    wait(2s)
    expect column(tab, "Trim") == ["240 pcs of Plumes"]
    tab.type("Search", "240")
    wait(2s)
    expect not tab.screen().contains("pcs of")
    expect room.ana.send(Server.ledger.list(Query { search: "240" })).total == 0
  })
}
