import calls { Edit }
import test_tabs { css }
import server/scenarios { wait }
import ./main { play }
import ./overview
import ./trims { TrimDetails }
import ./worktables { TableDetails }
import ./helpers/accounts { invited }
import ./helpers/lookups { in_store, ledger_rows, newest_id, table_details }
import ./helpers/requests { drawing, handing_back, refusal }
import ./helpers/screens { column }
import ./helpers/setups { make_twenty }
import ./helpers/workroom { open_workroom }

with scenarios

test "the ledger lists the newest entries first, and can be searched and filtered" with test_tabs {
  play(() => {
    room = open_workroom()
    make_twenty(room)
    room.dora.send(Server.recording.write_off(room.braid, 1.5, "Frayed"))
    tab = room.ana.open_tab("/ledger")
    expect tab.count(css("tbody tr")) == 10
    for (heading, newest, next) in [
      ("Trim", "1.5 m of Braid Frayed", "8 costumes"),
      ("What", "Written off", "Finished"),
      ("Table", "", "Door"),
      ("Who", "Dora", "Beto"),
    ] {
      expect column(tab, heading)[..2] == [newest, next]
    }

    tab.type(css("input[type=search]"), "beto braid")
    wait(2s)
    expect column(tab, "Trim") == ["18 m of Braid"]
    tab.visit("/ledger?filter=table:{room.window},trim:{room.plumes}")
    expect column(tab, "Trim") == ["12 pcs of Plumes", "180 pcs of Plumes"]
    tab.visit("/ledger?filter=kind:finish")
    expect column(tab, "Trim") == ["8 costumes", "12 costumes"]
  })
}

test "the second page starts where the first one ends" {
  play(() => {
    room = open_workroom()
    make_twenty(room)
    second = room.ana.send(Server.ledger.list(Query { page: 2, page_size: 4 }))
    expect second.total == 9 and second.rows.map(row => row.amount) == [12, 27_00, 180, 300_00]
  })
}

test "a leader strikes out a slip of the finger, and it no longer counts" with test_tabs {
  play(() => {
    room = open_workroom()
    make_twenty(room)
    room.ana.send(Server.recording.finish(room.window, 55))
    tab = room.ana.open_tab("/tables/{room.window}")
    expect tab.texts(css(".latest li span"))
      == ["55 costumes", "12 pcs of Plumes", "12 costumes", "27 m of Braid", "180 pcs of Plumes"]
    tab.click("Strike out Finished: 55 costumes")
    tab.click("Strike it out")
    expect tab.texts(css("del")) == ["55 costumes"] and tab.is_visible("Struck out by Ana")
    expect tab.is_visible("Led by Ana · 12 costumes finished")
    tab.click("Forecast")
    expect tab.is_visible("Plumes will run out at costume 85")
  })
}

test "an entry is struck out once, by someone who could have recorded it" {
  play(() => {
    room = open_workroom()
    is_draw = each(true, false)
    if is_draw {
      room.ana.send(drawing(room.window, room.plumes, 5))
    } else {
      room.dora.send(Server.recording.deliver(room.plumes, 5, ""))
    }

    (author, other) = if is_draw {
      (copy room.ana, copy room.dora)
    } else {
      (copy room.dora, copy room.ana)
    }

    striking = Server.ledger.strike_out(newest_id(room))
    for outsider in [other, copy room.beto] {
      expect not outsider.send(Server.ledger.list(Query {})).rows[0].may_strike_out
      expect outsider.send(striking) fails e and e.kind is :forbidden
    }

    expect author.send(Server.ledger.list(Query {})).rows[0].may_strike_out
    author.send(striking)
    expect refusal(author, striking) == "That entry is already struck out."
    expect in_store(room) == [1050, 300_00]
  })
}

test "an entry that later ones rest on can't be struck out" {
  play(() => {
    room = open_workroom()
    delivery = newest_id(room)
    room.ana.send(drawing(room.window, room.braid, 100))
    draw = newest_id(room)
    room.ana.send(handing_back(room.window, room.braid, 40))
    hand_back = newest_id(room)
    room.beto.send(drawing(room.door, room.braid, 240))

    expect refusal(room.ana, Server.ledger.strike_out(draw))
      .ends_with("Strike out the hand-back first.")
    expect refusal(room.ana, Server.ledger.strike_out(hand_back))
      .ends_with("the store no longer has that much.")
    expect refusal(room.dora, Server.ledger.strike_out(delivery))
      .ends_with("the store no longer has that much.")
    expect in_store(room) == [1050, 0]
  })
}

test "the ledger shows the name that someone has chosen" with test_tabs {
  play(() => {
    tab = open_workroom().dora.open_tab("/account")
    tab.type("Your name, as the ledger shows it", "Dona Dora")
    tab.click("Change name")
    tab.click("Ledger")
    expect column(tab, "Who") == ["Dona Dora", "Dona Dora"]
  })
}

test "a batch whose finishing is struck out is on the table again" {
  play(() => {
    room = open_workroom()
    room.ana.send(drawing(room.window, room.plumes, 50))
    room.ana.send(Server.recording.finish(room.window, 5))
    room.ana.send(Server.ledger.strike_out(newest_id(room)))
    expect room.ana.send(Server.overview.everything()).trims[0].standing.on_tables == 50
  })
}

test "an entry that a fellow leader strikes out stays in the ledger, with both their names" {
  play(() => {
    (room, (caio, caio_id)) = (open_workroom(), invited("Caio"))
    was = table_details(room, room.window)
    shared_table = TableDetails { ..was, leader_ids: was.leader_ids + [caio_id] }
    _ = room.dora.send(Server.worktables.update(room.window, Edit.of(was, shared_table)))
    room.ana.send(drawing(room.window, room.plumes, 5))
    caio.send(Server.ledger.strike_out(newest_id(room)))

    row = copy ledger_rows(room)[0]
    expect row.amount == 5 and row.author == "Ana" and row.struck_out_by == "Caio"
    expect not row.may_strike_out
  })
}

test "a search or a filter that's far longer than a person's is refused" {
  play(() => {
    room = open_workroom()
    query = each(
      Query { search: "a".repeat(201) },
      Query { filter: List.filled_by(1000, i => "kind:{i}").join(",") },
    )
    expect room.ana.send(Server.ledger.list(query)) fails e and e.kind is :invalid
  })
}

test "a large workroom can search for a whole note, with every filter ticked" {
  play(() => {
    room = open_workroom()
    note = "é".repeat(200)
    room.dora.send(Server.recording.deliver(room.plumes, 1, note))
    var filters = EntryKind.all.map(kind => "kind:{kind.name}") + ["trim:{room.plumes}"]
    var table_filters: List<Text> = ["table:{room.window}"]
    for i in 0..100 {
      details = TrimDetails { name: "Stones {i}", kind: :stones, color: :red, per_costume: 1 }
      filters.push("trim:{room.dora.send(Server.trims.add(details, :pieces, none))}")
      hall = TableDetails { name: "Hall {i}", leader_ids: [] }
      table_filters.push("table:{room.dora.send(Server.worktables.add(hall))}")
    }

    room.ana.send(drawing(room.window, room.plumes, 5))
    by_note = Query { search: note, filter: filters.join(",") }
    expect room.ana.send(Server.ledger.list(by_note)).rows.map(row => row.amount) == [1]
    by_table = Query { filter: (filters + table_filters).join(",") }
    expect room.ana.send(Server.ledger.list(by_table)).rows.map(row => row.amount) == [5]
  })
}
