// Striking out a mistake.
import calls { Edit }
import test_tabs { css }
import extra/data_table { Query }
import server/scenarios
import /share/entry_kinds
import /src/ledger
import /src/main { play }
import /src/overview
import /src/recording
import /src/trims
import /src/worktables { TableDetails }
import /src/helpers/accounts { invited }
import /src/helpers/forms { correct_on_screen }
import /src/helpers/lookups { in_store, ledger_rows, newest_id, table_details }
import /src/helpers/requests { drawing, handing_back, refusal }
import /src/helpers/screens { outlook }
import /src/helpers/setups { make_twenty }
import /src/helpers/workroom { open_workroom, plumes_only }

with scenarios

test "a leader strikes out a mistyped count, and it no longer counts" with test_tabs {
  play(() => {
    room = open_workroom()
    make_twenty(room)
    room.ana.send(Server.recording.finish(room.window, 55))
    tab = room.ana.open_tab("/tables/{room.window}")
    expect tab.texts(css(".latest li span"))
      == ["55 costumes", "12 pcs of Plumes", "12 costumes", "27 m of Braid", "180 pcs of Plumes"]
    tab.click("Strike out Finished: 55 costumes")
    tab.click("Strike it out")
    expect tab.texts(css("del")) == ["55 costumes"] and tab.is_visible("Struck out by Ana")
    expect tab.is_visible("Led by Ana · 12 costumes finished")
    tab.click("Forecast")
    expect tab.is_visible("Plumes will run out at costume 85")
  })
}

test "an entry is struck out once, by someone who could have recorded it" {
  play(() => {
    room = open_workroom()
    is_draw = each(true, false)
    if is_draw {
      room.ana.send(drawing(room.window, room.plumes, 5))
    } else {
      room.dora.send(Server.recording.deliver(room.plumes, 5, ""))
    }

    (author, other) = if is_draw {
      (copy room.ana, copy room.dora)
    } else {
      (copy room.dora, copy room.ana)
    }

    striking = Server.ledger.strike_out(newest_id(room))
    for outsider in [other, copy room.beto] {
      expect not outsider.send(Server.ledger.list(Query {})).rows[0].may_mend
      expect outsider.send(striking) fails e and e.kind is :forbidden
    }

    expect author.send(Server.ledger.list(Query {})).rows[0].may_mend
    author.send(striking)
    expect refusal(author, striking) == "That entry is already struck out."
    expect in_store(room) == [1050, 300_00]
  })
}

test "an entry that later ones rest on can't be struck out" {
  play(() => {
    room = open_workroom()
    delivery = newest_id(room)
    room.ana.send(drawing(room.window, room.braid, 100))
    draw = newest_id(room)
    room.ana.send(handing_back(room.window, room.braid, 40))
    hand_back = newest_id(room)
    room.beto.send(drawing(room.door, room.braid, 240))

    expect refusal(room.ana, Server.ledger.strike_out(draw))
      .ends_with("Strike out the hand-back first.")
    expect refusal(room.ana, Server.ledger.strike_out(hand_back))
      .ends_with("the store no longer has that much.")
    expect refusal(room.dora, Server.ledger.strike_out(delivery))
      .ends_with("the store no longer has that much.")
    expect in_store(room) == [1050, 0]
  })
}

test "what was drawn before a tally is on the table again, once that is struck out" {
  play(() => {
    room = open_workroom()
    room.ana.send(drawing(room.window, room.plumes, 50))
    room.ana.send(Server.recording.finish(room.window, 5))
    room.ana.send(Server.ledger.strike_out(newest_id(room)))
    expect room.ana.send(Server.overview.everything()).trims[0].standing.on_tables == 50
  })
}

test "an entry that a fellow leader strikes out stays in the ledger, with both their names" {
  play(() => {
    (room, (caio, caio_id)) = (open_workroom(), invited("Caio"))
    was = table_details(room, room.window)
    shared_table = TableDetails { ..was, leader_ids: was.leader_ids + [caio_id] }
    _ = room.dora.send(Server.worktables.update(room.window, Edit.of(was, shared_table)))
    room.ana.send(drawing(room.window, room.plumes, 5))
    caio.send(Server.ledger.strike_out(newest_id(room)))

    row = copy ledger_rows(room)[0]
    expect row.amount == 5 and row.author == "Ana" and row.struck_out_by == "Caio"
    expect not row.may_mend
  })
}

test "striking out a correction doesn't bring back the old entry" with test_tabs {
  play(() => {
    room = plumes_only()
    room.ana.send(drawing(room.window, room.plumes, 24))
    tab = room.ana.open_tab(if each(true, false) { "/ledger" } else { "/tables/{room.window}" })
    correct_on_screen(tab, "Drawn: 24 pcs of Plumes", "420")
    tab.click("Strike out Drawn: 420 pcs of Plumes")
    tab.click("Strike it out")
    expect tab.texts(css("del")) == ["420 pcs of Plumes", "24 pcs of Plumes"]
    for offer in ["Correct", "Strike out"] { expect tab.count(css("button", text: offer)) == 0 }
    expect outlook(room).in_store == "1,050 pcs"
  })
}
