// A leader's day, through the page.
import test_tabs { css }
import server/scenarios { becomes_true, wait }
import /src/main { play }
import /src/trims
import /src/helpers/lookups { in_store }
import /src/helpers/requests { drawing }
import /src/helpers/screens { cells, column }
import /src/helpers/setups { make_twenty }
import /src/helpers/workroom { open_workroom }

with scenarios, test_tabs

test "a leader draws for five costumes, finishes them, and hands back what's left" {
  play(() => {
    room = open_workroom()
    tab = room.ana.open_tab("/")
    tab.click("Record for Window")
    tab.type("Costumes to draw for", "5")
    tab.click("Fill in the amounts")
    expect tab.value("Draw Plumes") == "50" and tab.value("Draw Braid") == "12.5"
    tab.type("Draw Plumes", "60")
    tab.click("Record the draw")
    expect tab.value("Draw Plumes") == "" and in_store(room) == [990, 287_50]

    tab.click("Finish")
    tab.type("Costumes just finished", "5")
    tab.click("Record the costumes")
    expect tab.is_visible("The workroom has 95 costumes left to make.")

    tab.click("Hand back")
    tab.type("Hand back Plumes", "4")
    tab.click("Record the hand-back")
    expect tab.is_visible("Led by Ana · 5 costumes finished")
    expect tab.texts(css("tbody td"))
      == ["Plumes", "56 pcs", "11.2 pcs +12%", "10 pcs", "Braid", "12.5 m", "2.5 m", "3.02 m"]
  })
}

test "a slip is filled in with the suggested amount of a trim that's short" {
  play(() => {
    room = open_workroom()
    make_twenty(room)
    room.beto.send(drawing(room.door, room.plumes, 1))
    tab = room.ana.open_tab("/tables/{room.window}")
    expect tab.texts(css("#draw .hint"))
      == ["Only 9 pcs each (10 pcs at best) 799 pcs in the store", "2.5 m each 255 m in the store"]
    (costumes, plumes) = each(("10", "90"), ("500", "720"))
    tab.type("Costumes to draw for", costumes)
    tab.click("Fill in the amounts")
    expect tab.value("Draw Plumes") == plumes
  })
}

test "anyone else sees a table's own figures, and no forms" {
  play(() => {
    room = open_workroom()
    make_twenty(room)
    expect room.dora.open_tab("/tables/{room.window}").count(css("form")) == 0
    tab = room.beto.open_tab("/tables")
    expect tab.texts(css(".output")) == ["8 costumes finished", "12 costumes finished"]
    tab.click("Window")
    expect cells(tab, "Plumes") == ["Plumes", "168 pcs", "14 pcs +40%", "10 pcs"]
    expect tab.count(css("form")) == 0
  })
}

test "of two leaders who both see the last plumes, the second is told, and keeps their slip" {
  play(() => {
    room = open_workroom()
    (ana, beto) =
      (room.ana.open_tab("/tables/{room.window}"), room.beto.open_tab("/tables/{room.door}"))
    ana.type("Draw Plumes", "1000")
    beto.type("Draw Plumes", "1000")
    beto.type("Draw Braid", "3")
    beto.set_network(:late_request(2s))
    beto.click("Record the draw")
    ana.click("Record the draw")
    expect becomes_true(10s, () => beto.is_visible("The store has only 50 pcs of Plumes."))
    expect beto.value("Draw Braid") == "3" and in_store(room) == [50, 300_00]
  })
}

test "a draw is recorded once, whatever the network does" {
  play(() => {
    room = open_workroom()
    tab = room.ana.open_tab("/tables/{room.window}")
    tab.type("Draw Plumes", "50")
    tab.set_network(each(:lost_request(1), :lost_reply(1), :repeat(5s)))
    tab.click("Record the draw")
    wait(45s)
    expect in_store(room) == [1000, 300_00] and tab.value("Draw Plumes") == ""
  })
}

test "a dropped trim can be handed back, but not drawn" {
  play(() => {
    room = open_workroom()
    make_twenty(room)
    room.dora.send(Server.trims.set_dropped(room.plumes, true))
    tab = room.ana.open_tab("/tables/{room.window}")
    expect tab.is_visible("Draw Braid") and not tab.is_visible("Draw Plumes")
    tab.click("Hand back")
    tab.type("Hand back Plumes (dropped)", "168")
    tab.click("Record the hand-back")
    expect in_store(room) == [968, 255_00] and not tab.is_visible("Hand back Plumes (dropped)")
  })
}

test "a table isn't offered what only another table could hand back" {
  play(() => {
    room = open_workroom()
    room.beto.send(drawing(room.door, room.plumes, 10))
    room.beto.send(drawing(room.door, room.braid, 10))
    room.dora.send(Server.trims.set_dropped(room.plumes, true))
    tab = room.ana.open_tab("/tables/{room.window}")
    expect column(tab, "Trim") == ["Braid"]
    tab.click("Hand back")
    expect tab.is_visible("This table has nothing to hand back.")
  })
}

test "an amount that could be read two ways is refused" {
  play(() => {
    room = open_workroom()
    tab = room.ana.open_tab("/tables/{room.window}")
    tab.type("Draw Plumes", "1.000")
    tab.click("Record the draw")
    expect tab.count(css(".field-error")) == 1 and in_store(room) == [1050, 300_00]
  })
}

test "what's typed stays with its trim when the designer drops the line above" {
  play(() => {
    room = open_workroom()
    tab = room.ana.open_tab("/tables/{room.window}")
    tab.type("Draw Plumes", "7")
    tab.type("Draw Braid", "3")
    room.dora.send(Server.trims.set_dropped(room.plumes, true))
    expect becomes_true(15s, () => not tab.is_visible("Draw Plumes"))
    tab.click("Record the draw")
    expect in_store(room) == [1050, 297_00]
  })
}
