// Two people may have one name, and so may a dropped trim and the one that replaces it.
import calls { Edit }
import test_tabs { css }
import server/scenarios
import ./main { play }
import ./trims { TrimDetails }
import ./workroom { Workroom, drawing, in_store, make_twenty, open_workroom }
import ./account
import ./worktables

with scenarios, test_tabs

// Beto calls himself Ana too. Dora replaces the Plumes, and Window draws 100 of the new 3,000.
fn open_with_namesakes() -> Workroom {
  room = open_workroom()
  make_twenty(room)
  _ = room.beto.send(Server.account.rename(Edit.of("Beto", "Ana")))
  room.dora.send(Server.trims.set_dropped(room.plumes, true))
  details = TrimDetails { name: "Plumes", kind: :feathers, color: :pink, per_costume: 10 }
  new_plumes = room.dora.send(Server.trims.add(details, :pieces, 3000))
  room.ana.send(drawing(room.window, new_plumes, 100))
  room
}

test "a leader can tell a dropped trim from its replacement when handing back" {
  play(() => {
    room = open_with_namesakes()
    tab = room.ana.open_tab("/tables/{room.window}")
    tab.click("Hand back")
    expect tab.texts(css(".slip-line strong")) == ["Plumes (dropped)", "Braid", "Plumes"]
    tab.type("Hand back Plumes", "30")
    tab.click("Record the hand-back")
    expect in_store(room) == [800, 255_00, 2930]
  })
}

test "the designer can tell two people with one name apart when choosing a leader" {
  play(() => {
    room = open_with_namesakes()
    tab = room.dora.open_tab("/tables")
    tab.click("Add a table")
    tab.type("Name", "Hall")
    tab.type("Leaders", "Ana")
    expect tab.texts(css("[role=option]")) == ["Ana (ana@example.com)", "Ana (beto@example.com)"]
    tab.click("Ana (beto@example.com)")
    tab.click("Add table")
    expect room.beto.send(Server.worktables.list()).filter(it => it.is_mine).size == 2
    expect room.ana.send(Server.worktables.list()).filter(it => it.is_mine).size == 1
  })
}
