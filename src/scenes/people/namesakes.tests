// Two people may have one name, and so may a dropped trim and the one that replaces it.
import test_tabs { BrowserTab, css, role }
import server/scenarios
import /src/main { play }
import /src/trims { TrimDetails }
import /src/worktables
import /src/helpers/accounts { invited, signed_in }
import /src/helpers/lookups { in_store }
import /src/helpers/requests { drawing }
import /src/helpers/setups { make_twenty }
import /src/helpers/workroom { Workroom, open_workroom }

with scenarios, test_tabs

// Bia is invited as Ana too. Dora replaces the Plumes, and Window draws 100 of the new 3,000.
fn open_with_namesakes() -> Workroom {
  room = open_workroom()
  make_twenty(room)
  _ = invited("Bia", shown_as: "Ana")
  room.dora.send(Server.trims.set_dropped(room.plumes, true))
  details = TrimDetails { name: "Plumes", kind: :feathers, color: :pink, per_costume: 10 }
  new_plumes = room.dora.send(Server.trims.add(details, :pieces, 3000))
  room.ana.send(drawing(room.window, new_plumes, 100))
  room
}

test "a leader can tell a dropped trim from its replacement when handing back" {
  play(() => {
    room = open_with_namesakes()
    tab = room.ana.open_tab("/tables/{room.window}")
    tab.click("Hand back")
    expect tab.texts(css(".slip-line strong")) == ["Plumes (dropped)", "Braid", "Plumes"]
    tab.type("Hand back Plumes", "30")
    tab.click("Record the hand-back")
    expect in_store(room) == [800, 255_00, 2930]
  })
}

test "the designer can tell two people with one name apart when choosing a leader" {
  play(() => {
    room = open_with_namesakes()
    tab = room.dora.open_tab("/tables")
    tab.click("Add a table")
    tab.type("Name", "Hall")
    tab.type("Leaders", "Ana")
    expect tab.texts(css("[role=option]")) == ["Ana (ana@example.com)", "Ana (bia@example.com)"]
    tab.click("Ana (bia@example.com)")
    tab.click("Add table")
    expect signed_in("Bia").send(Server.worktables.list()).filter(it => it.is_mine).size == 1
    expect room.ana.send(Server.worktables.list()).filter(it => it.is_mine).size == 1
  })
}

fn repeated(names: [Text]) -> List<Text> {
  Set.of(names).keys().filter(name => names.count(it => it == name) > 1)
}

// `screen` writes a control as [Name], or if it has a value, as <Name: "value">. Links are left
// out, since following the wrong one changes nothing.
fn ambiguous_controls(tab: BrowserTab) -> List<Text> {
  screen = tab.screen().replace("<", "[").replace(": \"", "]")
  names = screen.split('[').list()[1..].map(rest => Text(rest.cut(']').0))
  repeated(names).filter(name => tab.count(role(:link, name)) == 0)
    + repeated(tab.texts(css("[role=option]")))
}

test "no screen offers two choices under one name" {
  set_time_limit(2m)
  play(() => {
    room = open_with_namesakes()
    bench: Text = "/tables/{room.window}"
    (ana, dora) = (room.ana.open_tab("/"), room.dora.open_tab("/"))
    var found = List<Text>()
    for tab in [ana, dora] {
      for address in ["/", "/tables", bench, "/shopping", "/ledger", "/prototype", "/people"] {
        tab.visit(address)
        found += ambiguous_controls(tab)
      }
    }

    choosers: List<(BrowserTab, Text, List<Text>)> = [
      (ana, bench, ["Hand back"]),
      (ana, "/ledger", ["Filter by Trim"]),
      (ana, "/ledger", ["Filter by Table"]),
      (dora, "/tables", ["Add a table", "Leaders"]),
    ]
    for (tab, address, clicks) in choosers {
      tab.visit(address)
      for target in clicks { tab.click(target) }
      found += ambiguous_controls(tab)
    }

    expect found == []
  })
}
