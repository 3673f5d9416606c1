// Listing, changing and dropping the prototype's trims.
import calls { Edit }
import test_tabs { css }
import server/scenarios
import /src/main { play }
import /src/trims { TrimDetails }
import /src/helpers/accounts { invited }
import /src/helpers/screens { cells }
import /src/helpers/setups { make_twenty }
import /src/helpers/workroom { open_workroom }

test "the designer lists the prototype's trims, and a leader reads them" with scenarios, test_tabs {
  play(() => {
    tab = invited("Dora", :designer).0.open_tab("/prototype")
    tab.click("Add a trim")
    tab.type("Name", "Gold braid")
    tab.type("Kind", "Braid")
    tab.type("Counted in", "Meters")
    tab.type("On one costume", "2.5")
    tab.type("Supply", "812.5")
    tab.click("Add trim")

    leader = invited("Ana").0.open_tab("/prototype")
    expect leader.texts(css("tbody td")) == ["Gold braid", "Braid", "2.5 m", "812.5 m", "812.5 m"]
    expect not leader.is_visible("Add a trim")
  })
}

test "a trim is refused for part of a piece, a name that's taken, or a leader" with scenarios {
  play(() => {
    ((dora, _), (ana, _)) = (invited("Dora", :designer), invited("Ana"))
    plumes = TrimDetails { name: "Plumes", kind: :feathers, color: :pink, per_costume: 10 }
    expect ana.send(Server.trims.add(plumes, :pieces, none)) fails e and e.kind is :forbidden
    expect dora.send(
      Server.trims.add(TrimDetails { ..plumes, per_costume: 1.5 }, :pieces, none)
    ) fails e and e.message == "Enter a whole number of pieces."

    _ = dora.send(Server.trims.add(plumes, :pieces, none))
    expect dora.send(
      Server.trims.add(TrimDetails { ..plumes, name: "plumes " }, :grams, none)
    ) fails e and e.message == "There's already a trim with that name."
  })
}

test "the designer changes a trim, drops it, and can't restore it under a taken name"
    with scenarios, test_tabs {
  play(() => {
    (dora, _) = invited("Dora", :designer)
    braid = TrimDetails { name: "Braid", kind: :braid, color: :gold, per_costume: 2.5 }
    _ = dora.send(Server.trims.add(braid, :meters, none))
    tab = dora.open_tab("/prototype")
    tab.click("Edit Braid")
    tab.type("Meters on one costume", "1.75")
    tab.click("Save")
    expect tab.is_visible("1.75 m")

    tab.click("Drop Braid")
    expect tab.is_visible("Dropped") and not tab.is_visible("1.75 m")
    _ = dora.send(Server.trims.add(braid, :meters, none))
    tab.click("Restore Braid")
    expect tab.has_text(css("body"), "There's already a trim with that name.")
  })
}

test "the prototype lists each trim's supply, and what's left of it" with scenarios, test_tabs {
  play(() => {
    room = open_workroom()
    make_twenty(room)
    expect cells(room.ana.open_tab("/prototype"), "Plumes")
      == ["Plumes", "Feathers", "10 pcs", "1,050 pcs", "800 pcs"]
  })
}

test "a trim can be renamed, and a dropped one's name clashes with nothing" with scenarios {
  play(() => {
    room = open_workroom()
    plumes = copy room.dora.send(Server.trims.list())[0].details
    as_braid = TrimDetails { name: "Braid", kind: :other, color: :black, per_costume: 4 }
    renaming = Server.trims.update(room.plumes, Edit.of(plumes, as_braid))
    expect room.dora.send(renaming) fails e
      and e.message == "There's already a trim with that name."

    room.dora.send(Server.trims.set_dropped(room.plumes, true))
    _ = room.dora.send(renaming)
    room.dora.send(Server.trims.set_dropped(room.plumes, true))  // from a second screen
    listed = copy room.dora.send(Server.trims.list())[0]
    expect listed.details == as_braid and listed.trim.is_dropped
  })
}
