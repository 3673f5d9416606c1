// Adding, changing and removing the tables.
import calls { Edit, Seen }
import test_tabs { css }
import server/scenarios
import /src/main { play }
import /src/people
import /src/worktables { TableDetails }
import /src/helpers/accounts { invited }

test "the designer gives a table two leaders, and later removes it" with scenarios, test_tabs {
  play(() => {
    ((dora, _), (ana, _), _) = (invited("Dora", :designer), invited("Ana"), invited("Beto"))
    _ = dora.send(Server.worktables.add(TableDetails { name: "Door", leader_ids: [] }))
    leader = ana.open_tab("/tables")
    expect leader.has_text(css("main"), "You don't lead a table yet.")

    tab = dora.open_tab("/tables")
    tab.click("Add a table")
    tab.type("Name", "Window")
    for name in ["Ana", "Beto"] {
      tab.type("Leaders", name)
      tab.click(css("[role=option]", text: "{name} ({name.lower_ascii()}@example.com)"))
    }

    tab.click("Add table")
    leader.reload()
    expect leader.texts(css("li h2")) == ["Window", "Door"]
    expect leader.texts(css(".leaders")) == ["Led by Ana, Beto", "No leader yet"]
    expect not leader.is_visible("Edit Window")

    tab.click("Edit Window")
    tab.click("Remove table")
    tab.click("Remove")
    expect tab.texts(css("li h2")) == ["Door"]
  })
}

test "a table needs a name of its own, and leaders who are in the workroom" with scenarios {
  play(() => {
    ((dora, _), (_, ana_id)) = (invited("Dora", :designer), invited("Ana"))
    _ = dora.send(Server.worktables.add(TableDetails {
      name: "Door",
      leader_ids: [ana_id, ana_id],
    }))

    expect dora.send(Server.worktables.list())[0].leaders == ["Ana"]
    expect dora.send(Server.worktables.add(TableDetails { name: "door", leader_ids: [] })) fails e
      and e.message == "There's already a table with that name."
    expect dora.send(Server.worktables.add(TableDetails {
      name: "Hall",
      leader_ids: ["x"],
    })) fails e and e.message == "One of those leaders isn't in the workroom."
  })
}

test "withdrawing an invitation takes that person off their tables" with scenarios {
  play(() => {
    (dora, _) = invited("Dora", :designer)
    dora.send(Server.people.invite("Caio", "caio@example.com", :leader))
    caio =
      dora.send(Server.people.list()).first_where(it => it.name == "Caio") else panic("invited")
    _ = dora.send(Server.worktables.add(TableDetails { name: "Door", leader_ids: [caio.id] }))
    dora.send(Server.people.withdraw(caio.id))
    expect dora.send(Server.worktables.list())[0].leaders.is_empty()
  })
}

test "a table isn't removed from a screen that's out of date" with scenarios {
  play(() => {
    (dora, _) = invited("Dora", :designer)
    (door, hall) =
      (TableDetails { name: "Door", leader_ids: [] }, TableDetails { name: "Hall", leader_ids: [] })
    id = dora.send(Server.worktables.add(door))
    _ = dora.send(Server.worktables.update(id, Edit.of(door, hall)))
    expect dora.send(Server.worktables.remove(id, Seen.of(door))) fails e
      and e.code == "changed_elsewhere"
    expect dora.send(Server.worktables.list()).map(it => it.details) == [hall]
  })
}
