// The shopping list, and the designer's changes to the supply, through the page.
import test_tabs { css }
import server/scenarios
import /src/main { play }
import /src/helpers/lookups { in_store }
import /src/helpers/requests { add_stones, drawing }
import /src/helpers/screens { cells, column }
import /src/helpers/setups { make_twenty }
import /src/helpers/workroom { open_workroom }

with scenarios, test_tabs

test "buying what the list says makes the trim last" {
  play(() => {
    room = open_workroom()
    make_twenty(room)
    tab = room.dora.open_tab("/shopping")
    expect tab.is_visible("What the store lacks for the 80 costumes still to be made.")
    expect tab.texts(css("tbody td"))
      == ["Plumes", "800 pcs", "Buy 200 pcs at 12.5 pcs each", "Nothing at 10 pcs each"]

    tab.click("Plumes")
    tab.click("Add a delivery")
    tab.type("Pieces", "200")
    tab.click("Add to the store")
    expect tab.texts(css(".verdict")) == ["Only just lasts"]
    tab.click("To buy")
    expect tab.is_visible("There's nothing to buy.")
  })
}

test "a write-off can leave too little to match the prototype" {
  play(() => {
    room = open_workroom()
    make_twenty(room)
    expect not room.ana.open_tab("/trims/{room.braid}").is_visible("Write some off")

    tab = room.dora.open_tab("/trims/{room.braid}")
    tab.click("Write some off")
    tab.type("Meters", "256")
    tab.click("Write off")
    expect tab.is_visible("The store has only 255 m of Braid.")
    tab.type("Meters", "65.5")
    tab.click("Write off")
    expect in_store(room) == [800, 189_50]

    tab.click("To buy")
    expect column(tab, "Trim") == ["Plumes", "Braid"]
    expect cells(tab, "Braid")
      == ["Braid", "189.5 m", "Nothing at 2.25 m each", "Buy 10.5 m at 2.5 m each"]
  })
}

test "what to buy and what each can have don't count on the trim that's on the tables" {
  play(() => {
    room = open_workroom()
    make_twenty(room)

    // That makes 300 used on 20 costumes, so the last 80 would take 1,200.
    room.beto.send(drawing(room.door, room.plumes, 50))
    tab = room.dora.open_tab("/shopping")
    expect column(tab, "To go on at this pace") == ["Buy 450 pcs at 15 pcs each"]
    expect column(tab, "To match the prototype") == ["Buy 50 pcs at 10 pcs each"]

    tab.click("Plumes")
    expect tab.is_visible("With 80 costumes to go, each can have 9 pcs, which leaves 30 pcs over.")
    expect tab.is_visible("To go on at 15 pcs each, buy 450 pcs more.")
  })
}

test "a long shopping list is printed whole" {
  play(() => {
    room = open_workroom()
    names = List.filled_by(120, i => "Stones {i}")
    for name in names { _ = add_stones(room, name, none) }

    tab = room.dora.open_tab("/shopping")
    tab.set_printing(true)
    expect tab.texts(css(".trim-name")) == names
  })
}
