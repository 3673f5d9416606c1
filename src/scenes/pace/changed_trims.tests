// Trims that are added, dropped and restored while the costumes are being made.
import tasks
import test_tabs { css }
import server/scenarios { kill, start }
import /src/main { play }
import /src/recording
import /src/trims
import /src/helpers/lookups { ledger_rows, standing_of }
import /src/helpers/requests {
  add_stones, closing, drawing, handing_back, starting, strike_out_tally,
}
import /src/helpers/screens {
  Figures, cells, column, figures, forecast_row, plumes_screen, points, table_paces,
}
import /src/helpers/setups { add_stones_halfway, batch_at_window, make_ten_with_stones }
import /src/helpers/workroom { Workroom, open_workroom, plumes_only }

with scenarios, test_tabs

fn make_twenty_without(room: Workroom, trim_id: Str) {
  room.dora.send(Server.trims.set_dropped(trim_id, true))
  room.beto.send(Server.recording.finish(room.door, 20))
  room.dora.send(Server.trims.set_dropped(trim_id, false))
}

test "the prototype stands in for a new trim until a costume has it" {
  play(() => {
    room = open_workroom()
    tab = room.ana.open_tab("/trims/{add_stones_halfway(room)}")
    expect figures(tab)
      == Figures { verdict: "Runs out at costume 71", pace: "None yet", each: "4 pcs" }
    expect tab.has_text(css(".best-case"), "at the pace so far it runs out at costume 81.")
    expect tab.is_visible("Measured on 0 of the 50 finished costumes.")
  })
}

test "a trim that's added halfway is measured on the costumes since then, on every screen" {
  play(() => {
    room = open_workroom()
    tab = room.ana.open_tab("/trims/{make_ten_with_stones(room)}")
    expect figures(tab)
      == Figures { verdict: "Runs out at costume 81", pace: "10 pcs", each: "5 pcs" }
    expect tab.texts(css("tbody td")) == [
      "Window",
      "60",
      "100 pcs",
      "10 pcs 100 pcs on 10 costumes",
      "Door",
      "0",
      "0 pcs",
      "None yet",
    ]
    expect tab.is_visible("To go on at 10 pcs each, buy 200 pcs more.")
    expect tab.is_visible("Measured on 10 of the 60 finished costumes.")
    expect points(tab, "heading") == "60.0,80.0 80.0,40.0"

    tab.visit("/")
    expect tab.is_visible("Stones will run out at costume 81")
    expect tab.texts(css(".trim-name")).first() == "Stones"
    expect forecast_row(tab, "Stones") == ["200 pcs", "10 pcs", "10 pcs", "5 pcs"]

    tab.visit("/shopping")
    expect tab.texts(css("tbody td"))
      == ["Stones", "200 pcs", "Buy 200 pcs at 10 pcs each", "Buy 200 pcs at 10 pcs each"]

    tab.visit("/tables/{room.window}")
    expect column(tab, "Trim") == ["Plumes", "Braid", "Stones"]
    expect cells(tab, "Stones") == ["Stones", "100 pcs", "10 pcs 100 pcs on 10 costumes", "5 pcs"]
  })
}

test "each table's pace is measured on its own costumes that have the trim" {
  play(() => {
    room = open_workroom()
    stones = make_ten_with_stones(room)
    room.beto.send(drawing(room.door, stones, 70))
    room.beto.send(Server.recording.finish(room.door, 5))
    tab = room.ana.open_tab("/trims/{stones}")
    expect figures(tab)
      == Figures { verdict: "Runs out at costume 77", pace: "11.3 pcs +13%", each: "3 pcs" }
    expect table_paces(tab) == ["10 pcs 100 pcs on 10 costumes", "14 pcs +40%"]
    expect tab.is_visible("To go on at 11.3 pcs each, buy 267 pcs more.")
  })
}

test "striking out costumes from before a trim was added leaves its pace alone" {
  play(() => {
    room = open_workroom()
    stones = make_ten_with_stones(room)
    strike_out_tally(room, 50)
    tab = room.ana.open_tab("/trims/{stones}")
    expect figures(tab)
      == Figures { verdict: "Runs out at costume 31", pace: "10 pcs", each: "2 pcs" }
    expect tab.is_visible("To go on at 10 pcs each, buy 700 pcs more.")
    expect not tab.screen().contains("Measured on")
  })
}

test "striking out the only costumes that had a trim leaves it with no pace" {
  play(() => {
    room = open_workroom()
    stones = make_ten_with_stones(room)
    strike_out_tally(room, 10)
    expect figures(room.ana.open_tab("/trims/{stones}"))
      == Figures { verdict: "Runs out at costume 71", pace: "None yet", each: "4 pcs" }
  })
}

test "costumes that are finished while a trim is dropped don't count for it" {
  play(() => {
    room = open_workroom()
    stones = make_ten_with_stones(room)
    make_twenty_without(room, stones)
    tab = room.ana.open_tab("/trims/{stones}")
    expect figures(tab) == Figures { verdict: "Only just lasts", pace: "10 pcs", each: "10 pcs" }
    expect table_paces(tab) == ["10 pcs 100 pcs on 10 costumes", "None yet"]
    expect tab.is_visible("Measured on 10 of the 80 finished costumes.")
  })
}

test "which costumes count for a trim outlasts a restart" {
  play(() => {
    room = open_workroom()
    stones = make_ten_with_stones(room)
    make_twenty_without(room, stones)
    kill()
    start([])
    room.ana.send(drawing(room.window, stones, 60))
    room.ana.send(Server.recording.finish(room.window, 5))
    tab = room.ana.open_tab("/trims/{stones}")
    expect figures(tab)
      == Figures { verdict: "Runs out at costume 99", pace: "10.7 pcs +7%", each: "9 pcs" }
    expect tab.is_visible("To go on at 10.7 pcs each, buy 20 pcs more.")
  })
}

test "trim stays on a table that finishes costumes without it" {
  play(() => {
    room = open_workroom()
    stones = make_ten_with_stones(room)
    room.beto.send(drawing(room.door, stones, 70))
    make_twenty_without(room, stones)
    tab = room.ana.open_tab("/trims/{stones}")
    expect figures(tab)
      == Figures { verdict: "Runs out at costume 88", pace: "17 pcs +70%", each: "6 pcs" }
    expect tab.texts(css(".best-case")) == [
      "Another 70 pcs went to costumes that aren't finished. If that counts as remaining, each can have 10 pcs, and at the pace so far it lasts.",
    ]
    expect column(tab, "Table") == ["Window", "Door Trim on the table"]
  })
}

test "when tallies race with a drop, those that were recorded before it count" {
  play(() => {
    simulate(only: [], () => {
      room = open_workroom()
      for trim_id in [room.plumes, room.braid] { room.ana.send(drawing(room.window, trim_id, 10)) }
      racers = [
        (copy room.dora, Server.trims.set_dropped(room.plumes, true)),
        (copy room.ana, Server.recording.finish(room.window, 1)),
        (copy room.beto, Server.recording.finish(room.door, 2)),
      ]
      _ = tasks.map_index(3, i => racers[i].0.send(racers[i].1))
      first_tally = ledger_rows(room)[1].amount
      plumes = standing_of(room, room.plumes)
      expect [0, first_tally, 3].has(plumes.measured)
      expect standing_of(room, room.braid).measured == 3

      room.dora.send(Server.trims.set_dropped(room.plumes, false))
      expect standing_of(room, room.plumes) == plumes
    })
  })
}

test "a trim that's added during a batch is measured rightly if the table starts another" {
  play(() => {
    room = plumes_only()
    batch_at_window(room, 20, 200, 5)
    stones = add_stones(room, "Stones", 1000)
    room.ana.send(handing_back(room.window, room.plumes, 150))
    room.ana.send(closing(room, room.window))
    room.ana.send(starting(room.window, 15))
    room.ana.send(drawing(room.window, room.plumes, 150))
    room.ana.send(drawing(room.window, stones, 180))
    room.ana.send(Server.recording.finish(room.window, 15))
    room.ana.send(closing(room, room.window))
    expect figures(plumes_screen(room))
      == Figures { verdict: "Lasts", pace: "10 pcs", each: "10 pcs" }

    tab = room.ana.open_tab("/trims/{stones}")
    expect figures(tab)
      == Figures { verdict: "Runs out at costume 89", pace: "12 pcs +20%", each: "10 pcs" }
    expect tab.is_visible("Measured on 15 of the 20 finished costumes.")
    expect tab.is_visible("To go on at 12 pcs each, buy 140 pcs more.")
  })
}
