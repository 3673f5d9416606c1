// A pace that's close to a whole number, as the screens show it.
import test_tabs
import server/scenarios
import /share/amounts { Hundredths }
import /src/main { play }
import /src/recording
import /src/helpers/requests { drawing }
import /src/helpers/screens { Figures, column, figure, figures, plumes_screen, table_paces }
import /src/helpers/workroom { describe_costume, open_workroom, plumes_only }

with scenarios, test_tabs

test "advice at a pace just above the prototype's amount shows the difference" {
  play(() => {
    room = plumes_only()
    describe_costume(room.dora, 500)
    room.dora.send(Server.recording.deliver(room.plumes, 3960, ""))
    room.ana.send(drawing(room.window, room.plumes, 1004))
    room.ana.send(Server.recording.finish(room.window, 100))
    tab = plumes_screen(room)
    expect figures(tab)
      == Figures { verdict: "Runs out at costume 500", pace: "10.04 pcs", each: "10 pcs" }
    expect table_paces(tab) == ["10.04 pcs", "None yet"]
    expect tab.is_visible("With 400 costumes to go, each can have 10 pcs, which leaves 6 pcs over.")
    expect tab.is_visible("To go on at 10.04 pcs each, buy 10 pcs more.")
    tab.visit("/shopping")
    expect column(tab, "To go on at this pace") == ["Buy 10 pcs at 10.04 pcs each"]
    expect column(tab, "To match the prototype") == ["Nothing at 10 pcs each"]
    tab.visit("/")
    expect figure(tab, "Real pace") == "10.04 pcs"
    tab.visit("/tables/{room.window}")
    expect column(tab, "Pace here") == ["10.04 pcs"]
  })
}

test "a pace has the fewest decimals that tell it from a whole number" {
  play(() => {
    room = open_workroom()
    describe_costume(room.dora, 500)
    room.dora.send(Server.recording.deliver(room.plumes, 3960, ""))
    (drawn, finished, pace) = each(
      (3001, 300, "10.003 pcs"),
      (996, 100, "9.96 pcs"),
      (1000, 100, "10 pcs"),
      (1026, 100, "10.3 pcs +3%"),
    )

    room.ana.send(drawing(room.window, room.plumes, Hundredths.units(100 * drawn)))
    room.ana.send(Server.recording.finish(room.window, finished))
    expect figures(plumes_screen(room)).pace == pace
  })
}

test "a pace in meters isn't rounded to a whole centimeter" {
  play(() => {
    room = open_workroom()
    room.ana.send(drawing(room.window, room.braid, 25.04))
    room.ana.send(Server.recording.finish(room.window, 10))
    expect figures(room.ana.open_tab("/trims/{room.braid}")).pace == "2.504 m"
  })
}
