// One trim's figures, advice and chart.
import test_tabs { css }
import server/scenarios
import /src/main { play }
import /src/recording
import /src/trims { TrimDetails }
import /src/helpers/requests { drawing, refusal }
import /src/helpers/screens { Figures, column, figures, points }
import /src/helpers/setups { make_twenty }
import /src/helpers/workroom { open_workroom, plumes_only }

with scenarios, test_tabs

test "a trim's screen gives its figures, its advice and each table's pace" {
  play(() => {
    room = open_workroom()
    make_twenty(room)
    room.dora.send(Server.recording.write_off(room.plumes, 10, ""))
    tab = room.ana.open_tab("/")
    tab.click("Plumes")
    expect tab.texts(css(".stats dd")) == ["790 pcs", "10 pcs", "12.5 pcs +25%", "9 pcs"]
    expect tab.is_visible("With 80 costumes to go, each can have 9 pcs, which leaves 70 pcs over.")
    expect tab.is_visible("To go on at 12.5 pcs each, buy 210 pcs more.")
    expect tab.texts(css("[aria-label='Table by table'] tbody td"))
      == ["Window", "12", "168 pcs", "14 pcs +40%", "Door", "8", "82 pcs", "10.3 pcs +3%"]

    tab.type("Try an amount per costume (pcs)", "11")
    expect tab.is_visible("That runs out at costume 92.")
    tab.type("Try an amount per costume (pcs)", "8")
    expect tab.is_visible("That lasts, with 150 pcs to spare.")
  })
}

test "the chart draws real use up to where the supply ends" {
  play(() => {
    room = open_workroom()
    make_twenty(room)

    // The supply is then 950, and the top of the chart is the prototype's 1,000.
    room.dora.send(Server.recording.write_off(room.plumes, 100, ""))
    tab = room.ana.open_tab("/trims/{room.plumes}")
    expect points(tab, "real") == "0.0,100.0 12.0,83.2 20.0,75.0"
    expect points(tab, "supply") == "0.0,5.0 100.0,5.0"
    expect points(tab, "planned") == "0.0,100.0 100.0,0.0"
    expect points(tab, "heading") == "20.0,75.0 76.0,5.0"
    expect points(tab, "rationed") == "20.0,75.0 100.0,11.0"
    expect tab.is_visible("Costume 77") and tab.is_visible("Supply: 950 pcs")
  })
}

test "the chart of a trim that lasts goes on to the last costume" {
  play(() => {
    room = open_workroom()
    make_twenty(room)
    room.ana.send(drawing(room.window, room.braid, 3))
    tab = room.ana.open_tab("/trims/{room.braid}")
    expect points(tab, "real") == "0.0,100.0 12.0,91.0 20.0,85.0 20.0,84.0"
    expect points(tab, "heading") == "20.0,84.0 100.0,20.0"
    expect tab.count(css(".rationed")) == 0

    tab.visit("/trims/beads")
    expect tab.is_visible("There's no such trim.")
  })
}

test "trim that's on a table is shown beside the cautious forecast" {
  play(() => {
    room = open_workroom()
    make_twenty(room)
    room.beto.send(drawing(room.door, room.braid, 100))
    tab = room.ana.open_tab("/trims/{room.braid}")
    expect tab.texts(css(".stats dd")) == ["155 m", "2.5 m", "7.25 m +190%", "1.93 m"]
    expect tab.texts(css(".best-case")) == [
      "Another 100 m went to costumes that aren't finished. If that counts as remaining, each can have 3.18 m, and at the pace so far it lasts.",
    ]
    expect column(tab, "Table") == ["Window", "Door Trim on the table"]

    room.beto.send(Server.recording.finish(room.door, 40))
    tab.reload()
    expect tab.count(css(".best-case")) == 0
  })
}

test "a trim in grams is forecast in whole grams, and no part of one can be drawn or tried" {
  play(() => {
    room = plumes_only()
    details = TrimDetails { name: "Glitter", kind: :other, color: :gold, per_costume: 40 }
    glitter = room.dora.send(Server.trims.add(details, :grams, 5000))
    room.ana.send(drawing(room.window, glitter, 450))
    room.ana.send(Server.recording.finish(room.window, 8))
    tab = room.ana.open_tab("/trims/{glitter}")
    expect figures(tab)
      == Figures { verdict: "Runs out at costume 89", pace: "56.3 g +41%", each: "49 g" }
    expect tab.is_visible("With 92 costumes to go, each can have 49 g, which leaves 42 g over.")
    expect tab.is_visible("To go on at 56.3 g each, buy 625 g more.")

    expect refusal(room.ana, drawing(room.window, glitter, 0.5)) == "Enter a whole number of grams."
    tab.type("Try an amount per costume (g)", "49.5")
    expect tab.is_visible("Enter a whole number of grams.")
  })
}
