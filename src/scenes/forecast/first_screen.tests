// The forecast for all the trims, on the first screen.
import test_tabs { css }
import time
import server/scenarios { becomes_true, wait }
import /src/main { play }
import /src/recording
import /src/trims
import /src/helpers/accounts { signed_in }
import /src/helpers/requests { drawing, handing_back, refusal, starting }
import /src/helpers/screens { Outlook, answer, forecast_row, outlook, plumes_screen, under }
import /src/helpers/setups { make_twenty }
import /src/helpers/workroom { describe_costume, open_workroom, plumes_only }

with scenarios, test_tabs

test "the forecast compares each trim's real use with the prototype" {
  play(() => {
    room = open_workroom()
    make_twenty(room)
    tab = room.beto.open_tab("/")
    expect tab.texts(css("hgroup > *")) == [
      "Firebird",
      "Plumes will run out at costume 85",
      "1 of 2 trims won't reach costume 100 at this pace.",
    ]
    expect tab.is_visible("20 of 100 finished")
    expect tab.texts(css(".verdict")) == ["Runs out at costume 85", "Lasts"]
    expect tab.texts(css("dd"))
      == ["800 pcs", "10 pcs", "12.5 pcs +25%", "10 pcs", "255 m", "2.5 m", "2.25 m −10%", "3.18 m"]
    expect tab.attribute(css("[data-outlook=short] .runway"), "aria-label")
      == "20 finished, 64 covered, 16 without"
    for (part, costumes) in [("finished", 20), ("covered", 64), ("bare", 16)] {
      style = tab.attribute(css("[data-outlook=short] .{part}"), "style") else ""
      expect style.contains("flex-grow: {costumes};")
    }

    expect tab.count(css(".on-tables-note")) == 0
  })
}

test "an open forecast follows the tables, and puts what runs out first at the top" {
  play(() => {
    room = open_workroom()
    make_twenty(room)
    tab = room.dora.open_tab("/")

    // That makes 100 m on 20 costumes, so the last 200 m cover 40 more.
    room.beto.send(drawing(room.door, room.braid, 55))
    expect becomes_true(15s, () => tab.is_visible("Braid will run out at costume 61"))
    expect tab.texts(css(".trim-name")) == ["Braid", "Plumes"]
    expect tab.texts(css(".on-tables")) == ["+55 m on tables"]
      and tab.count(css(".on-tables-note")) == 1

    room.beto.send(handing_back(room.door, room.braid, 55))
    room.dora.send(Server.trims.set_dropped(room.plumes, true))
    expect becomes_true(15s, () => tab.is_visible("Yes, everything will last"))
    expect tab.texts(css(".trim-name")) == ["Braid"] and tab.count(css(".on-tables-note")) == 0
  })
}

test "the forecast has something to say from the first day to the last" {
  play(() => {
    expect signed_in("admin").open_tab("/").is_visible("Say how many copies to make")

    room = open_workroom()
    describe_costume(room.dora, 105)
    tab = room.ana.open_tab("/")
    expect tab.texts(css(".verdict")) == ["Only just lasts", "Lasts"]
    expect tab.texts(css(".trim-name")) == ["Plumes", "Braid"]
    expect forecast_row(tab, "Plumes") == ["1,050 pcs", "10 pcs", "None yet", "10 pcs"]

    room.ana.send(Server.recording.finish(room.window, 105))
    tab.reload()
    expect tab.is_visible("The sequins lasted!") and under(tab, "Each can have") == ["—", "—"]
  })
}

test "the days to the parade count down, and then it has passed" {
  set_time_limit(2m)
  play(() => {
    room = open_workroom()
    make_twenty(room)
    describe_costume(room.dora, 100, parade: time.Date.of(2027, 3, 4))
    tab = room.ana.open_tab("/")
    expect tab.is_visible("3 days to the parade: finish 27 a day.")
    wait(16h)
    expect tab.is_visible("2 days to the parade: finish 40 a day.")
    describe_costume(room.dora, 100, parade: time.Date.of(2027, 3, 1))
    tab.reload()
    expect tab.is_visible("The parade day has passed.")
  })
}

test "drawing for the last costumes isn't taken for a certain shortage" {
  play(() => {
    room = open_workroom()
    room.ana.send(drawing(room.window, room.plumes, 950))
    room.ana.send(Server.recording.finish(room.window, 95))
    room.beto.send(drawing(room.door, room.plumes, 100))
    expect room.beto.open_tab("/")
      .has_text(css("hgroup"), "Counting what's on the tables, everything would last.")
  })
}

test "a low pace that rests only on what's on the tables comes with a warning" {
  play(() => {
    room = open_workroom()
    room.dora.send(Server.recording.write_off(room.plumes, 650, ""))

    // These costumes count, though all that was drawn for them comes back.
    both = [room.plumes, room.braid]
    for trim_id in both { room.ana.send(drawing(room.window, trim_id, 5)) }
    room.ana.send(Server.recording.finish(room.window, 20))
    for trim_id in both { room.ana.send(handing_back(room.window, trim_id, 5)) }
    tab = room.dora.open_tab("/")
    expect tab.is_visible("Plumes will run out at costume 61")

    // That's a pace of 1 each, at which the other 380 would last. The braid's pace is 3 m.
    room.beto.send(drawing(room.door, room.plumes, 20))
    room.beto.send(drawing(room.door, room.braid, 60))
    for address in ["/", "/shopping", "/trims/{room.plumes}"] {
      tab.visit(address)
      expect not tab.screen().contains("on the cautious side")
      expect tab.texts(css(".alert")) == [
        "The real pace of Plumes may be too low: costumes are finished, but all that was drawn is still on the tables. At the prototype's amount, it runs out by costume 61.",
      ]
    }

    // With the plumes back in the store, only the braid is on a table.
    room.beto.send(handing_back(room.door, room.plumes, 20))
    tab.visit("/")
    expect tab.screen().contains("on the cautious side") and tab.count(css(".alert")) == 0
  })
}

test "nobody can take on more than the last costume, and once it's finished the trim has lasted" {
  play(() => {
    room = plumes_only()
    room.ana.send(drawing(room.window, room.plumes, 990))
    room.ana.send(Server.recording.finish(room.window, 99))
    for call in [Server.recording.finish(room.door, 2), starting(room.door, 2)] {
      expect refusal(room.beto, call) == "There's only 1 costume left to make."
    }

    room.beto.send(Server.recording.finish(room.door, 1))
    expect answer(room) == ["The sequins lasted!"]
    expect outlook(room) == Outlook {
      verdict: "Lasted",
      pace: "9.9 pcs −1%",
      each: "—",
      in_store: "60 pcs",
      to_buy: "Nothing",
    }

    expect plumes_screen(room).count(css(".advice")) == 0
  })
}
