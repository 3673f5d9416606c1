// What the screens forecast while batches are open.
import test_tabs { css }
import server/scenarios { kill, start }
import /src/ledger
import /src/main { play }
import /src/recording
import /src/helpers/forms { filled_in, resize_on_screen, start_on_screen }
import /src/helpers/lookups { newest_id }
import /src/helpers/requests { closing, drawing, handing_back, set_amount, starting }
import /src/helpers/screens {
  Outlook, asking_to_close, outlook, plumes_screen, points, table_paces, window_screen,
}
import /src/helpers/setups { batch_at_window }
import /src/helpers/workroom { plumes_only }

with scenarios, test_tabs

test "a batch's draw isn't taken for its first costume's, and waste shows once it's closed" {
  play(() => {
    room = plumes_only()
    tab = window_screen(room)
    start_on_screen(tab, 20)
    expect filled_in(tab) == "200"
    tab.click("Record the draw")
    room.ana.send(Server.recording.finish(room.window, 1))
    for _ in 0..2 {
      expect outlook(room) == Outlook {
        verdict: "Lasts",
        pace: "None yet",
        each: "10 pcs",
        in_store: "850 pcs +190 pcs in batches",
        to_buy: "Nothing",
      }

      tab.visit("/")
      expect tab.is_visible("19 under way") and tab.count(css(".on-tables, .on-tables-note")) == 0
      tab.visit("/shopping")
      expect tab.is_visible("There's nothing to buy.")
      tab.visit("/tables/{room.window}")
      expect tab.is_visible("Batch of 20, 19 to go") and not tab.is_visible(asking_to_close)
      kill()
      start([])
    }

    room.ana.send(drawing(room.window, room.plumes, 50))
    room.ana.send(Server.recording.finish(room.window, 19))
    room.ana.send(handing_back(room.window, room.plumes, 10))
    expect outlook(room) == Outlook {
      verdict: "Only just lasts",
      pace: "None yet",
      each: "10 pcs",
      in_store: "810 pcs",
      to_buy: "Nothing",
    }

    tab.reload()
    expect tab.is_visible(asking_to_close)
    tab.click("Close the batch")
    expect outlook(room) == Outlook {
      verdict: "Runs out at costume 88",
      pace: "12 pcs +20%",
      each: "10 pcs",
      in_store: "810 pcs",
      to_buy: "150 pcs",
    }
  })
}

test "what a batch holds depends on the amount, and follows corrections" {
  play(() => {
    room = plumes_only()
    batch_at_window(room, 20, 240, 20)
    room.ana.send(closing(room, room.window))
    room.beto.send(starting(room.door, 20))
    room.beto.send(drawing(room.door, room.plumes, 200))
    draw = newest_id(room)
    room.beto.send(Server.recording.finish(room.door, 5))
    in_store = "610 pcs +140 pcs in batches"
    expect outlook(room) == Outlook {
      verdict: "Runs out at costume 88",
      pace: "12 pcs +20%",
      each: "10 pcs",
      in_store: in_store,
      to_buy: "150 pcs",
    }

    tab = plumes_screen(room)
    expect tab.is_visible("Measured on 20 of the 25 finished costumes.")
    expect table_paces(tab) == ["12 pcs +20%", "None yet"]
    expect tab.is_visible("With 75 costumes to go, each can have 10 pcs, which leaves 10 pcs over.")
    tab.type("Try an amount per costume (pcs)", "10")
    expect tab.is_visible("That lasts, with 10 pcs to spare.")
    tab.type("Try an amount per costume (pcs)", "11")
    expect tab.is_visible("That runs out at costume 94.")

    // The top of the chart is the supply. 140 plumes last 11.7 costumes, and 150 last 15 at 10
    // each.
    expect points(tab, "heading") == "25.0,58.1 36.7,58.1 87.5,0.0"
    expect points(tab, "rationed") == "25.0,58.1 40.0,58.1 100.0,1.0"
    tab.visit("/")
    expect tab.attribute(css(".runway"), "aria-label") == "25 finished, 62 covered, 13 without"
    tab.visit("/shopping")
    expect tab.texts(css("tbody td"))
      == ["Plumes", in_store, "Buy 150 pcs at 12 pcs each", "Nothing at 10 pcs each"]

    room.beto.send(Server.ledger.correct(newest_id(room), 4))
    expect outlook(room).in_store == "610 pcs +152 pcs in batches"
    room.beto.send(Server.ledger.strike_out(draw))
    expect outlook(room) == Outlook {
      verdict: "Runs out at costume 92",
      pace: "12 pcs +20%",
      each: "10 pcs",
      in_store: "810 pcs",
      to_buy: "102 pcs",
    }

    door = room.beto.open_tab("/tables/{room.door}")
    expect door.is_visible("Batch of 20, 16 to go") and filled_in(door) == "160"
  })
}

test "what a batch drew beyond its need isn't available to anyone" {
  play(() => {
    room = plumes_only()
    room.ana.send(starting(room.window, 10))
    room.ana.send(drawing(room.window, room.plumes, 600))
    expect outlook(room) == Outlook {
      verdict: "Runs out at costume 56",
      pace: "None yet",
      each: "5 pcs",
      in_store: "450 pcs +100 pcs in batches",
      to_buy: "450 pcs",
    }

    expect plumes_screen(room).texts(css(".alert"))
      == ["Open batches drew 500 pcs more than they need."]

    room.ana.send(handing_back(room.window, room.plumes, 500))
    expect outlook(room).verdict == "Lasts" and plumes_screen(room).count(css(".alert")) == 0
    resize_on_screen(window_screen(room), 5)
    expect outlook(room).verdict == "Only just lasts"
    room.ana.send(closing(room, room.window))
    expect outlook(room) == Outlook {
      verdict: "Runs out at costume 96",
      pace: "None yet",
      each: "9 pcs",
      in_store: "950 pcs",
      to_buy: "50 pcs",
    }

    expect room.ana.open_tab("/").texts(css(".on-tables")) == ["+100 pcs on tables"]
  })
}

test "a batch that follows the suggestion doesn't lower it" {
  play(() => {
    room = plumes_only()
    room.dora.send(Server.recording.write_off(room.plumes, 250, ""))
    room.ana.send(starting(room.window, 20))
    tab = window_screen(room)
    expect filled_in(tab) == "160"
    tab.click("Record the draw")
    expect outlook(room).each == "8 pcs"
    room.ana.send(Server.recording.finish(room.window, 16))
    each = "8 pcs Only 7 pcs if open batches' finished costumes took 10 pcs each"
    expect outlook(room) == Outlook {
      verdict: "Runs out at costume 81",
      pace: "None yet",
      each: each,
      in_store: "640 pcs",
      to_buy: "200 pcs",
    }

    expect filled_in(window_screen(room)) == ""
  })
}

test "after a new amount in on-tables-note, the pace starts with the next batch" {
  play(() => {
    room = plumes_only()
    batch_at_window(room, 20, 200, 5)
    set_amount(room, room.plumes, 20)
    expect outlook(room) == Outlook {
      verdict: "Runs out at costume 53",
      pace: "None yet",
      each: "10 pcs",
      in_store: "850 pcs +100 pcs in batches",
      to_buy: "950 pcs",
    }

    room.ana.send(drawing(room.window, room.plumes, 200))
    room.ana.send(Server.recording.finish(room.window, 15))
    room.ana.send(closing(room, room.window))
    expect outlook(room) == Outlook {
      verdict: "Runs out at costume 53",
      pace: "None yet",
      each: "8 pcs",
      in_store: "650 pcs",
      to_buy: "950 pcs",
    }

    batch_at_window(room, 10, 210, 10)
    room.ana.send(closing(room, room.window))
    expect outlook(room) == Outlook {
      verdict: "Runs out at costume 51",
      pace: "21 pcs +5%",
      each: "6 pcs",
      in_store: "440 pcs",
      to_buy: "1,030 pcs",
    }
  })
}

test "a table with no batch works beside one that has" {
  play(() => {
    room = plumes_only()
    batch_at_window(room, 20, 200, 10)
    room.beto.send(drawing(room.door, room.plumes, 120))
    room.beto.send(Server.recording.finish(room.door, 10))
    room.beto.send(drawing(room.door, room.plumes, 30))
    expect outlook(room) == Outlook {
      verdict: "Runs out at costume 71",
      pace: "15 pcs +50%",
      each: "10 pcs Only 9 pcs if open batches' finished costumes took 15 pcs each",
      in_store: "700 pcs +50 pcs in batches",
      to_buy: "450 pcs",
    }

    expect room.ana.open_tab("/").texts(css(".on-tables")) == ["+30 pcs on tables"]
    expect plumes_screen(room).texts(css(".best-case")) == [
      "Another 30 pcs went to tables with no open batch. If that counts as remaining, each can have 10 pcs, and at the pace so far it runs out at costume 88.",
    ]
  })
}

test "no line of the chart passes the supply while a batch's trim lasts" {
  play(() => {
    room = plumes_only()
    batch_at_window(room, 20, 200, 1)
    tab = plumes_screen(room)

    // The top is the supply, and both lines end at 1,000.
    expect points(tab, "supply") == "0.0,0.0 100.0,0.0"
    expect points(tab, "heading") == "1.0,81.0 20.0,81.0 100.0,4.8"
    expect points(tab, "planned") == "1.0,99.0 100.0,4.8"
  })
}

test "striking out an older draw can't make more available than was supplied" {
  play(() => {
    room = plumes_only()
    room.ana.send(drawing(room.window, room.plumes, 100))
    mistake = newest_id(room)
    room.ana.send(handing_back(room.window, room.plumes, 50))
    room.ana.send(starting(room.window, 20))
    room.ana.send(drawing(room.window, room.plumes, 200))
    room.ana.send(Server.ledger.strike_out(mistake))
    expect outlook(room) == Outlook {
      verdict: "Lasts",
      pace: "None yet",
      each: "10 pcs",
      in_store: "900 pcs +150 pcs in batches",
      to_buy: "Nothing",
    }
  })
}
