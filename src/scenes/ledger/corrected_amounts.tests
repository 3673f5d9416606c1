// Correcting the amount of a draw or a hand-back.
import calls { ExportCall }
import tasks
import test_tabs { css }
import server/scenarios { kill, start }
import /share/amounts { Quantity }
import /src/ledger
import /src/main { play }
import /src/recording { Line }
import /src/trim_report
import /src/trims
import /src/helpers/forms { correct_on_screen, filled_in }
import /src/helpers/lookups { in_store, ledger_rows }
import /src/helpers/requests { closing, drawing, handing_back, refusal, set_amount, starting }
import /src/helpers/screens { Outlook, column, outlook, plumes_screen, window_screen }
import /src/helpers/setups { batch_at_window }
import /src/helpers/workroom { Workroom, open_workroom, plumes_only }

with scenarios, test_tabs

// Corrects Window's latest draw or hand-back of `wrong` pieces or centimeters.
fn correcting(room: Workroom, wrong: Int, right: Quantity) -> ExportCall<()> {
  rows = room.ana.send(Server.ledger.latest_at(room.window))
  id = copy rows.filter(row => row.kind is not :finish and row.amount == wrong)[0].id
  Server.ledger.correct_slip(id, right)
}

fn draw_and_finish_ten(room: Workroom, drawn: Quantity) {
  room.ana.send(drawing(room.window, room.plumes, drawn))
  room.ana.send(Server.recording.finish(room.window, 10))
}

test "a corrected draw stays in its own batch, though the next one is open" {
  play(() => {
    room = plumes_only()
    batch_at_window(room, 20, 24, 20)
    room.ana.send(closing(room, room.window))
    room.ana.send(starting(room.window, 20))
    room.ana.send(drawing(room.window, room.plumes, 200))
    expect outlook(room).verdict_and_pace() == ("Lasts", "1.2 pcs −88%")

    tab = room.ana.open_tab(if each(true, false) { "/ledger" } else { "/tables/{room.window}" })
    correct_on_screen(tab, "Drawn: 24 pcs of Plumes", "240")
    for _ in 0..2 {
      expect tab.texts(css("del")) == ["24 pcs of Plumes"]
      expect tab.is_visible("240 pcs of Plumes") and tab.is_visible("Correction of 24 pcs")
      expect outlook(room) == Outlook {
        verdict: "Runs out at costume 88",
        pace: "12 pcs +20%",
        each: "10 pcs",
        in_store: "610 pcs +200 pcs in batches",
        to_buy: "150 pcs",
      }

      rows = ledger_rows(room)
      expect rows[0].kind is :draw and rows[0].amount == 240 and rows[0].corrects == 24
      expect rows[0].author == "Ana" and rows[0].struck_out_by is none
      expect rows[3].amount == 24 and rows[3].struck_out_by == "Ana"
      kill()
      start([])
      tab.reload()
    }
  })
}

test "a corrected draw isn't taken to be on the table, and the chart has it in its old place" {
  play(() => {
    room = plumes_only()
    draw_and_finish_ten(room, 300)
    room.ana.send(drawing(room.window, room.plumes, 50))
    room.ana.send(correcting(room, 300, 100))
    expect outlook(room) == Outlook {
      verdict: "Runs out at costume 71",
      pace: "15 pcs +50%",
      each: "10 pcs",
      in_store: "900 pcs",
      to_buy: "450 pcs",
    }

    expect room.ana.open_tab("/").texts(css(".on-tables")) == ["+50 pcs on tables"]
    history = room.ana.send(Server.trim_report.one(room.plumes)).history
    expect history.map(it => (it.finished, it.used)) == [(0, 0), (10, 100), (10, 150)]

    room.ana.send(correcting(room, 100, 110))
    expect window_screen(room).has_text(css(".latest li:first-child"), "Correction of 100 pcs")
    expect outlook(room).verdict_and_pace() == ("Runs out at costume 66", "16 pcs +60%")
    expect room.ana.open_tab("/").texts(css(".on-tables")) == ["+50 pcs on tables"]
    expect column(plumes_screen(room), "Table") == ["Window Trim on the table", "Door"]
    expect window_screen(room).is_visible("Costumes to draw for")
  })
}

test "a draw that's partly handed back can be corrected, and so can the hand-back" {
  play(() => {
    room = plumes_only()
    draw_and_finish_ten(room, 500)
    room.ana.send(handing_back(room.window, room.plumes, 30))
    room.ana.send(correcting(room, 500, 150))
    expect outlook(room) == Outlook {
      verdict: "Runs out at costume 88",
      pace: "12 pcs +20%",
      each: "10 pcs",
      in_store: "930 pcs",
      to_buy: "150 pcs",
    }

    correct_on_screen(window_screen(room), "Handed back: 30 pcs of Plumes", "50")
    expect outlook(room) == Outlook {
      verdict: "Lasts",
      pace: "10 pcs",
      each: "10 pcs",
      in_store: "950 pcs",
      to_buy: "Nothing",
    }
  })
}

test "what an open batch holds follows its corrected draw" {
  play(() => {
    room = plumes_only()
    room.ana.send(starting(room.window, 20))
    room.ana.send(drawing(room.window, room.plumes, 600))
    expect plumes_screen(room).texts(css(".alert"))
      == ["Open batches drew 400 pcs more than they need."]

    room.ana.send(correcting(room, 600, 160))
    expect plumes_screen(room).count(css(".alert")) == 0
    expect outlook(room) == Outlook {
      verdict: "Lasts",
      pace: "None yet",
      each: "10 pcs",
      in_store: "890 pcs +160 pcs in batches",
      to_buy: "Nothing",
    }

    expect filled_in(window_screen(room)) == "40"
  })
}

test "correcting a draw from before a new amount leaves the new pace alone" {
  play(() => {
    room = plumes_only()
    draw_and_finish_ten(room, 100)
    set_amount(room, room.plumes, 20)
    draw_and_finish_ten(room, 200)
    room.ana.send(correcting(room, 100, 150))
    expect outlook(room) == Outlook {
      verdict: "Runs out at costume 56",
      pace: "20 pcs",
      each: "8 pcs",
      in_store: "700 pcs",
      to_buy: "900 pcs",
    }
  })
}

test "costumes that didn't count still don't, after the draw before them is corrected" {
  play(() => {
    room = plumes_only()
    room.ana.send(drawing(room.window, room.plumes, 20))
    correction = correcting(room, 20, 70)
    room.ana.send(handing_back(room.window, room.plumes, 20))
    room.ana.send(Server.recording.finish(room.window, 5))
    room.ana.send(correction)
    shown = outlook(room)
    expect shown.pace == "None yet" and shown.in_store == "1,000 pcs"
  })
}

test "one line of a slip is corrected in its own unit, and a refusal changes nothing" {
  play(() => {
    room = open_workroom()
    slip = [
      Line { trim_id: room.plumes, quantity: 100 },
      Line { trim_id: room.braid, quantity: 25 },
    ]
    room.ana.send(Server.recording.draw(room.window, slip))
    tab = window_screen(room)
    correct_on_screen(tab, "Drawn: 25 m of Braid", "2.75")
    expect tab.is_visible("2.75 m of Braid") and tab.is_visible("Correction of 25 m")
    expect in_store(room) == [950, 297_25]

    rows = ledger_rows(room)
    for (entry, typed, reason) in [
      ("100 pcs of Plumes", "0", "Enter an amount above 0, up to 100 million."),
      ("100 pcs of Plumes", "", "This is required."),
      ("100 pcs of Plumes", "1.5", "Enter a whole number of pieces."),
      (
        "2.75 m of Braid",
        "2.755",
        "Enter a plain number such as 1.50, with at most 2 decimal places.",
      ),
    ] {
      correct_on_screen(tab, "Drawn: {entry}", typed)
      expect tab.is_visible(reason)
      tab.click("Cancel")
    }

    for outsider in [room.beto, room.dora] {
      for wrong in [100, 2_75] {
        expect refusal(outsider, correcting(room, wrong, 3))
          == "Only that table's leaders can correct that entry."
      }

      expect outsider.open_tab("/ledger").count(css("button", text: "Correct")) == 0
    }

    expect refusal(room.ana, correcting(room, 25_00, 3)) == "That entry is already struck out."
    expect rows[3].kind is :delivery
    expect refusal(room.dora, Server.ledger.correct_slip(rows[3].id, 200))
      == "Only a draw or a hand-back has an amount to correct."
    expect ledger_rows(room) == rows and in_store(room) == [950, 297_25]
  })
}

test "only the difference has to fit, and a refusal says how much would" {
  (store, table) = (
    "The store doesn't have enough for that.",
    "This table would have handed back more than it drew.",
  )
  (wrong, most, too_far, reason): (Int, Quantity, Quantity, Text) = each(
    (100, 110, 111, "{store} The amount has to be at most 110 pcs."),
    (100, 40, 39, "{table} The amount has to be at least 40 pcs."),
    (40, 100, 101, "{table} The amount has to be at most 100 pcs."),
    (40, 30, 29, "{store} The amount has to be at least 30 pcs."),
  )
  play(() => {
    room = open_workroom()
    room.ana.send(drawing(room.window, room.plumes, 100))
    room.ana.send(handing_back(room.window, room.plumes, 40))
    room.beto.send(drawing(room.door, room.plumes, 980))
    rows = ledger_rows(room)
    expect refusal(room.ana, correcting(room, wrong, too_far)) == reason
    expect ledger_rows(room) == rows and in_store(room) == [10, 300_00]
    room.ana.send(correcting(room, wrong, most))
    expect in_store(room)[0] == if reason.starts_with(store) { 0 } else { 70 }
  })
}

test "a dropped trim's entries can be corrected, but no draw to more than it was" {
  play(() => {
    room = open_workroom()
    room.ana.send(drawing(room.window, room.plumes, 100))
    room.ana.send(handing_back(room.window, room.plumes, 40))
    room.dora.send(Server.trims.set_dropped(room.plumes, true))
    expect refusal(room.ana, correcting(room, 100, 101))
      == "The designer has dropped Plumes from the costume, so no more can be drawn."
    room.ana.send(correcting(room, 100, 90))
    room.ana.send(correcting(room, 40, 45))
    room.ana.send(correcting(room, 45, 30))
    expect in_store(room) == [990, 300_00]
  })
}

test "when two screens correct one draw at once, exactly one does" {
  play(() => {
    simulate(only: [], () => {
      room = open_workroom()
      room.ana.send(drawing(room.window, room.plumes, 100))
      (racers, entries) =
        ([correcting(room, 100, 80), correcting(room, 100, 90)], ledger_rows(room))
      refusals = tasks.map_index(2, i => refusal(room.ana, racers[i]))
      expect refusals.sorted() == ["", "That entry is already struck out."]
      expect ledger_rows(room).size == entries.size + 1
      expect in_store(room)[0] == if refusals[0] == "" { 970 } else { 960 }
    })
  })
}

test "when a correction and another table's draw race for the last of a trim, one gets it" {
  play(() => {
    simulate(only: [], () => {
      room = open_workroom()
      room.ana.send(drawing(room.window, room.plumes, 1000))
      racers = [
        (copy room.ana, correcting(room, 1000, 1050)),
        (copy room.beto, drawing(room.door, room.plumes, 50)),
      ]
      refusals = tasks.map_index(2, i => refusal(racers[i].0, racers[i].1))
      expect refusals.count(it => it == "") == 1 and in_store(room)[0] == 0
    })
  })
}
