// Costumes that are recorded as finished before any of a trim is drawn.
import test_tabs { css }
import server/scenarios
import /src/ledger
import /src/main { play }
import /src/recording
import /src/helpers/lookups { newest_id, tally_of }
import /src/helpers/requests { add_hall, closing, drawing, set_amount, starting, strike_out_tally }
import /src/helpers/screens { Figures, figures, table_paces }
import /src/helpers/workroom { Workroom, open_workroom }

with scenarios, test_tabs

// There are 400 plumes. Window finishes 20 costumes, and only then does Door draw 20.
fn draw_after_twenty() -> Workroom {
  room = open_workroom()
  room.dora.send(Server.recording.write_off(room.plumes, 650, ""))
  room.ana.send(Server.recording.finish(room.window, 20))
  room.beto.send(drawing(room.door, room.plumes, 20))
  room
}

test "costumes that were finished before any draw don't count toward the pace" {
  play(() => {
    room = draw_after_twenty()
    tab = room.ana.open_tab("/trims/{room.plumes}")
    expect figures(tab)
      == Figures { verdict: "Runs out at costume 59", pace: "None yet", each: "4 pcs" }
    expect tab.has_text(css(".best-case"), "it runs out at costume 61.")

    room.beto.send(Server.recording.finish(room.door, 2))
    tab.reload()
    expect figures(tab)
      == Figures { verdict: "Runs out at costume 61", pace: "10 pcs", each: "4 pcs" }
    expect table_paces(tab) == ["None yet", "10 pcs"]
    expect tab.is_visible("To go on at 10 pcs each, buy 400 pcs more.")
    expect tab.is_visible("Measured on 2 of the 22 finished costumes.")
  })
}

test "correcting or striking out those costumes leaves the pace alone" {
  play(() => {
    room = draw_after_twenty()
    room.beto.send(Server.recording.finish(room.door, 2))
    room.ana.send(Server.ledger.correct(tally_of(room, 20), 30))
    tab = room.ana.open_tab("/trims/{room.plumes}")
    expect figures(tab)
      == Figures { verdict: "Runs out at costume 71", pace: "10 pcs", each: "5 pcs" }
    strike_out_tally(room, 30)
    tab.reload()
    expect figures(tab)
      == Figures { verdict: "Runs out at costume 41", pace: "10 pcs", each: "3 pcs" }
  })
}

test "one table's draw makes another's costumes count, but not after a new amount" {
  play(() => {
    room = draw_after_twenty()
    room.ana.send(Server.recording.finish(room.window, 1))
    room.beto.send(Server.recording.finish(room.door, 1))
    tab = room.ana.open_tab("/trims/{room.plumes}")
    expect tab.is_visible("Measured on 2 of the 22 finished costumes.")

    set_amount(room, room.plumes, 5)
    room.beto.send(Server.recording.finish(room.door, 8))
    tab.reload()
    expect tab.is_visible("Measured on 0 of the 30 finished costumes.")
  })
}

test "costumes still count when a mistyped draw is struck out and recorded again" {
  play(() => {
    room = open_workroom()
    room.ana.send(drawing(room.window, room.plumes, 22))
    mistake = newest_id(room)
    room.ana.send(Server.recording.finish(room.window, 20))
    room.ana.send(Server.ledger.strike_out(mistake))
    room.ana.send(drawing(room.window, room.plumes, 220))
    expect figures(room.ana.open_tab("/trims/{room.plumes}"))
      == Figures { verdict: "Runs out at costume 96", pace: "11 pcs +10%", each: "10 pcs" }
  })
}

test "costumes wait for another table's batch, if it has all that was drawn" {
  play(() => {
    room = open_workroom()
    hall = add_hall(room)
    for table_id in [room.window, hall] {
      room.ana.send(starting(table_id, 20))
      room.ana.send(drawing(table_id, room.plumes, 200))
    }

    // If these counted, the pace would be 1.
    has_batch = each(false, true)
    if has_batch { room.beto.send(starting(room.door, 20)) }
    room.beto.send(Server.recording.finish(room.door, 20))
    if has_batch { room.beto.send(closing(room, room.door)) }
    room.beto.send(drawing(room.door, room.plumes, 20))
    tab = room.ana.open_tab("/trims/{room.plumes}")
    expect figures(tab).pace == "None yet"

    // Either batch will do, and a later one at the same table doesn't make them wait again.
    first = each(room.window, hall)
    room.ana.send(closing(room, first))
    room.ana.send(starting(first, 20))
    tab.reload()
    expect figures(tab).pace == "11 pcs +10%"
  })
}
