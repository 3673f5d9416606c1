// Trims whose amount on the prototype is changed while the costumes are being made.
import test_tabs { css }
import server/scenarios { kill, start }
import /share/forecast { Pace }
import /src/ledger
import /src/main { play }
import /src/recording
import /src/trims
import /src/helpers/lookups { newest_id, standing_of, tally_of }
import /src/helpers/requests {
  closing, drawing, edit_trim, handing_back, set_amount, starting, strike_out_tally,
}
import /src/helpers/screens { Figures, figures, table_paces }
import /src/helpers/setups { double_with_trim_on_tables }
import /src/helpers/workroom { Workroom, open_workroom }

with scenarios, test_tabs

// Window makes 20 costumes with 10 plumes each, and Dora then asks for 20 each.
fn double_after_twenty() -> Workroom {
  room = open_workroom()
  room.ana.send(drawing(room.window, room.plumes, 200))
  room.ana.send(Server.recording.finish(room.window, 20))
  set_amount(room, room.plumes, 20)
  room
}

test "a new amount starts the pace afresh, and putting it back restores the old one" {
  play(() => {
    room = double_after_twenty()
    tab = room.ana.open_tab("/trims/{room.plumes}")
    expect figures(tab)
      == Figures { verdict: "Runs out at costume 63", pace: "None yet", each: "10 pcs" }
    expect tab.is_visible("To go on at 20 pcs each, buy 750 pcs more.")
    expect tab.is_visible("Measured on 0 of the 20 finished costumes.")
    expect tab.count(css(".best-case")) == 0

    set_amount(room, room.plumes, 10)
    edit_trim(room, room.plumes, details => details.color = :red)
    tab.reload()
    expect figures(tab) == Figures { verdict: "Lasts", pace: "10 pcs", each: "10 pcs" }
    expect not tab.screen().contains("Measured on")
  })
}

test "the new pace goes by what was on the tables, and what has moved since" {
  play(() => {
    room = double_with_trim_on_tables()
    tab = room.ana.open_tab("/trims/{room.plumes}")
    expect figures(tab)
      == Figures { verdict: "Runs out at costume 61", pace: "21 pcs +5%", each: "9 pcs" }
    expect table_paces(tab) == ["None yet", "21 pcs +5%"]

    tab.visit("/shopping")
    expect tab.texts(css("tbody td"))
      == ["Plumes", "640 pcs", "Buy 830 pcs at 21 pcs each", "Buy 760 pcs at 20 pcs each"]
  })
}

test "correcting or striking out costumes from before the new amount leaves its pace alone" {
  play(() => {
    room = double_with_trim_on_tables()
    kill()
    start([])
    room.ana.send(Server.ledger.correct(tally_of(room, 20), 19))
    tab = room.ana.open_tab("/trims/{room.plumes}")
    expect figures(tab)
      == Figures { verdict: "Runs out at costume 60", pace: "21 pcs +5%", each: "9 pcs" }
    expect tab.is_visible("To go on at 21 pcs each, buy 851 pcs more.")

    strike_out_tally(room, 19)
    tab.reload()
    expect figures(tab)
      == Figures { verdict: "Runs out at costume 41", pace: "21 pcs +5%", each: "7 pcs" }
    expect tab.is_visible("To go on at 21 pcs each, buy 1,250 pcs more.")

    // Window's 200 are on its table again. The pace never had them, so it's 21 in the best case
    // too.
    expect tab.has_text(css(".best-case"), "Another 200 pcs")
    expect tab.has_text(css(".best-case"), "it runs out at costume 51.")
  })
}

fn real_pace(room: Workroom) -> Pace? { standing_of(room, room.plumes).real_pace() }

type Meanwhile = third_amount | tally | struck_out_tally | tally_without_it

test "the old pace comes back unless costumes were made with another amount" {
  play(() => {
    room = double_after_twenty()
    meanwhile = each(Meanwhile.third_amount, :tally, :struck_out_tally, :tally_without_it)
    if meanwhile is :third_amount {
      set_amount(room, room.plumes, 5)
    } else {
      room.dora.send(Server.trims.set_dropped(room.plumes, meanwhile is :tally_without_it))
      room.ana.send(Server.recording.finish(room.window, 3))
      if meanwhile is :struck_out_tally { strike_out_tally(room, 3) }
    }

    expect real_pace(room) is none
    set_amount(room, room.plumes, 10)
    expect real_pace(room)
      == if meanwhile is :tally { none } else { some(Pace { amount: 200, costumes: 20 }) }
  })
}

test "a draw that was on the table at the change counts for nothing once it's struck out" {
  play(() => {
    room = open_workroom()
    room.ana.send(drawing(room.window, room.plumes, 500))
    mistake = newest_id(room)
    set_amount(room, room.plumes, 20)
    room.ana.send(drawing(room.window, room.plumes, 100))
    room.ana.send(Server.recording.finish(room.window, 5))
    expect real_pace(room) == Pace { amount: 600, costumes: 5 }
    room.ana.send(Server.ledger.strike_out(mistake))
    expect real_pace(room) == Pace { amount: 100, costumes: 5 }
  })
}

test "an old hand-back whose draw is struck out doesn't lower the new pace" {
  play(() => {
    room = open_workroom()
    room.ana.send(drawing(room.window, room.plumes, 200))
    mistake = newest_id(room)
    room.ana.send(Server.recording.finish(room.window, 9))
    room.ana.send(handing_back(room.window, room.plumes, 10))
    set_amount(room, room.plumes, 20)
    room.ana.send(drawing(room.window, room.plumes, 100))
    room.ana.send(Server.recording.finish(room.window, 5))
    room.ana.send(Server.ledger.strike_out(mistake))
    expect real_pace(room) == Pace { amount: 100, costumes: 5 }
  })
}

// Window has 30 plumes left over, starts a batch, draws 200 and finishes 5. Dora then asks for 20.
fn double_in_open_batch() -> Workroom {
  room = open_workroom()
  room.ana.send(drawing(room.window, room.plumes, 30))
  room.ana.send(starting(room.window, 20))
  room.ana.send(drawing(room.window, room.plumes, 200))
  room.ana.send(Server.recording.finish(room.window, 5))
  set_amount(room, room.plumes, 20)
  room
}

test "a batch that was open at the change never counts, even by a later correction" {
  play(() => {
    room = double_in_open_batch()
    room.ana.send(drawing(room.window, room.braid, 40))
    room.ana.send(Server.recording.finish(room.window, 15))
    room.ana.send(drawing(room.window, room.plumes, 70))
    room.ana.send(closing(room, room.window))
    room.ana.send(drawing(room.window, room.plumes, 42))
    room.ana.send(Server.recording.finish(room.window, 2))
    room.ana.send(Server.ledger.correct(tally_of(room, 15), 14))
    expect real_pace(room) == Pace { amount: 42, costumes: 2 }

    // The braid's amount didn't change, so the batch counts for that.
    braid = standing_of(room, room.braid)
    expect braid.real_pace() == Pace { amount: 40_00, costumes: 16 }
  })
}

test "putting the amount back makes that batch count again" {
  play(() => {
    room = double_in_open_batch()
    is_still_open = each(true, false)
    if is_still_open { set_amount(room, room.plumes, 10) }
    room.ana.send(closing(room, room.window))
    set_amount(room, room.plumes, 10)
    expect real_pace(room) == Pace { amount: 230, costumes: 5 }
  })
}
