// A trim that lasts at the real pace, but wouldn't at the prototype's amount.
import test_tabs { css }
import server/scenarios
import /share/amounts { Quantity }
import /src/main { play }
import /src/recording
import /src/helpers/requests { closing, drawing, handing_back, set_amount }
import /src/helpers/screens { answer, hedged_yes, outlook, plain_yes, warning }
import /src/helpers/setups { batch_at_window }
import /src/helpers/workroom { Workroom, open_workroom, plumes_only, with_600_plumes }

with scenarios, test_tabs

fn deliver(room: Workroom, quantity: Quantity) {
  room.dora.send(Server.recording.deliver(room.plumes, quantity, ""))
}

test "leftovers from before a new amount can't hide a shortage" {
  play(() => {
    room = plumes_only()
    batch_at_window(room, 20, 300, 20)
    room.ana.send(closing(room, room.window))
    set_amount(room, room.plumes, 15)
    room.ana.send(handing_back(room.window, room.plumes, 100))
    batch_at_window(room, 10, 150, 10)
    room.ana.send(closing(room, room.window))
    expect outlook(room).verdict_and_pace() == ("Lasts", "5 pcs −67%")
    expect answer(room) == [hedged_yes, warning(15, 77)]
    deliver(room, 349)
    expect answer(room) == [hedged_yes, warning(15, 100)]
    deliver(room, 1)
    expect answer(room) == [plain_yes]
  })
}

test "nor can costumes that were made before their table joined" {
  play(() => {
    room = plumes_only()
    room.dora.send(Server.recording.write_off(room.plumes, 650, ""))
    room.beto.send(drawing(room.door, room.plumes, 10))
    room.beto.send(Server.recording.finish(room.door, 1))
    room.ana.send(Server.recording.finish(room.window, 20))
    expect outlook(room).verdict_and_pace() == ("Lasts", "0.5 pcs −95%")
    expect answer(room) == [hedged_yes, warning(10, 61)]

    room.ana.send(Server.recording.finish(room.window, 79))
    expect answer(room) == ["The sequins lasted!"]
  })
}

test "a low pace needs no warning if the prototype's amount would last too" {
  play(() => {
    room = plumes_only()
    room.ana.send(drawing(room.window, room.plumes, 80))
    room.ana.send(Server.recording.finish(room.window, 10))
    expect outlook(room).verdict_and_pace() == ("Lasts", "8 pcs −20%")
      and answer(room) == [plain_yes]
  })
}

test "the warning of a pace that may be too low is enough" {
  play(() => {
    room = plumes_only()
    room.ana.send(drawing(room.window, room.plumes, 5))
    room.ana.send(Server.recording.finish(room.window, 20))
    room.ana.send(handing_back(room.window, room.plumes, 5))
    room.beto.send(drawing(room.door, room.plumes, 20))
    too_low = "The real pace of Plumes may be too low: costumes are finished, but all that was drawn is still on the tables."
    expect answer(room) == [plain_yes, too_low]

    // The last 80 take 800. The store then has 799, though there are 20 more on the table.
    room.dora.send(Server.recording.write_off(room.plumes, 231, ""))
    expect answer(room) == [hedged_yes, too_low]
  })
}

test "a trim that only just lasts is warned of, even while another runs out" {
  play(() => {
    room = open_workroom()
    room.dora.send(Server.recording.write_off(room.plumes, 600, ""))
    room.dora.send(Server.recording.write_off(room.braid, 100, ""))
    room.ana.send(drawing(room.window, room.braid, 20))
    room.ana.send(Server.recording.finish(room.window, 10))
    tab = room.ana.open_tab("/")
    expect tab.texts(css("h1, .verdict, .alert")) == [
      "Plumes will run out at costume 56",
      "At the prototype's 2.5 m each, Braid would run out at costume 83.",
      "Runs out at costume 56",
      "Only just lasts",
    ]
  })
}

test "only a verdict is held to the prototype's amount, and not the best case" {
  play(() => {
    room = with_600_plumes()
    room.ana.send(drawing(room.window, room.plumes, 30))
    room.ana.send(Server.recording.finish(room.window, 10))
    room.ana.send(drawing(room.window, room.plumes, 400))
    expect answer(room) == ["Plumes will run out at costume 14"]
    expect room.ana.open_tab("/")
      .has_text(css("hgroup"), "Counting what's on the tables, everything would last.")

    room.ana.send(handing_back(room.window, room.plumes, 400))
    expect answer(room) == [hedged_yes, warning(10, 68)]
  })
}
