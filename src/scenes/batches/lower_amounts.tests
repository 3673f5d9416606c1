// What each costume can have, if open batches' finished costumes took the forecast's pace.
import test_tabs { css }
import server/scenarios
import /src/main { play }
import /src/recording
import /src/helpers/forms { filled_in }
import /src/helpers/requests { closing, drawing, starting }
import /src/helpers/screens {
  answer, column, figure, hedged_yes, outlook, plumes_screen, under, warning, window_screen,
}
import /src/helpers/setups { batch_at_window }
import /src/helpers/workroom { Workroom, with_600_plumes }

with scenarios, test_tabs

// Gives what's under "Each can have" on the trim's screen. The forecast and both tables have to
// agree.
fn each_can_have(room: Workroom) -> Text {
  tab = plumes_screen(room)
  shown = figure(tab, "Each can have")
  tab.visit("/")
  expect under(tab, "Each can have") == [shown]
  for table_id in [room.window, room.door] {
    tab.visit("/tables/{table_id}")
    expect column(tab, "Each can have") == [shown]
  }

  tab.close()
  shown
}

fn advice(room: Workroom) -> List<Text> {
  plumes_screen(room).texts(css(".advice > p:not([role])"))
}

test "a batch that draws as it goes is shown how little may remain" {
  play(() => {
    room = with_600_plumes()
    room.ana.send(starting(room.window, 100))
    room.ana.send(drawing(room.window, room.plumes, 500))
    expect each_can_have(room) == "6 pcs" and advice(room).size == 2

    room.ana.send(Server.recording.finish(room.window, 50))
    expect each_can_have(room)
      == "6 pcs Only 2 pcs if open batches' finished costumes took 10 pcs each"
    expect advice(room) == [
      "With 50 costumes to go, each can have 6 pcs, which leaves none over.",
      "If open batches' finished costumes took 10 pcs each, the rest can have only 2 pcs.",
      "To go on at 10 pcs each, buy 400 pcs more.",
    ]
    expect answer(room) == ["Plumes will run out at costume 61"]
  })
}

test "the lower amount changes no slip, and goes once the batch has none to go" {
  play(() => {
    room = with_600_plumes()
    batch_at_window(room, 20, 120, 10)
    expect each_can_have(room)
      == "6 pcs Only 5 pcs if open batches' finished costumes took 10 pcs each"
    tab = window_screen(room)
    expect filled_in(tab) == ""

    room.ana.send(Server.recording.finish(room.window, 10))
    expect each_can_have(room) == "6 pcs"
    tab.reload()
    tab.click("Close the batch")
    expect tab.count(css(".batch-status")) == 0
    expect outlook(room).verdict_and_pace() == ("Only just lasts", "6 pcs −40%")
    expect answer(room) == [hedged_yes, warning(10, 69)]
  })
}

test "the lower amount goes by the real pace once there is one, and may be nothing" {
  play(() => {
    room = with_600_plumes()
    batch_at_window(room, 10, 125, 10)
    room.ana.send(closing(room, room.window))

    // The batch then has 25 left, and the store 50, for the last 58.
    batch_at_window(room, 90, 425, 32)
    expect each_can_have(room)
      == "5 pcs Only 1 pcs if open batches' finished costumes took 12.5 pcs each"
    room.ana.send(Server.recording.finish(room.window, 2))
    expect each_can_have(room)
      == "5 pcs Only 0 pcs if open batches' finished costumes took 12.5 pcs each"
  })
}
