// What a leader is asked before a batch's start or end makes trim count as used.
import tasks
import test_tabs { css }
import server/scenarios { becomes_true, wait }
import /src/batches
import /src/main { play }
import /src/overview
import /src/recording
import /src/trims
import /src/helpers/forms { filled_in, hand_back_on_screen, start_on_screen }
import /src/helpers/lookups { progress }
import /src/helpers/requests { drawing, starting }
import /src/helpers/screens { outlook, plumes_screen, question, window_screen }
import /src/helpers/setups { batch_at_window }
import /src/helpers/workroom { open_workroom, plumes_only }

with scenarios, test_tabs

test "a leader is told what a batch holds before closing it, and can hand that back first" {
  play(() => {
    room = plumes_only()
    batch_at_window(room, 20, 200, 5)
    tab = window_screen(room)
    tab.click("Close the batch")
    expect question(tab)
      == "It has 15 costumes to go, and can't be reopened. 150 pcs of Plumes will count as used unless they're handed back first."
    tab.click("Cancel")
    expect progress(room, room.window) == (20, 15)

    hand_back_on_screen(tab, 150)
    tab.click("Close the batch")
    expect question(tab) == "It has 15 costumes to go, and can't be reopened."
    tab.click("Close it")
    start_on_screen(tab, 15)
    expect question(tab) is none and progress(room, room.window) == (15, 15)
    expect outlook(room).verdict_and_pace() == ("Lasts", "10 pcs") and filled_in(tab) == "150"
  })
}

test "a leader is told what's on her table before starting a batch" {
  play(() => {
    room = plumes_only()
    room.ana.send(drawing(room.window, room.plumes, 100))
    room.ana.send(Server.recording.finish(room.window, 10))
    room.ana.send(drawing(room.window, room.plumes, 200))
    door = room.beto.open_tab("/tables/{room.door}")
    start_on_screen(door, 10)
    expect question(door) is none and progress(room, room.door) == (10, 10)

    tab = window_screen(room)
    start_on_screen(tab, 20)
    expect question(tab) == "200 pcs of Plumes will count as used unless they're handed back first."
    tab.click("Cancel")
    expect progress(room, room.window) is none and tab.value("Size of a new batch") == "20"

    start_on_screen(tab, 81)
    tab.click("Start it")
    expect tab.texts(css(".field-error"))
      == ["Other tables' batches have 10 of the 90 costumes left to make."]
    start_on_screen(tab, 20)
    tab.click("Start it")
    expect progress(room, room.window) == (20, 20)
    expect outlook(room).verdict_and_pace() == ("Runs out at costume 36", "30 pcs +200%")
  })
}

test "the questions list each trim in the costume, rounded down, unless that comes to nothing" {
  play(() => {
    room = open_workroom()
    room.beto.send(drawing(room.door, room.plumes, 25))
    room.beto.send(Server.recording.finish(room.door, 2))
    batch_at_window(room, 20, 38, 1)
    room.ana.send(drawing(room.window, room.braid, 10.25))
    tab = window_screen(room)
    tab.click("Close the batch")
    expect tab.has_text(css("dialog"), " 25 pcs of Plumes and 7.75 m of Braid will count as used")
    tab.click("Cancel")

    // At 12.5 each, that leaves half a plume.
    room.ana.send(Server.recording.finish(room.window, 2))
    tab.reload()
    tab.click("Close the batch")
    expect tab.has_text(css("dialog"), "reopened. 2.75 m of Braid will count as used")
    tab.click("Close it")

    room.ana.send(drawing(room.window, room.braid, 5))
    room.dora.send(Server.trims.set_dropped(room.braid, true))
    tab.reload()
    start_on_screen(tab, 5)
    expect question(tab) is none and progress(room, room.window) == (5, 5)
  })
}

test "the questions include a draw that the screen hasn't yet shown" {
  play(() => {
    room = plumes_only()
    has_batch = each(false, true)
    if has_batch { room.ana.send(starting(room.window, 20)) }
    tab = window_screen(room)
    tab.set_network(:offline)
    room.ana.send(drawing(room.window, room.plumes, 120))
    if has_batch { tab.click("Close the batch") } else { start_on_screen(tab, 20) }
    tab.set_network(:ok)
    expect becomes_true(15s, () => question(tab) is not none)
    expect tab.has_text(css("dialog"), "120 pcs of Plumes will count as used")
  })
}

test "on a bad network, a start and a draw keep their order, and only a draw first is asked about" {
  play(() => {
    room = plumes_only()
    tab = window_screen(room)
    tab.type("Draw Plumes", "200")
    if each(false, true) { tab.set_network(:offline) } else { tab.set_network(:late_request(5s)) }
    is_start_first = each(false, true)
    if is_start_first { start_on_screen(tab, 20) }
    wait(4s)
    tab.click("Record the draw")
    if not is_start_first { start_on_screen(tab, 20) }
    tab.set_network(:ok)
    wait(15s)
    if is_start_first {
      expect question(tab) is none and outlook(room).in_store == "850 pcs +200 pcs in batches"
    } else {
      expect tab.has_text(css("dialog"), "200 pcs of Plumes")
        and progress(room, room.window) is none
    }
  })
}

test "if a start races a draw, either the draw is in the batch or no batch starts" {
  play(() => {
    simulate(only: [], () => {
      room = plumes_only()
      start = Server.batches.start_if_clear(room.window, 20)
      expect room.beto.send(start) fails _
      is_started = tasks.map_index(2, i => {
        if i == 0 { return room.ana.send(start) }
        room.ana.send(drawing(room.window, room.plumes, 200))
        false
      })[0]

      plumes = copy room.ana.send(Server.overview.of_table(room.window)).trims[0]
      if is_started {
        expect plumes.batch?.kept == 200
      } else {
        expect plumes.batch is none and plumes.on_table == 200
      }
    })
  })
}

test "the question names only what a batch holds, though all that it drew will count as used" {
  play(() => {
    room = plumes_only()
    room.ana.send(starting(room.window, 10))
    room.ana.send(drawing(room.window, room.plumes, 600))
    expect outlook(room).verdict == "Runs out at costume 56"
    expect plumes_screen(room).is_visible("Open batches drew 500 pcs more than they need.")
    tab = window_screen(room)
    tab.click("Close the batch")
    expect question(tab)
      == "It has 10 costumes to go, and can't be reopened. 100 pcs of Plumes will count as used unless they're handed back first."
    tab.click("Cancel")

    room.ana.send(Server.recording.finish(room.window, 10))
    tab.click("Close the batch")
    expect question(tab) is none and progress(room, room.window) is none
    expect outlook(room).verdict_and_pace() == ("Runs out at costume 18", "60 pcs +500%")
  })
}
