// Costumes that are recorded as finished before any of a trim is drawn.
import test_tabs { css }
import server/scenarios
import ./main { play }
import ./mid_season { figures, table_paces }
import ./workroom { Workroom, drawing, open_workroom }
import ./recording

with scenarios, test_tabs

// There are 400 plumes. Window finishes 20 costumes, and only then does Door draw 20.
fn draw_after_twenty() -> Workroom {
  room = open_workroom()
  room.dora.send(Server.recording.write_off(room.plumes, 650, ""))
  room.ana.send(Server.recording.finish(room.window, 20))
  room.beto.send(drawing(room.door, room.plumes, 20))
  room
}

test "costumes that were finished before any draw don't count toward the pace" {
  play(() => {
    room = draw_after_twenty()
    tab = room.ana.open_tab("/trims/{room.plumes}")
    expect figures(tab) == ["Runs out at costume 59", "None yet", "4 pcs"]
    expect tab.has_text(css(".best-case"), "it runs out at costume 61.")

    room.beto.send(Server.recording.finish(room.door, 2))
    tab.reload()
    expect figures(tab) == ["Runs out at costume 61", "10 pcs", "4 pcs"]
    expect table_paces(tab) == ["None yet", "10 pcs"]
    expect tab.is_visible("To go on at 10 pcs each, buy 400 pcs more.")
    expect tab.is_visible("Measured on 2 of the 22 finished costumes.")
  })
}
