// Running a batch, through the page.
import test_tabs { css }
import server/scenarios { becomes_true, wait }
import /src/main { play }
import /src/recording
import /src/helpers/forms { filled_in, resize_on_screen, start_on_screen }
import /src/helpers/lookups { progress }
import /src/helpers/requests { closing, drawing, starting }
import /src/helpers/screens { asking_to_close }
import /src/helpers/workroom { open_workroom }

with scenarios, test_tabs

test "a leader starts a batch, resizes it, and is asked before closing it early" {
  play(() => {
    room = open_workroom()
    tab = room.ana.open_tab("/tables/{room.window}")
    start_on_screen(tab, 20)
    expect tab.texts(css(".batch-status")) == ["Batch of 20, 20 to go"]
    expect filled_in(tab) == "200" and tab.value("Draw Braid") == "50"
    resize_on_screen(tab, 101)
    expect tab.is_visible(
      "This batch can be of at most 100. There are only 100 costumes left to make."
    )
    resize_on_screen(tab, 8)
    expect tab.texts(css(".batch-status")) == ["Batch of 8, 8 to go"] and filled_in(tab) == "80"

    tab.click("Close the batch")
    expect tab.is_visible("It has 8 costumes to go, and can't be reopened.")
    tab.click("Cancel")
    expect progress(room, room.window) == (8, 8)
    tab.click("Close the batch")
    tab.click("Close it")
    expect tab.count(css(".batch-status")) == 0 and tab.value("Size of a new batch") == ""
  })
}

test "everyone sees the batches, but only a table's leaders are asked to close its own" {
  play(() => {
    room = open_workroom()
    tab = room.beto.open_tab("/")
    expect not tab.screen().contains("under way")
    room.ana.send(starting(room.window, 20))
    room.beto.send(starting(room.door, 30))
    room.ana.send(Server.recording.finish(room.window, 1))
    expect becomes_true(15s, () => tab.is_visible("49 under way"))

    room.ana.send(Server.recording.finish(room.window, 19))
    tab.visit("/tables")
    expect tab.texts(css(".batch-status")) == ["Batch of 30, 30 to go", "Batch of 20, 0 to go"]
    tab.click("Window")
    expect tab.is_visible("Batch of 20, 0 to go") and tab.count(css("form, .alert")) == 0
    expect room.ana.open_tab("/tables/{room.window}").is_visible(asking_to_close)
  })
}

test "a table with no batch can't take, or fill in for, the costumes that another has" {
  play(() => {
    room = open_workroom()
    room.ana.send(starting(room.window, 60))
    tab = room.beto.open_tab("/tables/{room.door}")
    start_on_screen(tab, 0)
    expect tab.is_visible("Enter a number from 1 to 100,000.")
    start_on_screen(tab, 41)
    expect tab.is_visible("Other tables' batches have 60 of the 100 costumes left to make.")
    expect progress(room, room.door) is none
    tab.type("Costumes to draw for", "50")
    expect filled_in(tab) == "400"
  })
}

test "a batch's slip is filled in with what it still lacks, and with nothing once it has that" {
  play(() => {
    room = open_workroom()
    room.ana.send(starting(room.window, 20))
    room.ana.send(drawing(room.window, room.plumes, 150))
    room.ana.send(Server.recording.finish(room.window, 4))
    tab = room.ana.open_tab("/tables/{room.window}")
    expect filled_in(tab) == "50" and tab.value("Draw Braid") == "40"
    tab.click("Record the draw")
    expect filled_in(tab) == "" and tab.value("Draw Braid") == "10"
  })
}

type Delay = question | closing | resizing

test "what was meant for one batch never reaches the next" {
  play(() => {
    room = open_workroom()
    room.ana.send(starting(room.window, 70))
    tab = room.ana.open_tab("/tables/{room.window}")
    delay = each(Delay.question, :closing, :resizing)
    if delay is not :resizing { tab.click("Close the batch") }
    if delay is not :question { tab.set_network(:late_request(5s)) }
    if delay is :closing { tab.click("Close it") }
    if delay is :resizing { resize_on_screen(tab, 5) }

    room.ana.send(closing(room, room.window))
    room.ana.send(starting(room.window, 70))
    wait(15s)
    expect not tab.is_visible("Close it") and progress(room, room.window) == (70, 70)
  })
}

test "trim on a table with no batch is said to be for costumes" {
  play(() => {
    room = open_workroom()
    room.ana.send(drawing(room.window, room.plumes, 100))
    room.ana.send(Server.recording.finish(room.window, 10))
    room.ana.send(drawing(room.window, room.plumes, 50))
    tab = room.ana.open_tab("/trims/{room.plumes}")
    expect tab.has_text(css(".best-case"), "Another 50 pcs went to costumes that aren't finished.")
    for address in ["/", "/shopping"] {
      tab.visit(address)
      expect tab.has_text(
        css(".on-tables-note"),
        "cautious side until those costumes are finished.",
      )
    }

    tab.visit("/tables/{room.window}")
    tab.click("Hand back")
    expect tab.is_visible(
      "Whatever stays on the table counts as used, so hand back what's left over."
    )
  })
}
