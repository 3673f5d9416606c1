// Correcting a count of finished costumes.
import calls { Edit }
import tasks
import test_tabs { css }
import extra/data_table { Query }
import server/scenarios
import /share/amounts { Copies }
import /src/ledger
import /src/main { play }
import /src/overview
import /src/recording
import /src/worktables { TableDetails }
import /src/helpers/forms { correct_on_screen }
import /src/helpers/lookups { table_details, tally_of }
import /src/helpers/requests { drawing, refusal }
import /src/helpers/screens { Figures, figures }
import /src/helpers/setups { make_ten_with_stones }
import /src/helpers/workroom { open_workroom }

with scenarios, test_tabs

test "a corrected count from before a trim was added still doesn't count for it" {
  play(() => {
    room = open_workroom()
    stones = make_ten_with_stones(room)
    tab = room.ana.open_tab(if each(true, false) { "/ledger" } else { "/tables/{room.window}" })
    correct_on_screen(tab, "Finished: 50 costumes", "49")
    expect tab.texts(css("del")) == ["50 costumes"]
    expect tab.is_visible("49 costumes") and tab.is_visible("Correction of 50 costumes")

    tab.visit("/trims/{stones}")
    expect figures(tab)
      == Figures { verdict: "Runs out at costume 80", pace: "10 pcs", each: "4 pcs" }
    expect tab.is_visible("To go on at 10 pcs each, buy 210 pcs more.")
    expect tab.is_visible("Measured on 10 of the 59 finished costumes.")
  })
}

test "a correction that's refused changes nothing" {
  play(() => {
    room = open_workroom()
    _ = make_ten_with_stones(room)
    (fifty, ten) = (tally_of(room, 50), tally_of(room, 10))
    room.ana.send(Server.ledger.correct(fifty, 49))
    (listing, forecast) = (Server.ledger.list(Query {}), Server.overview.everything())
    (entries, standings) = (room.ana.send(listing).rows, room.ana.send(forecast).trims)

    tab = room.ana.open_tab("/tables/{room.window}")
    correct_on_screen(tab, "Finished: 10 costumes", "52")
    expect tab.is_visible("That would make 101 costumes, out of 100.")
    tab.click("Cancel")
    correct_on_screen(tab, "Finished: 10 costumes", "0")
    expect tab.is_visible("Enter a number from 1 to 100,000.")
    tab.click("Cancel")
    for outsider in [room.beto, room.dora] {
      expect refusal(outsider, Server.ledger.correct(ten, 9))
        == "Only that table's leaders can correct that entry."
      expect not outsider.open_tab("/ledger").is_visible("Correct Finished: 10 costumes")
    }

    expect refusal(room.ana, Server.ledger.correct(fifty, 48))
      == "That entry is already struck out."
    expect refusal(room.ana, Server.ledger.correct(entries[2].id, 9))
      == "Only finished costumes have a count to correct."
    expect tab.count(css("button", text: "Correct")) == 3  // Two tallies and the draw.
    expect room.ana.send(listing).rows == entries and room.ana.send(forecast).trims == standings

    correct_on_screen(tab, "Finished: 10 costumes", "51")
    expect room.ana.send(forecast).finished == 100
  })
}

test "what was drawn after a tally stays on the table, however often its count is corrected" {
  play(() => {
    room = open_workroom()
    stones = make_ten_with_stones(room)
    room.ana.send(Server.ledger.correct(tally_of(room, 50), 49))
    room.ana.send(drawing(room.window, stones, 50))
    counts: List<Copies> = each([10, 8], [10, 7, 8])
    for i in 1..counts.size {
      room.ana.send(Server.ledger.correct(tally_of(room, counts[i - 1]), counts[i]))
    }

    tab = room.ana.open_tab("/trims/{stones}")
    expect figures(tab)
      == Figures { verdict: "Runs out at costume 66", pace: "18.8 pcs +88%", each: "3 pcs" }
    expect tab.has_text(css(".best-case"), "Another 50 pcs went to costumes that aren't finished.")
    expect tab.is_visible("To go on at 18.8 pcs each, buy 657 pcs more.")
  })
}

test "when two leaders correct one count at once, one of them does, in their own name" {
  play(() => {
    simulate(only: [], () => {
      room = open_workroom()
      (window, door) = (table_details(room, room.window), table_details(room, room.door))
      both = TableDetails { ..window, leader_ids: window.leader_ids + door.leader_ids }
      _ = room.dora.send(Server.worktables.update(room.window, Edit.of(window, both)))
      room.ana.send(Server.recording.finish(room.window, 50))
      wrong = tally_of(room, 50)
      racers = [
        (copy room.ana, Server.ledger.correct(wrong, 49)),
        (copy room.beto, Server.ledger.correct(wrong, 48)),
      ]
      refusals = tasks.map_index(2, i => refusal(racers[i].0, racers[i].1))
      expect refusals.sorted() == ["", "That entry is already struck out."]

      (winner, count) = if refusals[0] == "" { ("Ana", 49) } else { ("Beto", 48) }
      rows = room.ana.send(Server.ledger.latest_at(room.window))
      expect rows.map(row => row.amount) == [count, 50]
      expect rows[0].author == winner
        and rows[1].author == "Ana"
        and rows[1].struck_out_by == winner
    })
  })
}
