// Correcting a count of finished costumes.
import test_tabs { BrowserTab, css }
import server/scenarios
import ./main { play }
import ./mid_season { figures, make_ten_with_stones }
import ./workroom { open_workroom }

with scenarios, test_tabs

fn correct_on_screen(tab: BrowserTab, wrong: Int, right: Int) {
  tab.click("Correct Finished: {wrong} costumes")
  tab.type("Costumes finished", "{right}")
  tab.click("Correct the count")
}

test "a corrected count from before a trim was added still doesn't count for it" {
  play(() => {
    room = open_workroom()
    stones = make_ten_with_stones(room)
    tab = room.ana.open_tab(if each(true, false) { "/ledger" } else { "/tables/{room.window}" })
    correct_on_screen(tab, 50, 49)
    expect tab.texts(css("del")) == ["50 costumes"]
    expect tab.is_visible("49 costumes") and tab.is_visible("Correction of 50 costumes")

    tab.visit("/trims/{stones}")
    expect figures(tab) == ["Runs out at costume 80", "10 pcs", "4 pcs"]
    expect tab.is_visible("To go on at 10 pcs each, buy 210 pcs more.")
    expect tab.is_visible("Measured on 10 of the 59 finished costumes.")
  })
}
