// Opening a screen, and reading what it shows.
import test_tabs { BrowserTab, css }
import ./workroom { Workroom }

pub fn window_screen(room: Workroom) -> BrowserTab { room.ana.open_tab("/tables/{room.window}") }
pub fn plumes_screen(room: Workroom) -> BrowserTab { room.ana.open_tab("/trims/{room.plumes}") }

// Gives the verdict, the real pace and what each costume can have, from a trim's screen.
pub fn figures(tab: BrowserTab) -> List<Text> {
  stats = tab.texts(css(".stats dd"))
  tab.texts(css(".verdict")) + [stats[2], stats[3]]
}

pub fn table_paces(tab: BrowserTab) -> List<Text> { tab.texts(css("tbody td:last-child")) }

// Gives the verdict, the real pace, what each can have, what's in the store and what to buy.
pub fn outlook(room: Workroom) -> List<Text> {
  tab = plumes_screen(room)
  to_buy = tab.texts(css(".advice > p > strong:not(.warning)"))[1..]
  shown = figures(tab) + [tab.texts(css(".stats dd"))[0], to_buy.first() else "Nothing"]

  // The forecast's row has to agree.
  tab.visit("/")
  row = tab.texts(css("dd"))
  expect tab.texts(css(".verdict")) + row[2..] == shown[..3] and row[0].starts_with(shown[3])
  tab.close()
  shown
}

// Gives the forecast's answer, and then its warnings. The plumes' own screen has to agree.
pub fn answer(room: Workroom) -> List<Text> {
  tab = plumes_screen(room)
  warnings = tab.texts(css(".alert.warning"))
  tab.visit("/")
  expect tab.texts(css(".alert.warning")) == warnings
  shown = tab.texts(css("h1")) + warnings
  tab.close()
  shown
}

pub const plain_yes = "Yes, everything will last"
pub const hedged_yes = "Yes, if the tables keep to this pace"

pub fn warning(each: Int, costume: Int) -> Text {
  "At the prototype's {each} pcs each, Plumes would run out at costume {costume}."
}

pub fn points(tab: BrowserTab, line: Str) -> Text? {
  tab.attribute(css("polyline.{line}"), "points")
}

// Gives the question's detail, or none if nothing is being asked.
pub fn question(tab: BrowserTab) -> Text? { copy tab.texts(css("dialog p")).first() }

pub const asking_to_close =
  "This batch has none to go. Hand back what's left over, and then close the batch."
