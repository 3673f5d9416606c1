// Opening a screen, and reading what it shows by the labels that a person would go by.
import test_tabs { BrowserTab, css, in_row }
import ./workroom { Workroom }

pub fn window_screen(room: Workroom) -> BrowserTab { room.ana.open_tab("/tables/{room.window}") }
pub fn plumes_screen(room: Workroom) -> BrowserTab { room.ana.open_tab("/trims/{room.plumes}") }

fn only(texts: [Text]) -> Text {
  [text] = texts else panic("the screen has {texts.size} of those")
  Text(text)
}

pub fn headline(tab: BrowserTab) -> Text { only(tab.texts(css("h1"))) }
pub fn verdict(tab: BrowserTab) -> Text { only(tab.texts(css(".verdict"))) }

// Gives what's under a label such as "Real pace", for each trim on the screen.
pub fn under(tab: BrowserTab, label: Str) -> List<Text> {
  (labels, values) = (tab.texts(css("dt")), tab.texts(css("dd")))
  var found = List<Text>()
  for i, shown in labels {
    if shown == label { found.push(values[i]) }
  }

  found
}

// The same, on a screen that has one trim.
pub fn figure(tab: BrowserTab, label: Str) -> Text { only(under(tab, label)) }

// Gives one trim's figures from the forecast.
pub fn forecast_row(tab: BrowserTab, trim: Str) -> List<Text> { tab.texts(in_row(trim, css("dd"))) }

pub fn column(tab: BrowserTab, heading: Str) -> List<Text> {
  at = tab.texts(css("thead th")).find(Text(heading)) else panic("no column is called {heading}")
  tab.texts(css("tbody td:nth-child({at + 1})"))
}

// Gives the cells of one trim's row, in a table of trims.
pub fn cells(tab: BrowserTab, trim: Str) -> List<Text> { tab.texts(in_row(trim, css("td"))) }

pub fn table_paces(tab: BrowserTab) -> List<Text> { column(tab, "Real pace") }

pub data Figures { verdict: Text, pace: Text, each: Text }

// The screen has to have just one trim.
pub fn figures(tab: BrowserTab) -> Figures {
  Figures {
    verdict: verdict(tab),
    pace: figure(tab, "Real pace"),
    each: figure(tab, "Each can have"),
  }
}

pub data Outlook { verdict: Text, pace: Text, each: Text, in_store: Text, to_buy: Text }

pub fn Outlook.verdict_and_pace(self) -> (Text, Text) { (@verdict, @pace) }

// Reads the plumes' own screen. The forecast has to agree, and to have no other trim.
pub fn outlook(room: Workroom) -> Outlook {
  tab = plumes_screen(room)
  (shown, in_store, to_buy) = (figures(tab), figure(tab, "In the store"), advised_to_buy(tab))
  tab.visit("/")
  expect figures(tab) == shown and figure(tab, "In the store").starts_with(in_store)
  tab.close()
  Outlook { verdict: shown.verdict, pace: shown.pace, each: shown.each, in_store, to_buy }
}

fn advised_to_buy(tab: BrowserTab) -> Text {
  advice = tab.texts(css(".advice > p", showing: "To go on at"))
  if advice.is_empty() { return "Nothing" }
  Text(only(advice).cut_text(", buy ").1?.strip_suffix(" more.") else panic("it gives no amount"))
}

// Gives the forecast's answer, and then its warnings. The plumes' own screen has to agree.
pub fn answer(room: Workroom) -> List<Text> {
  tab = plumes_screen(room)
  warnings = tab.texts(css(".alert.warning"))
  tab.visit("/")
  expect tab.texts(css(".alert.warning")) == warnings
  shown = tab.texts(css("h1")) + warnings
  tab.close()
  shown
}

pub const plain_yes = "Yes, everything will last"
pub const hedged_yes = "Yes, if the tables keep to this pace"

pub fn warning(each: Int, costume: Int, trim: Str = "Plumes") -> Text {
  "At the prototype's {each} pcs each, {trim} would run out at costume {costume}."
}

pub fn points(tab: BrowserTab, line: Str) -> Text? {
  tab.attribute(css("polyline.{line}"), "points")
}

// Gives the question's detail, or none if nothing is being asked.
pub fn question(tab: BrowserTab) -> Text? { copy tab.texts(css("dialog p")).first() }

pub const asking_to_close =
  "This batch has none to go. Hand back what's left over, and then close the batch."
