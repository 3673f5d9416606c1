// Filling in the page's forms.
import test_tabs { BrowserTab }

pub fn sign_in_by_form(tab: BrowserTab, name: Str, password: Str) {
  tab.type("Email", "{name}@example.com")
  tab.type("Password", password)
  tab.click("Sign in")
}

pub fn start_on_screen(tab: BrowserTab, size: Int) {
  tab.type("Size of a new batch", "{size}")
  tab.click("Start a batch")
}

pub fn resize_on_screen(tab: BrowserTab, size: Int) {
  tab.type("Size of this batch", "{size}")
  tab.click("Change the size")
}

// Gives what's filled in for the plumes.
pub fn filled_in(tab: BrowserTab) -> Text {
  tab.click("Fill in the amounts")
  tab.value("Draw Plumes")
}

pub fn hand_back_on_screen(tab: BrowserTab, plumes: Int) {
  tab.click("Hand back")
  tab.type("Hand back Plumes", "{plumes}")
  tab.click("Record the hand-back")
  tab.click("Draw")
}

// `entry` is a text such as "Finished: 50 costumes" or "Drawn: 24 pcs of Plumes".
pub fn correct_on_screen(tab: BrowserTab, entry: Str, typed: Str) {
  tab.click("Correct {entry}")
  [kind, subject] = entry.split_text(": ").list() else panic("it names no kind of entry")
  if kind == "Finished" {
    tab.type("Costumes finished", typed)
    tab.click("Correct the count")
  } else {
    [_, unit, ..] = subject.split(' ').list() else panic("it has no unit")
    tab.type("{kind} ({unit})", typed)
    tab.click("Correct the amount")
  }
}
