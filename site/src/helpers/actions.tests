// What the page tests do, in the steps that a whip would take.
import json
import test_tabs { BrowserTab, css, wait }
import ../rules/book { Book }
import ../rules/clock
import ./boxes { shows_in_dialog }

// The page hears this as another tab's change, and has to redraw what it had open.
pub fn save_from_other_tab(tab: BrowserTab, book: Book) {
  tab.store(:local, "book", json.encode(book))
}

pub fn set_safety_margin(tab: BrowserTab, text: Str) {
  tab.click("Day")
  tab.click("Safety margin…")
  tab.type("Safety margin", text)
  tab.click("Save")
}

pub fn set_own_margin(tab: BrowserTab, title: Str, text: Str) {
  tab.click(title)
  tab.type("Own safety margin", text)
  tab.click("Save")
}

pub fn add_vote(tab: BrowserTab, title: Str, time: Str) {
  tab.click("Add vote")
  tab.type("Title", title)
  tab.type("Time", time)
  tab.click("Save")
}

pub fn move_vote(tab: BrowserTab, title: Str, time: Str) {
  tab.click(title)
  tab.type("Time", time)
  tab.click("Save")
}

pub fn bar_vote(tab: BrowserTab, title: Str) {
  tab.click(title)
  tab.click("Pairing is barred")
  tab.click("Save")
}

pub fn add_eve(tab: BrowserTab) {
  tab.click("Add request")
  tab.type("Member", "Eve")
  tab.type("Party", "Blues")
  tab.type("Leaves at", "18:00")
  tab.click("Save")
}

// This is for a member who has asked to be away all day.
pub fn go_regardless(tab: BrowserTab, name: Str) {
  tab.click(name)
  tab.click("Edit all day")
  tab.click("Goes even without a pair, and can't be recalled")
  tab.click("Save")
}

// Presses one button on a member's sheet.
pub fn on_sheet(tab: BrowserTab, name: Str, button: Str) {
  tab.click(name)
  tab.click(button)
  tab.click("Close")
}

// Presses Down until each vote's row has shown in the dialog, in turn.
pub fn read_down_the_votes(tab: BrowserTab, book: Book) {
  for vote in book.sitting.timetable() {
    row = css("dialog .effect", text: "{clock.show(vote.time)} {vote.title}")
    for _ in 0..20 {
      if shows_in_dialog(tab, row) { break }
      tab.press("down")
      wait(300ms)
    }

    expect shows_in_dialog(tab, row)
  }
}
