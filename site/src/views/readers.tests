// What the page shows and what it has saved, for any page test. Nothing here presses anything.
import json
import test_tabs { BrowserTab, css }
import ../club { Club }

pub fn total(tab: BrowserTab) -> Text { tab.texts(css(".headline strong")).join("") }

// These read the Lists tab, where each sheet goes by its title.
pub fn on_sheet(tab: BrowserTab, title: Str, selector: Str) -> List<Text> {
  tab.texts(css(".sheet[aria-label=\"{title}\"] {selector}"))
}

pub fn names_going(tab: BrowserTab, title: Str) -> List<Text> { on_sheet(tab, title, "ul li") }

pub fn names_waiting(tab: BrowserTab, title: Str) -> List<Text> { on_sheet(tab, title, "ol li") }

pub fn names_left_out(tab: BrowserTab) -> List<Text> { on_sheet(tab, "Left out", "ul li") }

// On the Replies tab, this is the number of replies, and then any refusal of a file.
pub fn file_outcome(tab: BrowserTab) -> List<Text> {
  tab.texts(css(".replies h2, .replies .alert"))
}

pub fn reply_row(tab: BrowserTab, number: Int) -> Text {
  tab.texts(css("tbody tr:nth-child({number}) > *")).join(" | ")
}

pub fn saved_text(tab: BrowserTab) -> Text {
  tab.stored(:local, "club") else panic("a club was saved")
}

pub fn saved_club(tab: BrowserTab) -> Club {
  json.try_decode<Club>(saved_text(tab)) else panic("the saved club can be read")
}

// An outing's details, and then the figure beside its bar.
pub fn bar_of(tab: BrowserTab, outing_name: Str) -> List<Text> {
  tab.texts(css(".bar[aria-label=\"{outing_name}\"] :is(.words small, .figure)"))
}
