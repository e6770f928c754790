// Ways to open the page and to work it, for any page test.
import json
import test_tabs { BrowserTab, css, open_blank_tab, open_tab, wait }
import ../club { Club }
import ../example_files { headings }
import ../reach { Outing }

// Opens the page in a browser where this is already saved.
pub fn open_saved(text: Str) -> BrowserTab {
  tab = open_blank_tab()
  save_text_elsewhere(tab, text)
  tab.visit("/")
  tab
}

pub fn open_club(club: Club) -> BrowserTab { open_saved(json.encode(club)) }

// Opens the made-up outings and season with these replies.
pub fn open_with_replies(rows: [Text]) -> BrowserTab {
  tab = open_tab("/")
  give_file(tab, :open_button, "{headings}{rows.join("\n")}".bytes)
  tab.click("Plan the season")
  tab
}

pub fn open_replies_tab() -> BrowserTab {
  tab = open_tab("/")
  tab.click("Replies")
  tab
}

// A file is chosen with one of the two buttons, or dropped on the Replies tab or one part of it.
pub type Route = open_button | late_button | drop | drop_on(Text)

// The file is called c.csv.
pub fn give_file(tab: BrowserTab, route: Route, bytes: [u8]) { give_files(tab, route, [bytes]) }

// Several files can only be dropped, since the buttons let just one be chosen.
pub fn give_files(tab: BrowserTab, route: Route, contents: [List<u8>]) {
  require contents.size == 1 or route is :drop | :drop_on(_)

  names = List.filled_by(contents.size, at => if at == 0 { Text("c.csv") } else { "c{at + 1}.csv" })
  for at, bytes in contents { tab.add_file(names[at], "text/csv", bytes) }
  tab.click("Replies")
  match route {
    :open_button => tab.type("Open your own", names[0])
    :late_button => tab.type("Add late replies", names[0])
    :drop => tab.drop_files(css(".replies"), names.map(name => name[..]))
    :drop_on(target) => tab.drop_files(target, names.map(name => name[..]))
  }

  wait(1s)
}

// These two save as another tab would. A tab that's frozen doesn't hear of it.
pub fn save_elsewhere(tab: BrowserTab, club: Club, is_heard: Bool = true) {
  save_text_elsewhere(tab, json.encode(club), is_heard: is_heard)
}

pub fn save_text_elsewhere(tab: BrowserTab, text: Str, is_heard: Bool = true) {
  tab.store(:local, "club", text, is_heard: is_heard)
}

// The new outing has the details that the form starts with, unless it's to be `like` another.
pub fn put_on_offer(tab: BrowserTab, name: Str, like: Outing? = none) {
  tab.press_in("Add an outing of your own", "enter")
  tab.type("Name", name)
  if like is some(outing) {
    tab.type("Interest", outing.interest.name)
    tab.press_in(css(".days button", showing: outing.day.short), "enter")
    tab.type("Price in pounds", "{outing.price}")
    tab.type("Walk in metres", "{outing.walk}")
    if outing.seats is some(seats) { tab.type("Seats", "{seats}") }
  }

  tab.press_in("Put it on offer", "enter")
}

pub fn give_seats(tab: BrowserTab, outing_name: Str, seats: Int) {
  tab.click("Change {outing_name}")
  tab.type("Seats", "{seats}")
  tab.click("Save")
}

pub fn delete_outing(tab: BrowserTab, name: Str) {
  tab.press_in("Change {name}", "enter")
  tab.press_in("Delete", "enter")
}

pub fn start_again(tab: BrowserTab) {
  for label in ["Replies", "Start again", "Go back to the made-up club", "Plan the season"] {
    tab.press_in(label, "enter")
  }
}
