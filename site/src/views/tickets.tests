import test_tabs { BrowserTab, css, open_tab }
import ./readers { total }
import ./sample_names { matinee }
import ./seated_clubs { open_small_matinee }
import ./steps { give_seats }

with test_tabs

fn tickets(tab: BrowserTab) -> List<Text> { tab.texts(css(".ticket h3")) }

test "each ticket says who's going, and what taking it out would cost" {
  tab = open_tab("/")
  expect tickets(tab) == ["Harcombe House gardens", "West End matinée", "Castle ramparts tour"]
  expect tab.count(css(".blank")) == 2
  tab.click("Walled garden by minibus")
  expect tab.texts(css(".tally")) == [
    "27 going. Taking it out would cost 0 people.",
    "27 going. Taking it out would cost 1 person.",
    "26 going. Taking it out would cost 0 people.",
    "20 going. Taking it out would cost 15 people.",
  ]
  expect tab.count(css(".blank")) == 1
}

test "a pinned outing stays through a click on its bar, and through clearing" {
  tab = open_tab("/")
  tab.click("Pin West End matinée")
  expect tab.is_disabled("Take out West End matinée")
  tab.click(css(`.bar[aria-label="West End matinée"]`))
  expect tab.is_visible("West End matinée is pinned. Unpin it to take it out.")
  tab.click("Clear all but pins")
  expect tickets(tab) == ["West End matinée"] and tab.is_disabled("Clear all but pins")
  tab.click("Pin West End matinée")
  tab.click("Take out West End matinée")
  expect tickets(tab) == []
  expect tab.texts(css(".headline h2")) == ["0 of 96 members have an outing"]
}

test "a season has room for no fewer than the outings chosen, and no more than ten" {
  tab = open_tab("/")
  for _ in 0..2 { tab.click("One outing fewer") }
  expect tab.is_visible("3 outings") and tab.is_disabled("One outing fewer")
  for _ in 0..7 { tab.click("One outing more") }
  expect tab.is_visible("10 outings") and tab.is_disabled("One outing more")
  expect tab.count(css(".blank")) == 7
}

test "a double click takes out one ticket, and not its neighbour too" {
  tab = open_tab("/")
  tab.double_click("Take out Harcombe House gardens")
  expect tickets(tab) == ["West End matinée", "Castle ramparts tour"]
}

test "the button for one more outing stays put as the tickets wrap" {
  tab = open_tab("/")
  tab.resize(each(1000, 1400), 800)
  before = tab.bounding_box("One outing more").y
  for _ in 0..3 { tab.click("One outing more") }
  expect tab.bounding_box("One outing more").y == before
}

test "a ticket counts those with a seat, and those who are waiting" {
  tab = open_small_matinee()
  expect total(tab) == "65"
  expect tab.texts(css(".tally"))[0] == "12 going, 15 waiting. Taking it out would cost 12 people."
  tab.click("Undo")
  expect total(tab) == "74"
}

test "what taking an outing out would cost is in people, so that it isn't read as money" {
  tab = open_tab("/")
  tab.click("Best mix: use it")
  expect tab.texts(css(".tally b"))[0] == "Taking it out would cost 21 people."
  give_seats(tab, matinee, 1)
  expect tab.texts(css(".tally b"))[0] == "Taking it out would cost 1 person."
}

test "a ticket with a long name doesn't push the bars down" {
  tab = open_tab("/")
  tab.resize(1280, 800)
  tab.click("Clear the season")
  before = tab.bounding_box(css(".outings")).y
  tab.click("Walled garden by minibus")
  expect tab.bounding_box(css(".outings")).y == before
}
