import test_tabs { BrowserTab, css, open_tab }
import ./other_tab { Elsewhere, club_after, open_tiny_club }
import ./readers { total }
import ./steps { save_elsewhere }

with test_tabs

// The season has the brass band, the matinée and the castle, which reach 51, and room for no more.
fn open_full_season() -> BrowserTab {
  tab = open_tab("/")
  tab.click("Swap them")
  for _ in 0..2 { tab.click("One outing fewer") }
  tab
}

test "a full season offers each way to make room, with its total" {
  tab = open_full_season()
  tab.click("Pin Castle ramparts tour")
  tab.click("Steam railway")
  expect tab.texts(css(".way")) == [
    "Take out West End matinée 57 reached +6",
    "Take out Brass band in the park 41 reached −10",
    "Allow one more outing 61 reached +10",
  ]
  tab.click(css(".way:first-child"))
  expect tab.texts(css(".ticket h3"))
    == ["Brass band in the park", "Steam railway", "Castle ramparts tour"]
  expect total(tab) == "57" and tab.count(css("dialog")) == 0
}

test "ways that tie keep the season's order, and leaving the outing out changes nothing" {
  tab = open_tab("/")
  for _ in 0..2 { tab.click("One outing fewer") }
  tab.click("Cathedral and old town")
  expect tab.texts(css(".way")) == [
    "Take out Harcombe House gardens 30 reached +0",
    "Take out Castle ramparts tour 30 reached +0",
    "Take out West End matinée 29 reached −1",
    "Allow one more outing 30 reached +0",
  ]
  tab.click("Leave it out")
  tab.click("Change Harcombe House gardens")
  expect tab.texts(css(".days button")) == ["Mon +2", "Tue 0", "Wed 0", "Thu 0", "Fri +2"]
}

test "with ten outings that are all pinned, there's no way to make room" {
  set_time_limit(120s)
  tab = open_tab("/")
  for _ in 0..5 { tab.press_in("One outing more", "enter") }
  first_ten = tab.texts(css(".outing-name"))[..10].list()
  for name in first_ten[3..] { tab.press_in(name, "enter") }
  for name in first_ten { tab.press_in("Pin {name}", "enter") }
  expect total(tab) == "76" and tab.texts(css(".pinned h3")) == first_ten
  tab.click("Steam railway")
  expect tab.is_visible("A pinned outing stays until you unpin it.")
  expect tab.texts(css("dialog button")) == ["Leave it out"]
  tab.click("Leave it out")
  expect total(tab) == "76" and tab.count(css("dialog")) == 0
}

test "the outing can be left out, or allowed as one more" {
  tab = open_full_season()
  tab.click("Steam railway")
  tab.press("escape")
  expect tab.count(css("dialog")) == 0 and tab.count(css(".ticket")) == 3
  tab.click("Steam railway")
  tab.click(css(".way:last-child"))
  expect tab.is_visible("4 outings") and total(tab) == "61"
}

test "the question goes once another tab has put the outing in" {
  first = open_full_season()
  second = open_tab("/")
  for tab in [first, second] { tab.click("Steam railway") }
  second.click(css(".way:last-child"))
  expect first.count(css("dialog")) == 0
}

test "whatever another tab does, the question is only asked while there's room to be made" {
  change = each(Elsewhere.all)
  tab = open_tiny_club()
  tab.press_in("Lunch", "enter")
  save_elsewhere(tab, club_after(change))
  is_settled = change is :deleted | :chosen | :pinned | :made_room
  expect tab.count(css(".way")) == if is_settled { 0 } else { 3 }

  // A question that has gone doesn't come back by itself.
  save_elsewhere(tab, club_after(:repriced))
  expect tab.count(css("dialog")) == if is_settled { 0 } else { 1 }
}
