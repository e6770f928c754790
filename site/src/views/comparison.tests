import test_tabs { BrowserTab, css, open_tab }
import ./sample_names { harcombe, matinee, ramparts }
import ./seated_clubs { open_small_matinee }
import ./steps { give_seats }

with test_tabs

// These are the most popular outings, the season and the best mix.
fn totals(tab: BrowserTab) -> Text { tab.texts(css(".mix b")).join(" ") }

test "the five most popular reach 30, and the best five reach 74" {
  tab = open_tab("/")
  expect totals(tab) == "30 30 74"
  expect tab.attribute(css(".best i"), "style") == "width: 77.1%;"
  tab.click("Best mix: use it")
  expect totals(tab) == "30 74 74" and tab.is_visible("Best mix: in use")
  expect tab.count(css(".ticket")) == 5 and tab.count(css(".offer")) == 0
  tab.click("Most popular: use it")
  expect totals(tab) == "30 30 74" and tab.is_visible("Most popular: in use")
}

test "the best mix follows the number of outings, and keeps the pins" {
  tab = open_tab("/")
  tab.click("One outing more")
  expect totals(tab) == "30 30 79"
  tab.click("Pin Harcombe House gardens")
  tab.click("Pin Castle ramparts tour")
  expect tab.texts(css(".mix-name")) == [
    "Most popular 6 outings, 2 pinned",
    "Your season 3 outings, 2 pinned",
    "Best mix 6 outings, 2 pinned",
  ]
  expect totals(tab) == "30 30 75"
  tab.click("Best mix: use it")
  expect tab.texts(css(".pinned h3")) == ["Harcombe House gardens", "Castle ramparts tour"]
  expect totals(tab) == "30 75 75"
}

test "a preview shows the total that it would lead to" {
  tab = open_tab("/")
  tab.hover("Brass band in the park")
  expect tab.texts(css(".previewed")) == ["→ 51"]
  expect tab.attribute(css(".own .change"), "style") == "width: 53.1%;"
  tab.hover("West End matinée")
  expect tab.texts(css(".previewed.loss")) == ["→ 29"]
  expect tab.attribute(css(".own .kept"), "style") == "width: 30.2%;"
}

test "those whom no mix can reach are counted, and can be selected" {
  tab = open_tab("/")
  expect tab.texts(css(".headline p"))
    == ["66 are still left out, including 9 whom nothing on offer suits."]
  tab.click("9 whom nothing on offer suits")
  expect tab.is_visible("What stops these 9")
    and tab.attribute("Ada Whitlock", "aria-pressed") == "true"
}

test "a season that ties with the best mix is a best mix too" {
  tab = open_tab("/")
  tab.click("Clear the season")
  tab.click("West End matinée")
  for _ in 0..4 { tab.click("One outing fewer") }
  expect totals(tab) == "27 27 27"
  expect tab.is_visible("Best mix: in use") and tab.is_visible("Most popular: use it")
}

test "a preview doesn't outlast the season that it was for" {
  tab = open_tab("/")
  tab.click("Steam railway")
  tab.hover("Brass band in the park")
  expect tab.texts(css(".previewed")) == ["→ 61"]
  tab.press("control+z")
  expect tab.texts(css(".previewed")) == [""] and totals(tab) == "30 30 74"
}

test "a preview doesn't outlast the suggestion that it was for" {
  tab = open_tab("/")
  tab.hover("Add it")
  tab.press_in("Ada Whitlock", "enter")
  tab.hover(css("h1"))
  expect tab.count(css(".offer")) == 0 and tab.texts(css(".previewed")) == [""]
}

test "after any key, a preview is either gone or what its button would now give" {
  set_time_limit(120s)
  tab = open_tab("/")
  button = each("Add it", "Swap them", "Steam railway", "Best mix: use it")
  tab.hover(button)
  key_target =
    each("Barbara Nowak", "Costs too much: select these 29", "Pin West End matinée", "Replies")
  tab.press_in(key_target, "enter")
  tab.press_in("Plan the season", "enter")
  shown = tab.texts(css(".previewed"))
  tab.hover(css("h1"))
  expect tab.texts(css(".previewed")) == [""]
  tab.hover(button)
  expect shown == [""] or shown == tab.texts(css(".previewed"))
}

test "the best mix leaves out an outing that has too few seats, unless it's pinned" {
  tab = open_small_matinee()
  expect totals(tab) == "30 65 74"
  tab.click("Pin {matinee}")
  expect totals(tab) == "30 65 70"
  tab.click("Best mix: use it")
  expect totals(tab) == "30 70 70"
}

test "both mixes count seats" {
  tab = open_tab("/")
  for outing in [harcombe, matinee, ramparts] { give_seats(tab, outing, 10) }
  expect totals(tab) == "30 30 73"
  for _ in 0..2 { tab.click("One outing fewer") }
  give_seats(tab, ramparts, 4)
  expect tab.texts(css(".popular b")) == ["24"]
}
