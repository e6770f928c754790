// The sample club's figures in the page tests were worked out apart from this program.
import test_tabs { BrowserTab, css, open_tab }
import ./readers { bar_of, total }
import ./sample_names { harcombe, matinee, ramparts }
import ./seated_clubs { open_ann_bob_and_cy, open_small_matinee }
import ./steps { give_seats }

with test_tabs

fn figures(tab: BrowserTab) -> Text { tab.texts(css(".bar .figure b")).join(" ") }

test "clicking an outing in leaves every other bar with only its new people" {
  tab = open_tab("/")
  expect figures(tab) == "27 27 26 +0 +0 +0 +21 +15 +15 +14 +9 +13 +0 +11 +8 +4"
  tab.click("Brass band in the park")
  expect tab.texts(css(".headline h2")) == ["51 of 96 members have an outing"]
  expect figures(tab) == "27 27 26 +0 +0 +0 21 +9 +9 +11 +4 +9 +0 +10 +8 +3"
  tab.click("Brass band in the park")
  expect figures(tab) == "27 27 26 +0 +0 +0 +21 +15 +15 +14 +9 +13 +0 +11 +8 +4"
}

test "a bar is drawn to the figures beside it" {
  tab = open_tab("/")
  row = `[aria-label="Walled garden by minibus"]`
  expect tab.texts(css("{row} small")) == ["Mon · £10 · 400 m", "of 20"]
  expect tab.attribute(css("{row} .fans"), "style") == "width: 74%;"  // 20 of the longest's 27
  expect tab.attribute(css("{row} .fill"), "style") == "width: 55%;"  // 15 of 27
  expect tab.attribute(css(`[aria-label="Castle ramparts tour"] .fill`), "style") == "width: 96%;"
}

test "a fourth favourite adds nobody" {
  tab = open_tab("/")
  tab.click("Cathedral and old town")
  expect tab.attribute("Cathedral and old town", "aria-pressed") == "true"
  expect tab.texts(css(".headline h2")) == ["30 of 96 members have an outing"]
}

test "a bar counts seats, and keeps its place by how many it suits" {
  tab = open_small_matinee()
  expect bar_of(tab, harcombe)[1] == "+11 of 27"
    and bar_of(tab, matinee)[1] == "12 going 15 waiting"
  expect tab.texts(css(".outing-name"))[..3] == [harcombe, matinee, ramparts]
  expect tab.attribute(css("[aria-label=\"{matinee}\"] .fill"), "style") == "width: 44%;"
}

test "thirty seats go to thirty people, and a bar adds no more than its seats" {
  tab = open_tab("/")
  for outing in [harcombe, matinee, ramparts] { give_seats(tab, outing, 10) }
  expect total(tab) == "30" and tab.count(css(".dots i")) == 30
  expect tab.count(css(".dots i:only-child")) == 30
  give_seats(tab, "Brass band in the park", 8)
  expect bar_of(tab, "Brass band in the park")[1] == "+8 of 21"
}

test "a bar may bring in someone it doesn't suit, by freeing a seat" {
  tab = open_ann_bob_and_cy()
  expect total(tab) == "2"
  tab.click("Take out {matinee}")
  expect tab.attribute(css(".reached > li"), "data-tip") == "Ann: {harcombe}"
  expect bar_of(tab, matinee)[1] == "+1 of 1"
  tab.hover(matinee)
  expect tab.count(css(".gaining")) == 1 and tab.count(css(`[aria-label="Bob"] .gaining`)) == 1
  expect tab.texts(css(".previewed")) == ["→ 2"]
}
