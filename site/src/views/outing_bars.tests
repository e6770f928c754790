// The sample club's figures in the page tests were worked out apart from this program.
import test_tabs { BrowserTab, css, open_tab }

with test_tabs

fn figures(tab: BrowserTab) -> Text { tab.texts(css(".bar .figure b")).join(" ") }

test "clicking an outing in leaves every other bar with only its new people" {
  tab = open_tab("/")
  expect figures(tab) == "27 27 26 +0 +0 +0 +21 +15 +15 +14 +9 +13 +0 +11 +8 +4"
  tab.click("Brass band in the park")
  expect tab.texts(css(".headline h2")) == ["51 of 96 members have an outing"]
  expect figures(tab) == "27 27 26 +0 +0 +0 21 +9 +9 +11 +4 +9 +0 +10 +8 +3"
  tab.click("Brass band in the park")
  expect figures(tab) == "27 27 26 +0 +0 +0 +21 +15 +15 +14 +9 +13 +0 +11 +8 +4"
}

test "a bar is drawn to the figures beside it" {
  tab = open_tab("/")
  row = `[aria-label="Walled garden by minibus"]`
  expect tab.texts(css("{row} small")) == ["Mon · £10 · 400 m", "of 20"]
  expect tab.attribute(css("{row} .fans"), "style") == "width: 74%;"  // 20 of the longest's 27
  expect tab.attribute(css("{row} .fill"), "style") == "width: 55%;"  // 15 of 27
  expect tab.attribute(css(`[aria-label="Castle ramparts tour"] .fill`), "style") == "width: 96%;"
}

test "a fourth favourite adds nobody" {
  tab = open_tab("/")
  tab.click("Cathedral and old town")
  expect tab.attribute("Cathedral and old town", "aria-pressed") == "true"
  expect tab.texts(css(".headline h2")) == ["30 of 96 members have an outing"]
}
