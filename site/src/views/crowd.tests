import test_tabs { css, open_tab }

with test_tabs

test "each member is drawn once, however many outings they have" {
  tab = open_tab("/")
  expect tab.count(css(".reached .going")) == 30 and tab.count(css(".left-out .left_out")) == 66
  expect tab.texts(css(".crowd .count")) == ["30", "66"]
  expect tab.count(css(".dots i")) == 27 + 27 + 26
  expect tab.attribute(css(".reached li:first-child"), "data-tip")
    == "Alan Pryce: Harcombe House gardens, West End matinée, Castle ramparts tour"
}

test "pointing at a bar shows who would gain or lose, and changes nothing" {
  tab = open_tab("/")
  tab.hover("Walled garden by minibus")
  expect tab.count(css(".crowd .gaining")) == 15 and tab.count(css(".crowd .losing")) == 0
  tab.hover("West End matinée")
  expect tab.count(css(".crowd .gaining")) == 0 and tab.count(css(".crowd .losing")) == 1
  expect tab.texts(css(".crowd .count")) == ["30", "66"]
  tab.hover(css("h1"))
  expect tab.count(css(".crowd .losing")) == 0
}

test "the keyboard gets the same preview, which ends once the outing is in" {
  tab = open_tab("/")
  tab.focus("Change Brass band in the park")
  tab.press("tab")
  expect tab.count(css(".crowd .gaining")) == 15
  tab.press("enter")
  expect tab.count(css(".crowd .gaining")) == 0 and tab.count(css(".reached .going")) == 45
}

test "the keyboard can still get into the crowd after it has shrunk" {
  tab = open_tab("/")
  tab.focus(css(".left-out li:last-child button"))
  tab.click("Best mix: use it")
  expect tab.count(css(`.left-out [tabindex="0"]`)) == 1
}
