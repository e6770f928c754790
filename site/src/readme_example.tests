// The example in README.md, step by step. If a figure changes here, change it there too.
import test_tabs { css, open_tab }
import ./example_files { headings }
import ./views/readers { bar_of, names_going, names_left_out, names_waiting, total }
import ./views/steps { give_file }

with test_tabs

const club_file = headings + """
  Ann,gardens theatre history,Tue Wed,50,3 km
  Bob,gardens theatre history,Tue Wed,60,2 miles
  Cyd,music,Mon,10,500
  Dot,music gardens,Mon,12,400
  Eve,theatre,Wed Fri,20,800
  """

test "the example in README.md runs as it's shown" {
  set_time_limit(120s)
  (band, garden) = ("Brass band in the park", "Walled garden by minibus")
  tab = open_tab("/")
  give_file(tab, :open_button, club_file.bytes)
  expect tab.is_visible("Opened 5 replies.")

  tab.click("Plan the season")
  expect tab.texts(css(".headline h2")) == ["2 of 5 members have an outing"]
  expect bar_of(tab, band)[1] == "+2 of 2" and bar_of(tab, garden)[1] == "+1 of 1"

  tab.click(band)
  expect total(tab) == "4" and bar_of(tab, garden)[1] == "+0 of 1"

  tab.click("Eve")
  expect tab.texts(css(".obstacles li")) == ["West End matinée: £28 over budget."]
  expect tab.texts(css(".addition :is(h3, p)"))
    == ["Add Village players’ comedy", "Brings in Eve. That makes 5."]

  tab.click("Add it")
  expect tab.texts(css(".headline :is(h2, p)"))
    == ["5 of 5 members have an outing", "Nobody is left out."]

  tab.click("Change {band}")
  tab.type("Seats", "1")
  tab.click("Save")
  expect total(tab) == "4" and bar_of(tab, band)[1] == "1 going 1 waiting"
  expect tab.texts(css(".swap :is(h3, p)")) == [
    "Swap Harcombe House gardens for {garden}",
    "Brings in Dot, and loses nobody. That makes 5.",
  ]

  tab.click("Pin Harcombe House gardens")
  expect tab.texts(css(".swap h3")) == ["Swap West End matinée for {garden}"]
  tab.click("Swap them")
  expect total(tab) == "5"

  tab.click("Lists")
  expect names_going(tab, band) == ["Cyd"] and names_waiting(tab, band) == ["Dot"]
  expect names_going(tab, garden) == ["Dot"] and names_left_out(tab) == []
}
