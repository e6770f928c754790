import test_tabs { BrowserTab, css, open_tab }
import ./readers { total }
import ./sample_names { matinee }
import ./seated_clubs { open_ann_bob_and_cy, open_small_matinee }

with test_tabs

fn offer(tab: BrowserTab, kind: Str) -> List<Text> {
  tab.texts(css(".{kind} .gain, .{kind} h3, .{kind} p"))
}

test "a suggestion previews and then gives just what it promised" {
  tab = open_tab("/")
  expect offer(tab, "addition")
    == ["+21", "Add Brass band in the park", "Brings in 21 people. That makes 51."]
  expect offer(tab, "swap") == [
    "+21",
    "Swap Harcombe House gardens for Brass band in the park",
    "Brings in 21 people, and loses nobody. That makes 51.",
  ]
  tab.hover("Swap them")
  expect tab.count(css(".crowd .gaining")) == 21
  tab.click("Swap them")
  expect total(tab) == "51"
  expect tab.texts(css(".ticket h3"))
    == ["Brass band in the park", "West End matinée", "Castle ramparts tour"]
}

test "a swap keeps what's pinned, and names whoever would lose out" {
  tab = open_tab("/")
  tab.click("Pin Harcombe House gardens")
  tab.click("Pin Castle ramparts tour")
  expect offer(tab, "swap") == [
    "+20",
    "Swap West End matinée for Brass band in the park",
    "Brings in 21 people, but leaves out Elsie Tate. That makes 50.",
  ]
  tab.click("Pin West End matinée")
  expect offer(tab, "swap") == []
  for _ in 0..2 { tab.click("One outing fewer") }
  expect tab.is_visible(
    "The season is full, and with these pins no single swap reaches more people."
  )
}

test "the suggestions follow the selection" {
  tab = open_tab("/")
  tab.click("Barbara Nowak")
  expect tab.is_visible("To include Barbara Nowak")
  expect offer(tab, "addition")
    == ["+13", "Add Canal boat cruise", "Brings in 13 people. That makes 43."]
  tab.click("Beryl Hume")
  tab.click("Betty Crane")
  expect offer(tab, "addition")
    == ["+15", "Add Afternoon tea dance", "Brings in 15 people (2 of the selected). That makes 45."]
  tab.click("Add it")
  expect total(tab) == "45" and tab.is_visible("To include Barbara Nowak")
}

test "someone whom nothing suits gets no suggestion, and is told why" {
  tab = open_tab("/")
  tab.click("Ada Whitlock")
  expect tab.count(css(".offer")) == 0
  expect tab.has_text(css(".no-offer"), "None of the outings on offer suits them.")
}

test "a double click accepts one suggestion" {
  tab = open_tab("/")
  tab.double_click("Add it")
  expect total(tab) == "51"
}

test "the suggested swap counts seats, and keeps a pinned outing that has few" {
  tab = open_small_matinee()
  expect offer(tab, "swap")[..2] == ["+9", "Swap West End matinée for Castle ramparts tour"]
  expect offer(tab, "swap")[2].ends_with("That makes 74.")
  tab.click("Pin {matinee}")
  tab.click("Swap them")
  expect total(tab) == "70" and tab.texts(css(".pinned h3")) == [matinee]
}

test "an addition is suggested for whoever it frees a seat for, and not for the next in line" {
  tab = open_ann_bob_and_cy()
  tab.click("Take out {matinee}")
  tab.click("Bob")
  expect offer(tab, "addition") == ["+1", "Add West End matinée", "Brings in Bob. That makes 2."]
  tab.click("Cy")
  expect offer(tab, "addition")[2] == "Brings in Bob (1 of the selected). That makes 2."
  tab.click(css(`button[aria-label="Bob"]`))
  expect tab.texts(css(".offer, .no-offer"))
    == ["No other outing on offer would get them a seat. More seats on one that suits them might."]
}
