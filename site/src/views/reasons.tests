import test_tabs { BrowserTab, css, open_tab }
import ../example_files { headings }
import ./seated_clubs { open_ann_bob_and_cy, open_small_matinee, with_no_seat }
import ./steps { give_file, give_seats }

with test_tabs

fn title(tab: BrowserTab) -> Text { tab.texts(css(".reasons h2")).join("") }

fn counts(tab: BrowserTab) -> Text { tab.texts(css(".barrier b")).join(" ") }

test "the reasons are for everyone left out, until a reason is clicked" {
  tab = open_tab("/")
  expect title(tab) == "What stops the 66 left out" and counts(tab) == "30 21 29 24 0"
  expect tab.texts(css(".reasons .note b")) == ["music (30)", "Monday (48)"]
  expect tab.attribute(css(".barrier:nth-child(2) i"), "style") == "width: 31%;"

  tab.click("Costs too much: select these 29")
  expect title(tab) == "What stops these 29" and counts(tab) == "0 15 29 20 0"
  expect tab.texts(css(".reasons .note b"))[..2] == ["gardens (20)", "Monday (24)"]
  expect tab.count(css(`.left-out [aria-pressed="true"]`)) == 29
  tab.click("Clear the selection")
  expect title(tab) == "What stops the 66 left out"
}

test "one person's reasons say by how much each outing misses" {
  tab = open_tab("/")
  tab.click("Barbara Nowak")
  expect title(tab) == "What stops Barbara Nowak"
  expect tab.texts(css(".reply li"))
    == ["Likes gardens, theatre, food and boats", "Free Mon, Tue, Wed", "Up to £40", "Walks 200 m"]
  expect tab.texts(css(".obstacles li")) == [
    "Harcombe House gardens: 2.3 km too far.",
    "West End matinée: £8 over budget and 600 m too far.",
  ]
  expect tab.texts(css(".options")) == ["Could go on: Canal boat cruise."]
}

test "someone who gave no interests, days, budget or walk still has a story" {
  tab = open_tab("/")
  give_file(tab, :open_button, "{headings}Ann,,,0,0\nBob,theatre,Wed,48,800".bytes)
  expect tab.is_visible("Opened 2 replies.")
  tab.click("Plan the season")
  tab.click("Ann")
  expect tab.texts(css(".reply li"))
    == ["No interests given", "No free days", "Up to £0", "Walks 0 m"]
  expect tab.texts(css(".obstacles li, .options"))
    == ["Nothing in the season appeals.", "None of the outings on offer would suit."]
}

test "several people are summed up, and listed one by one" {
  tab = open_tab("/")
  tab.click("Ada Whitlock")
  tab.click("Beryl Hume")
  expect title(tab) == "What stops these 2" and counts(tab) == "1 1 1 1 0"
  tab.click("One by one")
  expect tab.texts(css(".obstacles li")) == [
    "Harcombe House gardens: not free on Tuesdays, £9 over budget and 1.5 km too far.",
    "Nothing in the season appeals.",
  ]
  expect tab.texts(css(".options"))
    == ["None of the outings on offer would suit.", "Could go on: Afternoon tea dance."]
  tab.click(css(`button[aria-label="Ada Whitlock"]`))
  expect title(tab) == "What stops Beryl Hume"
}

test "whoever gets an outing leaves the selection, and doesn't come back into it" {
  tab = open_tab("/")
  tab.click("select them all")
  expect title(tab) == "What stops these 66"
  tab.click("Brass band in the park")
  expect title(tab) == "What stops these 45"
  tab.click("Take out Brass band in the park")
  expect title(tab) == "What stops these 45"
}

test "the arrow keys move among those left out, and Escape clears the selection" {
  tab = open_tab("/")
  tab.focus("Ada Whitlock")
  tab.press("right")
  tab.press("down")
  tab.press("space")
  expect title(tab) == "What stops Audrey Lamb"
  expect tab.count(css(`.left-out [tabindex="0"]`)) == 1
  tab.press("escape")
  expect title(tab) == "What stops the 66 left out"
}

test "after a reason is pressed, Tab goes on among the reasons" {
  tab = open_tab("/")
  tab.press_in("Costs too much: select these 29", "enter")
  tab.press("tab")
  expect tab.is_focused("Not free that day: select these 15")
}

test "those with no seat left are a fifth reason" {
  tab = open_small_matinee()
  expect counts(tab) == "0 22 10 5 9"
  tab.click("No seat left: select these 9")
  tab.click("One by one")
  expect tab.texts(css(".stories h3")) == with_no_seat
  expect tab.count(css(".obstacles li", text: "West End matinée: full, with no seat left.")) == 9
}

test "a story names the full outing, and doesn't offer it" {
  tab = open_ann_bob_and_cy()
  tab.click("Cy")
  expect tab.texts(css(".obstacles li")) == ["Harcombe House gardens: full, with no seat left."]
  expect tab.texts(css(".options")) == ["None of the other outings on offer would suit."]
}

test "a story only offers an outing that would have a seat for them" {
  tab = open_tab("/")
  tab.click("Beryl Hume")
  for (seats, options) in [(1, "Too few seats on"), (15, "Could go on")] {
    give_seats(tab, "Afternoon tea dance", seats)
    expect tab.texts(css(".options")) == ["{options}: Afternoon tea dance."]
  }
}
