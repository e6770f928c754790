import test_tabs { BrowserTab, css, open_tab }
import ../club { Club }
import ../reach { Member, Outing }
import ../sample { sample_club }
import ../tiny_club { ann, castle, roses, season_of }
import ../typists { respelled }
import ./readers { bar_of, saved_club, total }
import ./sample_names { matinee }
import ./seated_clubs { open_ann_bob_and_cy, open_small_matinee }
import ./steps { open_club }

with test_tabs

fn forecast(tab: BrowserTab) -> Text { tab.texts(css(".forecast b")).join(" | ") }

fn days(tab: BrowserTab) -> Text { tab.texts(css(".days button")).join(", ") }

test "the form says who would come on each day, and what a small cut would do" {
  tab = open_tab("/")
  tab.click("Change Walled garden by minibus")
  expect tab.texts(css(".days button")) == ["Mon +15", "Tue +8", "Wed +4", "Thu +4", "Fri +13"]
  expect forecast(tab) == "20 members | 15"
  expect tab.texts(css(".hint")) == ["At £8, 3 more could come", "At 300 m, 2 more could come"]
  tab.click("At £8, 3 more could come")
  expect forecast(tab) == "23 members | 18"
  tab.click("Save")
  expect tab.texts(css(`[aria-label="Walled garden by minibus"] :is(small, b)`))
    == ["Mon · £8 · 400 m", "+18", "of 23"]
}

test "a change to an outing in the season changes the total, and can be undone" {
  tab = open_tab("/")
  tab.click("Change West End matinée")
  expect forecast(tab) == "27 members | 1"
  tab.type("Price in pounds", "10")
  tab.type("Walk in metres", "100")
  tab.click("Save")
  expect total(tab) == "37"
  tab.click("Undo")
  expect total(tab) == "30"
}

test "a pinned outing can be changed, and stays pinned" {
  tab = open_tab("/")
  tab.click("Pin West End matinée")
  tab.click("Change West End matinée")
  tab.type("Price in pounds", "10")
  tab.click("Save")
  expect tab.texts(css(".pinned h3, .pinned h3 + small"))
    == ["West End matinée", "Wed · £10 · 800 m"]
}

test "a new outing starts out fitted to the selected people" {
  tab = open_tab("/")
  tab.click("9 whom nothing on offer suits")
  tab.click("Plan a new outing for them")
  expect tab.value("Interest") == "gardens"
    and tab.texts(css(`.days [aria-pressed="true"]`))[0].starts_with("Fri")
  expect tab.value("Price in pounds") == "8.00" and tab.value("Walk in metres") == "300"
  tab.type("Name", " Allotment open day ")
  tab.click("Put it on offer")
  expect tab.count(css(".bar")) == 17 and tab.is_visible("4 whom nothing on offer suits")
  expect tab.texts(css(".addition h3")) == ["Add Allotment open day"]
}

test "a form that's half filled, or repeats a name, can't be saved" {
  tab = open_tab("/")
  tab.click("Add an outing of your own")
  expect tab.is_disabled("Put it on offer")
  tab.type("Name", "steam RAILWAY")
  expect tab.is_disabled("Put it on offer") and tab.is_visible("Another outing has that name.")
  tab.type("Name", "Picnic")
  expect not tab.is_disabled("Put it on offer")
  for price in ["", "-3", "cheap"] {
    tab.type("Price in pounds", price)
    expect tab.is_disabled("Put it on offer") and forecast(tab) == ""
  }
}

test "a name that looks like another outing's, or like no name, can't be saved" {
  tab = open_tab("/")
  tab.click("Add an outing of your own")
  tab.type("Name", each("Village players' comedy", "Steam  railway", "WestEnd matinee", "\u{200b}"))
  expect tab.is_disabled("Put it on offer")
}

test "no outing's name can be used again, however it's spelled" {
  set_time_limit(120s)
  tab = open_tab("/")
  tab.click("Add an outing of your own")
  for seed, outing in sample_club.outings {
    tab.type("Name", respelled(outing.name, seed))
    expect tab.is_disabled("Put it on offer") and tab.is_visible("Another outing has that name.")
  }
}

test "a saved plan with names that are now the same opens, and an outing can keep its name" {
  people = ["Renée Hart", "RENEE HART"].map(name => Member { ..ann, name })
  (cafe, other) = (Outing { ..roses, name: "Café" }, Outing { ..castle, name: "Cafe" })
  tab = open_club(Club(people, [cafe, other], season_of(2, [cafe])))
  expect tab.texts(css(".headline h2")) == ["2 of 2 members have an outing"]
  tab.click("Change Café")
  tab.type("Name", "Cafe")
  expect tab.is_disabled("Save") and tab.is_visible("Another outing has that name.")
  tab.type("Name", "Café")
  tab.type("Seats", "1")
  tab.click("Save")
  expect saved_club(tab).outings == [Outing { ..cafe, seats: 1 }, other]
}

test "a form that's cancelled changes nothing, and starts afresh" {
  tab = open_tab("/")
  tab.click("Change Steam railway")
  tab.type("Name", "Diesel railway")
  tab.click("Cancel")
  expect tab.is_disabled("Undo")
  tab.click("Change Steam railway")
  expect tab.value("Name") == "Steam railway"
}

test "an outing can be deleted, but not while it's pinned" {
  tab = open_tab("/")
  tab.click("Pin Castle ramparts tour")
  tab.click("Change Castle ramparts tour")
  expect tab.is_disabled("Unpin to delete")
  tab.press("escape")
  tab.click("Change West End matinée")
  tab.click("Delete")
  expect tab.count(css(".bar")) == 15 and tab.count(css("dialog")) == 0
  expect total(tab) == "29"
}

test "the days of an outing in the season show a loss where there is one" {
  tab = open_tab("/")
  tab.click("Best mix: use it")
  tab.click("Change Walled garden by minibus")
  expect tab.texts(css("legend")) == ["Day, and how saving would change the season’s total"]
  expect days(tab) == "Mon 0, Tue +1, Wed −2, Thu −1, Fri +1"
  tab.click("Wed −2")
  expect days(tab) == "Mon 0, Tue +1, Wed −2, Thu −1, Fri +1"
  tab.click("Save")
  expect total(tab) == "72"
}

test "the days of an outing in the season follow what's typed" {
  tab = open_tab("/")
  tab.click("Change West End matinée")
  expect days(tab) == "Mon 0, Tue 0, Wed 0, Thu +1, Fri −1"
  tab.type("Price in pounds", "")
  expect days(tab) == "Mon ?, Tue ?, Wed ?, Thu ?, Fri ?"
  tab.type("Price in pounds", "12")
  expect days(tab) == "Mon +4, Tue +2, Wed +1, Thu +3, Fri +2"
  tab.click("Mon +4")
  tab.click("Save")
  expect total(tab) == "34"
}

test "the days of any other outing show the new people it would reach" {
  tab = open_tab("/")
  tab.click("Change Brass band in the park")
  expect tab.texts(css("legend")) == ["Day, and the new people it would reach"]
  expect days(tab) == "Mon +21, Tue +17, Wed +18, Thu +15, Fri +21"
  tab.type("Price in pounds", "1000")
  expect days(tab) == "Mon +0, Tue +0, Wed +0, Thu +0, Fri +0"
}

test "seats are shown, saved and undone like any other detail, even for a pinned outing" {
  tab = open_tab("/")
  tab.click("Pin West End matinée")
  tab.click("Change West End matinée")
  expect tab.value("Seats") == ""
  tab.type("Seats", "12")
  tab.click("Save")
  details = css(`.pinned h3 + small, [aria-label="West End matinée"] .words small`)
  expect tab.texts(details) == List.filled(2, "Wed · £48 · 800 m · 12 seats")
  tab.click("Undo")
  expect tab.texts(details) == List.filled(2, "Wed · £48 · 800 m")
  tab.click("Redo")
  tab.reload()
  tab.click("Change West End matinée")
  expect tab.value("Seats") == "12"
  for (typed, shown) in [("1", " · 1 seat"), ("1000", " · 1,000 seats"), ("", "")] {
    tab.type("Seats", typed)
    tab.click("Save")
    expect tab.texts(details) == List.filled(2, "Wed · £48 · 800 m{shown}")
    tab.click("Change West End matinée")
  }
}

test "seats that aren't a whole number from 1 to 1,000 can't be saved, and the form says why" {
  tab = open_tab("/")
  tab.click("Change West End matinée")
  for typed in ["0", "-1", "1.5", "1001", "twelve"] {
    tab.type("Seats", typed)
    tab.press_in("Seats", "enter")
    expect tab.is_disabled("Save") and tab.is_disabled("Undo")
    expect tab.texts(css("dialog .danger"))
      == ["Seats must be a whole number from 1 to 1,000, or blank for no limit."]
  }

  tab.type("Seats", "")
  expect not tab.is_disabled("Save") and tab.count(css("dialog .danger")) == 0
}

test "there are no figures until every field reads, and a free outing with seats can be saved" {
  tab = open_tab("/")
  key = css(".key li:nth-child(2)")
  expect tab.texts(key) == ["Already have an outing"]
  tab.click("Change Brass band in the park")
  tab.type("Price in pounds", "0")
  tab.type("Seats", "x")
  expect days(tab) == "Mon ?, Tue ?, Wed ?, Thu ?, Fri ?" and tab.count(css(".forecast")) == 0
  tab.type("Seats", "8")
  tab.type("Walk in metres", "")
  expect tab.texts(css(".forecast"))
    == ["Give a price such as 12.50 and a walk such as 800, to see who could come."]
  tab.type("Walk in metres", "300")
  tab.click("Save")
  expect bar_of(tab, "Brass band in the park") == ["Mon · Free · 300 m · 8 seats", "+8 of 21"]
  expect tab.texts(key) == ["Others it suits"]
}

test "a new outing starts with no limit" {
  tab = open_tab("/")
  tab.click("Add an outing of your own")
  expect tab.value("Seats") == ""
}

test "the days and the hints count seats" {
  tab = open_small_matinee()
  tab.click("Change Walled garden by minibus")
  expect days(tab) == "Mon 0, Tue +10, Wed +7, Thu +8, Fri +3"
  tab.click("Cancel")
  tab.click("Change {matinee}")
  expect tab.count(css(".hint")) == 0
  expect tab.texts(css(".forecast")) == [
    "It suits 27 members, including 21 with nothing else in the season. "
      + "Counting seats, it adds 12 to the total.",
  ]
  tab.type("Seats", "16")
  expect days(tab) == "Mon −12, Tue +4, Wed +4, Thu +4, Fri −6"
  tab.type("Seats", "")
  expect tab.texts(css(".hint")) == ["At £8, 1 more could come"]
  tab.click("Save")
  expect total(tab) == "74"
}

test "the days of an outing that isn't in the season count the seats that it would free" {
  tab = open_ann_bob_and_cy()
  tab.click("Take out {matinee}")
  tab.click("Change {matinee}")
  expect days(tab) == "Mon +0, Tue +1, Wed +1, Thu +0, Fri +0"
  tab.type("Price in pounds", "70")
  expect tab.texts(css(".hint")) == ["At £60, 1 more could come"]
}
