import test_tabs { BrowserTab, css, open_tab }
import ../club { Club }
import ../plain_seats { going }
import ../reach { Member, Outing }
import ../sample { sample_club }
import ../tiny_club { ann, band, castle, lunch, roses, season_of }
import ../typists { respelled }
import ./other_tab { Elsewhere, club_after, lunch_after, open_tiny_club }
import ./readers { saved_club, total }
import ./sample_names { matinee }
import ./seated_clubs { open_ann_bob_and_cy, open_small_matinee }
import ./steps { delete_outing, open_club, put_on_offer, save_elsewhere, start_again }

with test_tabs

fn forecast(tab: BrowserTab) -> Text { tab.texts(css(".forecast b")).join(" | ") }

test "the form says who would come on each day, and what a small cut would do" {
  tab = open_tab("/")
  tab.click("Change Walled garden by minibus")
  expect tab.texts(css(".days button")) == ["Mon +15", "Tue +8", "Wed +4", "Thu +4", "Fri +13"]
  expect forecast(tab) == "20 members | 15"
  expect tab.texts(css(".hint")) == ["At £8, 3 more could come", "At 300 m, 2 more could come"]
  tab.click("At £8, 3 more could come")
  expect forecast(tab) == "23 members | 18"
  tab.click("Save")
  expect tab.texts(css(`[aria-label="Walled garden by minibus"] :is(small, b)`))
    == ["Mon · £8 · 400 m", "+18", "of 23"]
}

test "a change to an outing in the season changes the total, and can be undone" {
  tab = open_tab("/")
  tab.click("Change West End matinée")
  expect forecast(tab) == "27 members | 1"
  tab.type("Price in pounds", "10")
  tab.type("Walk in metres", "100")
  tab.click("Save")
  expect total(tab) == "37"
  tab.click("Undo")
  expect total(tab) == "30"
}

test "a pinned outing can be changed, and stays pinned" {
  tab = open_tab("/")
  tab.click("Pin West End matinée")
  tab.click("Change West End matinée")
  tab.type("Price in pounds", "10")
  tab.click("Save")
  expect tab.texts(css(".pinned h3, .pinned h3 + small"))
    == ["West End matinée", "Wed · £10 · 800 m"]
}

test "a new outing starts out fitted to the selected people" {
  tab = open_tab("/")
  tab.click("9 whom nothing on offer suits")
  tab.click("Plan a new outing for them")
  expect tab.value("Interest") == "gardens"
    and tab.texts(css(`.days [aria-pressed="true"]`))[0].starts_with("Fri")
  expect tab.value("Price in pounds") == "8.00" and tab.value("Walk in metres") == "300"
  tab.type("Name", " Allotment open day ")
  tab.click("Put it on offer")
  expect tab.count(css(".bar")) == 17 and tab.is_visible("4 whom nothing on offer suits")
  expect tab.texts(css(".addition h3")) == ["Add Allotment open day"]
}

test "a form that's half filled, or repeats a name, can't be saved" {
  tab = open_tab("/")
  tab.click("Add an outing of your own")
  expect tab.is_disabled("Put it on offer")
  tab.type("Name", "steam RAILWAY")
  expect tab.is_disabled("Put it on offer") and tab.is_visible("Another outing has that name.")
  tab.type("Name", "Picnic")
  expect not tab.is_disabled("Put it on offer")
  for price in ["", "-3", "cheap"] {
    tab.type("Price in pounds", price)
    expect tab.is_disabled("Put it on offer") and forecast(tab) == ""
  }
}

test "a name that looks like another outing's, or like no name, can't be saved" {
  tab = open_tab("/")
  tab.click("Add an outing of your own")
  tab.type("Name", each("Village players' comedy", "Steam  railway", "WestEnd matinee", "\u{200b}"))
  expect tab.is_disabled("Put it on offer")
}

test "no outing's name can be used again, however it's spelled" {
  set_time_limit(120s)
  tab = open_tab("/")
  tab.click("Add an outing of your own")
  for seed, outing in sample_club.outings {
    tab.type("Name", respelled(outing.name, seed))
    expect tab.is_disabled("Put it on offer") and tab.is_visible("Another outing has that name.")
  }
}

test "a saved plan with names that are now the same opens, and an outing can keep its name" {
  people = ["Renée Hart", "RENEE HART"].map(name => Member { ..ann, name })
  (cafe, other) = (Outing { ..roses, name: "Café" }, Outing { ..castle, name: "Cafe" })
  tab = open_club(Club(people, [cafe, other], season_of(2, [cafe])))
  expect tab.texts(css(".headline h2")) == ["2 of 2 members have an outing"]
  tab.click("Change Café")
  tab.type("Name", "Cafe")
  expect tab.is_disabled("Save") and tab.is_visible("Another outing has that name.")
  tab.type("Name", "Café")
  tab.type("Seats", "1")
  tab.click("Save")
  expect saved_club(tab).outings == [Outing { ..cafe, seats: 1 }, other]
}

test "a form that's cancelled changes nothing, and starts afresh" {
  tab = open_tab("/")
  tab.click("Change Steam railway")
  tab.type("Name", "Diesel railway")
  tab.click("Cancel")
  expect tab.is_disabled("Undo")
  tab.click("Change Steam railway")
  expect tab.value("Name") == "Steam railway"
}

test "an outing can be deleted, but not while it's pinned" {
  tab = open_tab("/")
  tab.click("Pin Castle ramparts tour")
  tab.click("Change Castle ramparts tour")
  expect tab.is_disabled("Unpin to delete")
  tab.press("escape")
  tab.click("Change West End matinée")
  tab.click("Delete")
  expect tab.count(css(".bar")) == 15 and tab.count(css("dialog")) == 0
  expect total(tab) == "29"
}

test "two tabs that add an outing at the same time keep both" {
  (first, second) = (open_tab("/"), open_tab("/"))
  for (tab, name) in [(first, "Picnic"), (second, "Quiz")] {
    tab.click("Add an outing of your own")
    tab.type("Name", name)
  }

  first.click("Put it on offer")
  second.click("Put it on offer")
  expect first.count(css(".bar")) == 18 and second.count(css(".bar")) == 18
}

test "a form stays open when another tab deletes its outing" {
  (first, second) = (open_tab("/"), open_tab("/"))
  first.click("Change Steam railway")
  first.type("Name", "Diesel railway")
  second.click("Change Steam railway")
  second.click("Delete")
  expect first.count(css("dialog")) == 1 and first.value("Name") == "Diesel railway"
}

test "whatever another tab does, an open form keeps what's typed in it" {
  tab = open_tiny_club()
  tab.click(each("Change Lunch", "Add an outing of your own", "Plan a new outing for them"))
  tab.type("Name", "Quiz")
  save_elsewhere(tab, club_after(each(Elsewhere.all)))
  expect tab.count(css("dialog")) == 1 and tab.value("Name") == "Quiz"
}

test "a form that was already open doesn't put back the price that another tab changed" {
  (first, second) = (open_tab("/"), open_tab("/"))
  for tab in [first, second] { tab.click("Change Steam railway") }
  second.type("Price in pounds", "12")
  second.click("Save")
  first.type("Walk in metres", "100")
  first.click("Save")
  expect second.texts(css(`[aria-label="Steam railway"] small`))[0].contains("£12")
}

type Field = name | interest | day | price | walk | seats

// Changes one field of the form, and returns `outing` with that change.
fn fill_in(tab: BrowserTab, field: Field, outing: Outing) -> Outing {
  match field {
    :name => tab.type("Name", "Quiz")
    :interest => tab.type("Interest", "games")
    :day => tab.click(css(".days button", showing: "Wed"))
    :price => tab.type("Price in pounds", "7")
    :walk => tab.type("Walk in metres", "7")
    :seats => tab.type("Seats", "7")
  }

  match field {
    :name => Outing { ..outing, name: "Quiz" }
    :interest => Outing { ..outing, interest: :games }
    :day => Outing { ..outing, day: :wednesday }
    :price => Outing { ..outing, price: 7 }
    :walk => Outing { ..outing, walk: 7 }
    :seats => Outing { ..outing, seats: 7 }
  }
}

test "a form saves just what was typed, and first tells of any change to its outing" {
  set_time_limit(180s)
  change = each(Elsewhere.all)
  (theirs, their_lunch) = (club_after(change), lunch_after(change))
  tab = open_tiny_club()
  tab.click("Change Lunch")
  with_both = fill_in(tab, each(Field.all), their_lunch else lunch)
  save_elsewhere(tab, theirs, is_heard: each(true, false))
  tab.press_in(css("dialog .primary"), "enter")
  if their_lunch != lunch {
    expect saved_club(tab) == theirs and tab.has_text(css("dialog .alert"), "Another tab")
    tab.press_in(css("dialog .primary"), "enter")
  }

  expect tab.count(css("dialog")) == 0

  // An outing that's put back is a new one.
  id = saved_club(tab).outings[3].id
  expect (id == lunch.id) == (change != :deleted)
  expect saved_club(tab).outings == [roses, castle, band, Outing { ..with_both, id }]
  expect saved_club(tab).season.pins == theirs.season.pins
}

test "a form only deletes the outing that it shows, and stays open if it can't" {
  change = each(Elsewhere.all)
  tab = open_tiny_club()
  tab.click("Change Lunch")
  save_elsewhere(tab, club_after(change), is_heard: each(true, false))
  if not tab.is_disabled(css(".delete")) { tab.press_in(css(".delete"), "enter") }
  if lunch_after(change) == lunch and change != :pinned {
    expect saved_club(tab).outings == [roses, castle, band] and tab.count(css("dialog")) == 0
  } else {
    expect saved_club(tab) == club_after(change) and tab.count(css("dialog")) == 1
  }
}

const deleted_notice = "Another tab has deleted this outing. You can put it on offer again."

test "a form whose outing was deleted isn't saved onto one that was added since" {
  (first, second) = (open_tab("/"), open_tab("/"))
  first.click("Change Wetland bird hides")
  first.type("Seats", "8")
  delete_outing(second, "Wetland bird hides")
  put_on_offer(second, "Zoo")
  theirs = saved_club(second)
  first.press_in("Save", "enter")
  expect first.texts(css("dialog .alert")) == [deleted_notice] and saved_club(first) == theirs
  first.press_in("Put it on offer", "enter")
  expect first.count(css(".bar")) == 17
  expect saved_club(first).outings[15..].map(it => "{it.name}: {seat_limit.write(it.seats)}")
    == ["Zoo: ", "Wetland bird hides: 8"]
}

test "a form whose outing was undone doesn't delete one that was added since" {
  (first, second) = (open_tab("/"), open_tab("/"))
  put_on_offer(second, "Zoo")
  first.click("Change Zoo")
  details = ["Name", "Interest", "Price in pounds", "Walk in metres"]
  shown = details.map(label => first.value(label))
  second.click("Undo")
  second.click("Add an outing of your own")
  second.type("Name", "Farm")
  second.type("Price in pounds", "99")
  second.click("Put it on offer")
  first.press_in("Delete", "enter")
  expect first.texts(css("dialog .alert")) == [deleted_notice]
  expect details.map(label => first.value(label)) == shown and shown[0] == "Zoo"
  expect saved_club(first).outings[16..].map(outing => outing.name) == ["Farm"]
}

type Removal = deleted | undone | started_again
type Sequel = nothing | another_added | another_added_after_a_reload | retyped

// The lunch is in a plan from when ids were counted up from the made-up club's.
test "however its outing went, and whatever came after, a form leaves the other outings alone" {
  set_time_limit(180s)
  (name, way) = each(
    ("Wetland bird hides", Removal.deleted),
    ("Zoo", Removal.deleted),
    ("Zoo", Removal.undone),
    ("Zoo", Removal.started_again),
    ("Lunch", Removal.deleted),
    ("Lunch", Removal.started_again),
  )
  sequel = each(Sequel.all)
  other = if name == "Lunch" { open_tiny_club() } else { open_tab("/") }
  if name == "Zoo" { put_on_offer(other, name) }
  tab = open_tab("/")
  tab.press_in("Change {name}", "enter")
  tab.type("Seats", "8")
  match way {
    :deleted => delete_outing(other, name)
    :undone => other.press_in("Undo", "enter")
    :started_again => start_again(other)
  }

  if sequel == :another_added_after_a_reload { other.reload() }
  if sequel != :nothing {
    put_on_offer(other, if sequel == :retyped { name } else { "Farm" })
  }

  theirs = saved_club(other)
  tab.press_in(each("Save", "Delete"), "enter")
  expect tab.texts(css("dialog .alert")) == [deleted_notice] and saved_club(tab) == theirs
  expect tab.value("Name") == name and tab.is_disabled("Put it on offer") == (sequel == :retyped)

  tab.type("Name", "Quiz")
  tab.press_in("Put it on offer", "enter")
  now = saved_club(tab).outings
  expect now[..now.size - 1] == theirs.outings and now[now.size - 1].seats == 8
}

test "a form still saves onto its outing, once Undo or Start again has brought it back" {
  (tab, other) = (open_tab("/"), open_tab("/"))
  tab.click("Change Wetland bird hides")
  tab.type("Seats", "8")
  delete_outing(other, "Wetland bird hides")
  if each(true, false) { other.click("Undo") } else { start_again(other) }
  tab.press_in("Save", "enter")
  expect saved_club(tab).outings
    == sample_club.outings[..15] + [Outing { ..sample_club.outings[15], seats: 8 }]
}

test "a form can't use a name that another tab has just given to an outing" {
  tab = open_tiny_club()
  tab.click(each("Change Band", "Add an outing of your own"))
  tab.type("Name", "Picnic")
  save_elsewhere(tab, club_after(:renamed), is_heard: each(true, false))
  tab.press_in("Name", "enter")
  expect saved_club(tab) == club_after(:renamed) and tab.is_visible("Another outing has that name.")
}

fn days(tab: BrowserTab) -> Text { tab.texts(css(".days button")).join(", ") }

test "the days of an outing in the season show a loss where there is one" {
  tab = open_tab("/")
  tab.click("Best mix: use it")
  tab.click("Change Walled garden by minibus")
  expect tab.texts(css("legend")) == ["Day, and how saving would change the season’s total"]
  expect days(tab) == "Mon 0, Tue +1, Wed −2, Thu −1, Fri +1"
  tab.click("Wed −2")
  expect days(tab) == "Mon 0, Tue +1, Wed −2, Thu −1, Fri +1"
  tab.click("Save")
  expect total(tab) == "72"
}

test "the days of an outing in the season follow what's typed" {
  tab = open_tab("/")
  tab.click("Change West End matinée")
  expect days(tab) == "Mon 0, Tue 0, Wed 0, Thu +1, Fri −1"
  tab.type("Price in pounds", "")
  expect days(tab) == "Mon ?, Tue ?, Wed ?, Thu ?, Fri ?"
  tab.type("Price in pounds", "12")
  expect days(tab) == "Mon +4, Tue +2, Wed +1, Thu +3, Fri +2"
  tab.click("Mon +4")
  tab.click("Save")
  expect total(tab) == "34"
}

test "the days of any other outing show the new people it would reach" {
  tab = open_tab("/")
  tab.click("Change Brass band in the park")
  expect tab.texts(css("legend")) == ["Day, and the new people it would reach"]
  expect days(tab) == "Mon +21, Tue +17, Wed +18, Thu +15, Fri +21"
  tab.type("Price in pounds", "1000")
  expect days(tab) == "Mon +0, Tue +0, Wed +0, Thu +0, Fri +0"
}

fn chosen_figure(tab: BrowserTab) -> Int {
  figure = tab.texts(css(`.days [aria-pressed="true"] b`))[0]
  figure.replace("−", "-").to_int() else panic("{figure} isn't a number")
}

// On a Friday the roses lose Ann and Bob, which only costs anything if the castle has gone.
test "whatever another tab does, Save changes the total by the figure shown, or else waits" {
  theirs = club_after(each(Elsewhere.all))
  tab = open_tiny_club()
  tab.click("Change Roses")
  tab.click("Fri 0")
  save_elsewhere(tab, theirs, is_heard: each(true, false))
  moved =
    theirs.season.outings.map(it => if it == roses { Outing { ..it, day: :friday } } else { it })
  saved_total = going(theirs.members, moved).size
  change = saved_total - going(theirs.members, theirs.season.outings).size
  if chosen_figure(tab) != change {
    tab.press_in(css("dialog .primary"), "enter")
    expect saved_club(tab) == theirs and tab.has_text(css("dialog .alert"), "Another tab")
  }

  expect chosen_figure(tab) == change
  tab.press_in(css("dialog .primary"), "enter")
  expect tab.count(css("dialog")) == 0 and total(tab) == "{saved_total}"
  expect saved_club(tab).season.outings == moved
}

test "seats are shown, saved and undone like any other detail, even for a pinned outing" {
  tab = open_tab("/")
  tab.click("Pin West End matinée")
  tab.click("Change West End matinée")
  expect tab.value("Seats") == ""
  tab.type("Seats", "12")
  tab.click("Save")
  details = css(`.pinned h3 + small, [aria-label="West End matinée"] .words small`)
  expect tab.texts(details) == List.filled(2, "Wed · £48 · 800 m · 12 seats")
  tab.click("Undo")
  expect tab.texts(details) == List.filled(2, "Wed · £48 · 800 m")
  tab.click("Redo")
  tab.reload()
  tab.click("Change West End matinée")
  expect tab.value("Seats") == "12"
  for (typed, shown) in [("1", " · 1 seat"), ("1000", " · 1,000 seats"), ("", "")] {
    tab.type("Seats", typed)
    tab.click("Save")
    expect tab.texts(details) == List.filled(2, "Wed · £48 · 800 m{shown}")
    tab.click("Change West End matinée")
  }
}

test "seats that aren't a whole number from 1 to 1,000 can't be saved, and the form says why" {
  tab = open_tab("/")
  tab.click("Change West End matinée")
  for typed in ["0", "-1", "1.5", "1001", "twelve"] {
    tab.type("Seats", typed)
    tab.press_in("Seats", "enter")
    expect tab.is_disabled("Save") and tab.is_disabled("Undo")
    expect tab.texts(css("dialog .danger"))
      == ["Seats must be a whole number from 1 to 1,000, or blank for no limit."]
  }

  tab.type("Seats", "")
  expect not tab.is_disabled("Save") and tab.count(css("dialog .danger")) == 0
}

test "a new outing starts with no limit" {
  tab = open_tab("/")
  tab.click("Add an outing of your own")
  expect tab.value("Seats") == ""
}

test "the days and the hints count seats" {
  tab = open_small_matinee()
  tab.click("Change Walled garden by minibus")
  expect days(tab) == "Mon 0, Tue +10, Wed +7, Thu +8, Fri +3"
  tab.click("Cancel")
  tab.click("Change {matinee}")
  expect tab.count(css(".hint")) == 0
  expect tab.texts(css(".forecast")) == [
    "It suits 27 members, including 21 with nothing else in the season. "
      + "Counting seats, it adds 12 to the total.",
  ]
  tab.type("Seats", "16")
  expect days(tab) == "Mon −12, Tue +4, Wed +4, Thu +4, Fri −6"
  tab.type("Seats", "")
  expect tab.texts(css(".hint")) == ["At £8, 1 more could come"]
  tab.click("Save")
  expect total(tab) == "74"
}

test "the days of an outing that isn't in the season count the seats that it would free" {
  tab = open_ann_bob_and_cy()
  tab.click("Take out {matinee}")
  tab.click("Change {matinee}")
  expect days(tab) == "Mon +0, Tue +1, Wed +1, Thu +0, Fri +0"
  tab.type("Price in pounds", "70")
  expect tab.texts(css(".hint")) == ["At £60, 1 more could come"]
}
