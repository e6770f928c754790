// What an outing's form does when another tab changes the plan while it's open.
import test_tabs { BrowserTab, css, open_tab }
import ../plain_seats { going }
import ../reach { Outing }
import ../sample { sample_club }
import ../seat_limit
import ../tiny_club { band, castle, lunch, roses }
import ./other_tab { Elsewhere, club_after, lunch_after, open_tiny_club }
import ./readers { bar_of, saved_club, total }
import ./steps { delete_outing, put_on_offer, save_elsewhere, start_again }

with test_tabs

test "two tabs that add an outing at the same time keep both" {
  (first, second) = (open_tab("/"), open_tab("/"))
  for (tab, name) in [(first, "Picnic"), (second, "Quiz")] {
    tab.click("Add an outing of your own")
    tab.type("Name", name)
  }

  first.click("Put it on offer")
  second.click("Put it on offer")
  expect first.count(css(".bar")) == 18 and second.count(css(".bar")) == 18
}

test "a form stays open when another tab deletes its outing" {
  (first, second) = (open_tab("/"), open_tab("/"))
  first.click("Change Steam railway")
  first.type("Name", "Diesel railway")
  second.click("Change Steam railway")
  second.click("Delete")
  expect first.count(css("dialog")) == 1 and first.value("Name") == "Diesel railway"
}

test "whatever another tab does, an open form keeps what's typed in it" {
  tab = open_tiny_club()
  tab.click(each("Change Lunch", "Add an outing of your own", "Plan a new outing for them"))
  tab.type("Name", "Quiz")
  save_elsewhere(tab, club_after(each(Elsewhere.all)))
  expect tab.count(css("dialog")) == 1 and tab.value("Name") == "Quiz"
}

test "a form that was already open doesn't put back the price that another tab changed" {
  (first, second) = (open_tab("/"), open_tab("/"))
  for tab in [first, second] { tab.click("Change Steam railway") }
  second.type("Price in pounds", "12")
  second.click("Save")
  first.type("Walk in metres", "100")
  first.click("Save")
  expect second.texts(css(`[aria-label="Steam railway"] small`))[0].contains("£12")
}

test "a form says what another tab has made of its outing, and then saves both changes" {
  (first, second) = (open_tab("/"), open_tab("/"))
  first.click("Change Steam railway")
  first.type("Seats", "8")
  second.click("Change Steam railway")
  second.type("Price in pounds", "12")
  second.click("Save")
  first.click("Save")
  expect first.texts(css("dialog .alert")) == [
    "Another tab has changed this to Steam railway (Railways · Fri · £12 · 300 m). "
      + "The form now has that, with what you typed. Check it, and try again.",
  ]
  first.press_in("Save", "enter")
  expect bar_of(first, "Steam railway") == ["Fri · £12 · 300 m · 8 seats", "+8 of 13"]
}

type Field = name | interest | day | price | walk | seats

// Changes one field of the form, and returns `outing` with that change.
fn fill_in(tab: BrowserTab, field: Field, outing: Outing) -> Outing {
  match field {
    :name => tab.type("Name", "Quiz")
    :interest => tab.type("Interest", "games")
    :day => tab.click(css(".days button", showing: "Wed"))
    :price => tab.type("Price in pounds", "7")
    :walk => tab.type("Walk in metres", "7")
    :seats => tab.type("Seats", "7")
  }

  match field {
    :name => Outing { ..outing, name: "Quiz" }
    :interest => Outing { ..outing, interest: :games }
    :day => Outing { ..outing, day: :wednesday }
    :price => Outing { ..outing, price: 7 }
    :walk => Outing { ..outing, walk: 7 }
    :seats => Outing { ..outing, seats: 7 }
  }
}

test "a form saves just what was typed, and first tells of any change to its outing" {
  set_time_limit(180s)
  change = each(Elsewhere.all)
  (theirs, their_lunch) = (club_after(change), lunch_after(change))
  tab = open_tiny_club()
  tab.click("Change Lunch")
  with_both = fill_in(tab, each(Field.all), their_lunch else lunch)
  save_elsewhere(tab, theirs, is_heard: each(true, false))
  tab.press_in(css("dialog .primary"), "enter")
  if their_lunch != lunch {
    expect saved_club(tab) == theirs and tab.has_text(css("dialog .alert"), "Another tab")
    tab.press_in(css("dialog .primary"), "enter")
  }

  expect tab.count(css("dialog")) == 0

  // An outing that's put back is a new one.
  id = saved_club(tab).outings[3].id
  expect (id == lunch.id) == (change != :deleted)
  expect saved_club(tab).outings == [roses, castle, band, Outing { ..with_both, id }]
  expect saved_club(tab).season.pins == theirs.season.pins
}

test "a form only deletes the outing that it shows, and stays open if it can't" {
  change = each(Elsewhere.all)
  tab = open_tiny_club()
  tab.click("Change Lunch")
  save_elsewhere(tab, club_after(change), is_heard: each(true, false))
  if not tab.is_disabled(css(".delete")) { tab.press_in(css(".delete"), "enter") }
  if lunch_after(change) == lunch and change != :pinned {
    expect saved_club(tab).outings == [roses, castle, band] and tab.count(css("dialog")) == 0
  } else {
    expect saved_club(tab) == club_after(change) and tab.count(css("dialog")) == 1
  }
}

const deleted_notice = "Another tab has deleted this outing. You can put it on offer again."

test "a form whose outing was deleted isn't saved onto one that was added since" {
  (first, second) = (open_tab("/"), open_tab("/"))
  first.click("Change Wetland bird hides")
  first.type("Seats", "8")
  delete_outing(second, "Wetland bird hides")
  put_on_offer(second, "Zoo")
  theirs = saved_club(second)
  first.press_in("Save", "enter")
  expect first.texts(css("dialog .alert")) == [deleted_notice] and saved_club(first) == theirs
  first.press_in("Put it on offer", "enter")
  expect first.count(css(".bar")) == 17
  expect saved_club(first).outings[15..].map(it => "{it.name}: {seat_limit.write(it.seats)}")
    == ["Zoo: ", "Wetland bird hides: 8"]
}

test "a form whose outing was undone doesn't delete one that was added since" {
  (first, second) = (open_tab("/"), open_tab("/"))
  put_on_offer(second, "Zoo")
  first.click("Change Zoo")
  details = ["Name", "Interest", "Price in pounds", "Walk in metres"]
  shown = details.map(label => first.value(label))
  second.click("Undo")
  second.click("Add an outing of your own")
  second.type("Name", "Farm")
  second.type("Price in pounds", "99")
  second.click("Put it on offer")
  first.press_in("Delete", "enter")
  expect first.texts(css("dialog .alert")) == [deleted_notice]
  expect details.map(label => first.value(label)) == shown and shown[0] == "Zoo"
  expect saved_club(first).outings[16..].map(outing => outing.name) == ["Farm"]
}

type Removal = deleted | undone | started_again
type Sequel = nothing | another_added | another_added_after_a_reload | retyped

// The lunch is in a plan from when ids were counted up from the made-up club's.
test "however its outing went, and whatever came after, a form leaves the other outings alone" {
  set_time_limit(180s)
  (name, way) = each(
    ("Wetland bird hides", Removal.deleted),
    ("Zoo", Removal.deleted),
    ("Zoo", Removal.undone),
    ("Zoo", Removal.started_again),
    ("Lunch", Removal.deleted),
    ("Lunch", Removal.started_again),
  )
  sequel = each(Sequel.all)
  other = if name == "Lunch" { open_tiny_club() } else { open_tab("/") }
  if name == "Zoo" { put_on_offer(other, name) }
  tab = open_tab("/")
  tab.press_in("Change {name}", "enter")
  tab.type("Seats", "8")
  match way {
    :deleted => delete_outing(other, name)
    :undone => other.press_in("Undo", "enter")
    :started_again => start_again(other)
  }

  if sequel == :another_added_after_a_reload { other.reload() }
  if sequel != :nothing {
    put_on_offer(other, if sequel == :retyped { name } else { "Farm" })
  }

  theirs = saved_club(other)
  tab.press_in(each("Save", "Delete"), "enter")
  expect tab.texts(css("dialog .alert")) == [deleted_notice] and saved_club(tab) == theirs
  expect tab.value("Name") == name and tab.is_disabled("Put it on offer") == (sequel == :retyped)

  tab.type("Name", "Quiz")
  tab.press_in("Put it on offer", "enter")
  now = saved_club(tab).outings
  expect now[..now.size - 1] == theirs.outings and now[now.size - 1].seats == 8
}

test "a form still saves onto its outing, once Undo or Start again has brought it back" {
  (tab, other) = (open_tab("/"), open_tab("/"))
  tab.click("Change Wetland bird hides")
  tab.type("Seats", "8")
  delete_outing(other, "Wetland bird hides")
  if each(true, false) { other.click("Undo") } else { start_again(other) }
  tab.press_in("Save", "enter")
  expect saved_club(tab).outings
    == sample_club.outings[..15] + [Outing { ..sample_club.outings[15], seats: 8 }]
}

test "a form can't use a name that another tab has just given to an outing" {
  tab = open_tiny_club()
  tab.click(each("Change Band", "Add an outing of your own"))
  tab.type("Name", "Picnic")
  save_elsewhere(tab, club_after(:renamed), is_heard: each(true, false))
  tab.press_in("Name", "enter")
  expect saved_club(tab) == club_after(:renamed) and tab.is_visible("Another outing has that name.")
}

fn chosen_figure(tab: BrowserTab) -> Int {
  figure = tab.texts(css(`.days [aria-pressed="true"] b`))[0]
  figure.replace("−", "-").to_int() else panic("{figure} isn't a number")
}

// On a Friday the roses lose Ann and Bob, which only costs anything if the castle has gone.
test "whatever another tab does, Save changes the total by the figure shown, or else waits" {
  theirs = club_after(each(Elsewhere.all))
  tab = open_tiny_club()
  tab.click("Change Roses")
  tab.click("Fri 0")
  save_elsewhere(tab, theirs, is_heard: each(true, false))
  moved =
    theirs.season.outings.map(it => if it == roses { Outing { ..it, day: :friday } } else { it })
  saved_total = going(theirs.members, moved).size
  change = saved_total - going(theirs.members, theirs.season.outings).size
  if chosen_figure(tab) != change {
    tab.press_in(css("dialog .primary"), "enter")
    expect saved_club(tab) == theirs and tab.has_text(css("dialog .alert"), "Another tab")
  }

  expect chosen_figure(tab) == change
  tab.press_in(css("dialog .primary"), "enter")
  expect tab.count(css("dialog")) == 0 and total(tab) == "{saved_total}"
  expect saved_club(tab).season.outings == moved
}
