import test_tabs { BrowserTab, css, open_tab }
import ./views/readers { saved_text, total }
import ./views/steps { open_saved, put_on_offer, save_text_elsewhere }

with test_tabs

test "the page opens on the three favourites" {
  tab = open_tab("/")
  expect tab.texts(css(".headline h2")) == ["30 of 96 members have an outing"]
  expect tab.is_disabled("Undo") and tab.is_disabled("Redo")
}

test "each change can be undone and redone, by button or by key" {
  tab = open_tab("/")
  tab.click("Brass band in the park")
  tab.click("Best mix: use it")
  tab.click("Undo")
  expect total(tab) == "51"
  tab.press("control+z")
  expect total(tab) == "30" and tab.is_disabled("Undo")
  tab.press("control+shift+z")
  tab.click("Redo")
  expect total(tab) == "74" and tab.is_disabled("Redo")
}

test "a press that changes nothing isn't a step, and a real change ends what could be redone" {
  tab = open_tab("/")
  tab.click("Steam railway")
  tab.click("Undo")
  tab.click("Change Steam railway")
  tab.click("Save")
  expect tab.is_disabled("Undo") and not tab.is_disabled("Redo")
  tab.click("Pin West End matinée")
  expect not tab.is_disabled("Undo") and tab.is_disabled("Redo")
}

test "Undo goes back a hundred changes" {
  set_time_limit(120s)
  tab = open_tab("/")
  for _ in 0..101 { tab.press_in("Pin West End matinée", "enter") }
  for _ in 0..100 { tab.press("control+z") }
  expect tab.is_disabled("Undo") and tab.texts(css(".pinned h3")) == ["West End matinée"]
}

test "the season, its pins and its room for outings last through a reload" {
  tab = open_tab("/")
  tab.click("Brass band in the park")
  tab.click("Pin Brass band in the park")
  tab.click("One outing more")
  tab.reload()
  expect total(tab) == "51" and tab.is_visible("6 outings")
  expect tab.texts(css(".pinned h3")) == ["Brass band in the park"]
}

test "two tabs work on one season, and neither can undo the other's work" {
  (first, second) = (open_tab("/"), open_tab("/"))
  first.click("Brass band in the park")
  second.click("Steam railway")
  expect total(first) == "61" and total(second) == "61"
  expect first.is_disabled("Undo") and not second.is_disabled("Undo")
}

// A frozen tab isn't told of saves. This one has added the railway, and hasn't heard that another
// tab has since pinned the gardens, which are what its swap would take out.
fn open_tab_that_missed_a_pin() -> BrowserTab {
  tab = open_tab("/")
  tab.click("Steam railway")
  saved = saved_text(tab)
  save_text_elsewhere(tab, saved.replace(`"pins":[]`, `"pins":[1000000]`), is_heard: false)
  tab
}

test "a press in a tab that's behind doesn't undo another tab's pin" {
  tab = open_tab_that_missed_a_pin()
  control = each(
    "Swap them",
    "Best mix: use it",
    "Clear the season",
    "Take out Harcombe House gardens",
    "Pin Harcombe House gardens",
    "Undo",
  )
  tab.press_in(control, "enter")
  expect tab.is_visible("The plan had changed in another tab, so that wasn’t done.")
  expect tab.is_disabled("Undo")
  tab.reload()
  expect tab.texts(css(".pinned h3")) == ["Harcombe House gardens"] and total(tab) == "41"
}

test "a form that's saved in a tab that's behind adds to the other tab's work" {
  tab = open_tab_that_missed_a_pin()
  put_on_offer(tab, "Picnic")
  expect tab.count(css(".bar")) == 17 and tab.count(css(".pinned")) == 1
  tab.click("Undo")
  expect tab.count(css(".bar")) == 16 and tab.count(css(".pinned")) == 1
}

test "a saved plan that breaks a rule is refused" {
  (sound, broken) = each(
    (`"Alan Pryce"`, `"Ada Whitlock"`),
    (`"places":5`, `"places":1`),
    (`"pins":[]`, `"pins":[9]`),
    (`"Barbara Nowak"`, `"Ada Whitlock"`),
    (`"walk":1600`, `"walk":1600,"seats":0`),
    (`"id":1000015,`, `"id":1000014,`),
    (`"places":5,"outings":[{"id":1000000,`, `"places":5,"outings":[{"id":99,`),
  )
  tab = open_tab("/")
  tab.click("Brass band in the park")
  saved = saved_text(tab)
  save_text_elsewhere(tab, saved.replace(sound, broken))
  tab.reload()
  expect total(tab) == "30" and tab.has_text(css("main .alert"), "couldn’t be read")
}

test "planning goes on when the browser has no room to save" {
  tab = open_tab("/")
  tab.set_storage_full(true)
  tab.click("Brass band in the park")
  tab.click("Steam railway")
  expect total(tab) == "61"
}

test "an older save isn't taken for another tab's, once there's no room for a newer one" {
  tab = open_tab("/")
  tab.click("One outing more")
  tab.set_storage_full(true)
  tab.click("Brass band in the park")
  tab.click("Steam railway")
  expect total(tab) == "61"
}

test "every screen fits a phone, a tablet and a laptop" {
  tab = open_tab("/")
  for width in [340, 820, 1200] {
    tab.resize(width, 800)
    for screen in ["Replies", "Lists", "Plan the season"] {
      tab.click(screen)
      expect not tab.overflows_horizontally(css("html"))
    }
  }
}

test "on a phone, Undo and Redo share a row with the tabs, under the title" {
  tab = open_tab("/")
  tab.resize(each(360, 390), 800)
  (title, first) = (tab.bounding_box(css("h1")), tab.bounding_box("Plan the season"))
  expect title.height < 40.0 and first.y < title.y + title.height + 1.0
  for label in ["Replies", "Lists", "Undo", "Redo"] {
    box = tab.bounding_box(label)
    expect first.y <= box.y and box.y + box.height <= first.y + first.height
  }

  expect not tab.overflows_horizontally(css("html"))
}

test "on a phone, no button on the Replies tab is cut off" {
  tab = open_tab("/")
  tab.resize(390, 800)
  tab.click("Replies")
  panel = tab.bounding_box(css(".replies .panel"))
  for label in [
    "Start again", "Download", "Open your own", "Add late replies", "Filter by This season",
    "Previous page", "Next page",
  ] {
    box = tab.bounding_box(label)
    expect panel.x <= box.x and box.x + box.width <= min(390.0, panel.x + panel.width)
    expect not tab.overflows_horizontally(label)
  }
}

test "a phone keeps the total in sight beside the lowest bar" {
  tab = open_tab("/")
  tab.resize(390, 800)
  tab.click("Wetland bird hides")
  expect tab.texts(css(".running-total")) == ["34 of 96 reached"]
  expect 0.0 < tab.bounding_box(css(".running-total")).y < 800.0
}

test "a press leaves the keyboard in the part of the page where it was" {
  (part, control) = each(
    (".headline", "9 whom nothing on offer suits"),
    (".comparison", "Best mix: use it"),
    (".tickets", "Pin West End matinée"),
    (".tickets", "Take out West End matinée"),
    (".outings", "Steam railway"),
    (".crowd", "select them all"),
    (".crowd", "Barbara Nowak"),
    (".reasons", "Nothing appeals: select these 30"),
    (".suggestions", "Add it"),
    (".suggestions", "Swap them"),
  )
  tab = open_tab("/")
  tab.press_in(control, "enter")
  expect tab.count(css("{part}:focus, {part} :focus")) == 1
}

test "a plan that was saved before outings had seats opens with no limits" {
  outing = `{"id":1,"name":"Play","interest":"theatre","day":"friday","price":9.00,"walk":80}`
  reply = `"interests":["theatre"],"free_days":["friday"],"budget":9.00,"longest_walk":80`
  tab = open_saved(
    `{"members":[{"name":"Ann",`
      + reply
      + `},{"name":"Bob",`
      + reply
      + `}],"outings":[`
      + outing
      + `],"season":{"places":2,"outings":[`
      + outing
      + `],"pins":[1]}}`
  )
  expect total(tab) == "2" and tab.count(css("main .alert")) == 0
  expect tab.texts(css(".pinned small"))
    == ["Fri · £9 · 80 m", "2 going. Taking it out would cost 2 people."]
}

test "a saved plan opens as it is, and is saved again in the same layout" {
  outing = `{"id":9007199254740991,"name":"Picnic","interest":"food","day":"friday",`
    + `"price":9.50,"walk":80,"seats":1}`
  reply = `"interests":["food"],"free_days":["friday"],"budget":9.50,"longest_walk":80`
  layout = `{"members":[{"name":"Ann",REPLY},{"name":"Bob",REPLY}],"outings":[OUTING],`
    + `"season":{"places":7,"outings":[OUTING],"pins":[9007199254740991]}}`
  saved = layout.replace("OUTING", outing).replace("REPLY", reply)
  tab = open_saved(saved)
  expect tab.count(css("main .alert")) == 0 and tab.is_visible("7 outings")
  expect tab.texts(css(".headline h2")) == ["1 of 2 members has an outing"]
  expect tab.texts(css(".pinned h3, .pinned .tally"))
    == ["Picnic", "1 going, 1 waiting. Taking it out would cost 1 person."]
  tab.click("One outing more")
  expect saved_text(tab) == saved.replace(`"places":7`, `"places":8`)
}
