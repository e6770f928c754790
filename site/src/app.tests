import test_tabs { BrowserTab, css, open_tab }

with test_tabs

fn total(tab: BrowserTab) -> Text { tab.texts(css(".headline strong")).join("") }

test "the page opens on the three favourites" {
  tab = open_tab("/")
  expect tab.texts(css(".headline h2")) == ["30 of 96 members have an outing"]
  expect tab.is_disabled("Undo") and tab.is_disabled("Redo")
}

test "each change can be undone and redone, by button or by key" {
  tab = open_tab("/")
  tab.click("Brass band in the park")
  tab.click("Best mix: use it")
  tab.click("Undo")
  expect total(tab) == "51"
  tab.press("control+z")
  expect total(tab) == "30" and tab.is_disabled("Undo")
  tab.press("control+shift+z")
  tab.click("Redo")
  expect total(tab) == "74" and tab.is_disabled("Redo")
}

test "the season, its pins and its places last through a reload" {
  tab = open_tab("/")
  tab.click("Brass band in the park")
  tab.click("Pin Brass band in the park")
  tab.click("One place more")
  tab.reload()
  expect total(tab) == "51" and tab.is_visible("6 places")
  expect tab.texts(css(".pinned h3")) == ["Brass band in the park"]
}

test "two tabs work on one season, and neither can undo the other's work" {
  (first, second) = (open_tab("/"), open_tab("/"))
  first.click("Brass band in the park")
  second.click("Steam railway")
  expect total(first) == "61" and total(second) == "61"
  expect first.is_disabled("Undo") and not second.is_disabled("Undo")
}

test "a saved plan that breaks a rule is refused" {
  (sound, broken) = each(
    (`"Alan Pryce"`, `"Ada Whitlock"`),
    (`"places":5`, `"places":1`),
    (`"pins":[]`, `"pins":[9]`),
  )
  tab = open_tab("/")
  tab.click("Brass band in the park")
  saved = tab.stored(:local, "club") else panic("the club was saved")
  tab.store(:local, "club", saved.replace(sound, broken))
  tab.reload()
  expect total(tab) == "30" and tab.has_text(css("main .alert"), "couldn’t be read")
}

test "planning goes on when the browser has no room to save" {
  tab = open_tab("/")
  tab.set_storage_full(true)
  tab.click("Brass band in the park")
  tab.click("Steam railway")
  expect total(tab) == "61"
}

test "both screens fit a phone, a tablet and a laptop" {
  tab = open_tab("/")
  for width in [340, 820, 1200] {
    tab.resize(width, 800)
    for screen in ["Replies", "Plan the season"] {
      tab.click(screen)
      expect not tab.overflows_horizontally(css("html"))
    }
  }
}

test "a phone keeps the total in sight beside the lowest bar" {
  tab = open_tab("/")
  tab.resize(390, 800)
  tab.click("Wetland bird hides")
  expect tab.texts(css(".running-total")) == ["34 of 96 reached"]
  expect 0.0 < tab.bounding_box(css(".running-total")).y < 800.0
}
