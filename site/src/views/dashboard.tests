// These tests read the whole dashboard back, and compare it with a plain model of their own.
import json
import random
import test_tabs { BrowserTab, css, open_tab }
import ../club { Club }
import ../reach { Interest, Member, Outing, Pounds, Weekday }
import ../season { Places, Season }

with test_tabs

fn can_go(member: Member, outing: Outing) -> Bool {
  member.interests.has(outing.interest)
    and member.free_days.has(outing.day)
    and member.budget >= outing.price
    and member.longest_walk >= outing.walk
}

fn goers(club: Club, outing_names: [Text]) -> Set<Text> {
  var names = Set<Text>()
  for outing in club.outings {
    for member in club.members {
      if outing_names.has(outing.name) and can_go(member, outing) { names.add(member.name) }
    }
  }

  names
}

// The limits come in a few steps, so that a price often equals a budget.
fn random_club(seed: u8, members: Size, outings: Size, places: Places) -> Club {
  var dice = random.new(seed)
  people = List.filled_by(members, i => Member {
    name: "Member {i}",
    interests: Interest.all.filter(_ => dice.below(2) == 0),
    free_days: Weekday.all.filter(_ => dice.below(3) > 0),
    budget: Pounds.units(500 * dice.below(5)),
    longest_walk: 200 * dice.below(5),
  })

  on_offer = List.filled_by(outings, id => Outing {
    id,
    name: "Outing {id}",
    interest: Interest.all[dice.below(Interest.all.size)],
    day: Weekday.all[dice.below(Weekday.all.size)],
    price: Pounds.units(500 * dice.below(3)),
    walk: 200 * dice.below(3),
  })

  Club(people, on_offer, Season(places))
}

fn open_club(club: Club) -> BrowserTab {
  tab = open_tab("/")
  tab.store(:local, "club", json.encode(club))
  tab
}

fn number(tab: BrowserTab, selector: Str) -> Int {
  tab.texts(css(selector))[0].to_int() else panic("{selector} isn't a number")
}

fn expect_figures_to_match(tab: BrowserTab, club: Club) {
  chosen = tab.texts(css(".ticket h3"))
  total = goers(club, chosen).size
  expect number(tab, ".headline strong") == total
  expect tab.count(css(".reached > li")) == total
  expect tab.count(css(".left-out > li")) == club.members.size - total
  for outing in club.outings {
    expected = if chosen.has(outing.name) {
      goers(club, [outing.name]).size
    } else {
      goers(club, chosen + [outing.name]).size - total
    }

    expect number(tab, `.bar[aria-label="` + outing.name + `"] b`) == expected
  }
}

test "in any club, the figures are right, and each swap adds what it says and keeps the pin" {
  set_time_limit(120s)
  club = random_club(u8(each(0..8)), members: 25, outings: 7, places: 3)
  tab = open_club(club)
  for name in ["Outing 0", "Outing 1", "Outing 2"] {
    expect_figures_to_match(tab, club)
    tab.click(css(".bar", showing: name))
  }

  tab.click("Pin Outing 1")
  while tab.count(css(".swap")) == 1 {
    (before, promised) = (number(tab, ".headline strong"), number(tab, ".swap .gain"))
    tab.click("Swap them")
    expect promised > 0 and number(tab, ".headline strong") == before + promised
    expect tab.texts(css(".pinned h3")) == ["Outing 1"]
    expect_figures_to_match(tab, club)
  }

  others = club.outings.map(outing => outing.name)
  totals = others.flat_map(a => others.map(b => goers(club, ["Outing 1", a, b]).size))
  expect number(tab, ".best b") == totals.max()
}

test "a search that's cut short doesn't call its answer the best" {
  set_time_limit(120s)
  tab = open_club(random_club(1, members: 300, outings: 40, places: 10))
  expect tab.is_visible("Best mix found: use it") and not tab.is_visible("Best mix: use it")
}

test "a club with nothing on offer says so" {
  tab = open_club(random_club(1, members: 1, outings: 0, places: 1))
  expect tab.is_visible("Nothing is on offer yet.")
  expect tab.texts(css(".headline p"))
    == ["1 is still left out, including 1 whom nothing on offer suits."]
}

test "no run of clicks, keys and reloads breaks the page" {
  set_time_limit(120s)
  open_tab("/").run_random_steps(80)
}
