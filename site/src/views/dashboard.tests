// These tests read the whole dashboard back, and compare it with a plain model.
import random
import test_tabs { BrowserTab, css, open_tab }
import ../club { Club }
import ../plain_seats { going, is_fair_list }
import ../reach { Interest, Member, Outing, Pounds, Weekday }
import ../season { MaxOutings, Season }
import ./plain_plan { Move, Plan, goers, signed }
import ./readers { names_going, names_left_out, names_waiting }
import ./steps { open_club }

with test_tabs

// The limits come in a few steps, so that a price often equals a budget. From seed 8 on, most
// outings have only a few seats.
fn random_club(seed: u8, members: Size, outings: Size, max_outings: MaxOutings) -> Club {
  var dice = random.new(seed)
  people = List.filled_by(members, i => Member {
    name: "Member {i}",
    interests: Interest.all.filter(_ => dice.below(2) == 0),
    free_days: Weekday.all.filter(_ => dice.below(3) > 0),
    budget: Pounds.units(500 * dice.below(5)),
    longest_walk: 200 * dice.below(5),
  })

  on_offer = List.filled_by(outings, id => Outing {
    id,
    name: "Outing {id}",
    interest: Interest.all[dice.below(Interest.all.size)],
    day: Weekday.all[dice.below(Weekday.all.size)],
    price: Pounds.units(500 * dice.below(3)),
    walk: 200 * dice.below(3),
    seats: if seed >= 8 and dice.below(5) > 0 { some(1 + dice.below(6)) } else { none },
  })

  Club(people, on_offer, Season(max_outings))
}

fn number(tab: BrowserTab, selector: Str) -> Int {
  tab.texts(css(selector))[0].to_int() else panic("{selector} isn't a number")
}

fn expect_figures_to_match(tab: BrowserTab, club: Club) {
  chosen = tab.texts(css(".ticket h3"))
  total = goers(club, chosen).size
  expect number(tab, ".headline strong") == total
  expect tab.count(css(".reached > li")) == total
  expect tab.count(css(".left-out > li")) == club.members.size - total
  for outing in club.outings {
    expected = if chosen.has(outing.name) {
      goers(club, [outing.name]).size
    } else {
      goers(club, chosen + [outing.name]).size - total
    }

    expect number(tab, `.bar[aria-label="` + outing.name + `"] b`) == expected
  }
}

test "in any club, the figures are right, and each swap adds what it says and keeps the pin" {
  set_time_limit(240s)
  club = random_club(u8(each(0..16)), members: 25, outings: 7, max_outings: 3)
  tab = open_club(club)
  for name in ["Outing 0", "Outing 1", "Outing 2"] {
    expect_figures_to_match(tab, club)
    tab.click(css(".bar", showing: name))
  }

  tab.click("Pin Outing 1")
  while tab.count(css(".swap")) == 1 {
    (before, promised) = (number(tab, ".headline strong"), number(tab, ".swap .gain"))
    tab.click("Swap them")
    expect promised > 0 and number(tab, ".headline strong") == before + promised
    expect tab.texts(css(".pinned h3")) == ["Outing 1"]
    expect_figures_to_match(tab, club)
  }

  others = club.outings.map(outing => outing.name)
  totals = others.flat_map(a => others.map(b => goers(club, ["Outing 1", a, b]).size))
  expect number(tab, ".best b") == totals.max()
}

// A key needs no layout, so tests that press this way stay in the quick, simulated browser.
fn press(tab: BrowserTab, selector: Str, showing: Str = "") {
  tab.press_in(css(selector, showing: showing), "enter")
}

fn labelled(label: Str) -> Text { "button[aria-label=\"{label}\"]" }

fn expect_reasons_to_match(tab: BrowserTab, plan: Plan) {
  expect tab.count(css(`.left-out [aria-pressed="true"]`)) == plan.selected.size
  has_summary = plan.selected.size != 1 and not plan.left_out().is_empty()
  counts = if has_summary { plan.reasons().map(people => "{people.size}") } else { [] }
  expect tab.texts(css(".barrier b")) == counts

  if tab.count(css(".reasons details:not([open])")) == 1 { press(tab, ".reasons summary") }
  expect tab.texts(css(".obstacles li")) == plan.selected.flat_map(it => plan.obstacles(it))
  expect tab.texts(css(".options")) == plan.selected.map(it => plan.options_for(it))
}

// Returns the addition or the swap that the page suggests, having checked all that it says of it.
fn checked_suggestion(tab: BrowserTab, plan: Plan, kind: Str) -> Move? {
  best = plan.best_of(if kind == "swap" { plan.swaps() } else { plan.additions() })
  titles = tab.texts(css(".{kind} h3"))
  expect titles.is_empty() == best.is_empty()
  title = try titles.first()
  expect best.map(it => it.title).has(title)
  move = try best.first_where(it => it.title == title)
  expect tab.texts(css(".{kind} p")) == [plan.story_of(move, kind == "swap")]
  expect number(tab, ".{kind} .gain") == plan.total(move.after) - plan.total(plan.chosen)
  move
}

fn expect_advice_to_match(tab: BrowserTab, plan: Plan) {
  expect_reasons_to_match(tab, plan)
  offers = [checked_suggestion(tab, plan, "addition"), checked_suggestion(tab, plan, "swap")]
  if offers.all(offer => offer is none) {
    expect tab.texts(css(".no-offer")) == [plan.why_nothing_is_suggested()]
  } else {
    expect tab.count(css(".no-offer")) == 0
  }
}

test "in any club, the reasons and both suggestions follow whoever is selected" {
  set_time_limit(240s)
  club = random_club(u8(each(0..16)), members: 25, outings: 7, max_outings: 3)
  tab = open_club(club)
  var plan = Plan { members: club.members, on_offer: club.outings, max_outings: 3 }
  for outing in club.outings[..2] {
    expect_advice_to_match(tab, plan)
    press(tab, labelled(outing.name))
    plan.choose(plan.chosen + [outing])
  }

  for member in plan.left_out()[..5] {
    expect_advice_to_match(tab, plan)
    press(tab, labelled(member.name))
    plan.toggle_selected(member)
  }

  expect_advice_to_match(tab, plan)
}

fn expect_season_to_match(tab: BrowserTab, plan: Plan) {
  expect tab.texts(css(".ticket h3")) == plan.chosen.map(outing => outing.name)
  expect tab.texts(css(".pinned h3")) == plan.kept().map(outing => outing.name)
  expect tab.count(css(".blank")) == plan.max_outings - plan.chosen.size
  expect tab.texts(css(".tally")) == plan.chosen.map(outing => plan.tally(outing))
  totals = [plan.total(plan.popular_mix()), plan.total(plan.chosen), plan.best_total()]
  expect tab.texts(css(".mix b")) == totals.map(total => "{total}")
}

// Presses a bar. If the season is full, this checks every way to make room, and takes one of them.
fn press_bar(tab: BrowserTab, edit plan: Plan, outing: Outing, pick: Size) {
  press(tab, labelled(outing.name))
  if plan.pinned.has(outing) { return }
  if plan.chosen.has(outing) { return plan.choose(plan.chosen.filter(it => it != outing)) }
  if plan.chosen.size < plan.max_outings { return plan.choose(plan.chosen + [outing]) }

  swaps =
    plan.unpinned().map(it => Move { title: "Take out {it.name}", after: plan.swapped(it, outing) })
  ways = swaps.sorted_by(way => -plan.total(way.after))
    + [Move { title: "Allow one more outing", after: plan.chosen + [outing] }]
  expect tab.texts(css(".way")) == ways.map(way => {
    change = plan.total(way.after) - plan.total(plan.chosen)
    "{way.title} {plan.total(way.after)} reached {if change < 0 { "−" } else { "+" }}{change.abs()}"
  })

  way = ways[pick % ways.size]
  press(tab, ".way", showing: way.title)
  plan.choose(way.after)
  plan.max_outings = max(plan.max_outings, way.after.size)
}

// Several mixes may tie, so this reads which one the page chose.
fn press_best_mix(tab: BrowserTab, edit plan: Plan) {
  press(tab, ".best button")
  mix = tab.texts(css(".ticket h3")).flat_map(name => plan.on_offer.filter(it => it.name == name))
  expect plan.total(mix) == plan.best_total() and plan.pinned.all(outing => mix.has(outing))
  plan.choose(mix)
}

type Control =
  | bar
  | pin
  | person
  | reason
  | addition
  | swap
  | popular_mix
  | best_mix
  | clear
  | fewer

// Presses one control of this kind, if there's one to press, and does the same to the plain plan.
fn use_control(tab: BrowserTab, edit plan: Plan, control: Control, pick: Size) {
  match control {
    :bar => press_bar(tab, edit plan, copy plan.on_offer[pick % plan.on_offer.size], pick)
    :pin if not plan.chosen.is_empty() => {
      outing = plan.chosen[pick % plan.chosen.size]
      press(tab, labelled("Pin {outing.name}"))
      plan.toggle_pin(outing)
    }
    :person if not plan.left_out().is_empty() => {
      member = plan.left_out()[pick % plan.left_out().size]
      press(tab, labelled(member.name))
      plan.toggle_selected(member)
    }
    :reason if plan.selected.size != 1 and not plan.reasons()[pick % 5].is_empty() => {
      press(tab, ".barrier:nth-child({pick % 5 + 1})")
      plan.selected = plan.reasons()[pick % 5]
    }
    :addition | :swap => {
      move = checked_suggestion(tab, plan, control.name) else return
      press(tab, ".{control.name} button")
      plan.choose(move.after)
    }
    :popular_mix if Set.of(plan.popular_mix()) != Set.of(plan.chosen) => {
      press(tab, ".popular button")
      plan.choose(plan.popular_mix())
    }
    :best_mix => press_best_mix(tab, edit plan)
    :clear if not plan.unpinned().is_empty() => {
      press(tab, ".controls > button")
      plan.choose(plan.kept())
    }
    :fewer if plan.max_outings > max(1, plan.chosen.size) => {
      press(tab, labelled("One outing fewer"))
      plan.max_outings -= 1
    }
    else => {}
  }
}

test "in any club, the whole dashboard agrees with a plain model after each press" {
  set_time_limit(240s)
  seed = u8(each(0..16))
  club = random_club(seed, members: 25, outings: 7, max_outings: 3)
  tab = open_club(club)
  var plan = Plan { members: club.members, on_offer: club.outings, max_outings: 3 }
  var dice = random.new(seed)
  var controls =
    Control.all.flat_map(it => List.filled(if it is :bar | :person { 5 } else { 2 }, it))
  dice.shuffle(edit controls)
  for control in controls {
    use_control(tab, edit plan, control, dice.below(1000))
    expect_season_to_match(tab, plan)
    expect_figures_to_match(tab, club)
    expect_advice_to_match(tab, plan)
  }
}

test "in any club, the lists are fair, and agree with the dots" {
  set_time_limit(120s)
  club = random_club(u8(each(8..16)), members: 25, outings: 7, max_outings: 5)
  tab = open_club(club)
  chosen = club.outings[..5]
  for outing in chosen { press(tab, labelled(outing.name)) }
  with_an_outing = going(club.members, chosen).map(member => member.name)
  dots =
    List.filled_by(with_an_outing.size, i => tab.count(css(".reached > :nth-child({i + 1}) i")))
  tab.press_in("Lists", "enter")
  seated = chosen.map(outing => names_going(tab, outing.name))
  for at, outing in chosen {
    waiting = names_waiting(tab, outing.name)
    expect is_fair_list(club.members, outing, seated[at], waiting, seated[..at] + seated[at + 1..])
  }

  expect Set.of(seated.flatten()) == Set.of(with_an_outing)
  expect dots == with_an_outing.map(name => seated.count(names => names.has(name)))
  expect names_left_out(tab)
    == club.members.map(member => member.name).filter(name => not with_an_outing.has(name))
}

test "in any club, each day in the form gives just what saving on it does to the total" {
  set_time_limit(240s)
  seed = u8(each(0..16))
  club = random_club(seed, members: 25, outings: 7, max_outings: 3)
  tab = open_club(club)
  var plan = Plan { members: club.members, on_offer: club.outings, max_outings: 3 }
  var dice = random.new(seed)
  for outing in club.outings[..3] { press_bar(tab, edit plan, outing, 0) }
  press(tab, labelled("Pin Outing 0"))
  for day in Weekday.all {
    outing = copy plan.chosen[dice.below(3)]
    typed = Outing {
      ..outing,
      interest: Interest.all[dice.below(Interest.all.size)],
      price: Pounds.units(500 * dice.below(3)),
      walk: 200 * dice.below(3),
    }

    press(tab, labelled("Change {outing.name}"))
    tab.type("Interest", typed.interest.name)
    tab.type("Price in pounds", "{typed.price}")
    tab.type("Walk in metres", "{typed.walk}")
    before = plan.total(plan.chosen)
    changes =
      Weekday.all.map(it => plan.total(plan.swapped(outing, Outing { ..typed, day: it })) - before)
    expect tab.texts(css(".days b")) == changes.map(signed)
    expect tab.texts(css(".days .loss b")) == changes.filter(it => it < 0).map(signed)
    expect tab.texts(css(".days button:not(.loss, .no-change) b"))
      == changes.filter(it => it > 0).map(signed)
    press(tab, ".days button", showing: day.short)
    press(tab, "dialog .primary")
    expect number(tab, ".headline strong") == before + changes[Int(day)]
    plan.choose(plan.swapped(outing, Outing { ..typed, day }))
  }
}

test "a search that's cut short doesn't call its answer the best" {
  set_time_limit(120s)
  tab = open_club(random_club(1, members: 300, outings: 40, max_outings: 10))
  expect tab.is_visible("Best mix found: use it") and not tab.is_visible("Best mix: use it")
}

test "a club with nothing on offer says so" {
  tab = open_club(random_club(1, members: 1, outings: 0, max_outings: 1))
  expect tab.is_visible("Nothing is on offer yet.")
  expect tab.texts(css(".headline p"))
    == ["1 is still left out, including 1 whom nothing on offer suits."]
}

test "no run of clicks, keys and reloads breaks the page" {
  set_time_limit(120s)
  open_tab("/").run_random_steps(80)
}
