import test_tabs { BrowserTab, css, open_tab }
import ../club { Club }
import ../reach { Interest, Member, Outing }
import ../sample { sample_club }
import ../tiny_club { ann, roses, season_of }
import ./readers { names_going, names_left_out, names_waiting, on_sheet, total }
import ./sample_names { harcombe, matinee, ramparts }
import ./seated_clubs { open_ann_bob_and_cy, open_small_matinee, with_no_seat }
import ./steps { give_seats, open_club, open_with_replies, put_on_offer }

with test_tabs

fn all_text(tab: BrowserTab) -> List<Text> { tab.texts(css(".sheet :is(h2, h3, p, li)")) }

test "the lists come most popular first, and end with those who are left out" {
  tab = open_tab("/")
  tab.click("Best mix: use it")
  tab.click("Lists")
  titles: List<Text> = [
    matinee,
    "Brass band in the park",
    "Walled garden by minibus",
    "Bowls and a pub lunch",
    "Steam railway",
  ]
  expect tab.texts(css(".sheet h2")) == titles + ["Left out (22)"]
  expect titles.map(title => names_going(tab, title).size) == [27, 21, 20, 16, 11]
  expect tab.count(css(".sheet ol")) == 0 and names_left_out(tab).size == 22
}

test "those with no seat left head the waiting list" {
  tab = open_small_matinee()
  tab.click("Lists")
  expect on_sheet(tab, matinee, "h3") == ["Going (12)", "Waiting list (15)"]
  expect names_going(tab, matinee).size == 12 and names_waiting(tab, matinee).size == 15
  expect names_waiting(tab, matinee)[..9] == with_no_seat
}

test "the lists give each outing's details, and nothing of a member but the name" {
  tab = open_ann_bob_and_cy()
  tab.click("Lists")
  expect all_text(tab).join(" | ")
    == "Harcombe House gardens | Gardens · Tue · £34 · 2.5 km · 1 seat | Going (1) | Bob | "
      + "Waiting list (2) | Cy | Ann | "
      + "West End matinée | Theatre · Wed · £48 · 800 m · 1 seat | Going (1) | Ann | Nobody is waiting. | "
      + "Castle ramparts tour | History · Tue · £26 · 2.2 km | Nobody is going. | "
      + "Left out (1) | Cy"
}

test "the lists are the same after a reload, with a pin, and with the outings in another order" {
  tab = open_tab("/")
  for outing in [harcombe, matinee, ramparts] { give_seats(tab, outing, 10) }
  tab.click("Lists")
  before = all_text(tab)
  expect Set.of([harcombe, matinee, ramparts].flat_map(title => names_going(tab, title))).size == 30
  tab.reload()
  tab.click("Lists")
  expect all_text(tab) == before
  tab.click("Plan the season")
  tab.click("Clear the season")
  for outing in [ramparts, matinee, harcombe] { tab.click(outing) }
  tab.click("Pin {ramparts}")
  tab.click("Lists")
  expect all_text(tab) == before
}

// Who's going and who's waiting, on each of these outings.
fn lists_of(tab: BrowserTab, titles: [Str]) -> List<(List<Text>, List<Text>)> {
  tab.click("Lists")
  lists = titles.map(title => (names_going(tab, title), names_waiting(tab, title)))
  tab.click("Plan the season")
  lists
}

test "nobody moves when an outing is deleted and typed in again, or renamed" {
  set_time_limit(120s)
  tab = open_tab("/")
  for outing in [harcombe, matinee, ramparts] { give_seats(tab, outing, 10) }
  before = lists_of(tab, [harcombe, matinee, ramparts])
  expect total(tab) == "30" and before.all(list => list.0.size == 10)
  tab.click("Change {harcombe}")
  tab.click("Delete")
  put_on_offer(tab, harcombe, like: Outing { ..sample_club.outings[0], seats: 10 })
  tab.press_in(harcombe, "enter")
  expect lists_of(tab, [harcombe, matinee, ramparts]) == before
  for (old_name, name) in [(ramparts, "Walls tour"), ("Walls tour", "Abbey tour")] {
    tab.click("Change {old_name}")
    tab.type("Name", name)
    tab.click("Save")
    expect lists_of(tab, [harcombe, matinee, name]) == before
  }
}

test "Ann is on the same outing whichever was typed first, even if only their names differ" {
  set_time_limit(120s)
  museum = ("Museum", Interest.art)
  ferry = ("Ferry", each(Interest.boats, Interest.art))
  tab = open_with_replies(["Ann,art boats,Mon,50,900", "Bob,art boats,Mon,50,900"])
  tab.click("Clear the season")
  var outcomes = List<List<(List<Text>, List<Text>)>>()
  for typed in [[museum, ferry], [ferry, museum]] {
    for (name, interest) in typed {
      put_on_offer(tab, name, like: Outing { ..roses, interest, price: 10, walk: 100, seats: 1 })
    }

    for name in ["Museum", "Ferry"] { tab.press_in(name, "enter") }
    expect total(tab) == "2"
    outcomes.push(lists_of(tab, ["Museum", "Ferry"]))
    for _ in 0..4 { tab.press_in("Undo", "enter") }
  }

  expect outcomes[0] == outcomes[1] and outcomes[0].count(list => list.0 == ["Ann"]) == 1
}

test "second seats are shared out evenly, and the earliest reply gets the spare one" {
  tab = open_with_replies(
    ["Zoe", "Bob", "Cy"].map(name => "{name},Gardens Theatre History,Tue Wed,60,5000")
  )
  for outing in [harcombe, matinee] { give_seats(tab, outing, 2) }
  expect total(tab) == "3"
  tab.click("Lists")
  expect names_going(tab, ramparts) == ["Zoe", "Bob", "Cy"]
  lists = [harcombe, matinee].map(
    title => (names_going(tab, title).join(" "), names_waiting(tab, title).join(" "))
  )
  expect lists.sorted() == [("Zoe Bob", "Cy"), ("Zoe Cy", "Bob")]
}

test "the lists say so when there are no outings, or nobody is left out" {
  tab = open_with_replies(["Ann,Theatre,Wed,60,5000"])
  tab.click("Lists")
  expect on_sheet(tab, "Left out", "p") == ["Nobody is left out."]
  tab.click("Plan the season")
  tab.click("Clear the season")
  tab.click("Lists")
  expect all_text(tab) == ["Left out (1)", "Ann"]
  expect tab.has_text(css(".lists > header"), "There are no outings in the season yet.")
}

test "the download has the same names in the same order" {
  tab = open_ann_bob_and_cy()
  tab.click("Lists")
  tab.click("Download")
  rows: List<Text> = [
    "Outing,Name,Status",
    "Harcombe House gardens,Bob,Going",
    "Harcombe House gardens,Cy,Waiting",
    "Harcombe House gardens,Ann,Waiting",
    "West End matinée,Ann,Going",
    ",Cy,Left out",
  ]
  expect tab.downloads()[0].body == "\u{feff}{rows.join("\r\n")}\r\n".bytes
}

test "a printout has just the lists, with no tabs, buttons or notices" {
  tab = open_tab("/")
  tab.click("Best mix: use it")
  tab.click("Pin {matinee}")
  tab.click(matinee)
  tab.click("Lists")
  lists = all_text(tab)
  unwanted = [
    "Replies",
    "Undo",
    "Print",
    "Download",
    "{matinee} is pinned. Unpin it to take it out.",
  ]
  expect unwanted.all(it => tab.is_visible(it))
  tab.set_printing(true)
  expect not unwanted.any(it => tab.is_visible(it))
  expect tab.count(css(".sheet")) == 6 and all_text(tab) == lists
}

// Everyone can go on everything, so the 900 seats go to the first 900 replies, one each.
test "the largest club is shared among ten outings with limits" {
  set_time_limit(120s)
  members = List.filled_by(1000, i => Member { ..ann, name: "Member {i}" })
  outings = List.filled_by(10, id => Outing { ..roses, id, name: "Outing {id}", seats: 90 })
  tab = open_club(Club(members, outings, season_of(10, outings)))
  expect total(tab) == "900" and tab.count(css(".dots i")) == 900
  tab.press_in("Take out Outing 3", "enter")
  expect total(tab) == "810"
  tab.press_in("Lists", "enter")
  expect names_left_out(tab) == members[810..].map(member => member.name)
  expect names_waiting(tab, "Outing 9")[..190] == names_left_out(tab)
}
