// Adding late replies, and what the other screens then show.
import test_tabs { BrowserTab, css, open_tab }
import ../example_files { headings, late_file, later_file }
import ../reach { Member }
import ../sample { sample_club }
import ../tiny_club { ann }
import ./readers { file_outcome, names_going, names_left_out, names_waiting, saved_club }
import ./sample_names { harcombe, matinee }
import ./seated_clubs { open_small_matinee }
import ./steps { give_file, give_files, give_seats, open_with_replies, save_elsewhere }

with test_tabs

fn headline(tab: BrowserTab) -> Text {
  tab.click("Plan the season")
  tab.texts(css(".headline h2")).join("")
}

fn last_names(tab: BrowserTab, count: Size) -> List<Text> {
  saved_club(tab).members.last_items(count).map(member => member.name)
}

test "late replies go after the others, are counted, and last through a reload" {
  tab = open_tab("/")
  give_file(tab, :late_button, late_file.bytes)
  expect tab.is_visible("Added 3 replies, making 99.") and file_outcome(tab) == ["99 replies"]
  tab.click("Download")
  expect tab.downloads()[0].text().lines().last_items(4).map(line => Text(line.cut(',').0))
    == ["Yusuf Demir", "Zena Hill", "Abe Young", "Bea North"]
  expect headline(tab) == "31 of 99 members have an outing"
  expect tab.is_visible("10 whom nothing on offer suits") and tab.texts(css(".best b")) == ["76"]
  tab.reload()
  expect headline(tab) == "31 of 99 members have an outing"
}

test "late replies leave the seats and the pins alone, and one Undo takes them all back" {
  tab = open_small_matinee()
  tab.click("Pin {matinee}")
  tab.click("Lists")
  before = names_going(tab, matinee)
  give_file(tab, :late_button, late_file.bytes)
  tab.click("Lists")
  expect names_going(tab, matinee) == before and before.size == 12
  expect names_waiting(tab, matinee).size == 16
  expect names_waiting(tab, matinee)[8..11] == ["Vera Sokol", "Abe Young", "Barry Stokes"]
  band = names_going(tab, "Brass band in the park")
  expect band.size == 22 and band[21] == "Zena Hill"
  expect headline(tab) == "66 of 99 members have an outing"
  expect tab.texts(css(".pinned h3")) == [matinee]
  expect tab.texts(css(".barrier b")) == ["1", "22", "10", "5", "10"]
  tab.click("Undo")
  expect headline(tab) == "65 of 96 members have an outing"
  tab.click("Redo")
  expect headline(tab) == "66 of 99 members have an outing"
}

test "a latecomer may move an earlier member, but never leaves them out" {
  tab = open_with_replies(["Ann,Gardens Theatre,Tue Wed,60,5000"])
  for outing in [harcombe, matinee] { give_seats(tab, outing, 1) }
  tab.click("Lists")
  expect names_going(tab, harcombe) == ["Ann"] and names_going(tab, matinee) == ["Ann"]

  give_file(tab, :late_button, later_file.bytes)
  expect tab.is_visible("Added 1 reply, making 2.")
  expect headline(tab) == "2 of 2 members have an outing"
  tab.click("Lists")
  expect names_going(tab, harcombe) == ["Bob"] and names_waiting(tab, harcombe) == ["Ann"]
  expect names_going(tab, matinee) == ["Ann"]

  give_file(tab, :late_button, "{headings}Cy,Gardens,Tue,60,5000".bytes)
  expect headline(tab) == "2 of 3 members have an outing"
  tab.click("Lists")
  expect names_left_out(tab) == ["Cy"] and names_waiting(tab, harcombe) == ["Cy", "Ann"]
}

test "a late file with a fault changes nothing, and says what's wrong" {
  tab = open_tab("/")
  for (bytes, reason) in [
    (
      late_file.replace("1 km", "2").into_bytes(),
      "On line 3, “2” could be metres or miles, so write metres, km or miles.",
    ),
    (concat([headings]), "There are no replies in it."),
    (
      late_file.replace("Bea North", "ada  WHITLOCK").into_bytes(),
      "On line 4, ada WHITLOCK is already among your replies, and can only count once.",
    ),
    (concat([late_file, [u8(0xa3)]]), "Save it as “CSV UTF-8”, and try again."),
    (List.filled(1_000_001, u8('a')), "It’s too large to be a list of replies."),
  ] {
    give_file(tab, :late_button, bytes)
    expect file_outcome(tab) == ["96 replies", "c.csv wasn’t added. {reason}"]
    expect tab.is_disabled("Undo") and tab.stored(:local, "club") is none
  }

  give_file(tab, :late_button, late_file.bytes)
  expect file_outcome(tab) == ["99 replies"]
}

test "a batch can't be added twice, and its refusal leaves Undo and Redo as they were" {
  tab = open_tab("/")
  give_file(tab, :late_button, late_file.bytes)
  give_file(tab, :late_button, later_file.bytes)
  tab.click("Undo")
  give_file(tab, :late_button, late_file.bytes)
  expect file_outcome(tab) == [
    "99 replies",
    "c.csv wasn’t added. "
      + "On line 2, Zena Hill is already among your replies, and can only count once.",
  ]
  tab.click("Redo")
  expect file_outcome(tab)[0] == "100 replies"
  for _ in 0..2 { tab.press("control+z") }
  expect file_outcome(tab)[0] == "96 replies" and tab.is_disabled("Undo")
}

test "late replies may take the club to 1,000, and no further" {
  set_time_limit(120s)
  count = each(997, 998)
  rows = List.filled_by(count, i => "Member {i + 1},Art,Mon,5,50\n").join("")
  tab = open_tab("/")
  give_file(tab, :open_button, "{headings}{rows}".bytes)
  give_file(tab, :late_button, late_file.bytes)
  if count == 997 {
    expect tab.is_visible("Added 3 replies, making 1,000.")
      and file_outcome(tab) == ["1,000 replies"]
  } else {
    expect file_outcome(tab) == [
      "998 replies",
      "c.csv wasn’t added. That would make 1,001 replies, and the limit is 1,000.",
    ]
  }
}

test "a file that's dropped on the button is added, and several at once are refused" {
  tab = open_tab("/")
  give_file(tab, :drop_on("Add late replies"), late_file.bytes)
  expect file_outcome(tab) == ["99 replies"] and tab.is_visible("Added 3 replies, making 99.")
  expect headline(tab) == "31 of 99 members have an outing"
  tab.click("Undo")
  expect headline(tab) == "30 of 96 members have an outing" and tab.is_disabled("Undo")
  tab.click("Redo")
  tab.reload()
  give_files(tab, :drop_on("Add late replies"), [later_file.bytes, late_file.bytes])
  expect file_outcome(tab) == [
    "99 replies",
    "Those 2 files weren’t added. Put all the replies in one file, and try again.",
  ]
  give_file(tab, :drop_on(css("table")), late_file.bytes)
  expect file_outcome(tab) == ["3 replies"]
}

test "a drop on any part of the button keeps every reply, and a drop anywhere else replaces them" {
  set_time_limit(120s)
  (target, is_late) = each(
    (Text("Add late replies"), true),
    (css(".replies header .row > :last-child svg"), true),
    (Text("Open your own"), false),
    (Text("Download"), false),
    (css(".replies h2"), false),
    (css(".replies summary"), false),
  )
  (files, is_accepted) = each(
    ([late_file].list(), true),
    ([late_file.replace("Wed", "Sun")].list(), false),
    ([late_file, later_file].list(), false),
  )
  tab = open_tab("/")
  save_elsewhere(tab, sample_club)
  give_files(tab, :drop_on(target), files.map(text => text.bytes.list()))
  kept = if is_late or not is_accepted { sample_club.members } else { [] }
  arrivals: List<Text> = if is_accepted { ["Zena Hill", "Abe Young", "Bea North"] } else { [] }
  expect saved_club(tab).members.map(it => it.name) == kept.map(it => it.name) + arrivals
  expect tab.count(css(".replies .alert")) == if is_accepted { 0 } else { 1 }
  expect tab.count(css(".dropping")) == 0
}

test "two tabs can each add a batch" {
  (first, second) = (open_tab("/"), open_tab("/"))
  give_file(first, :late_button, late_file.bytes)
  give_file(second, :late_button, later_file.bytes)
  expect file_outcome(first) == ["100 replies"] and second.is_visible("Added 1 reply, making 100.")
  expect last_names(first, 4) == ["Zena Hill", "Abe Young", "Bea North", "Bob"]
}

// This tab hasn't heard that another has added these members.
fn open_tab_that_missed(names: [Text]) -> BrowserTab {
  tab = open_tab("/")
  var club = sample_club
  club.add_members(names.map(name => Member { ..ann, name }))
  save_elsewhere(tab, club, is_heard: false)
  tab
}

test "a tab that's behind adds its batch after the other tab's" {
  tab = open_tab_that_missed(["Bob"])
  give_file(tab, :late_button, late_file.bytes)
  expect tab.is_visible("Added 3 replies, making 100.")
  expect last_names(tab, 4) == ["Bob", "Zena Hill", "Abe Young", "Bea North"]
  tab.click("Undo")
  expect file_outcome(tab) == ["97 replies"] and tab.is_disabled("Undo")
}

test "a tab that's behind refuses a name that the other tab added, or a total that's now too high" {
  set_time_limit(120s)
  (count, reason) = each(
    (0, "On line 3, Abe Young is already among your replies, and can only count once."),
    (902, "That would make 1,001 replies, and the limit is 1,000."),
  )
  names: List<Text> = if count == 0 { ["ABE YOUNG"] } else { List.filled_by(count, i => "M{i}") }
  tab = open_tab_that_missed(names)
  before = saved_club(tab)
  give_file(tab, :late_button, late_file.bytes)
  expect file_outcome(tab) == ["{96 + names.size} replies", "c.csv wasn’t added. {reason}"]
  expect saved_club(tab) == before
}
