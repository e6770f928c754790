// Which files the page takes, and what it says of the others. What's peculiar to a late file is in
// late_replies.tests.
import test_tabs { BrowserTab, css, open_tab }
import ../club { Club }
import ../example_files { headings, three_replies }
import ../reach { Member }
import ../tiny_club { ann, outings, season_of }
import ./readers { file_outcome, reply_row, saved_club }
import ./steps { Route, give_file, give_files, open_club, open_replies_tab }

with test_tabs

test "a file with a fault changes nothing, and says what's wrong" {
  tab = open_replies_tab()
  for (bytes, reason) in [
    (
      "{three_replies}\nann,Art,Mon,5,50".into_bytes(),
      "On line 5, ann has already replied on line 2, and can only count once.",
    ),
    (concat([three_replies, [u8(0xa3)]]), "Save it as “CSV UTF-8”, and try again."),
    (List.filled(1_000_001, u8('a')), "It’s too large to be a list of replies."),
  ] {
    give_file(tab, :drop, bytes)
    expect tab.texts(css(".replies .alert")) == ["c.csv wasn’t opened. {reason}"]
    expect tab.is_visible("96 replies") and tab.is_disabled("Undo")
  }

  give_file(tab, :drop, three_replies.bytes)
  expect tab.count(css(".replies .alert")) == 0
}

test "two files that are dropped together are refused" {
  tab = open_replies_tab()
  give_files(tab, :drop, [three_replies.bytes, three_replies.replace("Ann", "Dot").bytes])
  expect file_outcome(tab) == [
    "96 replies",
    "Those 2 files weren’t opened. Put all the replies in one file, and try again.",
  ]
}

test "every member of one dropped file is counted, and several files change nothing" {
  (file_count, rows_each) = (each(1, 2, 3), each(1, 2))
  tab = open_replies_tab()
  files = List.filled_by(file_count, file => {
    rows = List.filled_by(rows_each, i => "Member {i} of batch {file},Art,Mon,5,50\n")
    concat([headings, rows.join("")])
  })

  give_files(tab, :drop, files)
  if file_count == 1 {
    expect tab.count(css("tbody tr")) == rows_each and tab.count(css(".replies .alert")) == 0
  } else {
    expect file_outcome(tab) == [
      "96 replies",
      "Those {file_count} files weren’t opened. Put all the replies in one file, and try again.",
    ]
    expect tab.is_disabled("Undo")
  }
}

// A download has a mark at its start and longer line endings, so it can outgrow the file.
test "a file that only just fits isn't opened unless its download would fit too" {
  set_time_limit(120s)
  (size, is_opened) = each((1_000_000, false), (999_000, true))
  end = ",Theatre,Wed,48,800"
  tab = open_replies_tab()
  give_file(tab, :drop, "{headings}{"a".repeat(size - headings.size - end.size)}{end}".bytes)
  tab.click("Download")
  expect tab.texts(css(".replies h2")) == [if is_opened { "1 reply" } else { "96 replies" }]
  give_file(tab, :drop, tab.downloads()[0].body)
  expect tab.count(css(".replies .alert")) == 0
}

test "a file of 1 MB is refused for its download, and a byte more for its own size" {
  set_time_limit(120s)
  too_large = "It’s too large to be a list of replies."
  (length, late_reason) = each(
    (999_936, "With it, the replies’ download would be too large to open again."),
    (999_937, too_large),
  )
  file = "{headings}{"a".repeat(length)},Theatre,Wed,48,800"
  expect file.size == 1_000_000 + length - 999_936
  tab = open_tab("/")
  give_file(tab, :open_button, file.bytes)
  expect file_outcome(tab) == ["96 replies", "c.csv wasn’t opened. {too_large}"]
  give_file(tab, :late_button, file.bytes)
  expect file_outcome(tab) == ["96 replies", "c.csv wasn’t added. {late_reason}"]
}

const with_notes = headings.replace("\n", ",Notes\n")

fn quote_complaint(line: Int) -> Text {
  "On line {line}, a cell runs over several lines, and may have taken in other replies. "
    + "Check its quote marks."
}

test "a file with two ditto marks is refused, at the line of the first" {
  rows = """
    Al,theatre,Wed,50,900,Aisle seat
    Bob,theatre,Wed,50,900,"
    Di,theatre,Wed,50,900,
    Cy,theatre,Wed,50,900,"
    """
  file = with_notes + rows
  tab = open_tab("/")
  for text in [file, file.replace("Di,theatre,Wed,50,900,\n", ""), file.replace(",", ";")] {
    for (button, verb) in [(Route.late_button, "added"), (Route.open_button, "opened")] {
      give_file(tab, button, text.bytes)
      expect file_outcome(tab) == ["96 replies", "c.csv wasn’t {verb}. {quote_complaint(3)}"]
      expect tab.is_disabled("Undo")
    }
  }
}

test "a note of several lines is only refused if it has as many commas as the headings" {
  (note, is_added) = each(
    ("Aisle, front,\nleft, low, please", true),
    ("Aisle, front,\nleft, low, warm, please", false),
    ("Aisle, front, left, low, warm, please", true),
  )
  tab = open_tab("/")
  give_file(
    tab,
    :late_button,
    "{with_notes}Al,theatre,Wed,50,900,\"{note}\"\nCy,theatre,Wed,50,900,".bytes,
  )
  if is_added {
    expect file_outcome(tab) == ["98 replies"]
  } else {
    expect file_outcome(tab) == ["96 replies", "c.csv wasn’t added. {quote_complaint(2)}"]
  }
}

fn file_of(names: [Str]) -> List<u8> {
  concat([headings, names.map(name => "{name},theatre,Wed,50,900\n").join("")])
}

test "a name with other spaces, or in capitals without its accents, is refused as a repeat" {
  (first, second) = each(
    ("J. R. Lee", "J.R. Lee"),
    ("Jo Smith-Ray", "Jo Smith - Ray"),
    ("Jo Ann Lee", "Joann Lee"),
    ("Ayşe Yılmaz", "AYŞE YILMAZ"),
    ("Yusuf Demir", "YUSUF DEMİR"),
    ("Νίκος Λέων", "ΝΙΚΟΣ ΛΕΩΝ"),
    ("Renée Hart", "RENEE HART"),
  )
  tab = open_tab("/")
  give_file(tab, :open_button, file_of([first]))
  give_file(tab, :late_button, file_of([second]))
  expect file_outcome(tab) == [
    "1 reply",
    "c.csv wasn’t added. "
      + "On line 2, {second} is already among your replies, and can only count once.",
  ]
  give_file(tab, :open_button, file_of([first, second]))
  expect file_outcome(tab) == [
    "1 reply",
    "c.csv wasn’t opened. "
      + "On line 3, {second} has already replied on line 2, and can only count once.",
  ]
  expect saved_club(tab).members.map(member => member.name) == [first]
}

test "a near match is another member, and so is a name with other marks in another script" {
  (first, second) = each(("Pat Lee", "Patricia Lee"), ("राम", "रोम"))
  tab = open_tab("/")
  give_file(tab, :open_button, file_of([first]))
  give_file(tab, :late_button, file_of([second]))
  expect file_outcome(tab) == ["2 replies"]
}

// The matinée, at 800 m, is the only outing in the season that Ann wants.
fn drop_ann(tab: BrowserTab, walk: Str) {
  cell = if walk.has(',') { "\"{walk}\"" } else { Text(walk) }
  give_file(tab, :drop, "{headings}Ann Lee,Theatre,Wed,48,{cell}".bytes)
}

fn expect_refusal(tab: BrowserTab, walk: Str, reason: Str) {
  drop_ann(tab, walk)
  expect file_outcome(tab) == ["96 replies", "c.csv wasn’t opened. On line 2, “{walk}” {reason}."]
}

test "a walk that could be metres or miles has the file refused, and the help shown" {
  tab = open_replies_tab()
  for walk in ["2m", "2", "1", "19 M"] {
    expect_refusal(tab, walk, "could be metres or miles, so write metres, km or miles")
  }

  expect tab.has_text(css("details[open]"), "from 1 to 19 needs “metres”, “km” or “miles” after it")
}

test "a walk that's written in any other way has the file refused" {
  tab = open_replies_tab()
  for walk in [
    "1.5", "1.5 m", "1,25", "1,5 km", "1,250 km", "0.8001 km", "-1 km", "2 yards", "km",
  ] {
    expect_refusal(tab, walk, "isn’t a walk, such as 800 m, 2.5 km or 2 miles")
  }
}

test "a walk of 800 m or more, in any unit, is enough for the matinée" {
  tab = open_replies_tab()
  for (walk, shown) in [
    ("2 miles", "3,218 m"),
    ("1 Mile", "1,609 m"),
    ("1,250 m", "1,250 m"),
    ("2.5km", "2.5 km"),
    ("1,250", "1,250 m"),
    ("0.5 miles", "804 m"),
    ("0.8 km", "800 m"),
  ] {
    drop_ann(tab, walk)
    expect reply_row(tab, 1)
      == "Ann Lee | Theatre | Wed | £48 | {shown} | Has an outing | West End matinée"
  }
}

test "a shorter walk, in any unit, leaves its member out as too far to walk" {
  (walk, shown) = each(
    ("0", "0 m"),
    ("20", "20 m"),
    ("20m", "20 m"),
    ("2 metres", "2 m"),
    ("0.497 miles", "799 m"),
    ("0.799 km", "799 m"),
  )
  tab = open_replies_tab()
  drop_ann(tab, walk)
  expect reply_row(tab, 1) == "Ann Lee | Theatre | Wed | £48 | {shown} | Left out | "
  tab.click("Plan the season")
  expect tab.texts(css(".barrier b")) == ["0", "0", "0", "1", "0"]
}

test "a walk of two metres is still two metres when its download is opened" {
  tab = open_replies_tab()
  drop_ann(tab, "2 metres")
  tab.click("Download")
  give_file(tab, :drop, three_replies.bytes)
  give_file(tab, :drop, tab.downloads()[0].body)
  expect reply_row(tab, 1) == "Ann Lee | Theatre | Wed | £48 | 2 m | Left out | "
}

test "a saved plan with short walks opens as it is, and so does its download" {
  members =
    List.filled_by(22, i => Member { ..ann, name: "Member {i.zero_pad(2)}", longest_walk: i })
  tab = open_club(Club(members, outings, season_of(2, [])))
  tab.click("Replies")
  expect tab.texts(css("tbody tr > :nth-child(5)")) == members.map(it => "{it.longest_walk} m")
  tab.click("Download")
  give_file(tab, :drop, three_replies.bytes)
  give_file(tab, :drop, tab.downloads()[0].body)
  expect saved_club(tab).members == members
}
