import test_tabs { BrowserTab, css }
import ../club { Club }
import ../example_files { headings, three_replies }
import ../reach { Member }
import ../tiny_club { ann, outings, season_of }
import ./readers { file_outcome, reply_row, saved_club }
import ./seated_clubs { open_ann_bob_and_cy }
import ./steps { give_file, give_files, open_club, open_replies_tab }

with test_tabs

test "the table gives each reply, and what the member can go on" {
  tab = open_replies_tab()
  expect tab.is_visible("96 replies") and tab.has_text(css(".replies header"), "made up")
  expect reply_row(tab, 1) == "Ada Whitlock | Gardens, Games | Fri | £25 | 1 km | Left out | "
  expect reply_row(tab, 4)
    == "Amara Okafor | Gardens, History, Theatre, Art | Tue, Wed, Fri | £50 | 4 km | "
      + "Has an outing | Harcombe House gardens, West End matinée, Castle ramparts tour"
}

test "a club's own replies take the place of the made-up ones, until they're undone" {
  tab = open_replies_tab()
  give_file(tab, :drop, three_replies.bytes)
  expect tab.is_visible("3 replies") and not tab.has_text(css(".replies header"), "made up")
  expect reply_row(tab, 2) == "Bob | Music, Art | Mon, Tue | £7.50 | 1,250 m | Left out | "
  tab.click("Plan the season")
  expect tab.texts(css(".headline h2")) == ["1 of 3 members has an outing"]
  expect tab.texts(css(".addition p")) == ["Brings in Bob. That makes 2."]
  tab.click("Undo")
  expect tab.texts(css(".headline h2")) == ["30 of 96 members have an outing"]
}

test "a file with a fault changes nothing, and says what's wrong" {
  tab = open_replies_tab()
  for (bytes, reason) in [
    (
      "{three_replies}\nann,Art,Mon,5,50".into_bytes(),
      "On line 5, ann has already replied on line 2, and can only count once.",
    ),
    (concat([three_replies, [u8(0xa3)]]), "Save it as “CSV UTF-8”, and try again."),
    (List.filled(1_000_001, u8('a')), "It’s too large to be a list of replies."),
  ] {
    give_file(tab, :drop, bytes)
    expect tab.texts(css(".replies .alert")) == ["c.csv wasn’t opened. {reason}"]
    expect tab.is_visible("96 replies") and tab.is_disabled("Undo")
  }

  give_file(tab, :drop, three_replies.bytes)
  expect tab.count(css(".replies .alert")) == 0
}

test "the download opens as the same replies" {
  tab = open_replies_tab()
  tab.click("Download")
  give_file(tab, :drop, three_replies.bytes)
  give_file(tab, :drop, tab.downloads()[0].body)
  expect tab.is_visible("96 replies") and tab.has_text(css(".replies header"), "made up")
}

test "starting again asks first, and can be undone" {
  tab = open_replies_tab()
  give_file(tab, :drop, three_replies.bytes)
  tab.click("Start again")
  tab.press("escape")
  expect tab.is_visible("3 replies")
  tab.click("Start again")
  tab.click("Go back to the made-up club")
  expect tab.is_visible("96 replies")
  tab.click("Undo")
  expect tab.is_visible("3 replies")
}

test "the page says so when everyone has an outing" {
  tab = open_replies_tab()
  give_file(tab, :drop, three_replies.replace("Cyd,,Fri", "Cyd,Music,Mon").bytes)
  tab.click("Plan the season")
  tab.click("Add it")
  expect tab.is_visible("Nobody. There’s an outing for everyone!")
  expect tab.is_visible("Nobody is left out.") and tab.count(css(".offer")) == 0
}

// The first 600 can go to the matinée. Of the rest, every other one can go to the brass band.
test "the largest file is opened whole, counted and saved" {
  set_time_limit(120s)
  rows = List.filled_by(1000, i => {
    reply = if i < 600 { "Theatre,Wed,48,800" } else { "Music,Mon,{4 + i % 2},300" }
    "Member {i},{reply}\n"
  })

  tab = open_replies_tab()
  give_file(tab, :drop, "{headings}{rows.join("")}".bytes)
  expect tab.texts(css(".replies h2")) == ["1,000 replies"]
  tab.click("Plan the season")
  expect tab.texts(css(".headline h2")) == ["600 of 1,000 members have an outing"]
  expect tab.texts(css(".barrier b")) == ["400", "0", "0", "0", "0"]
  tab.click("Add it")
  tab.reload()
  expect tab.texts(css(".crowd .count")) == ["800", "200"]
  expect tab.texts(css(".barrier b")) == ["0", "0", "200", "0", "0"]
}

test "two files that are dropped together are refused" {
  tab = open_replies_tab()
  give_files(tab, :drop, [three_replies.bytes, three_replies.replace("Ann", "Dot").bytes])
  expect file_outcome(tab) == [
    "96 replies",
    "Those 2 files weren’t opened. Put all the replies in one file, and try again.",
  ]
}

test "every member who's dropped on the page is counted, or else nothing changes and it says why" {
  (file_count, rows_each) = (each(1, 2, 3), each(1, 2))
  tab = open_replies_tab()
  files = List.filled_by(file_count, file => {
    rows = List.filled_by(rows_each, i => "Member {i} of batch {file},Art,Mon,5,50\n")
    concat([headings, rows.join("")])
  })

  give_files(tab, :drop, files)
  if file_count > 1 and tab.count(css(".replies .alert")) == 1 {
    expect tab.is_visible("96 replies") and tab.is_disabled("Undo")
  } else {
    expect tab.count(css("tbody tr")) == file_count * rows_each
  }
}

// The matinée, at 800 m, is the only outing in the season that Ann wants.
fn drop_ann(tab: BrowserTab, walk: Str) {
  cell = if walk.has(',') { "\"{walk}\"" } else { Text(walk) }
  give_file(tab, :drop, "{headings}Ann Lee,Theatre,Wed,48,{cell}".bytes)
}

fn expect_refusal(tab: BrowserTab, walk: Str, reason: Str) {
  drop_ann(tab, walk)
  expect file_outcome(tab) == ["96 replies", "c.csv wasn’t opened. On line 2, “{walk}” {reason}."]
}

test "a walk that could be metres or miles has the file refused, and the help shown" {
  tab = open_replies_tab()
  for walk in ["2m", "2", "1", "19 M"] {
    expect_refusal(tab, walk, "could be metres or miles, so write metres, km or miles")
  }

  expect tab.has_text(css("details[open]"), "from 1 to 19 needs “metres”, “km” or “miles” after it")
}

test "a walk that's written in any other way has the file refused" {
  tab = open_replies_tab()
  for walk in [
    "1.5", "1.5 m", "1,25", "1,5 km", "1,250 km", "0.8001 km", "-1 km", "2 yards", "km",
  ] {
    expect_refusal(tab, walk, "isn’t a walk, such as 800 m, 2.5 km or 2 miles")
  }
}

test "a walk of 800 m or more, in any unit, is enough for the matinée" {
  tab = open_replies_tab()
  for (walk, shown) in [
    ("2 miles", "3,218 m"),
    ("1 Mile", "1,609 m"),
    ("1,250 m", "1,250 m"),
    ("2.5km", "2.5 km"),
    ("1,250", "1,250 m"),
    ("0.5 miles", "804 m"),
    ("0.8 km", "800 m"),
  ] {
    drop_ann(tab, walk)
    expect reply_row(tab, 1)
      == "Ann Lee | Theatre | Wed | £48 | {shown} | Has an outing | West End matinée"
  }
}

test "a shorter walk, in any unit, leaves its member out as too far to walk" {
  (walk, shown) = each(
    ("0", "0 m"),
    ("20", "20 m"),
    ("20m", "20 m"),
    ("2 metres", "2 m"),
    ("0.497 miles", "799 m"),
    ("0.799 km", "799 m"),
  )
  tab = open_replies_tab()
  drop_ann(tab, walk)
  expect reply_row(tab, 1) == "Ann Lee | Theatre | Wed | £48 | {shown} | Left out | "
  tab.click("Plan the season")
  expect tab.texts(css(".barrier b")) == ["0", "0", "0", "1", "0"]
}

test "a walk of two metres is still two metres when its download is opened" {
  tab = open_replies_tab()
  drop_ann(tab, "2 metres")
  tab.click("Download")
  give_file(tab, :drop, three_replies.bytes)
  give_file(tab, :drop, tab.downloads()[0].body)
  expect reply_row(tab, 1) == "Ann Lee | Theatre | Wed | £48 | 2 m | Left out | "
}

test "a saved plan with short walks opens as it is, and so does its download" {
  members =
    List.filled_by(22, i => Member { ..ann, name: "Member {i.zero_pad(2)}", longest_walk: i })
  tab = open_club(Club(members, outings, season_of(2, [])))
  tab.click("Replies")
  expect tab.texts(css("tbody tr > :nth-child(5)")) == members.map(it => "{it.longest_walk} m")
  tab.click("Download")
  give_file(tab, :drop, three_replies.bytes)
  give_file(tab, :drop, tab.downloads()[0].body)
  expect saved_club(tab).members == members
}

// A download has a mark at its start and longer line endings, so it can outgrow the file.
test "a file that only just fits isn't opened unless its download would fit too" {
  set_time_limit(120s)
  (size, is_opened) = each((1_000_000, false), (999_000, true))
  end = ",Theatre,Wed,48,800"
  tab = open_replies_tab()
  give_file(tab, :drop, "{headings}{"a".repeat(size - headings.size - end.size)}{end}".bytes)
  tab.click("Download")
  expect tab.texts(css(".replies h2")) == [if is_opened { "1 reply" } else { "96 replies" }]
  give_file(tab, :drop, tab.downloads()[0].body)
  expect tab.count(css(".replies .alert")) == 0
}

test "the table only gives the outings on which a member has a seat" {
  tab = open_ann_bob_and_cy()
  tab.click("Replies")
  expect [1, 2, 3].map(number => reply_row(tab, number)) == [
    "Ann | Gardens, Theatre | Tue, Wed | £60 | 5 km | Has an outing | West End matinée",
    "Bob | Gardens | Tue | £60 | 5 km | Has an outing | Harcombe House gardens",
    "Cy | Gardens | Tue | £60 | 5 km | Left out | ",
  ]
}
