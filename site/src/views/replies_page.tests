import test_tabs { BrowserTab, css, open_tab, wait }

with test_tabs

// The matinée suits Ann, the brass band suits Bob, and nothing on offer suits Cyd.
const three_replies = """
  Name,Interests,Free days,Budget,Longest walk
  Ann,Theatre,Wed,48,800
  Bob,Music Art,Mon Tue,7.50,1250
  Cyd,,Fri,100,5000
  """

fn open_replies() -> BrowserTab {
  tab = open_tab("/")
  tab.click("Replies")
  tab
}

fn drop(tab: BrowserTab, bytes: [u8]) {
  tab.add_file("club.csv", "text/csv", bytes)
  tab.drop_files(css(".replies"), ["club.csv"])
  wait(1s)
}

fn row(tab: BrowserTab, number: Int) -> Text {
  tab.texts(css("tbody tr:nth-child({number}) > *")).join(" | ")
}

test "the table gives each reply, and what the member can go on" {
  tab = open_replies()
  expect tab.is_visible("96 replies") and tab.has_text(css(".replies header"), "made up")
  expect row(tab, 1) == "Ada Whitlock | Gardens, Games | Fri | £25 | 1 km | Left out | "
  expect row(tab, 4)
    == "Amara Okafor | Gardens, History, Theatre, Art | Tue, Wed, Fri | £50 | 4 km | "
      + "Has an outing | Harcombe House gardens, West End matinée, Castle ramparts tour"
}

test "a club's own replies take the place of the made-up ones, until they're undone" {
  tab = open_replies()
  drop(tab, three_replies.bytes)
  expect tab.is_visible("3 replies") and not tab.has_text(css(".replies header"), "made up")
  expect row(tab, 2) == "Bob | Music, Art | Mon, Tue | £7.50 | 1,250 m | Left out | "
  tab.click("Plan the season")
  expect tab.texts(css(".headline h2")) == ["1 of 3 members has an outing"]
  expect tab.texts(css(".addition p")) == ["Brings in Bob. That makes 2."]
  tab.click("Undo")
  expect tab.texts(css(".headline h2")) == ["30 of 96 members have an outing"]
}

test "a file with a fault changes nothing, and says what's wrong" {
  tab = open_replies()
  for (bytes, reason) in [
    (
      "{three_replies}\nann,Art,Mon,5,50".into_bytes(),
      "On line 5, ann has already replied on line 2, and can only count once.",
    ),
    (concat([three_replies, [u8(0xa3)]]), "Save it as “CSV UTF-8”, and try again."),
    (List.filled(1_000_001, u8('a')), "It’s too large to be a list of replies."),
  ] {
    drop(tab, bytes)
    expect tab.texts(css(".replies .alert")) == ["club.csv wasn’t opened. {reason}"]
    expect tab.is_visible("96 replies") and tab.is_disabled("Undo")
  }

  drop(tab, three_replies.bytes)
  expect tab.count(css(".replies .alert")) == 0
}

test "the download opens as the same replies" {
  tab = open_replies()
  tab.click("Download")
  drop(tab, three_replies.bytes)
  drop(tab, tab.downloads()[0].body)
  expect tab.is_visible("96 replies") and tab.has_text(css(".replies header"), "made up")
}

test "starting again asks first, and can be undone" {
  tab = open_replies()
  drop(tab, three_replies.bytes)
  tab.click("Start again")
  tab.press("escape")
  expect tab.is_visible("3 replies")
  tab.click("Start again")
  tab.click("Go back to the made-up club")
  expect tab.is_visible("96 replies")
  tab.click("Undo")
  expect tab.is_visible("3 replies")
}

test "the page says so when everyone has an outing" {
  tab = open_replies()
  drop(tab, three_replies.replace("Cyd,,Fri", "Cyd,Music,Mon").bytes)
  tab.click("Plan the season")
  tab.click("Add it")
  expect tab.is_visible("Nobody. There’s an outing for everyone!")
  expect tab.is_visible("Nobody is left out.") and tab.count(css(".offer")) == 0
}

// The first 600 can go to the matinée. Of the rest, every other one can go to the brass band.
test "the largest file is opened whole, counted and saved" {
  set_time_limit(120s)
  rows = List.filled_by(1000, i => {
    reply = if i < 600 { "Theatre,Wed,48,800" } else { "Music,Mon,{4 + i % 2},300" }
    "Member {i},{reply}\n"
  })

  tab = open_replies()
  drop(tab, "Name,Interests,Free days,Budget,Longest walk\n{rows.join("")}".bytes)
  expect tab.texts(css(".replies h2")) == ["1,000 replies"]
  tab.click("Plan the season")
  expect tab.texts(css(".headline h2")) == ["600 of 1,000 members have an outing"]
  expect tab.texts(css(".barrier b")) == ["400", "0", "0", "0"]
  tab.click("Add it")
  tab.reload()
  expect tab.texts(css(".crowd .count")) == ["800", "200"]
  expect tab.texts(css(".barrier b")) == ["0", "0", "200", "0"]
}

test "two files that are dropped together are refused" {
  tab = open_replies()
  tab.add_file("spring.csv", "text/csv", three_replies.bytes)
  tab.add_file("late.csv", "text/csv", three_replies.replace("Ann", "Dot").bytes)
  tab.drop_files(css(".replies"), ["spring.csv", "late.csv"])
  wait(1s)
  expect tab.texts(css(".replies h2, .replies .alert")) == [
    "96 replies",
    "Those 2 files weren’t opened. Put all the replies in one file, and try again.",
  ]
}

test "every member who's dropped on the page is counted, or else nothing changes and it says why" {
  (file_count, rows_each) = (each(1, 2, 3), each(1, 2))
  tab = open_replies()
  names = List.filled_by(file_count, file => "batch{file}.csv")
  for name in names {
    rows = List.filled_by(rows_each, i => "Member {i} of {name},Art,Mon,5,50\n").join("")
    tab.add_file(name, "text/csv", "Name,Interests,Free days,Budget,Longest walk\n{rows}".bytes)
  }

  tab.drop_files(css(".replies"), names.map(name => name[..]))
  wait(1s)
  if file_count > 1 and tab.count(css(".replies .alert")) == 1 {
    expect tab.is_visible("96 replies") and tab.is_disabled("Undo")
  } else {
    expect tab.count(css("tbody tr")) == file_count * rows_each
  }
}
