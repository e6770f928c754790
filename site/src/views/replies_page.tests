import test_tabs { css, open_tab }
import ../example_files { headings, late_file, three_replies }
import ./readers { file_outcome, reply_row }
import ./steps { give_file, open_replies_tab }

with test_tabs

test "a club's own replies take the place of the made-up ones, until they're undone" {
  tab = open_replies_tab()
  give_file(tab, :drop, three_replies.bytes)
  expect tab.is_visible("3 replies") and not tab.has_text(css(".replies header"), "made up")
  expect reply_row(tab, 2) == "Bob | Music, Art | Mon, Tue | £7.50 | 1,250 m | Left out | "
  tab.click("Plan the season")
  expect tab.texts(css(".headline h2")) == ["1 of 3 members has an outing"]
  expect tab.texts(css(".addition p")) == ["Brings in Bob. That makes 2."]
  tab.click("Undo")
  expect tab.texts(css(".headline h2")) == ["30 of 96 members have an outing"]
}

test "the download opens as the same replies" {
  tab = open_replies_tab()
  tab.click("Download")
  give_file(tab, :drop, three_replies.bytes)
  give_file(tab, :drop, tab.downloads()[0].body)
  expect tab.is_visible("96 replies") and tab.has_text(css(".replies header"), "made up")
}

test "starting again asks first, and can be undone" {
  tab = open_replies_tab()
  give_file(tab, :drop, three_replies.bytes)
  tab.click("Start again")
  tab.press("escape")
  expect tab.is_visible("3 replies")
  tab.click("Start again")
  tab.click("Go back to the made-up club")
  expect tab.is_visible("96 replies")
  tab.click("Undo")
  expect tab.is_visible("3 replies")
}

test "a refusal goes on starting again" {
  set_time_limit(120s)
  rows = List.filled_by(1001, i => "Member {i},Art,Mon,5,50\n").join("")
  tab = open_tab("/")
  give_file(tab, :late_button, "{headings}{rows}".bytes)
  refused: List<Text> = [
    "96 replies",
    "c.csv wasn’t added. There are more than 1,000 replies in it.",
  ]
  expect file_outcome(tab) == refused
  tab.click("Start again")
  tab.press("escape")
  expect file_outcome(tab) == refused
  tab.click("Start again")
  tab.click("Go back to the made-up club")
  expect file_outcome(tab) == ["96 replies"]
}

test "the page says so when everyone has an outing" {
  tab = open_replies_tab()
  give_file(tab, :drop, three_replies.replace("Cyd,,Fri", "Cyd,Music,Mon").bytes)
  tab.click("Plan the season")
  tab.click("Add it")
  expect tab.is_visible("Nobody. There’s an outing for everyone!")
  expect tab.is_visible("Nobody is left out.") and tab.count(css(".offer")) == 0
}

// The first 600 can go to the matinée. Of the rest, every other one can go to the brass band.
test "the largest file is opened whole, counted and saved" {
  set_time_limit(120s)
  rows = List.filled_by(1000, i => {
    reply = if i < 600 { "Theatre,Wed,48,800" } else { "Music,Mon,{4 + i % 2},300" }
    "Member {i},{reply}\n"
  })

  tab = open_replies_tab()
  give_file(tab, :drop, "{headings}{rows.join("")}".bytes)
  expect tab.texts(css(".replies h2")) == ["1,000 replies"]
  tab.click("Plan the season")
  expect tab.texts(css(".headline h2")) == ["600 of 1,000 members have an outing"]
  expect tab.texts(css(".barrier b")) == ["400", "0", "0", "0", "0"]
  tab.click("Add it")
  tab.reload()
  expect tab.texts(css(".crowd .count")) == ["800", "200"]
  expect tab.texts(css(".barrier b")) == ["0", "0", "200", "0", "0"]
}

test "opening a file or dropping it replaces the replies, as the help says" {
  tab = open_tab("/")
  give_file(tab, :open_button, late_file.bytes)
  expect file_outcome(tab) == ["3 replies"]
  tab.click("Undo")
  expect file_outcome(tab) == ["96 replies"]
  give_file(tab, :drop, late_file.bytes)
  expect file_outcome(tab) == ["3 replies"]
  tab.click("How to lay out your own replies")
  expect tab.texts(css("details[open] p")).last_items(2) == [
    "“Add late replies” keeps your replies, and puts the file’s after them. So does dropping the "
      + "file on that button, or pasting it while the button has the focus. That file has the same "
      + "headings, and only those who haven’t replied yet.",
    "“Open your own” replaces all the replies, and so does dropping or pasting a file anywhere "
      + "else on this tab. Either way, several files at once are refused.",
  ]
}
