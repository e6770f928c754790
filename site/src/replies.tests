import ./example_files { headings }
import ./tiny_club { ann, dot, members }
import ./typists { respelled }

fn complaint(text: Str) -> Text {
  _ = read(text) catch e { return e.message }
  "It was read."
}

test "replies are read as people write them" {
  text = """
    longest walk, NAME ,Phone,Budget,Free Days,Interests
    3000 m, Ann ,0123,£40,"Tues, monday","History; gardens; Gardens"
    ,,,,,
    200,Dot,,10.00,Fri,Music Food
    """
  expect read(text) == [ann, dot]
  expect read("Name;Interests;Free days;Budget;Longest walk\rDot;Music,Food;Fri;10;200\r") == [dot]
}

test "a no-break space between two interests is a space" {
  expect read("{headings}Dot,Music\u{a0}Food,Fri,10,200") == [dot]
}

test "a file gives the same reply, however its headings and answers are spelled" (seed: Int) {
  text = "Interests,Free days,Budget,Longest walk,Name\nMusic Food,Fri,£ 10,200 "
  expect read("{respelled(text, seed)}m,Dot") == [dot]
}

test "other columns may have headings that would be the same name" {
  expect read("Resume,Résumé,Re sume,{headings},,,Dot,Music Food,Fri,10,200") == [dot]
}

test "a walk's unit may be in any case, after any kind of space" (seed: Int) {
  (unit, metres) = each((" metres", 2), (" km", 2000), (" miles", 3218))
  expect read("{headings}Dot,,,10,2{respelled(unit, seed)}")[0].longest_walk == metres
}

test "a member may have no interests and no free days" {
  expect read("{headings}Ann,,,40,3000") == [Member { ..ann, interests: [], free_days: [] }]
}

test "what's written reads back" (budget: Price, longest_walk: Metres) {
  awkward = Member { ..ann, name: `=O’Neil, "Zoë"`, budget, longest_walk }
  expect read(write(members + [awkward])) == members + [awkward]
}

test "every row of a file becomes one member, with just what it says" (
  first: Member,
  others: List<Member>,
) {
  var text = Text(headings), expected = List<Member>()
  for i, reply in [first] + others {
    interests = reply.interests.map(it => it.name).join(";")
    days = reply.free_days.map(it => it.label).join(" ")
    unit = if 1 <= reply.longest_walk <= 19 { " metres" } else { "m" }
    text.add("Member {i},{interests},{days},£{reply.budget},{reply.longest_walk}{unit}\n")
    expected.push(Member {
      ..reply,
      name: "Member {i}",
      interests: Interest.all.filter(it => reply.interests.has(it)),
      free_days: Weekday.all.filter(it => reply.free_days.has(it)),
    })
  }

  expect read(text) == expected
  expect read(write(expected)) == expected
}

test "a second reply from the same member is refused, however it's spelled" {
  expect complaint("{headings}Ann Lee,Art,Mon,5,50\nBob,Art,Mon,5,50\n ann  LEE,Food,Fri,9,90")
    == "On line 4, ann LEE has already replied on line 2, and can only count once."
}

test "a space or a mark that can't be seen doesn't make a second member" {
  again = each(
    "Ann\u{a0}Lee",
    "Ann \u{2009}Lee",
    "Ann Lee\u{200b}",
    "A\u{ad}nn \u{200b} Lee",
    "An\u{feff}n Lee",
  )
  expect complaint("{headings}Ann Lee,Art,Mon,5,50\n{again},Art,Mon,5,50")
    .ends_with("has already replied on line 2, and can only count once.")
}

test "a phone's apostrophe doesn't make a second member" {
  expect complaint("{headings}Pat O'Neil,Art,Mon,5,50\nPat O’Neil,Art,Mon,5,50")
    == "On line 3, Pat O’Neil has already replied on line 2, and can only count once."
}

test "two rows are the same member just when their names read the same" (
  first_seed: Int,
  second_seed: Int,
) {
  name = "Renée O'Neil-Lee"
  other = each(name, "Renee O'Neil-Lee", "René O'Neil-Lee", "Renée O'Neil-Lee 2")
  rows = [respelled(name, first_seed), respelled(other, second_seed)]
  text = headings + rows.map(it => "{it},Art,Mon,5,50\n").join("")
  if other == name or other == "Renee O'Neil-Lee" {
    expect complaint(text).ends_with("has already replied on line 2, and can only count once.")
  } else {
    expect read(text).size == 2
  }
}

test "a fault in a row is named with its line" {
  for (row, reason) in [
    (" ,Art,Mon,5,50", "there’s no name"),
    ("\u{200b},Art,Mon,5,50", "there’s no name"),
    ("Ann,Golf,Mon,5,50", "“Golf” isn’t one of the interests"),
    ("Ann,Art,Sat,5,5", "“Sat” isn’t a day from Monday to Friday"),
    ("Ann,Art,T,5,5", "“T” isn’t a day from Monday to Friday"),
    ("Ann,Art,Mon,-5,5", "“-5” isn’t a budget, such as 12.50"),
    ("Ann,Art,Mon,,5", "“” isn’t a budget, such as 12.50"),
    ("Ann,Art,Mon,5,2 yards", "“2 yards” isn’t a walk, such as 800 m, 2.5 km or 2 miles"),
    ("Ann,Art,Mon,5,5", "“5” could be metres or miles, so write metres, km or miles"),
  ] {
    expect complaint("{headings}{row}") == "On line 2, {reason}."
  }
}

test "a file that isn't a list of replies is refused" {
  expect complaint("Name,Interests\nAnn,Art") == "The first line has no “Free days” column."
  expect complaint("") == "The first line has no “Name” column."
  expect complaint(headings) == "There are no replies in it."
  expect complaint("{headings}Ann,Art").starts_with("Line 2 isn’t valid CSV")
}

test "a thousand replies are read, and no more" {
  rows = List.filled_by(1000, i => "Member {i},Art,Mon,5,50\n").join("")
  expect read("{headings}{rows}").size == 1000
  expect complaint("{headings}{rows}Ann,Art,Mon,5,50") == "There are more than 1,000 replies in it."
}

test "no text makes the reader panic" (text: Text) {
  _ = complaint(text)
  _ = complaint("{headings}{text}")
}

test "a walk of two miles isn't taken for two metres" {
  expect complaint("{headings}Ann Lee,Theatre,Wed,48,2m").starts_with("On line 2, “2m”")
}

test "a walk may be in miles or km, or have a comma as the page writes it" {
  (written, metres) = each(("2 miles", 3218), ("2 km", 2000), ("1,250 m", 1250))
  expect read("{headings}Ann Lee,Theatre,Wed,48,\"{written}\"")[0].longest_walk == metres
}

type Piece = letter | comma | semicolon | bar | quote | apostrophe | equals | minus | space | unseen

test "any replies that open can be downloaded and opened again, with the same walks" (
  rows: List<(List<Piece>, Metres)>,
) {
  pieces = ["a", ",", ";", "|", `""`, "'", "=", "-", " ", "\u{200b}"]
  var text = Text(headings)
  for i, (name, walk) in rows {
    text.add("\"{name.map(it => Text(pieces[Int(it)])).join("")}#{i}\",,,0,{walk} metres\n")
  }

  if rows.is_empty() { return }
  expect read(write(read(text))).map(it => it.longest_walk) == rows.map(row => row.1)
}

type Note = blank | plain | quoted | ditto
type NoteColumn = Int where 0 <= it <= 5

// Each note goes in a row of its own, and the first is a heading.
fn file_with_notes(notes: [Text], column: NoteColumn, separator: Str, line_end: Str) -> Text {
  var text = ""
  for row, note in notes {
    var cells: List<Text> = if row == 0 {
      Column.all.map(it => Text(it.heading))
    } else {
      ["Member {row}", "Art", "Mon", "5", "50"]
    }

    cells.insert(column, note)
    text.add(cells.join(separator) + line_end)
  }

  text
}

test "wherever its ditto marks are, a file gives all of its replies or is refused" (
  heading: Note,
  first: Note,
  others: List<Note>,
  column: NoteColumn,
) {
  notes = [heading, first] + others
  written = notes.map(note => Text(["", "Aisle", `"By the ""door"""`, `"`][Int(note)]))
  text = file_with_notes(written, column, each(",", ";", "\t"), each("\n", "\r\n", "\r"))
  replies = read(text) catch _ {
    expect notes.has(:ditto)
    return
  }

  expect replies.map(it => it.name) == List.filled_by(notes.size - 1, i => "Member {i + 1}")
}

test "a note is refused just when it has a line break, and a row's worth of the file's separators" {
  (separator, other) = each((",", ";"), (";", ","), ("\t", ","))
  (count, line_break, row) = (each(0..=6), each("", "\n", "\r\n", "\r"), each(0, 2))
  var notes: List<Text> = ["Notes", "", "", ""]
  notes[row] = "\"{separator.repeat(count)}{line_break}{other.repeat(6)}\""
  text = file_with_notes(notes, 5, separator, "\n")
  if count < 5 or line_break.is_empty() {
    expect read(text).size == 3
  } else {
    expect complaint(text).starts_with("On line {row + 1}, ")
    expect complaint(text).ends_with("Check its quote marks.")
  }
}

test "quote marks in different columns are still named as the fault" {
  expect complaint("{headings}Al,Art,Mon,5,50\nBob,\",Mon,5,50\nCy,Art,Mon,\",50")
    == "On line 3, a cell runs over several lines, and may have taken in other replies. "
      + "Check its quote marks."
}

test "a fault in a row is named before a later line that isn't CSV" {
  expect complaint("{headings}Al,Golf,Mon,5,50\nBob,\"")
    == "On line 2, “Golf” isn’t one of the interests."
}

test "a fault's line counts the breaks inside earlier notes, unless lines end in CR alone" {
  (line_end, line) = each(("\n", 4), ("\r\n", 4), ("\r", 3))
  text = "Notes,{headings}\"Aisle\nseat\",Al,Art,Mon,5,50\n,Bob,Golf,Mon,5,50\n"
  expect complaint(text.replace("\n", line_end))
    == "On line {line}, “Golf” isn’t one of the interests."
}
