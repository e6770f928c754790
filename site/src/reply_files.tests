import ./example_files { headings }
import ./replies { read, write }
import ./tiny_club { ann, bob, dot, members }
import ./typists { respelled }

fn late_complaint(rows: Str, earlier: [Member]) -> Text {
  _ = read_late("{headings}{rows}", earlier) catch e { return e.message }
  "It was read."
}

fn numbered(count: Size) -> List<Member> {
  List.filled_by(count, i => Member { ..ann, name: "Member {i}" })
}

test "a late file gives just what it would if it were opened" (
  first: Member,
  others: List<Member>,
) {
  batch = [first] + others
  text = write(List.filled_by(batch.size, i => Member { ..batch[i], name: "Latecomer {i}" }))
  expect read_late(text, members) == read(text)
}

test "a fault in a late file is named with its line in that file" {
  expect late_complaint("Zena,Art,Mon,5,50\nAbe,Art,Sat,5,50", members)
    == "On line 3, “Sat” isn’t a day from Monday to Friday."
  expect late_complaint("Zena,Art,Mon,5,50\nZENA,Art,Mon,5,50", members)
    == "On line 3, ZENA has already replied on line 2, and can only count once."
  expect late_complaint("", members) == "There are no replies in it."
}

test "a late reply is refused just when its name reads the same as an earlier one" (
  first_seed: Int,
  second_seed: Int,
) {
  name = "Renée O'Neil-Lee"
  other = each(name, "Renee O'Neil-Lee", "Renée O'Neil-Lee 2")
  earlier = [ann, Member { ..ann, name: respelled(name, first_seed) }, bob]
  answer =
    late_complaint("Zena,Art,Mon,5,50\n{respelled(other, second_seed)},Art,Mon,5,50", earlier)
  if other == name or other == "Renee O'Neil-Lee" {
    expect answer.starts_with("On line 3, ")
    expect answer.ends_with(" is already among your replies, and can only count once.")
  } else {
    expect answer == "It was read."
  }
}

test "an old plan with two spellings of one name can still take late replies" {
  earlier = [Member { ..ann, name: "Pat O'Neil" }, Member { ..ann, name: "Pat O’Neil" }]
  expect read_late("{headings}Dot,Music Food,Fri,10,200", earlier) == [dot]
}

test "late replies may make a thousand, and no more" {
  rows = "Zena,Art,Mon,5,50\n,,,,\nAbe,Art,Mon,5,50\n"
  expect late_complaint(rows, numbered(998)) == "It was read."
  expect late_complaint(rows, numbered(999))
    == "That would make 1,001 replies, and the limit is 1,000."
}

test "late replies may fill the download to 1 MB, and no further" {
  set_time_limit(120s)
  room = 1_000_000 - write([Member { ..ann, name: "" }, dot]).size
  (length, answer) = each(
    (room, "It was read."),
    (room + 1, "With it, the replies’ download would be too large to open again."),
  )
  earlier = [Member { ..ann, name: "a".repeat(length) }]
  expect late_complaint("Dot,Music Food,Fri,10,200", earlier) == answer
}

test "an opened file may fill the download to 1 MB, and no further" {
  set_time_limit(120s)
  room = 1_000_000 - write([Member { ..dot, name: "" }]).size
  expect read_opened("{headings}{"a".repeat(room)},Music Food,Fri,10,200").size == 1
  expect read_opened("{headings}{"a".repeat(room + 1)},Music Food,Fri,10,200") fails Unreadable {
    message: "It’s too large to be a list of replies.",
  }
}
