// The members' replies as CSV, such as a spreadsheet saves. reply_files.stet decides whether a file
// of them is taken in.
import csv
import ./reach { Interest, Member, Metres, Pounds, Price, Weekday }
import ./spelling { as_seen, evenly_spaced, heading_key, key_for }
import ./spreadsheet
import ./walks

// Every member is drawn, and the suggestions are worked out again at each click.
pub const max_replies = 1000

table Column | heading: Str {
  member     | "Name"
  interests  | "Interests"
  free_days  | "Free days"
  budget     | "Budget"
  walk       | "Longest walk"
}

// Why a file was refused, in a sentence for the secretary.
pub data Unreadable { message: Text }

// A file with any fault is refused whole, since a skipped row would leave someone out unseen.
// A second reply is a fault, whether the first is in the file or among the `earlier` ones.
pub fn read(text: Str, earlier: [Member] = []) -> List<Member> fails Unreadable {
  claim if succeeds { 1 <= result.size <= 1000 }

  // Nobody gets in twice.
  claim if succeeds { are_all_different(result) }
  claim if succeeds { are_all_new(result, earlier) }

  members = read_rows(text, earlier) catch csv.ParseError(problem) {
    fail Unreadable { message: "Line {problem.line} isn’t valid CSV: {problem.kind.message()}." }
  }

  if members.is_empty() { fail Unreadable { message: "There are no replies in it." } }
  members
}

pub spec fn are_all_different(members: [Member]) -> Bool {
  every later in 0..members.size {
    every first in 0..later { key_for(members[first].name) != key_for(members[later].name) }
  }
}

pub spec fn are_all_new(late: [Member], earlier: [Member]) -> Bool {
  every latecomer in late {
    every member in earlier { key_for(latecomer.name) != key_for(member.name) }
  }
}

pub fn write(members: [Member]) -> Text {
  spreadsheet.csv_text(writer => {
    writer.write_row(Column.all.map(column => Text(column.heading)))
    for member in members {
      writer.write_row([
        member.name,
        member.interests.map(interest => interest.label).join(" "),
        member.free_days.map(day => day.short).join(" "),
        "{member.budget}",
        walks.write(member.longest_walk),
      ])
    }
  })
}

fn read_rows(text: Str, earlier: [Member]) -> List<Member> {
  separator = csv.guess_separator(text)
  repaired = csv.repair(text, separator)
  check_quote_marks(repaired, separator)
  var reader = csv.named_reader(repaired, separator)
  reader.rename_columns(name => heading_key(name))
  if Column.all.first_where(it => not reader.names.has(it.heading.lower_ascii())) is some(missing) {
    fail Unreadable { message: "The first line has no “{missing.heading}” column." }
  }

  earlier_names = Set.of(earlier.map(member => key_for(member.name)))
  var members = List<Member>(), lines_by_name = Map<Text, Int>()
  while reader.next() {
    invariant every member in members { lines_by_name.has(key_for(member.name)) }

    if reader.row.all(it => it.is_blank()) { continue }
    if members.size == max_replies {
      fail Unreadable { message: "There are more than {max_replies.with_commas()} replies in it." }
    }

    member = read_member(reader)
    name_key = key_for(member.name)
    if earlier_names.has(name_key) {
      refuse(reader, "{member.name} is already among your replies, and can only count once")
    }

    if lines_by_name.get(name_key) is some(line) {
      refuse(reader, "{member.name} has already replied on line {line}, and can only count once")
    }

    lines_by_name[name_key] = reader.line
    members.push(member)
  }

  members
}

// Two stray quote marks, such as ditto marks, make one cell of all that's between them. A cell that
// has taken in a row has that row's separators too, which a long note seldom does.
fn check_quote_marks(text: Str, separator: csv.Separator) {
  var reader = csv.reader(text, separator), heading_count: Size? = none

  // Any other fault is named when the rows are read, in its turn.
  while (reader.next() catch _ { false }) {
    columns = heading_count else reader.row.size
    heading_count = columns
    for cell_text in reader.row {
      runs_on = cell_text.has('\n') or cell_text.has('\r')
      if runs_on and cell_text.bytes.count(byte => byte == separator) >= columns - 1 {
        refuse(
          reader,
          "a cell runs over several lines, and may have taken in other replies. "
            + "Check its quote marks",
        )
      }
    }
  }
}

fn read_member(row: csv.Reader) -> Member {
  name = evenly_spaced(csv.unescape_formula(cell(row, :member)))
  if key_for(name).is_empty() { refuse(row, "there’s no name") }
  budget = cell(row, :budget)
  Member {
    name,
    interests: read_interests(row),
    free_days: read_days(row),
    budget: parse_price(budget) else refuse(row, "“{budget}” isn’t a budget, such as 12.50"),
    longest_walk: read_walk(row),
  }
}

fn read_interests(row: csv.Reader) -> List<Interest> {
  named = items(cell(row, :interests)).map(word => {
    Interest.from_name(word.lower_ascii()) else refuse(row, "“{word}” isn’t one of the interests")
  })

  Interest.all.filter(interest => named.has(interest))
}

fn read_days(row: csv.Reader) -> List<Weekday> {
  named = items(cell(row, :free_days)).map(word => {
    parse_day(word) else refuse(row, "“{word}” isn’t a day from Monday to Friday")
  })

  Weekday.all.filter(day => named.has(day))
}

fn read_walk(row: csv.Reader) -> Metres {
  walk = cell(row, :walk)
  walks.read(walk) catch fault {
    refuse(row, match fault {
      :not_a_walk => "“{walk}” isn’t a walk, such as 800 m, 2.5 km or 2 miles"
      :metres_or_miles => "“{walk}” could be metres or miles, so write metres, km or miles"
    })
  }
}

// Three letters or more will do, as in "Tue", "Tues" or "Tuesday".
fn parse_day(word: Str) -> Weekday? {
  if word.size < 3 { return none }
  Weekday.all.first_where(day => day.name.starts_with(word.lower_ascii()))
}

fn parse_price(text: Str) -> Price? {
  Price.of(try Pounds.read((text.strip_prefix("£") else text).trim()))
}

// A name keeps its unseen marks, since in some scripts they decide how the letters are joined.
fn cell(row: csv.Reader, column: Column) -> Text {
  text = row.get(column.heading.lower_ascii()) else panic("the headings were checked")
  if column == :member { evenly_spaced(text) } else { as_seen(text) }
}

// The items in a cell may be separated by spaces, commas or semicolons.
fn items(text: Str) -> List<Text> {
  spaced = text.replace(",", " ").replace(";", " ")
  spaced.words().list().map(word => Text(word))
}

fn refuse(row: csv.Reader, reason: Str) -> never fails Unreadable {
  fail Unreadable { message: "On line {row.line}, {reason}." }
}
