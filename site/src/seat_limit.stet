// What the outing form's "Seats" may say.
import ./reach { Seats }

// A blank means no limit, so a mistake has to be told apart from it.
pub type Limit = unlimited | limited(Seats) | mistyped

pub fn read(typed: Str) -> Limit {
  claim (result == :unlimited) == typed.trim().is_empty()

  text = typed.trim()
  if text.is_empty() { return :unlimited }

  // The page writes a thousand with a comma, and no other limit has one.
  number = if text == "1,000" { some(1000) } else { text.parse_digits(10) }
  seats = Seats.of(number else return :mistyped) else return :mistyped
  :limited(seats)
}

pub fn write(seats: Seats?) -> Text {
  if seats is some(number) { "{number}" } else { "" }
}

pub fn Limit.seats(self) -> Seats? {
  if self is :limited(seats) { seats } else { none }
}

expect read("") == :unlimited and read("  ") == :unlimited and read(write(none)) == :unlimited
expect read(" 12 ") == :limited(12) and read("1,000") == :limited(1000)

expect read(each("0", "-1", "+1", "1.5", "1001", "1,5", "1e2", "twelve", "9".repeat(30)))
  == :mistyped

test "every limit reads back as it's written" {
  for seats in 1..=1000 { expect read(write(seats)) == :limited(seats) }
}
