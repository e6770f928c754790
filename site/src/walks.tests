import ./words

type ThreeDigits = Int where 0 <= it <= 999

// The unit in each case, with and without a space before it.
fn spellings(number: Str, unit: Str) -> List<Text> {
  cases = [Text(unit), unit.upper_ascii(), unit[..1].upper_ascii() + unit[1..]]
  cases.flat_map(it => ["{number}{it}", "{number} {it}"])
}

test "a walk in metres is just what it says, with or without commas" (metres: Metres) {
  number = each("{metres}", metres.with_commas())
  for text in spellings(number, "metre") + spellings(number, "metres") {
    expect read(text) == metres
  }
}

test "with no unit or just “m”, only a walk from 1 to 19 is refused" (longer: Metres) {
  for metres in List.filled_by(22, i => i) + [longer] {
    for text in ["{metres}", metres.with_commas()] + spellings(metres.with_commas(), "m") {
      if 1 <= metres <= 19 {
        expect read(text) fails :metres_or_miles
      } else {
        expect read(text) == metres
      }
    }
  }
}

test "a walk in km or miles is rounded down to a metre" (whole: u16, thousandths: ThreeDigits) {
  full = "{whole}.{thousandths.zero_pad(3)}"
  number = each(full, full.without_trailing_zeros())
  for text in spellings(number, "km") { expect read(text) == Int(whole) * 1000 + thousandths }

  // A mile is 63,360 inches, and an inch is 25.4 mm.
  metres = (Int(whole) * 1000 + thousandths) * 63_360 * 254 / 10_000_000
  for text in spellings(number, "mile") + spellings(number, "miles") { expect read(text) == metres }
}

test "a walk that's copied from the page is the same walk, unless it could be miles" (
  drawn: Metres,
) {
  metres = each(drawn, drawn - drawn % 100, drawn - drawn % 1000)
  if not 1 <= metres <= 19 { expect read(words.distance(metres)) == metres }
}

test read {
  "2 miles"                    => 3218
  "1 Mile"                     => 1609
  "0.497 miles"                => 799
  ".5 miles"                   => 804
  "0.001 km"                   => 1
  "0 km"                       => 0
  "1,000,000"                  => 1_000_000
  "9223372036854775807"        => Int.max_value()
  "9223372036854775.807 km"    => Int.max_value()
  "5731137678988939.473 miles" => Int.max_value()
}

test "anything else isn't a walk" {
  for text in [
    "", "m", "km", ". km", "miles 2", "2 yards", "2 mi", "2 m m", "1 250", "1e3 km", "-1 km",
    "+800",
    "1.5", "800.0", "1.5 metres", "1,25", "1,2500", "1250,000", ",250", "250,", "1,,250",
    "1,5 km", "1,250 km", "1,000 miles", "0.8001 km", "0.8000 km", "1.2.3 km",
  ] {
    expect read(text) fails :not_a_walk
  }
}

test "a walk that's too long to hold in metres is refused" {
  text = each("9223372036854775808", "9223372036854775.808 km", "5731137678988939.474 miles")
  expect read(text) fails :not_a_walk
}

expect [0, 1, 19, 20, 1250].map(it => write(it)) == ["0", "1 metre", "19 metres", "20", "1250"]
