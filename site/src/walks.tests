import ./words

type Thousandths = Int where 0 <= it <= 999

// The unit in each case, with and without a space before it.
fn spellings(number: Str, unit: Str) -> List<Text> {
  cases = [Text(unit), unit.upper_ascii(), unit[..1].upper_ascii() + unit[1..]]
  cases.flat_map(it => ["{number}{it}", "{number} {it}"])
}

test "a walk in metres is just what it says, with or without commas" (metres: Metres) {
  number = each("{metres}", metres.with_commas())
  for text in spellings(number, "metre") + spellings(number, "metres") {
    expect read(text) == metres
  }
}

test "with no unit or just “m”, only a walk from 1 to 19 is refused" (longer: Metres) {
  for metres in List.filled_by(22, i => i) + [longer] {
    for text in ["{metres}", metres.with_commas()] + spellings(metres.with_commas(), "m") {
      if 1 <= metres <= 19 { expect read(text) fails _ } else { expect read(text) == metres }
    }
  }
}

test "a walk in km or miles is rounded down to a metre" (whole: u16, thousandths: Thousandths) {
  full = "{whole}.{thousandths.zero_pad(3)}"
  number = each(full, full.without_trailing_zeros())
  for text in spellings(number, "km") { expect read(text) == Int(whole) * 1000 + thousandths }

  // A mile is 63,360 inches, and an inch is 25.4 mm.
  metres = (Int(whole) * 1000 + thousandths) * 63_360 * 254 / 10_000_000
  for text in spellings(number, "mile") + spellings(number, "miles") { expect read(text) == metres }
}

test "a walk that's copied from the page is the same walk, unless it could be miles" (
  drawn: Metres,
) {
  metres = each(drawn, drawn - drawn % 100, drawn - drawn % 1000)
  if not 1 <= metres <= 19 { expect read(words.distance(metres)) == metres }
}
