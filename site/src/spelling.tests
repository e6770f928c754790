import random
import ./typists { respelled }

fn every_letter() -> List<Char> {
  List.filled_by(0x20000, code => Char.of(code)).filter_map(it => it).filter(unicode.is_letter)
}

test "a name is the same in capitals and in small letters, whatever its letters" {
  set_time_limit(120s)
  for letter in every_letter().filter(it => unicode.is_lower(it) or unicode.is_upper(it)) {
    name = "{letter}a{letter}"
    expect key_for(unicode.upper(name)) == key_for(name)
    expect key_for(unicode.lower(name)) == key_for(name)
  }
}

test "an accent counts on any letter but a Latin or a Greek one" {
  set_time_limit(120s)
  for letter in every_letter().filter(it => unicode.is_lower(it) or Int(it) < 0x1100) {
    script = unicode.script(letter)

    // After a letter that has no script, or can't be seen, the accent goes with the "A".
    if script == :common or unicode.is_default_ignorable(letter) { continue }
    accented = unicode.nfc("{letter}\u{301}\u{308}")
    expect (key_for("A{accented}") == key_for("A{letter}")) == (script is :latin | :greek)
  }
}

test "spaces make no difference, wherever they are" (name: Text, seed: Int) {
  var dice = random.new(seed), spaced = ""
  for character in name.chars {
    spaced.add("{respelled(" ", seed).repeat(dice.below(2))}{character}")
  }

  expect key_for(spaced) == key_for(name)
}

test "names that differ in a letter, a stop or another script's mark are different names" {
  (one, other) = each(
    ("Renée", "René"),
    ("J. Lee", "J Lee"),
    ("Smith-Ray", "Smith Ray"),
    ("Søren", "Soren"),
    ("Michał", "Michal"),
    ("Sæther", "Saether"),
    ("Андрей", "Андреи"),
    ("राम", "रोम"),
    ("Lee かき", "Lee がき"),
    ("عَلي", "عِلي"),
  )
  expect key_for(one) != key_for(other)
}
