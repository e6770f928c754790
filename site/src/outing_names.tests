import ./tiny_club { band, castle, outings, roses }
import ./typists { respelled }

test "a name is taken if another outing has it, however it's spelled" (seed: Int) {
  name = respelled("Band", seed)
  expect judge(name, none, outings) == :taken and judge(name, roses, outings) == :taken
  expect judge(name, band, outings) == :allowed and judge(name, none, [roses]) == :allowed
}

test "a name with nothing to read is blank" {
  expect judge(each("", "  ", "\u{200b}"), each(none, some(roses)), outings) == :blank
}

test "of an old plan's two names that count as the same, each can be kept but not respelled" {
  (cafe, other) = (Outing { ..roses, name: "Café" }, Outing { ..castle, name: "Cafe" })
  expect judge(" Café ", cafe, [cafe, other]) == :allowed
  expect judge("Cafe", other, [cafe, other]) == :allowed
  expect judge(each("Cafe", "CAFÉ"), cafe, [cafe, other]) == :taken
}
