import ./tiny_club { ann, band, castle, lunch, members, names, roses }

test "any one of the four needs is enough to keep a member away" {
  expect suits(roses, ann)
  expect not suits(roses, Member { ..ann, interests: [:history] })
  expect not suits(roses, Member { ..ann, free_days: [:tuesday] })
  expect not suits(roses, Member { ..ann, budget: 19.99 })
  expect not suits(roses, Member { ..ann, longest_walk: 999 })
}

test "a price or a walk that's exactly at someone's limit is fine" {
  expect suits(roses, Member { ..ann, budget: 20, longest_walk: 1000 })
}

test "two outings can't share the four needs between them" {
  wrong_day = Outing { ..roses, day: :friday }
  too_dear = Outing { ..roses, price: 99 }
  expect not is_suited(ann, [wrong_day, too_dear])
}

test "a member with two outings counts once" {
  expect popularity(members, roses) == 3 and popularity(members, castle) == 2
  expect reach(members, [roses, castle]) == 3
  expect names(reached(members, [roses, band])) == "Ann Bob Cyd Dot"
  expect names(left_out(members, [roses, band])) == "Eve Fay"
}

test "an outing's worth leaves out those who already have one" {
  expect [castle, band, lunch].map(outing => worth(members, [roses], outing)) == [0, 1, 2]
}

test "with no outings, or no members, nobody is reached" {
  expect reach(members, []) == 0 and reach([], [roses]) == 0
}

test "only those with a seat are reached, and another outing may free one" {
  minibus = Outing { ..roses, seats: 2 }
  expect names(reached(members, [minibus])) == "Ann Bob" and popularity(members, minibus) == 3
  expect names(left_out(members, [minibus])) == "Cyd Dot Eve Fay"
  expect worth(members, [minibus], castle) == 1
}
