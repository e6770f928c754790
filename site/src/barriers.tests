import ./tiny_club { ann, band, castle, cyd, dot, eve, fay, names, roses }

test "every barrier to an outing is listed" {
  expect barriers_to(roses, fay) == [:price, :walk]
  expect barriers_to(castle, cyd) == [:day]
  expect barriers_to(castle, fay) == [:interest, :day, :price, :walk]
  expect barriers_to(roses, ann) == [:seat]
}

test "an outing that someone doesn't want isn't held against its day or its price" {
  stopped = Barrier.all.map(barrier => names(stopped_by(barrier, [dot, eve, fay], [roses, castle])))
  expect stopped == ["Dot Eve", "", "Fay", "Fay", ""]
  expect names(stopped_by(:walk, [eve, fay], [band])) == "Eve"
}

test "nothing appeals in an empty season" {
  expect Barrier.all.filter(barrier => stops(barrier, ann, [])) == [:interest]
}

test "what people have in common is counted by heads" {
  expect favourite_interest([cyd, dot, eve, fay]) == (:music, 3)
  expect freest_day([cyd, dot, eve, fay]) == (:friday, 3)
  expect favourite_interest([]) is none and freest_day([Member { ..ann, free_days: [] }]) is none
}

test "a price or a walk that's exactly at someone's limit isn't a barrier" {
  expect barriers_to(roses, Member { ..fay, budget: 20 }) == [:walk]
  expect barriers_to(roses, Member { ..fay, longest_walk: 1000 }) == [:price]
}

test "there's no seat left for someone who's left out though an outing suits them" {
  expect names(stopped_by(:seat, [cyd, dot, fay], [roses, castle])) == "Cyd"
  expect Barrier.all.filter(barrier => stops(barrier, cyd, [roses, castle])) == [:day, :seat]
}
