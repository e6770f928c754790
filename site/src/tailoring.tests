import ./tiny_club { ann, band, bob, castle, cyd, dot, eve, fay, lunch, members, roses }

test "a cut goes just far enough for the nearest person" {
  dear = Outing { ..roses, price: 50 }
  expect cheaper(members, [], dear)?.price == 40
  expect cheaper([bob, cyd], [], dear)?.price == 30
  long = Outing { ..band, walk: 900 }
  expect shorter(members, [], long)?.walk == 200
}

test "no cut is offered to someone who has another reason too" {
  expect cheaper([fay], [], roses) is none and shorter([fay], [], roses) is none
  expect cheaper(members, [], lunch) is none
}

test "a new outing is fitted to the largest group" {
  expect made_for([ann, cyd, dot, eve], 9)
    == Outing { id: 9, name: "", interest: :music, day: :friday, price: 10, walk: 100 }
  expect made_for([], 9).price == 0
}

test "no cut is offered if there'd be no seat for whoever it suits" {
  expect cheaper(members, [], Outing { ..roses, price: 40, seats: 2 })?.price == 30
  expect cheaper(members, [], Outing { ..roses, price: 40, seats: 1 }) is none
  expect shorter(members, [], Outing { ..band, walk: 900, seats: 1 }) is none
}

test "a cut for someone who has an outing is offered if it frees their seat" {
  dear = Outing { ..castle, price: 50 }
  expect cheaper(members, [Outing { ..roses, seats: 2 }], dear)?.price == 40
  expect cheaper(members, [Outing { ..roses, seats: 3 }], dear) is none
}

test "a cut is found to the penny, from the highest price that there can be" {
  dearest = Outing { ..roses, price: Pounds.units(Int.max_value()) }
  expect cheaper([Member { ..ann, budget: 12.34 }], [], dearest)?.price == 12.34
  expect cheaper([Member { ..ann, budget: 0 }], [], dearest)?.price == 0
}
