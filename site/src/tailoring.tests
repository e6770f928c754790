import ./tiny_club { ann, band, bob, cyd, dot, eve, fay, lunch, members, roses }

test "a cut goes just far enough for the nearest person" {
  dear = Outing { ..roses, price: 50 }
  expect cheaper(dear, members)?.price == 40
  expect cheaper(dear, [bob, cyd])?.price == 30
  long = Outing { ..band, walk: 900 }
  expect shorter(long, members)?.walk == 200
}

test "no cut is offered to someone who has another reason too" {
  expect cheaper(roses, [fay]) is none and shorter(roses, [fay]) is none
  expect cheaper(lunch, members) is none
}

test "a new outing is fitted to the largest group" {
  expect made_for([ann, cyd, dot, eve], 9)
    == Outing { id: 9, name: "", interest: :music, day: :friday, price: 10, walk: 100 }
  expect made_for([], 9).price == 0
}
