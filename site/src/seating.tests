import ./plain_seats { crowded_club, going }
import ./tiny_club { ann, band, bob, castle, cyd, dot, eve, lunch, members, names, roses }

fn seated(people: [Member], outings: [Outing]) -> Text {
  has_one = who_has_one(people, outings)
  var found = List<Member>()
  for at, member in people {
    if has_one[at] { found.push(member) }
  }

  names(found)
}

fn with_seats(outing: Outing, seats: reach.Seats) -> Outing { Outing { ..outing, seats } }

test "the earlier replies get the seats" {
  expect seated(members, [with_seats(roses, 2)]) == "Ann Bob"
  expect seated(members.reversed(), [with_seats(roses, 2)]) == "Cyd Bob"
  expect seated(members, [with_seats(roses, 3)]) == "Ann Bob Cyd"
}

test "an earlier member is moved to make room, but never loses their outing" {
  expect seated([ann, cyd], [with_seats(roses, 1), with_seats(castle, 1)]) == "Ann Cyd"
  expect seated([ann, bob, cyd], [with_seats(roses, 1), with_seats(castle, 1)]) == "Ann Bob"
}

test "room is made by a whole chain of moves" {
  outings = [lunch, band, roses, castle].map(outing => with_seats(outing, 1))
  expect seated([dot, cyd, ann, eve], outings) == "Dot Cyd Ann Eve"
}

test "an outing that's listed twice has no more seats" {
  expect seated(members, [with_seats(roses, 1), with_seats(roses, 1)]) == "Ann"
}

test "with no members there's nobody to seat" { expect seated([], [with_seats(roses, 1)]) == "" }

test "in any club, those who have an outing are those whom the plain rule picks" {
  set_time_limit(120s)
  for seed in 0..1000 {
    (people, outings) = crowded_club(seed, members: seed % 17, outings: seed % 7)
    expect seated(people, outings) == names(going(people, outings))
  }
}

test "the seats of the largest club pass their check, in whatever order the outings come" {
  (people, outings) = crowded_club(each(0..20), members: 1000, outings: 10)
  expect who_has_one(people, outings) == who_has_one(people, outings.reversed())
}
