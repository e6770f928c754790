import random
import ./plain_seats { crowded_club, going, is_fair_list }
import ./seating { who_has_one }
import ./tiny_club { ann, bob, castle, cyd, members, roses }

fn in_words(people: [Member], outings: [Outing]) -> List<Text> {
  draw_up(people, outings).map(list => {
    (seated, waiting) = (names_at(people, list.going), names_at(people, list.waiting))
    "{list.outing.name}: {seated.join(" ")} | {waiting.join(" ")}"
  })
}

fn names_at(people: [Member], chosen: [Int]) -> List<Text> { chosen.map(at => people[at].name) }

test "with no limits, everyone goes on all that suits them" {
  expect in_words(members, [roses, castle]) == ["Roses: Ann Bob Cyd | ", "Castle: Ann Bob | "]
  expect in_words([], [roses]) == ["Roses:  | "] and in_words(members, []) == []
}

test "whoever has the fewest other seats comes first, and then the earlier reply" {
  expect in_words(members, [Outing { ..roses, seats: 1 }, castle])
    == ["Roses: Cyd | Ann Bob", "Castle: Ann Bob | "]
  expect in_words(members, [Outing { ..roses, seats: 2 }, castle])
    == ["Roses: Ann Cyd | Bob", "Castle: Ann Bob | "]
}

test "someone with nothing waits ahead of an earlier reply that has a seat elsewhere" {
  outings = [roses, castle].map(outing => Outing { ..outing, seats: 1 })
  expect in_words([ann, cyd, bob], outings) == ["Roses: Cyd | Bob Ann", "Castle: Ann | Bob"]
}

fn expect_fair_lists(people: [Member], outings: [Outing], with_an_outing: Set<Text>) {
  lists = draw_up(people, outings)
  expect lists.map(list => list.outing) == outings
  seated = lists.map(list => names_at(people, list.going))
  expect Set.of(seated.flatten()) == with_an_outing
  for at, list in lists {
    others = seated[..at] + seated[at + 1..]
    expect is_fair_list(people, list.outing, seated[at], names_at(people, list.waiting), others)
  }

  var shuffled = outings.list(), dice = random.new(people.size)
  dice.shuffle(edit shuffled)
  expect draw_up(people, shuffled) == lists
}

test "in any club, the lists keep the plain rules, in whatever order the outings were chosen" {
  set_time_limit(120s)
  for seed in 0..1000 {
    (people, outings) = crowded_club(seed, members: seed % 17, outings: seed % 7)
    expect_fair_lists(people, outings, Set.of(going(people, outings).map(member => member.name)))
  }
}

test "so do the lists of the largest club" {
  set_time_limit(120s)
  (people, outings) = crowded_club(each(0..10), members: 1000, outings: 10)
  has_one = who_has_one(people, outings)
  expect_fair_lists(
    people,
    outings,
    Set.of(names_at(people, positions(people).filter(at => has_one[at]))),
  )
}

// Each detail has two values, so that outings often differ in just one, or only in their names.
fn lookalike_club(seed: Int) -> (List<Member>, List<Outing>) {
  var dice = random.new(seed), people = List<Member>(), outings = List<Outing>()
  for i in 0..dice.below(12) {
    people.push(Member { ..[ann, ann, cyd][dice.below(3)], name: "Member {i}" })
  }

  for id in 0..2 + dice.below(4) {
    outings.push(Outing {
      id,
      name: "Outing {id}",
      interest: if dice.below(2) == 0 { :gardens } else { :history },
      day: if dice.below(2) == 0 { :monday } else { :tuesday },
      price: if dice.below(2) == 0 { 20 } else { 35 },
      walk: if dice.below(2) == 0 { 1000 } else { 2500 },
      seats: if dice.below(6) == 0 { none } else { some(1 + dice.below(2)) },
    })
  }

  (people, outings)
}

// Who's going and who's waiting, on each of the outings in turn.
fn people_on(people: [Member], outings: [Outing]) -> List<(List<Int>, List<Int>)> {
  lists = draw_up(people, outings)
  outings.map(outing => (list_of(outing, lists).going, list_of(outing, lists).waiting))
}

test "the same outings give the same lists, whatever ids they were given and in whatever order" {
  set_time_limit(120s)
  for seed in 0..1000 {
    (people, outings) = lookalike_club(seed)
    var ids = outings.map(outing => outing.id), dice = random.new(seed)
    dice.shuffle(edit ids)
    retyped = outings.map(outing => Outing { ..outing, id: ids[outing.id] })
    expect people_on(people, retyped) == people_on(people, outings)
    expect draw_up(people, retyped.sorted_by(outing => outing.id)) == draw_up(people, retyped)
  }
}

test "renaming an outing moves nobody, unless another is the same in everything else" {
  set_time_limit(120s)
  for seed in 0..1000 {
    (people, outings) = lookalike_club(seed)
    for at, outing in outings {
      if outings.count(it => Outing { ..it, id: outing.id, name: outing.name } == outing) > 1 {
        continue
      }

      var renamed = copy outings
      renamed[at].name = ["Abbey", "Walls"][seed % 2]
      expect people_on(people, renamed) == people_on(people, outings)
    }
  }
}
