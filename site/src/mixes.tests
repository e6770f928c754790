import random
import ./plain_seats { crowded_club }
import ./reach { Interest, reach }
import ./sample { sample_club }
import ./tiny_club { ann, band, castle, lunch, members, outings, roses, season_of }

// Tries every combination, with no cleverness.
fn most_by_trying_all(
  people: [Member],
  chosen: [Outing],
  options: [Outing],
  max_outings: Int,
) -> Int {
  if max_outings == 0 or options.is_empty() { return reach(people, chosen) }
  max(
    most_by_trying_all(people, chosen + [options[0]], options[1..], max_outings - 1),
    most_by_trying_all(people, chosen, options[1..], max_outings),
  )
}

test "the popular mix overlaps, and the best mix doesn't" {
  expect popular_mix(members, outings, Season(2)).outings == [roses, castle]
  expect best_mix(members, outings, Season(2)).season.outings == [roses, lunch]
}

test "both mixes replace everything but the pins" {
  season = season_of(2, [lunch, band], pinned: [band])
  expect popular_mix(members, outings, season).outings == [band, roses]
  season_with_castle = season_of(2, [roses, castle], pinned: [castle])
  expect best_mix(members, outings, season_with_castle).season.outings == [castle, band]
}

test "the season is left with room if no outing would add anyone" {
  expect best_mix(members, outings, Season(4)).season.outings == [roses, lunch]
  expect best_mix([], outings, Season(4)).season.outings == []
  expect best_mix(members, [], Season(4)).is_certain
}

test "the sample club's best mix is certain for any number of outings" {
  club = sample_club
  mixes = List.filled_by(10, i => best_mix(club.members, club.outings, Season(i + 1)))
  expect mixes.all(mix => mix.is_certain)
  expect mixes.map(mix => reach(club.members, mix.season.outings))
    == [27, 48, 59, 68, 74, 79, 83, 85, 86, 87]
}

test "with no effort to spare, the longest bar is taken each time, and that isn't certain" {
  club = sample_club
  hasty = best_mix(club.members, club.outings, Season(5), effort: 0)
  expect reach(club.members, hasty.season.outings) == 73 and not hasty.is_certain
}

type FewOutings = Int where 1 <= it <= 4

test "the best mix matches a search of every combination" (
  tastes: List<List<Interest>>,
  max_outings: FewOutings,
) {
  people = tastes.map(interests => Member { ..ann, interests })
  on_offer = Interest.all.map(interest => Outing { ..roses, id: Int(interest), interest })
  found = best_mix(people, on_offer, Season(max_outings))
  expect reach(people, found.season.outings)
    == most_by_trying_all(people, [], on_offer, max_outings)
}

test "with seats and pins too, the best mix matches a search of every combination" {
  set_time_limit(120s)
  for seed in 0..300 {
    (people, on_offer) = crowded_club(seed, members: 5 + seed % 23, outings: 8)
    (max_outings, pinned) = (2 + seed % 4, on_offer[..seed % 3])
    found = best_mix(people, on_offer, season_of(max_outings, pinned, pinned: pinned))
    most = most_by_trying_all(people, pinned, on_offer[pinned.size..], max_outings - pinned.size)
    expect found.is_certain and reach(people, found.season.outings) == most
  }
}

test "the popular mix goes by fans, and the best mix by seats" {
  minibus = Outing { ..roses, seats: 1 }
  expect popular_mix(members, [minibus, castle], Season(1)).outings == [minibus]
  expect best_mix(members, [minibus, castle], Season(1)).season.outings == [castle]
}

test "the sample club's best five are certain, whatever seats the outings have" {
  set_time_limit(120s)
  var dice = random.new(1)
  for most in 1..=30 {
    on_offer =
      sample_club.outings.map(it => Outing { ..it, seats: most - dice.below(min(most, 5)) })
    expect best_mix(sample_club.members, on_offer, Season(5)).is_certain
  }
}
