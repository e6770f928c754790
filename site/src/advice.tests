import ./tiny_club {
  ann, band, castle, cyd, dot, eve, fay, lunch, members, names, outings, roses, season_of,
}

fn in_words(suggestion: Suggestion?) -> Text {
  it = suggestion else return "nothing"
  if it.outgoing is some(outgoing) {
    "{it.incoming.name} for {outgoing.name}"
  } else {
    it.incoming.name
  }
}

test "the addition goes by new people, and not by popularity" {
  expect in_words(best_addition(members, outings, season_of(3, []), [])) == "Roses"
  expect in_words(best_addition(members, outings, season_of(3, [roses]), [])) == "Lunch"
}

test "there's no addition to a full season, or when nobody would gain" {
  expect best_addition(members, outings, season_of(1, [roses]), []) is none
  expect best_addition(members, outings, season_of(3, [roses, lunch]), []) is none
}

test "a swap gives up the outing that's least missed, unless that's pinned" {
  expect in_words(best_swap(members, outings, season_of(2, [roses, castle]), []))
    == "Lunch for Castle"
  pinned = season_of(2, [roses, castle], pinned: [castle])
  expect in_words(best_swap(members, outings, pinned, [])) == "Band for Roses"
  expect best_swap(members, outings, season_of(2, [roses, castle], pinned: [roses, castle]), [])
    is none
}

test "a swap that only breaks even isn't suggested, even for someone who's selected" {
  expect best_swap(members, [castle, band], season_of(1, [castle]), []) is none
  expect best_swap(members, [castle, band], season_of(1, [castle]), [dot]) is none
}

test "between equal swaps, the one that takes nobody's outing away wins" {
  // Either swap reaches one more, but the lunch would cost Cyd his outing.
  people = [ann, cyd, dot, eve]
  organ = Outing { ..band, id: 5, name: "Organ", day: :monday }
  expect in_words(best_swap(people, [lunch, band], season_of(1, [organ]), [])) == "Band for Organ"
}

test "the selected people come first" {
  expect in_words(best_addition(members, outings, season_of(3, []), [eve])) == "Lunch"
  expect in_words(best_addition(members, outings, season_of(3, []), [cyd, dot])) == "Band"
  expect in_words(best_swap(members, outings, season_of(2, [roses, castle], pinned: [castle]), [
    eve,
  ])) == "Lunch for Roses"
}

test "nothing is suggested for selected people whom it wouldn't reach" {
  expect best_addition(members, outings, season_of(3, []), [fay]) is none
}

test "gains and losses are named" {
  expect names(gained(members, [roses], [band])) == "Dot"
  expect names(lost(members, [roses], [band])) == "Ann Bob"
}

test "those who already have an outing aren't among the gains" {
  expect names(gained(members, [roses], [roses, castle])) == ""
  expect names(gained(members, [roses], [roses, band])) == "Dot"
  expect names(gained(members, [roses], [roses, lunch])) == "Dot Eve"
}

test "a suggestion only includes a selected member who'd have a seat" {
  lunch_for_one = Outing { ..lunch, seats: 1 }
  expect in_words(best_addition(members, [lunch_for_one], season_of(3, []), [dot])) == "Lunch"
  expect best_addition(members, [lunch_for_one], season_of(3, []), [eve]) is none
}

test "a suggestion may include someone by freeing a seat for them" {
  season = season_of(2, [Outing { ..roses, seats: 2 }])
  expect in_words(best_addition(members, [castle, lunch], season, [cyd])) == "Castle"
}
