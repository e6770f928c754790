import ./tiny_club { band, castle, lunch, roses, season_of }

test "a season takes each outing once, until it's full" {
  var season = Season(2)
  expect season.add(roses) and not season.add(roses)
  expect season.add(band) and not season.add(lunch)
  expect season.outings == [roses, band]
}

test "a swap takes the place of the outing that it replaces" {
  var season = season_of(3, [roses, castle, band])
  expect season.swap(castle.id, lunch)
  expect season.outings == [roses, lunch, band]
  expect not season.swap(castle.id, lunch) and not season.swap(roses.id, band)
}

test "a pinned outing can't be removed, swapped or cleared until it's unpinned" {
  var season = season_of(3, [roses, castle], pinned: [castle])
  season.remove(castle.id)
  expect not season.swap(castle.id, band)
  season.clear()
  expect season.outings == [castle]
  season.toggle_pin(castle.id)
  season.remove(castle.id)
  expect season.outings == []
}

test "an outing that isn't in the season can't be pinned" {
  expect season_of(2, [roses], pinned: [band]).pins == []
}

test "a season can't shrink below what's in it, or grow past the limit" {
  var season = season_of(3, [roses, band])
  for (asked, expected) in [(2, 2), (1, 2), (10, 10), (11, 10)] {
    season.resize(asked)
    expect season.max_outings == expected
  }

  expect not Season(1).can_resize(0)
}
