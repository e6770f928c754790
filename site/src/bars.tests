import ./tiny_club { band, castle, lunch, members, outings, roses, season_of }

test "a bar has the outing's fans, and those who have nothing else" {
  season = season_of(3, [roses, castle])
  bars = outings.map(outing => bar_for(members, season, outing))
  expect bars.map(bar => (bar.fans, bar.worth)) == [(3, 1), (2, 0), (2, 1), (2, 2)]
}

test "equally popular outings keep their order" {
  expect most_popular_first(members, [lunch, band, roses, castle]) == [roses, lunch, band, castle]
}
