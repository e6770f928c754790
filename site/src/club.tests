import ./tiny_club { band, castle, lunch, members, outings, roses, season_of }

fn pinned_club() -> Club {
  Club(members, outings, season_of(3, [roses, band], pinned: [band]))
}

test "a change to an outing reaches the season, and keeps its pin" {
  var club = pinned_club()
  moved = Outing { ..band, day: :monday }
  club.save_outing(band, moved)
  expect club.outings == [roses, castle, moved, lunch]
  expect club.season.outings == [roses, moved] and club.season.is_pinned(band.id)
}

test "a new outing goes on offer, and not into the season" {
  var club = pinned_club()
  picnic = Outing { ..lunch, id: 5, name: "Picnic" }
  club.offer(picnic, 5)
  expect club.outings == outings + [picnic] and club.season.outings == [roses, band]
}

test "a deleted outing leaves the season, unless it's pinned" {
  var club = pinned_club()
  club.delete_outing(roses)
  club.delete_outing(band)
  expect club.outings == [castle, band, lunch] and club.season.outings == [band]
}

test "new replies take the place of the old, and leave the season alone" {
  var club = pinned_club()
  club.set_members(members[4..])
  expect club == Club(members[4..], outings, pinned_club().season)
}

test "late replies go after the others, and leave the season alone" {
  var club = pinned_club()
  club.set_members(members[4..])
  club.add_members(members[..2])
  expect club == Club(members[4..] + members[..2], outings, pinned_club().season)
}

test "a season is refused if it drops, unpins or changes a pinned outing, or isn't on offer" {
  club = pinned_club()
  moved = Outing { ..band, day: :monday }
  picnic = Outing { ..lunch, id: 9, name: "Picnic" }
  expect club.allows(season_of(2, [band, lunch], pinned: [band]))
  expect not club.allows(season_of(3, [roses]))
  expect not club.allows(season_of(3, [roses, band]))
  expect not club.allows(season_of(3, [roses, moved], pinned: [moved]))
  expect not club.allows(season_of(3, [picnic, band], pinned: [band]))
}

test "a new outing doesn't take the place of one that has its id" {
  var club = pinned_club()
  club.offer(Outing { ..band, name: "Choir" }, 5)
  expect club.outings == outings + [Outing { ..band, id: 5, name: "Choir" }]
}
