import ./reach { reach }

test "the six most popular outings please the same thirty people" {
  expect sample_club.members.size == 96
  expect reach(sample_club.members, sample_club.season.outings) == 30
  expect reach(sample_club.members, sample_club.outings[..6]) == 30
  expect reach(sample_club.members, sample_club.outings) == 87
}
