import ./mixes { best_mix, only_pins }
import ./reach { reach }

test "the six most popular outings please the same thirty people" {
  expect sample_club.members.size == 96
  expect reach(sample_club.members, sample_club.season.outings) == 30
  expect reach(sample_club.members, sample_club.outings[..6]) == 30
  expect reach(sample_club.members, sample_club.outings) == 87
}

test "with its longer walks in miles, the club's best mix still reaches 74" {
  rows = replies_file.lines().map(line => {
    (start, some(walk)) = line.cut_last(',') else panic("every line has five cells")
    if walk.to_int() is some(metres) and metres > 1609 {
      "{start},{(F64(metres) / 1609.344).to_fixed(1)} miles"
    } else {
      Text(line)
    }
  })

  expect rows.count(row => row.ends_with("miles")) == 61
  members = replies.read(rows.join("\n"))
  best = best_mix(members, sample_club.outings, only_pins(sample_club.season))
  expect reach(members, best.season.outings) == 74
}
