// A club that's small enough to work out by hand. Each outing suits the members marked here.
//
//            Ann  Bob  Cyd  Dot  Eve  Fay
//   roses     x    x    x
//   castle    x    x
//   band                x    x
//   lunch                    x    x
//
// Fay would like the roses, but can't afford them or walk that far.
import ./reach { Member, Outing }
import ./season { MaxOutings, Season }

pub const roses = Outing {
  id: 1,
  name: "Roses",
  interest: :gardens,
  day: :monday,
  price: 20,
  walk: 1000,
}

pub const castle = Outing {
  id: 2,
  name: "Castle",
  interest: :history,
  day: :tuesday,
  price: 30,
  walk: 2000,
}

pub const band = Outing { id: 3, name: "Band", interest: :music, day: :friday, price: 5, walk: 200 }

pub const lunch = Outing {
  id: 4,
  name: "Lunch",
  interest: :food,
  day: :friday,
  price: 10,
  walk: 100,
}

pub const outings: List<Outing> = [roses, castle, band, lunch]

pub const ann = Member {
  name: "Ann",
  interests: [:gardens, :history],
  free_days: [:monday, :tuesday],
  budget: 40,
  longest_walk: 3000,
}

pub const bob = Member { ..ann, name: "Bob", budget: 30, longest_walk: 2000 }

pub const cyd = Member {
  name: "Cyd",
  interests: [:gardens, :history, :music],
  free_days: [:monday, :friday],
  budget: 30,
  longest_walk: 2000,
}

pub const dot = Member {
  name: "Dot",
  interests: [:music, :food],
  free_days: [:friday],
  budget: 10,
  longest_walk: 200,
}

pub const eve = Member { ..dot, name: "Eve", longest_walk: 100 }

pub const fay = Member {
  name: "Fay",
  interests: [:gardens],
  free_days: [:monday],
  budget: 8,
  longest_walk: 500,
}

pub const members: List<Member> = [ann, bob, cyd, dot, eve, fay]

pub fn names(people: [Member]) -> Text { people.map(member => member.name).join(" ") }

pub fn season_of(max_outings: MaxOutings, chosen: [Outing], pinned: [Outing] = []) -> Season {
  var season = Season(max_outings)
  for outing in chosen { season.add(outing) }
  for outing in pinned { season.toggle_pin(outing.id) }
  season
}
