// Who an outing reaches. Every figure on the page comes down to `suits` and `reach`.

pub type Pounds = Decimal(2)
pub type Price = Pounds where 0 <= it, "can't be less than nothing"
pub type Metres = Int where 0 <= it, "can't be less than nothing"

pub const max_seats = 1000

pub type Seats = Int where 1 <= it <= max_seats

pub table Interest | label: Str {
  gardens          | "Gardens"
  history          | "History"
  theatre          | "Theatre"
  music            | "Music"
  food             | "Food"
  wildlife         | "Wildlife"
  art              | "Art"
  railways         | "Railways"
  boats            | "Boats"
  games            | "Games"
}

pub table Weekday | label: Str  | short: Str {
  monday          | "Monday"    | "Mon"
  tuesday         | "Tuesday"   | "Tue"
  wednesday       | "Wednesday" | "Wed"
  thursday        | "Thursday"  | "Thu"
  friday          | "Friday"    | "Fri"
}

// One member's reply. The budget is for a single outing, and not for the whole season.
pub data Member {
  key name: Text,
  interests: List<Interest>,
  free_days: List<Weekday>,
  budget: Price,
  longest_walk: Metres,
}

pub data Outing {
  key id: Int,
  name: Text,
  interest: Interest,
  day: Weekday,
  price: Price,
  walk: Metres,
  seats: Seats? = none,  // This is none if there's no limit.
}

pub fn suits(outing: Outing, member: Member) -> Bool {
  // Nobody is counted for a trip that bores them, or that they would have to turn down.
  claim if result {
    any interest in member.interests { interest == outing.interest }
  }

  claim if result {
    any day in member.free_days { day == outing.day }
  }

  claim if outing.price > member.budget or outing.walk > member.longest_walk { not result }

  // Nobody is left out for any other reason.
  claim result
    or not member.interests.has(outing.interest)
    or not member.free_days.has(outing.day)
    or outing.price > member.budget
    or outing.walk > member.longest_walk

  outing.price <= member.budget
    and outing.walk <= member.longest_walk
    and member.interests.has(outing.interest)
    and member.free_days.has(outing.day)
}

pub fn is_reached(member: Member, outings: [Outing]) -> Bool {
  claim result == any outing in outings { suits(outing, member) }

  outings.any(outing => suits(outing, member))
}

// What "reach" means in the claims: the number of members who have at least one outing to go on.
pub spec fn headcount(members: [Member], outings: [Outing]) -> Int {
  members.count(member => any outing in outings { suits(outing, member) })
}

pub fn reach(members: [Member], outings: [Outing]) -> Size {
  claim result == headcount(members, outings)
  claim result <= members.size

  members.count(member => is_reached(member, outings))
}

pub fn reached(members: [Member], outings: [Outing]) -> List<Member> {
  claim result.size == reach(members, outings)
  claim every member in result { members.has(member) and is_reached(member, outings) }
  claim every member in members { result.has(member) or not is_reached(member, outings) }

  members.filter(member => is_reached(member, outings))
}

pub fn left_out(members: [Member], outings: [Outing]) -> List<Member> {
  claim result.size == members.size - reach(members, outings)
  claim every member in result { members.has(member) and not is_reached(member, outings) }
  claim every member in members { result.has(member) or is_reached(member, outings) }

  members.filter(member => not is_reached(member, outings))
}

// How many members an outing suits, whatever else is planned.
pub fn popularity(members: [Member], outing: Outing) -> Size {
  claim result == headcount(members, [outing])

  members.count(member => suits(outing, member))
}

// The members whom `outing` suits, and who have nothing among `others`.
pub fn newcomers(members: [Member], others: [Outing], outing: Outing) -> List<Member> {
  // This is just what adding the outing would add to the total.
  claim headcount(members, others) + result.size == headcount(members, others + [outing])
  claim every member in result { suits(outing, member) and not is_reached(member, others) }

  members.filter(member => suits(outing, member) and not is_reached(member, others))
}

// A second outing for people who already have one adds nothing to the total.
pub proof fn nobody_counts_twice(members: [Member], outings: [Outing], extra: Outing) {
  require every member in members {
    if suits(extra, member) { is_reached(member, outings) }
  }

  claim headcount(members, outings + [extra]) == headcount(members, outings)
}
