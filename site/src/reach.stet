// Who an outing reaches. Every figure on the page comes down to `suits` and `reach`.
import ./bottlenecks
import ./lemmas
import ./seating { who_has_one }

pub type Pounds = Decimal(2)
pub type Price = Pounds where 0 <= it, "can't be less than nothing"
pub type Metres = Int where 0 <= it, "can't be less than nothing"

pub const max_seats = 1000

pub type Seats = Int where 1 <= it <= max_seats

pub table Interest | label: Str {
  gardens          | "Gardens"
  history          | "History"
  theatre          | "Theatre"
  music            | "Music"
  food             | "Food"
  wildlife         | "Wildlife"
  art              | "Art"
  railways         | "Railways"
  boats            | "Boats"
  games            | "Games"
}

pub table Weekday | label: Str  | short: Str {
  monday          | "Monday"    | "Mon"
  tuesday         | "Tuesday"   | "Tue"
  wednesday       | "Wednesday" | "Wed"
  thursday        | "Thursday"  | "Thu"
  friday          | "Friday"    | "Fri"
}

// One member's reply. The budget is for a single outing, and not for the whole season.
pub data Member {
  key name: Text,
  interests: List<Interest>,
  free_days: List<Weekday>,
  budget: Price,
  longest_walk: Metres,
}

pub data Outing {
  key id: Int,
  name: Text,
  interest: Interest,
  day: Weekday,
  price: Price,
  walk: Metres,
  seats: Seats? = none,  // This is none if there's no limit.
}

pub fn suits(outing: Outing, member: Member) -> Bool {
  // Nobody is counted for a trip that bores them, or that they would have to turn down.
  claim if result {
    any interest in member.interests { interest == outing.interest }
  }

  claim if result {
    any day in member.free_days { day == outing.day }
  }

  claim if outing.price > member.budget or outing.walk > member.longest_walk { not result }

  // Nobody is left out for any other reason.
  claim result
    or not member.interests.has(outing.interest)
    or not member.free_days.has(outing.day)
    or outing.price > member.budget
    or outing.walk > member.longest_walk

  outing.price <= member.budget
    and outing.walk <= member.longest_walk
    and member.interests.has(outing.interest)
    and member.free_days.has(outing.day)
}

pub fn is_suited(member: Member, outings: [Outing]) -> Bool {
  claim result == any outing in outings { suits(outing, member) }

  outings.any(outing => suits(outing, member))
}

// Those whom none of these outings suits, however many seats they have.
pub fn unsuited(members: [Member], outings: [Outing]) -> List<Member> {
  claim result == lemmas.unreached(members, outings)

  members.filter(member => not is_suited(member, outings))
}

// How many members an outing suits, whatever its seats and whatever else is planned.
pub fn popularity(members: [Member], outing: Outing) -> Size {
  claim result == headcount(members, [Outing { ..outing, seats: none }])

  members.count(member => suits(outing, member))
}

// What "reach" means in the claims: the most members who can each have a seat. An outing either
// takes all of its fans, or only adds its seats to what the others reach, whichever is less.
pub spec fn headcount(members: [Member], outings: [Outing]) -> Int {
  opaque

  decreases outings.size

  first = outings.first() else return 0
  rest = lemmas.without(outings[1..], first)
  if_all_fit = members.count(member => suits(first, member))
    + headcount(members.filter(member => not suits(first, member)), rest)
  seats = first.seats else return if_all_fit
  min(if_all_fit, seats + headcount(members, rest))
}

// A member has an outing if there's room for them as well as for the earlier ones who have one.
pub spec fn has_outing(members: [Member], outings: [Outing], at: Int) -> Bool {
  0 <= at < members.size
    and headcount(members[..at + 1], outings) > headcount(members[..at], outings)
}

pub fn reach(members: [Member], outings: [Outing]) -> Size {
  claim result == headcount(members, outings)
  claim result <= members.size

  proof lemmas.heads_add_up(members, outings, members.size)
  who_has_one(members, outings).count(has_one => has_one)
}

pub fn reached(members: [Member], outings: [Outing]) -> List<Member> {
  claim result.size == headcount(members, outings)
  claim every member in result {
    any at, it in members { it == member and has_outing(members, outings, at) }
  }

  claim every at, member in members { result.has(member) or not has_outing(members, outings, at) }

  proof lemmas.heads_add_up(members, outings, members.size)
  has_one = who_has_one(members, outings)
  members_at(members, positions(members).filter(at => has_one[at]))
}

pub fn left_out(members: [Member], outings: [Outing]) -> List<Member> {
  claim result.size == members.size - headcount(members, outings)
  claim every member in result {
    any at, it in members { it == member and not has_outing(members, outings, at) }
  }

  claim every at, member in members { result.has(member) or has_outing(members, outings, at) }

  proof lemmas.heads_add_up(members, outings, members.size)
  has_one = who_has_one(members, outings)
  members_at(members, positions(members).filter(at => not has_one[at]))
}

pub fn positions(members: [Member]) -> List<Int> {
  claim result == range_list(0, members.size)

  List.filled_by(members.size, at => at)
}

pub fn members_at(members: [Member], chosen: [Int]) -> List<Member> {
  chosen.map(at => members[at])
}

// What adding `outing` to `others` would add to the total. That may count members whom it doesn't
// suit, if they get a seat that it frees.
pub fn worth(members: [Member], others: [Outing], outing: Outing) -> Size {
  claim headcount(members, others) + result == headcount(members, others + [outing])
  claim result <= lemmas.turnout(members, outing)

  proof lemmas.no_outing_adds_more_than_its_turnout(members, others, outing)
  reach(members, others + [outing]) - reach(members, others)
}

// A second outing for people who are sure of a seat already adds nothing to the total.
pub proof fn nobody_counts_twice(members: [Member], outings: [Outing], extra: Outing) {
  require every member in members {
    if suits(extra, member) {
      any outing in outings { outing.seats is none and suits(outing, member) }
    }
  }

  claim headcount(members, outings + [extra]) == headcount(members, outings)

  lemmas.more_outings_reach_no_fewer(members, outings, outings + [extra])
  bottlenecks.the_bottleneck_is_met(members, outings)
  bottlenecks.no_bound_is_passed(
    members,
    outings + [extra],
    bottlenecks.bottleneck(members, outings),
  )
}

// With no limits, the members who have an outing are just those whom one suits.
pub proof fn seats_only_matter_with_limits(members: [Member], outings: [Outing]) {
  require every outing in outings { outing.seats is none }
  claim headcount(members, outings) == members.count(member => is_suited(member, outings))
  claim every at, member in members {
    has_outing(members, outings, at) == is_suited(member, outings)
  }

  bottlenecks.the_bottleneck_is_met(members, outings)
  prove bottlenecks.bottleneck(members, outings).size == 0
  prove every at, member in members {
    has_outing(members, outings, at) == is_suited(member, outings)
  } by {
    bottlenecks.the_bottleneck_is_met(members[..at], outings)
    bottlenecks.the_bottleneck_is_met(members[..at + 1], outings)
    prove bottlenecks.bottleneck(members[..at], outings).size == 0
    prove bottlenecks.bottleneck(members[..at + 1], outings).size == 0
  }
}

// These don't rest on the wording of `headcount`, and so would catch a slip in it. `rival` is any
// other way of giving members a seat each.
pub proof fn no_other_sharing_does_better(rival: [Outing?], members: [Member], outings: [Outing]) {
  require bottlenecks.is_sharing(rival, members, outings)
  claim bottlenecks.seated(rival)
    <= range_list(0, members.size).count(at => has_outing(members, outings, at))

  bottlenecks.no_sharing_seats_more(rival, members, outings)
  lemmas.heads_add_up(members, outings, members.size)
}

// Whoever is left out could only have a seat if an earlier member lost theirs.
pub proof fn nobody_is_left_out_needlessly(
  at: Int,
  rival: [Outing?],
  members: [Member],
  outings: [Outing],
) {
  require bottlenecks.is_sharing(rival, members, outings), 0 <= at < members.size
  require rival[at] is not none
  require every earlier in 0..at {
    rival[earlier] is not none or not has_outing(members, outings, earlier)
  }

  claim has_outing(members, outings, at)

  bottlenecks.no_sharing_seats_more(rival[..at + 1], members[..at + 1], outings)
  lemmas.heads_add_up(members, outings, at)
  prove every count in 0..=at {
    range_list(0, count).count(it => has_outing(members, outings, it))
      <= bottlenecks.seated(rival[..count])
  }
}
