// What stops a member from going.
import ./reach { Interest, Member, Outing, Weekday, suits }

pub table Barrier | label: Str {
  interest        | "Nothing appeals"
  day             | "Not free that day"
  price           | "Costs too much"
  walk            | "Too far to walk"
  seat            | "No seat left"
}

// This is asked of someone who's left out, so if an outing suits them, it has no seat for them.
pub fn blocks(barrier: Barrier, outing: Outing, member: Member) -> Bool {
  match barrier {
    :interest => not member.interests.has(outing.interest)
    :day => not member.free_days.has(outing.day)
    :price => outing.price > member.budget
    :walk => outing.walk > member.longest_walk
    :seat => suits(outing, member)
  }
}

// Everything that keeps a member who's left out from one outing in the season.
pub fn barriers_to(outing: Outing, member: Member) -> List<Barrier> {
  claim not result.is_empty()
  claim if suits(outing, member) { result == [:seat] } else { not result.has(:seat) }
  claim result.has(:interest) == not member.interests.has(outing.interest)
  claim result.has(:day) == not member.free_days.has(outing.day)
  claim result.has(:price) == (outing.price > member.budget)
  claim result.has(:walk) == (outing.walk > member.longest_walk)

  Barrier.all.filter(barrier => blocks(barrier, outing, member))
}

pub fn wanted_by(member: Member, outings: [Outing]) -> List<Outing> {
  claim every outing in result { outings.has(outing) }
  claim every outing in outings { result.has(outing) == member.interests.has(outing.interest) }

  outings.filter(outing => member.interests.has(outing.interest))
}

// A day, a price or a walk only counts if it's in the way of an outing that the member wants.
pub fn stops(barrier: Barrier, member: Member, outings: [Outing]) -> Bool {
  wanted = wanted_by(member, outings)
  if barrier == :interest { return wanted.is_empty() }
  wanted.any(outing => blocks(barrier, outing, member))
}

pub proof fn everyone_left_out_has_a_reason(member: Member, outings: [Outing]) {
  claim any barrier: Barrier { stops(barrier, member, outings) }
}

pub proof fn no_reason_is_made_up(member: Member, outings: [Outing]) {
  spec wanted = outings.filter(outing => member.interests.has(outing.interest))
  claim stops(:interest, member, outings) == wanted.is_empty()
  claim stops(:day, member, outings) == any it in wanted { not member.free_days.has(it.day) }
  claim stops(:price, member, outings) == any it in wanted { it.price > member.budget }
  claim stops(:walk, member, outings) == any it in wanted { it.walk > member.longest_walk }
  claim stops(:seat, member, outings) == any it in outings { suits(it, member) }
}

pub fn stopped_by(barrier: Barrier, people: [Member], outings: [Outing]) -> List<Member> {
  claim result.size == people.count(member => stops(barrier, member, outings))
  claim every member in result { people.has(member) }
  claim every member in people { result.has(member) == stops(barrier, member, outings) }

  people.filter(member => stops(barrier, member, outings))
}

// Whoever is left out is counted beside at least one of the reasons.
pub proof fn nobody_is_missing_from_the_reasons(people: [Member], outings: [Outing]) {
  claim every member in people {
    any barrier in Barrier.all { stopped_by(barrier, people, outings).has(member) }
  }
}

// The secretary is never sent to mend the wrong thing. If a member is only given one reason to miss
// an outing, then putting that right is enough for it to suit them.
pub proof fn mending_the_only_barrier_is_enough(outing: Outing, member: Member) {
  spec barriers = barriers_to(outing, member)
  claim if barriers == [:price] { suits(Outing { ..outing, price: member.budget }, member) }
  claim if barriers == [:walk] {
    suits(Outing { ..outing, walk: member.longest_walk }, member)
  }

  claim if barriers == [:day] {
    every day in member.free_days { suits(Outing { ..outing, day }, member) }
  }
}

// The interest that the most of these people share, and how many share it.
pub fn favourite_interest(people: [Member]) -> (Interest, Size)? {
  spec most = result?.1 else 0
  claim every other: Interest { people.count(member => member.interests.has(other)) <= most }
  claim if result is some((interest, count)) {
    count > 0 and count == people.count(member => member.interests.has(interest))
  }

  most_common(Interest.all, interest => people.count(member => member.interests.has(interest)))
}

// The day on which the most of these people are free, and how many are.
pub fn freest_day(people: [Member]) -> (Weekday, Size)? {
  spec most = result?.1 else 0
  claim every other: Weekday { people.count(member => member.free_days.has(other)) <= most }
  claim if result is some((day, count)) {
    count > 0 and count == people.count(member => member.free_days.has(day))
  }

  most_common(Weekday.all, day => people.count(member => member.free_days.has(day)))
}

fn most_common<T: Copy + Owned>(choices: [T], count: fn(T) -> Size) -> (T, Size)? {
  best = try choices.max_by(choice => count(choice))
  if count(best) == 0 { none } else { (best, count(best)) }
}
