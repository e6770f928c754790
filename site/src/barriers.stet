// What stops a member from going.
import ./reach { Interest, Member, Outing, Weekday, is_reached, suits }

pub table Barrier | label: Str {
  interest        | "Nothing appeals"
  day             | "Not free that day"
  price           | "Costs too much"
  walk            | "Too far to walk"
}

pub fn blocks(barrier: Barrier, outing: Outing, member: Member) -> Bool {
  match barrier {
    :interest => not member.interests.has(outing.interest)
    :day => not member.free_days.has(outing.day)
    :price => outing.price > member.budget
    :walk => outing.walk > member.longest_walk
  }
}

// Everything that keeps a member from one outing.
pub fn barriers_to(outing: Outing, member: Member) -> List<Barrier> {
  claim result.is_empty() == suits(outing, member)

  Barrier.all.filter(barrier => blocks(barrier, outing, member))
}

pub fn wanted_by(member: Member, outings: [Outing]) -> List<Outing> {
  outings.filter(outing => member.interests.has(outing.interest))
}

// A day, a price or a walk only counts if it's in the way of an outing that the member wants.
pub fn stops(barrier: Barrier, member: Member, outings: [Outing]) -> Bool {
  wanted = wanted_by(member, outings)
  if barrier == :interest { return wanted.is_empty() }
  wanted.any(outing => blocks(barrier, outing, member))
}

pub proof fn everyone_left_out_has_a_reason(member: Member, outings: [Outing]) {
  claim is_reached(member, outings) or any barrier: Barrier { stops(barrier, member, outings) }
}

pub proof fn no_reason_is_made_up(member: Member, outings: [Outing]) {
  spec wanted = outings.filter(outing => member.interests.has(outing.interest))
  claim stops(:interest, member, outings) == wanted.is_empty()
  claim stops(:day, member, outings) == any it in wanted { not member.free_days.has(it.day) }
  claim stops(:price, member, outings) == any it in wanted { it.price > member.budget }
  claim stops(:walk, member, outings) == any it in wanted { it.walk > member.longest_walk }
}

pub fn stopped_by(barrier: Barrier, people: [Member], outings: [Outing]) -> List<Member> {
  people.filter(member => stops(barrier, member, outings))
}

// The interest that the most of these people share, and how many share it.
pub fn favourite_interest(people: [Member]) -> (Interest, Size)? {
  most_common(Interest.all, interest => people.count(member => member.interests.has(interest)))
}

// The day on which the most of these people are free, and how many are.
pub fn freest_day(people: [Member]) -> (Weekday, Size)? {
  most_common(Weekday.all, day => people.count(member => member.free_days.has(day)))
}

fn most_common<T: Copy + Owned>(choices: [T], count: fn(T) -> Size) -> (T, Size)? {
  best = try choices.max_by(choice => count(choice))
  if count(best) == 0 { none } else { (best, count(best)) }
}
