// The rules under "Seats and lists" in README.md, worked out slowly. This shares only types with
// the page's own code, so that a slip there isn't repeated here.
import random
import ./reach { Interest, Member, Outing }
import ./tiny_club { ann, roses }

pub fn can_go(member: Member, outing: Outing) -> Bool {
  member.interests.has(outing.interest)
    and member.free_days.has(outing.day)
    and member.budget >= outing.price
    and member.longest_walk >= outing.walk
}

// Each member in turn gets an outing, if they and the earlier ones who have one can all be seated.
pub fn going(members: [Member], outings: [Outing]) -> List<Member> {
  var seated = List<Member>()
  for member in members {
    if can_all_sit(seated + [member], outings) { seated.push(member) }
  }

  seated
}

pub fn not_going(members: [Member], outings: [Outing]) -> List<Member> {
  seated = going(members, outings)
  members.filter(member => not seated.has(member))
}

// By Hall's theorem they can, unless some set of outings has fewer seats than there are people who
// can go on nothing else. This tries every set, and never moves anyone.
fn can_all_sit(people: [Member], outings: [Outing], seats_in_set: Int = 0) -> Bool {
  outing = outings.first() else return people.size <= seats_in_set
  rest = outings[1..]
  can_all_sit(people.filter(it => not can_go(it, outing)), rest, seats_in_set: seats_in_set)
    and (outing.seats is not some(seats)
      or can_all_sit(people, rest, seats_in_set: seats_in_set + seats))
}

// Whether these are the right names for an outing, given the names of those going on the others.
pub fn is_fair_list(
  members: [Member],
  outing: Outing,
  seated: [Text],
  waiting: [Text],
  others: [List<Text>],
) -> Bool {
  fans = members.filter(member => can_go(member, outing)).map(member => member.name)
  sets = others.map(names => Set.of(names))
  var ranked = List<Text>()
  for seats_elsewhere in 0..=others.size {
    ranked.append(fans.filter(name => sets.count(it => it.has(name)) == seats_elsewhere))
  }

  top = Set.of(ranked.first_items(outing.seats else ranked.size))
  seated == fans.filter(name => top.has(name)) and waiting == ranked.filter(it => not top.has(it))
}

// These outings differ only in their interests and their seats, and about one in five has no limit.
pub fn crowded_club(seed: Int, members: Size, outings: Size) -> (List<Member>, List<Outing>) {
  var dice = random.new(seed)
  (keenness, most_seats) = (1 + dice.below(4), 1 + dice.below(1 + 2 * members / max(1, outings)))
  people = List.filled_by(members, i => Member {
    ..ann,
    name: "Member {i}",
    interests: Interest.all.filter(_ => dice.below(6) < keenness),
  })

  on_offer = List.filled_by(outings, id => Outing {
    ..roses,
    id,
    name: "Outing {id}",
    interest: Interest.all[id % Interest.all.size],
    seats: if dice.below(5) == 0 { none } else { some(min(1000, 1 + dice.below(most_seats))) },
  })

  (people, on_offer)
}
