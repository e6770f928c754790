// Who has an outing, when there aren't seats for everyone.
import ./bottlenecks { bound, has_no_repeats }
import ./lemmas
import ./reach { Member, Outing, has_outing, headcount, is_suited, suits }
import ./usher

// One seat each for as many as possible, and the evidence that no more could have one. Members and
// outings go by their positions.
pub data Seating {
  seats: List<Int?>,  // This is each member's outing.

  // For each outing, this is the first member for whom no room could be made on it. If there was
  // none, it's the number of members.
  closed_at: List<Int>,
}

// Says of each member whether they have an outing.
pub fn who_has_one(members: [Member], outings: [Outing]) -> List<Bool> {
  claim result == range_list(0, members.size).map(at => has_outing(members, outings, at))

  if outings.all(outing => outing.seats is none) {
    proof reach.seats_only_matter_with_limits(members, outings)
    return members.map(member => is_suited(member, outings))
  }

  distinct = each_once(outings)
  prove every at in 0..members.size {
    has_outing(members, outings, at) == has_outing(members, distinct, at)
  } by {
    lemmas.same_outings_reach_as_many(members[..at], outings, distinct)
    lemmas.same_outings_reach_as_many(members[..at + 1], outings, distinct)
  }

  share_seats(members, distinct).seats.map(seat => seat is not none)
}

// The outings that turn someone away, even after moving all who can be moved.
pub fn full_outings(members: [Member], outings: [Outing]) -> List<Outing> {
  claim every outing in result { outings.has(outing) and outing.seats is not none }
  claim bound(members, outings, result) == headcount(members, outings)

  if outings.all(outing => outing.seats is none) {
    proof reach.seats_only_matter_with_limits(members, outings)
    return []
  }

  distinct = each_once(outings)
  proof lemmas.same_outings_reach_as_many(members, outings, distinct)
  seating = share_seats(members, distinct)
  full = distinct.filter(outing => is_closed(outing, members.size, seating, distinct))
  proof as_many_as_can_be(members.size, seating, members, distinct)
  prove every member in members {
    bottlenecks.suits_another(member, outings, full)
      == bottlenecks.suits_another(member, distinct, full)
  }

  full
}

fn is_closed(outing: Outing, moment: Int, seating: Seating, outings: [Outing]) -> Bool {
  any at, closed_at in seating.closed_at { closed_at < moment and outings.get(at) == outing }
}

pub fn share_seats(members: [Member], outings: [Outing]) -> Seating {
  proved require has_no_repeats(outings)
  claim is_evidence(result, members, outings) and result.seats.size == members.size
  claim every at, seat in result.seats { (seat is not none) == has_outing(members, outings, at) }

  fans = outings.map(outing => members.map(member => suits(outing, member)))
  seating = usher.propose(members.size, fans, outings.map(it => it.seats else members.size))
  if not is_sound(seating, members, outings, fans) { panic("the seats were shared wrongly") }
  prove every at, seat in seating.seats {
    (seat is not none) == has_outing(members, outings, at)
  } by {
    as_many_as_can_be(at, seating, members, outings)
    as_many_as_can_be(at + 1, seating, members, outings)
  }

  seating
}

// Whoever has no seat only suits outings that had closed. Those are full of earlier members, who
// in turn only suit outings that had closed by then. So there was no way to make room.
fn is_sound(seating: Seating, members: [Member], outings: [Outing], fans: [List<Bool>]) -> Bool {
  proved require fans == outings.map(outing => members.map(member => suits(outing, member)))
  claim if result { is_evidence(seating, members, outings) }

  (seats, closed_at) = (seating.seats, seating.closed_at)
  seats.size == members.size
    and closed_at.size == outings.size
    and every at, outing in outings {
      is_open = closed_at[at] == members.size
      taken = seats.count(seat => seat == at)
      if outing.seats is some(limit) {
        taken == limit or taken < limit and is_open
      } else {
        is_open
      }
    }
    and every member, seat in seats {
      if seat is some(at) {
        0 <= at < outings.size
          and fans[at][member]
          and member < closed_at[at]
          and had_all_closed(closed_at, fans, member, closed_at[at])
      } else {
        had_all_closed(closed_at, fans, member, member)
      }
    }
}

fn had_all_closed(closed_at: [Int], fans: [List<Bool>], member: Int, moment: Int) -> Bool {
  every at in 0..closed_at.size { closed_at[at] <= moment or not fans[at][member] }
}

fn each_once(outings: [Outing]) -> List<Outing> {
  claim has_no_repeats(result)
  claim every outing in result { outings.has(outing) }
  claim every outing in outings { result.has(outing) }

  var distinct = List<Outing>()
  for outing in outings {
    if not distinct.has(outing) { distinct.push(outing) }
  }

  distinct
}

// This is what `is_sound` finds, in terms of the members themselves.
spec fn is_evidence(seating: Seating, members: [Member], outings: [Outing]) -> Bool {
  (seats, closed_at) = (seating.seats, seating.closed_at)
  seats.size == members.size
    and closed_at.size == outings.size
    and (every at, outing in outings {
      if outing.seats is some(limit) { seats.count(seat => seat == at) <= limit }
    })
    and (every at, outing in outings {
      if closed_at[at] < members.size {
        outing.seats is some(limit) and seats.count(seat => seat == at) == limit
      }
    })
    and (every member, seat in seats {
      if seat is some(at) {
        0 <= at < outings.size and suits(outings[at], members[member]) and member < closed_at[at]
      }
    })
    and every member, seat in seats {
      every other, outing in outings {
        if suits(outing, members[member]) {
          closed_at[other] <= if seat is some(at) { closed_at[at] } else { member }
        }
      }
    }
}

spec fn outing_at(seat: Int?, outings: [Outing]) -> Outing? {
  if seat is some(at) and 0 <= at < outings.size { some(outings[at]) } else { none }
}

// Of the first `count` members, as many have a seat as possibly could. The outings that had closed
// by then are the bottleneck.
proof fn as_many_as_can_be(count: Int, seating: Seating, members: [Member], outings: [Outing]) {
  require 0 <= count <= members.size,
    has_no_repeats(outings),
    is_evidence(seating, members, outings)

  spec full = outings.filter(outing => is_closed(outing, count, seating, outings))
  claim seating.seats[..count].count(seat => seat is not none)
    == headcount(members[..count], outings)
  claim bound(members[..count], outings, full) == headcount(members[..count], outings)
  claim bottlenecks.have_limits(full)

  seats = seating.seats[..count]
  given = seats.map(seat => outing_at(seat, outings))
  prove every at, outing in outings { full.has(outing) == (seating.closed_at[at] < count) }
  prove every at, outing in outings {
    given.count(seat => seat == outing) == seats.count(seat => seat == at)
  }

  prove every at in 0..outings.size {
    seats.count(seat => seat == at) <= seating.seats.count(seat => seat == at)
      and if seating.closed_at[at] < count {
        seats.count(seat => seat == at) == seating.seats.count(seat => seat == at)
      }
  }

  bottlenecks.sharing_meets_a_bound(given, members[..count], outings, full)
}
