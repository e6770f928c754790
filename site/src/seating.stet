// Who has an outing, when there aren't seats for everyone.
import ./reach { Member, Outing, is_suited, suits }
import ./usher

// One seat each for as many as possible, and the evidence that no more could have one. Members and
// outings go by their positions.
pub data Seating {
  seats: List<Int?>,  // This is each member's outing.

  // For each outing, this is the first member for whom no room could be made on it. If there was
  // none, it's the number of members.
  closed_at: List<Int>,
}

// Says of each member whether they have an outing.
pub fn who_has_one(members: [Member], outings: [Outing]) -> List<Bool> {
  if outings.all(outing => outing.seats is none) {
    return members.map(member => is_suited(member, outings))
  }

  share_seats(members, each_once(outings)).seats.map(seat => seat is not none)
}

// The outings that turn someone away, even after moving all who can be moved.
pub fn full_outings(members: [Member], outings: [Outing]) -> List<Outing> {
  if outings.all(outing => outing.seats is none) { return [] }
  distinct = each_once(outings)
  closed_before(members.size, share_seats(members, distinct), distinct)
}

fn closed_before(moment: Int, seating: Seating, outings: [Outing]) -> List<Outing> {
  var closed = List<Outing>()
  for at, outing in outings {
    if seating.closed_at[at] < moment { closed.push(outing) }
  }

  closed
}

pub fn share_seats(members: [Member], outings: [Outing]) -> Seating {
  fans = outings.map(outing => members.map(member => suits(outing, member)))
  seating = usher.propose(members.size, fans, outings.map(it => it.seats else members.size))
  if not is_sound(seating, members.size, outings, fans) { panic("the seats were shared wrongly") }
  seating
}

// Whoever has no seat only suits outings that had closed. Those are full of earlier members, who
// in turn only suit outings that had closed by then. So there was no way to make room.
fn is_sound(seating: Seating, member_count: Size, outings: [Outing], fans: [List<Bool>]) -> Bool {
  (seats, closed_at) = (seating.seats, seating.closed_at)
  seats.size == member_count
    and closed_at.size == outings.size
    and every at, outing in outings {
      is_open = closed_at[at] == member_count
      taken = seats.count(seat => seat == at)
      if outing.seats is some(limit) {
        taken == limit or taken < limit and is_open
      } else {
        is_open
      }
    }
    and every member, seat in seats {
      if seat is some(at) {
        0 <= at < outings.size
          and fans[at][member]
          and member < closed_at[at]
          and had_all_closed(closed_at, fans, member, closed_at[at])
      } else {
        had_all_closed(closed_at, fans, member, member)
      }
    }
}

fn had_all_closed(closed_at: [Int], fans: [List<Bool>], member: Int, moment: Int) -> Bool {
  every at in 0..closed_at.size { closed_at[at] <= moment or not fans[at][member] }
}

fn each_once(outings: [Outing]) -> List<Outing> {
  var distinct = List<Outing>()
  for outing in outings {
    if not distinct.has(outing) { distinct.push(outing) }
  }

  distinct
}
