// Finds seats for the members, one at a time in the order of their replies, and moves earlier ones
// between outings to make room. This only proposes, and seating.stet checks what it comes up with.
// Members and outings go by their positions here.
import ./seating { Seating }

type Usher {
  fans: List<List<Bool>>,
  empty_seats: List<Int>,
  seating: Seating,

  // `movers[from][to]` has those who were seated on `from`, and whom `to` suits. Some may have
  // gone.
  movers: List<List<List<Int>>>,
}

// `fans[outing][member]` says whether the outing suits the member.
pub fn propose(member_count: Size, take fans: List<List<Bool>>, take seats: List<Int>) -> Seating {
  outing_count = fans.size
  var usher = Usher {
    fans,
    empty_seats: seats,
    seating: Seating {
      seats: List.filled(member_count, none),
      closed_at: List.filled(outing_count, member_count),
    },
    movers: List.filled_by(outing_count, _ => List.filled_by(outing_count, _ => List<Int>())),
  }

  for member in 0..member_count { usher.admit(member) }
  usher.seating
}

// If there's no room to be made, the outings that were tried stay closed to every later member.
fn Usher.admit(edit self, member: Int) {
  if @emptiest_for(member) is some(outing) { return @sit(member, outing) }
  for outing in 0..@fans.size {
    if @fans[outing][member] and @make_room(outing, member) {
      @sit(member, outing)
      for edit closed_at in @seating.closed_at {
        if closed_at == member { closed_at = @seating.seats.size }
      }

      return
    }
  }
}

// Starting with the outing that has the most empty seats saves nearly all of the moving.
fn Usher.emptiest_for(self, member: Int) -> Int? {
  var emptiest: Int? = none, most = 0
  for outing, empty in @empty_seats {
    if empty > most and @fans[outing][member] { (emptiest, most) = (some(outing), empty) }
  }

  emptiest
}

// Returns false if the outing is full, and none of its members can be moved to another.
fn Usher.make_room(edit self, outing: Int, newcomer: Int) -> Bool {
  if @empty_seats[outing] > 0 { return true }
  if @seating.closed_at[outing] <= newcomer { return false }
  @seating.closed_at[outing] = newcomer
  for other in 0..@fans.size {
    if @mover(outing, other) is some(mover) and @make_room(other, newcomer) {
      @sit(mover, other)
      return true
    }
  }

  false
}

fn Usher.mover(edit self, from: Int, to: Int) -> Int? {
  edit movers = @movers[from][to]
  while movers.last() is some(member) and @seating.seats[member] != from { _ = movers.pop() }
  copy movers.last()
}

fn Usher.sit(edit self, member: Int, outing: Int) {
  if @seating.seats[member] is some(left) { @empty_seats[left] += 1 }
  @empty_seats[outing] -= 1
  @seating.seats[member] = outing
  for other in 0..@fans.size {
    if other != outing and @fans[other][member] { @movers[outing][other].push(member) }
  }
}
