// Why no more members can have a seat. Pick any outings that have limits, and call them full. They
// hold no more than their seats, and everyone else who has a seat must suit some other outing. So
// each pick puts a bound on the headcount, and the tightest, the bottleneck, is the headcount
// itself. None of this is ever run.
import ./lemmas { without }
import ./reach { Member, Outing, headcount, suits }

pub spec fn seats_on(outings: [Outing]) -> Int { outings.sum(outing => outing.seats else 0) }

pub spec fn have_limits(outings: [Outing]) -> Bool {
  every outing in outings { outing.seats is not none }
}

pub spec fn has_no_repeats(outings: [Outing]) -> Bool {
  every later in 0..outings.size {
    every earlier in 0..later { outings[earlier] != outings[later] }
  }
}

pub spec fn suits_another(member: Member, outings: [Outing], full: [Outing]) -> Bool {
  any outing in outings { suits(outing, member) and not full.has(outing) }
}

pub spec fn bound(members: [Member], outings: [Outing], full: [Outing]) -> Int {
  seats_on(full) + members.count(member => suits_another(member, outings, full))
}

pub spec fn bottleneck(members: [Member], outings: [Outing]) -> [Outing] {
  opaque

  decreases outings.size
  claim every outing in result { outings.has(outing) and outing.seats is not none }

  first = outings.first() else return []
  rest = without(outings[1..], first)
  if first.seats is some(seats)
      and headcount(members, outings) == seats + headcount(members, rest) {
    [first] + bottleneck(members, rest)
  } else {
    bottleneck(members.filter(member => not suits(first, member)), rest)
  }
}

pub proof fn no_bound_is_passed(members: [Member], outings: [Outing], full: [Outing]) {
  require have_limits(full)
  decreases outings.size
  claim headcount(members, outings) <= bound(members, outings, full)

  first = outings.first() else return
  rest = without(outings[1..], first)
  if full.has(first) {
    no_bound_is_passed(members, rest, without(full, first))
    prove seats_on(without(full, first)) + (first.seats else 0) <= seats_on(full)
    prove every member in members {
      suits_another(member, rest, without(full, first)) == suits_another(member, outings, full)
    }
  } else {
    no_bound_is_passed(members.filter(member => not suits(first, member)), rest, full)
    prove every member in members {
      suits_another(member, outings, full)
        == (suits(first, member) or suits_another(member, rest, full))
    }
  }
}

pub proof fn the_bottleneck_is_met(members: [Member], outings: [Outing]) {
  decreases outings.size
  claim headcount(members, outings) == bound(members, outings, bottleneck(members, outings))

  first = outings.first() else return
  (rest, full) = (without(outings[1..], first), bottleneck(members, outings))
  if first.seats is some(seats)
      and headcount(members, outings) == seats + headcount(members, rest) {
    the_bottleneck_is_met(members, rest)
    prove full == [first] + bottleneck(members, rest)
    prove every member in members {
      suits_another(member, rest, bottleneck(members, rest)) == suits_another(member, outings, full)
    }
  } else {
    others = members.filter(member => not suits(first, member))
    the_bottleneck_is_met(others, rest)
    prove full == bottleneck(others, rest)
    prove not full.has(first)
    prove every member in members {
      suits_another(member, outings, full)
        == (suits(first, member) or suits_another(member, rest, full))
    }
  }
}

// `given` has a seat or none for each member, on an outing that suits them, and within its limit.
pub spec fn is_sharing(given: [Outing?], members: [Member], outings: [Outing]) -> Bool {
  given.size == members.size
    and (every at, seat in given {
      if seat is some(outing) { outings.has(outing) and suits(outing, members[at]) }
    })
    and every outing in outings {
      if outing.seats is some(seats) { given.count(seat => seat == outing) <= seats }
    }
}

pub spec fn seated(given: [Outing?]) -> Int { given.count(seat => seat is not none) }

spec fn is_on(seat: Outing?, full: [Outing]) -> Bool { seat is some(outing) and full.has(outing) }

pub proof fn no_sharing_seats_more(given: [Outing?], members: [Member], outings: [Outing]) {
  require is_sharing(given, members, outings)
  claim seated(given) <= headcount(members, outings)

  full = bottleneck(members, outings)
  the_bottleneck_is_met(members, outings)
  full_outings_hold_their_seats(given, full)

  // Whoever has a seat is either on a full outing, or suits another.
  seated_in_two_parts(given, members, outings, full)
}

// If the `full` outings have no empty seat, and whoever suits another has a seat on another, then
// the sharing is as good as can be.
pub proof fn sharing_meets_a_bound(
  given: [Outing?],
  members: [Member],
  outings: [Outing],
  full: [Outing],
) {
  require is_sharing(given, members, outings), has_no_repeats(full)
  require every outing in full {
    outing.seats is some(seats) and given.count(seat => seat == outing) == seats
  }

  require every at, member in members {
    if suits_another(member, outings, full) { given[at] is some(outing) and not full.has(outing) }
  }

  claim seated(given) == headcount(members, outings)
  claim bound(members, outings, full) == headcount(members, outings)

  no_sharing_seats_more(given, members, outings)
  no_bound_is_passed(members, outings, full)
  full_outings_hold_their_seats(given, full)
  seated_in_two_parts(given, members, outings, full)
}

proof fn full_outings_hold_their_seats(given: [Outing?], full: [Outing]) {
  require every outing in full {
    outing.seats is some(seats) and given.count(seat => seat == outing) <= seats
  }

  decreases full.size
  claim given.count(seat => is_on(seat, full)) <= seats_on(full)
  claim if has_no_repeats(full)
      and every outing in full { given.count(seat => seat == outing) >= (outing.seats else 0) } {
    given.count(seat => is_on(seat, full)) == seats_on(full)
  }

  first = full.first() else return
  full_outings_hold_their_seats(given, full[1..])
  prove every seat in given {
    is_on(seat, full) == (seat == first or is_on(seat, full[1..]))
  }

  prove if has_no_repeats(full) { not full[1..].has(first) and has_no_repeats(full[1..]) }
}

proof fn seated_in_two_parts(
  given: [Outing?],
  members: [Member],
  outings: [Outing],
  full: [Outing],
) {
  require given.size == members.size
  require every at, seat in given {
    if seat is some(outing) { outings.has(outing) and suits(outing, members[at]) }
  }

  decreases given.size

  spec parts = given.count(seat => is_on(seat, full))
    + members.count(member => suits_another(member, outings, full))
  claim seated(given) <= parts
  claim if every at, member in members {
    if suits_another(member, outings, full) { given[at] is some(outing) and not full.has(outing) }
  } {
    seated(given) == parts
  }

  if given.size > 0 {
    seated_in_two_parts(given[..given.size - 1], members[..given.size - 1], outings, full)
  }
}
