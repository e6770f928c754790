// Who goes on each outing, and who waits. Members go by their positions in the replies.
import ./bottlenecks { has_no_repeats }
import ./lemmas
import ./reach { Member, Outing, has_outing, positions, suits }
import ./season { has_distinct_ids }
import ./seating { share_seats }

// `going` is in the order of the replies, and `waiting` in the order that they'd be given a seat.
pub data OutingList { outing: Outing, going: List<Int>, waiting: List<Int> }

// Everyone whom the outing suits is listed once. The seats go to the top of the ranking, and the
// rest wait in its order.
spec fn is_fair(list: OutingList, members: [Member], other_lists: [OutingList]) -> Bool {
  (going, waiting) = (list.going, list.waiting)
  fans =
    range_list(0, members.size).filter(at => members.get(at) is some(it) and suits(list.outing, it))
  is_permutation(going + waiting, fans)
    and going.size == min(fans.size, list.outing.seats else fans.size)
    and (every i in 1..going.size { going[i - 1] <= going[i] })
    and (every goer in going {
      every waiter in waiting { not ranks_above(waiter, goer, other_lists) }
    })
    and every i in 1..waiting.size { not ranks_above(waiting[i], waiting[i - 1], other_lists) }
}

spec fn ranks_above(member: Int, rival: Int, other_lists: [OutingList]) -> Bool {
  (own, theirs) = (seats_in(other_lists, member), seats_in(other_lists, rival))
  own < theirs or own == theirs and member < rival
}

spec fn seats_in(lists: [OutingList], member: Int) -> Int {
  lists.sum(list => list.going.count(goer => goer == member))
}

spec fn others(lists: [OutingList], outing: Outing) -> [OutingList] {
  lists.filter(list => list.outing != outing)
}

// This starts with one seat for each member who has an outing, and draws up each list in turn until
// none changes. That comes to an end, since a seat only ever passes to someone who then has fewer
// than its holder had, or as many and an earlier reply.
pub fn draw_up(members: [Member], season: [Outing]) -> List<OutingList> {
  require has_distinct_ids(season)
  claim is_permutation(result.map(list => list.outing), season)
  claim every list in result { is_fair(list, members, others(result, list.outing)) }
  claim every member in 0..members.size {
    has_outing(members, season, member) == any list in result { list.going.has(member) }
  }

  // No seat is promised twice, and nobody waits while one is empty.
  claim every list in result {
    if list.outing.seats is some(seats) {
      list.going.size <= seats and (list.waiting.is_empty() or list.going.size == seats)
    } else {
      list.waiting.is_empty()
    }
  }

  // The order in which the outings were typed or chosen mustn't matter, and a name only does
  // between outings with the same details. The id is for an old plan's, which may share a name too.
  outings = season.sorted_by(outing => (details(outing), outing.name, outing.id))
  prove has_no_repeats(outings)
  seats = share_seats(members, outings).seats
  prove every member in 0..members.size {
    has_outing(members, outings, member) == has_outing(members, season, member)
  } by {
    lemmas.same_outings_reach_as_many(members[..member], outings, season)
    lemmas.same_outings_reach_as_many(members[..member + 1], outings, season)
  }

  var lists = List.filled_by(outings.size, at => OutingList {
    outing: outings[at],
    going: positions(members).filter(member => seats[member] == at),
    waiting: [],
  })

  loop {
    invariant lists.map(list => list.outing) == outings

    var has_changed = false
    for at, outing in outings {
      invariant lists.map(list => list.outing) == outings
      invariant has_changed
        or every list in lists[..at] { is_fair(list, members, others(lists, list.outing)) }

      list = list_for(outing, members, lists)
      if list != lists[at] { (lists[at], has_changed) = (list, true) }
    }

    if not has_changed { break }
  }

  held = seats_held(members.size, lists)
  if not every member, seat in seats { (held[member] > 0) == (seat is not none) } {
    panic("the lists changed who has an outing")
  }

  lists
}

fn details(outing: Outing) -> (Int, Int, Int, Int, Int) {
  (Int(outing.interest), Int(outing.day), outing.price.units, outing.walk, outing.seats else 0)
}

// This would catch a detail that's left out of the order, including one that's added later.
pub proof fn every_detail_counts(one: Outing, other: Outing) {
  claim (details(one) == details(other))
    == (Outing { ..one, id: other.id, name: other.name } == other)
}

// The outings on which each member has a seat, in the season's order. The key is the member's name.
pub fn trips_by_name(
  members: [Member],
  season: [Outing],
  lists: [OutingList],
) -> Map<Text, List<Outing>> {
  var trips = Map<Text, List<Outing>>()
  for outing in season {
    for member in list_of(outing, lists).going {
      trips.get_or_insert(members[member].name, []).push(outing)
    }
  }

  trips
}

// Nobody is going on an outing that isn't in the season, or waiting for it.
pub fn list_of(outing: Outing, lists: [OutingList]) -> OutingList {
  lists.first_where(list => list.outing.id == outing.id)
    else OutingList { outing, going: [], waiting: [] }
}

// One outing's list, if the others stay as they are.
fn list_for(outing: Outing, members: [Member], lists: [OutingList]) -> OutingList {
  claim result.outing == outing and is_fair(result, members, others(lists, outing))

  elsewhere = seats_held(members.size, lists.filter(list => list.outing != outing))
  fans = positions(members).filter(member => suits(outing, members[member]))
  ranked = fans.sorted_by(member => (elsewhere[member], member))
  filled = min(ranked.size, outing.seats else ranked.size)
  OutingList { outing, going: ranked[..filled].sorted(), waiting: ranked[filled..] }
}

fn seats_held(member_count: Size, lists: [OutingList]) -> List<Int> {
  claim result.size == member_count
  claim every member, count in result { count == seats_in(lists, member) }

  var held = List.filled(member_count, 0)
  for at, list in lists {
    for done, goer in list.going {
      invariant every member, count in held {
        count == seats_in(lists[..at], member) + list.going[..done].count(it => it == member)
      }

      held[goer] += 1
    }
  }

  held
}
