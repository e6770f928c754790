// Who goes on each outing, and who waits. Members go by their positions in the replies.
import ./reach { Member, Outing, positions, suits }
import ./season { has_distinct_ids }
import ./seating { share_seats }

// `going` is in the order of the replies, and `waiting` in the order that they'd be given a seat.
pub data OutingList { outing: Outing, going: List<Int>, waiting: List<Int> }

// This starts with one seat for each member who has an outing, and draws up each list in turn until
// none changes. That comes to an end, since a seat only ever passes to someone who then has fewer
// than its holder had, or as many and an earlier reply.
pub fn draw_up(members: [Member], season: [Outing]) -> List<OutingList> {
  require has_distinct_ids(season)

  // The order in which the outings were chosen mustn't matter.
  outings = season.sorted_by(outing => outing.id)
  seats = share_seats(members, outings).seats
  var lists = List.filled_by(outings.size, at => OutingList {
    outing: outings[at],
    going: positions(members).filter(member => seats[member] == at),
    waiting: [],
  })

  loop {
    var has_changed = false
    for at, outing in outings {
      list = list_for(outing, members, lists)
      if list != lists[at] { (lists[at], has_changed) = (list, true) }
    }

    if not has_changed { break }
  }

  held = seats_held(members.size, lists)
  if not every member, seat in seats { (held[member] > 0) == (seat is not none) } {
    panic("the lists changed who has an outing")
  }

  lists
}

// The outings on which each member has a seat, in the season's order. The key is the member's name.
pub fn trips_by_name(
  members: [Member],
  season: [Outing],
  lists: [OutingList],
) -> Map<Text, List<Outing>> {
  var trips = Map<Text, List<Outing>>()
  for outing in season {
    for member in list_of(outing, lists).going {
      trips.get_or_insert(members[member].name, []).push(outing)
    }
  }

  trips
}

// Nobody is going on an outing that isn't in the season, or waiting for it.
pub fn list_of(outing: Outing, lists: [OutingList]) -> OutingList {
  lists.first_where(list => list.outing.id == outing.id)
    else OutingList { outing, going: [], waiting: [] }
}

// One outing's list, if the others stay as they are.
fn list_for(outing: Outing, members: [Member], lists: [OutingList]) -> OutingList {
  elsewhere = seats_held(members.size, lists.filter(list => list.outing != outing))
  fans = positions(members).filter(member => suits(outing, members[member]))
  ranked = fans.sorted_by(member => (elsewhere[member], member))
  filled = min(ranked.size, outing.seats else ranked.size)
  OutingList { outing, going: ranked[..filled].sorted(), waiting: ranked[filled..] }
}

fn seats_held(member_count: Size, lists: [OutingList]) -> List<Int> {
  var held = List.filled(member_count, 0)
  for list in lists {
    for member in list.going { held[member] += 1 }
  }

  held
}
