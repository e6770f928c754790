// What another tab may do to the plan, for tests of what this tab has open at the time.
import test_tabs { BrowserTab }
import ../club { Club }
import ../reach { Outing }
import ../tiny_club { ann, castle, lunch, members, outings, roses, season_of }
import ./steps { open_club }

// Each of these but the last two is done to the tiny club's lunch.
pub type Elsewhere =
  | renamed
  | given_another_interest
  | moved_to_another_day
  | repriced
  | given_another_walk
  | given_seats
  | deleted
  | chosen
  | pinned
  | made_room
  | left_nobody_out

// This is the plan before any of those changes.
pub fn open_tiny_club() -> BrowserTab {
  open_club(Club(members, outings, season_of(2, [roses, castle])))
}

pub fn club_after(change: Elsewhere) -> Club {
  on_offer = outings.filter_map(it => if it == lunch { lunch_after(change) } else { some(it) })
  season = match change {
    :chosen => season_of(2, [roses, lunch])
    :pinned => season_of(2, [roses, lunch], pinned: [lunch])
    :made_room => season_of(2, [roses])
    else => season_of(2, [roses, castle])
  }

  Club(if change == :left_nobody_out { [ann] } else { members }, on_offer, season)
}

pub fn lunch_after(change: Elsewhere) -> Outing? {
  match change {
    :renamed => Outing { ..lunch, name: "Picnic" }
    :given_another_interest => Outing { ..lunch, interest: :boats }
    :moved_to_another_day => Outing { ..lunch, day: :monday }
    :repriced => Outing { ..lunch, price: 1 }
    :given_another_walk => Outing { ..lunch, walk: 1 }
    :given_seats => Outing { ..lunch, seats: 1 }
    :deleted => none
    :chosen | :pinned | :made_room | :left_nobody_out => lunch
  }
}
