// What another tab may do to the plan, for tests of what this tab has open at the time.
import json
import test_tabs { BrowserTab }
import ../club { Club }
import ../reach { Outing }
import ../sample { sample_club }
import ../season { Season }

// Each of these but the last is done to one outing.
pub type Elsewhere =
  | renamed
  | given_another_interest
  | moved_to_another_day
  | repriced
  | given_another_walk
  | deleted
  | chosen
  | pinned
  | left_nobody_out

// The made-up club after that change. The outing isn't in its season to begin with.
pub fn club_after(change: Elsewhere, outing: Outing) -> Club {
  var members = copy sample_club.members, season = copy sample_club.season
  now = outing_after(change, outing)
  on_offer = sample_club.outings.filter_map(it => if it == outing { now } else { some(it) })
  if change is :chosen | :pinned { season.add(outing) }
  if change == :pinned { season.toggle_pin(outing.id) }
  if change == :left_nobody_out { members.retain(member => member.name == "Alan Pryce") }
  Club(members, on_offer, season)
}

pub fn outing_after(change: Elsewhere, outing: Outing) -> Outing? {
  match change {
    :renamed => Outing { ..outing, name: "Picnic" }
    :given_another_interest => Outing { ..outing, interest: :food }
    :moved_to_another_day => Outing { ..outing, day: :monday }
    :repriced => Outing { ..outing, price: 1 }
    :given_another_walk => Outing { ..outing, walk: 1 }
    :deleted => none
    :chosen | :pinned | :left_nobody_out => copy outing
  }
}

// A tab that's frozen doesn't hear of the save.
pub fn save_elsewhere(tab: BrowserTab, club: Club, is_heard: Bool = true) {
  tab.store(:local, "club", json.encode(club), is_heard: is_heard)
}
