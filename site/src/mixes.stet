// Whole seasons to compare with. Each keeps what's pinned, and fills the rest of the season.
import ./bars { most_popular_first }
import ./bottlenecks
import ./club { Club }
import ./lemmas { is_choice, more_outings_reach_no_fewer }
import ./reach { Member, Outing, headcount, popularity }
import ./search { Contest, search }
import ./season { Season, has_distinct_ids, keeps_pins }

// This keeps a search to a fraction of a second, and is far more than the sample club needs.
pub const usual_effort = 3_000_000

// `is_certain` is false if the search ran out of effort, so that a better mix may exist.
pub data BestMix { season: Season, is_certain: Bool }

pub fn best_mix(
  members: [Member],
  on_offer: [Outing],
  season: Season,
  effort: Int = usual_effort,
) -> BestMix {
  require has_distinct_ids(on_offer), every outing in season.outings { on_offer.has(outing) }
  spec pinned = season.outings.filter(outing => season.is_pinned(outing.id))
  claim keeps_pins(season, result.season) and result.season.max_outings == season.max_outings
  claim every outing in result.season.outings { on_offer.has(outing) }

  // No other way of filling the season around the pins reaches more.
  claim if result.is_certain {
    every rival: List<Outing> {
      if is_choice(rival, on_offer, season.max_outings - pinned.size) {
        headcount(members, pinned + rival) <= headcount(members, result.season.outings)
      }
    }
  }

  var filled = copy season, effort_left = effort
  filled.clear()
  contest = Contest(members, filled.outings)
  options = on_offer.filter(outing => not contest.full.has(outing))
  prove filled.outings == pinned
  (mix, _) = search(contest, options, filled.max_outings - filled.outings.size, 0, edit effort_left)
  for at, outing in mix {
    invariant filled.outings.size <= pinned.size + at
    invariant every it in filled.outings { on_offer.has(it) }

    prove on_offer.has(outing) and filled.has_room()
    prove every it in filled.outings { it.id != outing.id or it == outing }
    filled.add(outing)
    prove filled.outings.has(outing)
  }

  proof more_outings_reach_no_fewer(members, pinned + mix, filled.outings)

  // A rival gains nothing by naming a pinned outing again.
  prove every rival: List<Outing> {
    if effort_left > 0 and is_choice(rival, on_offer, season.max_outings - pinned.size) {
      headcount(members, pinned + rival) <= headcount(members, pinned + mix)
    }
  } by {
    rest = lemmas.apart_from(rival, contest.full)
    prove is_choice(rest, options, season.max_outings - pinned.size)
    more_outings_reach_no_fewer(members, pinned + rival, pinned + rest)
    prove headcount(contest.members, contest.full + rest)
      <= max(0, headcount(contest.members, contest.full + mix))
    prove headcount(contest.members, contest.full + mix) >= 0 by {
      bottlenecks.the_bottleneck_is_met(contest.members, contest.full + mix)
    }
  }

  BestMix { season: filled, is_certain: effort_left > 0 }
}

spec fn has_none_below(members: [Member], season: Season, rival: Outing) -> Bool {
  every outing in season.outings {
    season.is_pinned(outing.id) or popularity(members, outing) >= popularity(members, rival)
  }
}

// What a show of hands would choose.
pub fn popular_mix(members: [Member], on_offer: [Outing], season: Season) -> Season {
  claim keeps_pins(season, result) and result.max_outings == season.max_outings
  claim every outing in result.outings { season.outings.has(outing) or on_offer.has(outing) }

  // An outing is only passed over if the season is full of pins, or of ones that are as popular.
  claim every passed_over in on_offer {
    result.has(passed_over.id)
      or not result.has_room() and has_none_below(members, result, passed_over)
  }

  var filled = copy season
  filled.clear()
  ranked = most_popular_first(members, on_offer)
  for at, next in ranked {
    invariant every later in ranked[at..] { has_none_below(members, filled, later) }
    invariant every earlier in ranked[..at] {
      filled.has(earlier.id) or not filled.has_room() and has_none_below(members, filled, earlier)
    }

    filled.add(next)
  }

  filled
}

// This is all of a season that the mixes depend on.
pub fn only_pins(take season: Season) -> Season {
  claim result.max_outings == old season.max_outings and result.pins == old season.pins
  claim result.outings == old season.outings.filter(outing => season.is_pinned(outing.id))

  season.clear()
  season
}

// A club refuses a season that loses a pin. This says that it never refuses a mix.
pub proof fn both_mixes_are_allowed(club: Club) {
  spec start = only_pins(club.season)
  claim if best_mix(club.members, club.outings, start) returns best { club.allows(best.season) }
  claim club.allows(popular_mix(club.members, club.outings, start))
}
