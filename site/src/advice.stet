// The addition and the swap that would include the most people.
import ./club { Club }
import ./lemmas
import ./reach { Member, Outing, has_outing, headcount, members_at, positions }
import ./season { Season, keeps_pins, swapped }
import ./seating { who_has_one }

// One change to the season, and the season that it leads to.
pub data Suggestion { incoming: Outing, outgoing: Outing?, season: Season }

// Who would get their first outing if the season went from `before` to `after`.
pub fn gained(members: [Member], before: [Outing], after: [Outing]) -> List<Member> {
  claim result.size == losses(members, after, before)
  claim every member in result {
    any at, it in members { it == member and loses(members, after, before, at) }
  }

  claim every at, member in members { result.has(member) or not loses(members, after, before, at) }

  (had_one, has_one) = (who_has_one(members, before), who_has_one(members, after))
  members_at(members, positions(members).filter(at => has_one[at] and not had_one[at]))
}

pub fn lost(members: [Member], before: [Outing], after: [Outing]) -> List<Member> {
  claim result.size == losses(members, before, after)
  claim every member in result {
    any at, it in members { it == member and loses(members, before, after, at) }
  }

  claim every at, member in members { result.has(member) or not loses(members, before, after, at) }

  gained(members, after, before)
}

pub proof fn gains_and_losses_add_up(members: [Member], before: [Outing], after: [Outing]) {
  claim if gained(members, before, after) returns winners
      and lost(members, before, after) returns losers {
    headcount(members, after) == headcount(members, before) + winners.size - losers.size
  }

  lemmas.heads_add_up(members, before, members.size)
  lemmas.heads_add_up(members, after, members.size)
  prove headcount(members, after) + losses(members, before, after)
    == headcount(members, before) + losses(members, after, before)
}

// Whether the season could do better than `suggestion` by changing to `rival`. To count at all, a
// rival has to raise the total, and to reach one of the selected if there are any. It then wins by
// reaching more of the selected, or else more members, or else by leaving fewer without their
// outing.
spec fn beats(
  rival: [Outing],
  suggestion: Suggestion?,
  members: [Member],
  season: Season,
  selected: [Member],
) -> Bool {
  if headcount(members, rival) <= headcount(members, season.outings) { return false }
  if not selected.is_empty() and included(members, selected, rival) == 0 { return false }
  chosen = suggestion?.season.outings else return true
  if included(members, selected, rival) != included(members, selected, chosen) {
    included(members, selected, rival) > included(members, selected, chosen)
  } else if headcount(members, rival) != headcount(members, chosen) {
    headcount(members, rival) > headcount(members, chosen)
  } else {
    losses(members, season.outings, rival) < losses(members, season.outings, chosen)
  }
}

// This would catch a slip in the wording of `beats`, which each claim that none does better rests
// on. With nobody selected, a rival that reaches more than the season and the suggestion always
// wins.
pub proof fn a_higher_total_wins(
  rival: [Outing],
  suggestion: Suggestion?,
  members: [Member],
  season: Season,
) {
  require headcount(members, rival) > headcount(members, season.outings)
  require if suggestion is some(it) {
    headcount(members, rival) > headcount(members, it.season.outings)
  }

  claim beats(rival, suggestion, members, season, [])
}

spec fn losses(members: [Member], before: [Outing], after: [Outing]) -> Int {
  range_list(0, members.size).count(at => loses(members, before, after, at))
}

spec fn loses(members: [Member], before: [Outing], after: [Outing], at: Int) -> Bool {
  has_outing(members, before, at) and not has_outing(members, after, at)
}

// How many of the selected would have a seat, when all of the members are after one.
spec fn included(members: [Member], selected: [Member], outings: [Outing]) -> Int {
  range_list(0, members.size)
    .count(at => has_outing(members, outings, at) and selected.has(members[at]))
}

// A swap changes the two outings that it names, and nothing else.
spec fn is_as_described(before: Season, swap: Suggestion) -> Bool {
  outgoing = swap.outgoing else return false
  before.outings.has(outgoing)
    and swap.season.outings == swapped(before.outings, outgoing.id, swap.incoming)
    and swap.season.max_outings == before.max_outings
}

// If anyone is `selected`, the addition is the one that reaches the most of them.
pub fn best_addition(
  members: [Member],
  on_offer: [Outing],
  season: Season,
  selected: [Member],
) -> Suggestion? {
  claim if result is some(it) {
    headcount(members, it.season.outings) > headcount(members, season.outings)
      and it.season.outings == season.outings + [it.incoming]
      and on_offer.has(it.incoming)
      and (selected.is_empty() or included(members, selected, it.season.outings) > 0)
      and keeps_pins(season, it.season)
      and it.season.max_outings == season.max_outings
      and it.outgoing is none
  }

  // No addition does better, and there's a suggestion whenever one would help.
  claim if season.has_room() {
    every outing in on_offer {
      season.has(outing.id)
        or not beats(season.outings + [outing], result, members, season, selected)
    }
  }

  best_of(additions(on_offer, season), members, season, selected)
}

// If anyone is `selected`, the swap is the one that reaches the most of them, among those that also
// raise the total.
pub fn best_swap(
  members: [Member],
  on_offer: [Outing],
  season: Season,
  selected: [Member],
) -> Suggestion? {
  claim if result is some(it) {
    headcount(members, it.season.outings) > headcount(members, season.outings)
      and keeps_pins(season, it.season)
      and is_as_described(season, it)
      and on_offer.has(it.incoming)
      and (selected.is_empty() or included(members, selected, it.season.outings) > 0)
  }

  // No swap does better, and there's a suggestion whenever one would help.
  claim every incoming in on_offer {
    every outgoing in season.outings {
      rival = swapped(season.outings, outgoing.id, incoming)
      season.has(incoming.id)
        or season.is_pinned(outgoing.id)
        or not beats(rival, result, members, season, selected)
    }
  }

  best_of(on_offer.flat_map(incoming => swaps_for(incoming, season)), members, season, selected)
}

// A club refuses a season that loses a pin. This says that it never refuses a suggestion, or a way
// to make room.
pub proof fn every_suggestion_is_allowed(club: Club, selected: [Member], incoming: Outing) {
  claim if best_addition(club.members, club.outings, club.season, selected) is some(it) {
    club.allows(it.season)
  }

  claim if best_swap(club.members, club.outings, club.season, selected) is some(it) {
    club.allows(it.season)
  }

  claim if club.outings.has(incoming) {
    every it in swaps_for(incoming, club.season) { club.allows(it.season) }
  }
}

fn additions(on_offer: [Outing], season: Season) -> List<Suggestion> {
  on_offer.filter_map(incoming => {
    var after = copy season
    if after.add(incoming) { Suggestion { incoming, outgoing: none, season: after } } else { none }
  })
}

// Every way to bring an outing in by taking out one that isn't pinned.
pub fn swaps_for(incoming: Outing, season: Season) -> List<Suggestion> {
  claim every it in result {
    it.incoming == incoming and keeps_pins(season, it.season) and is_as_described(season, it)
  }

  claim every outgoing in season.outings {
    season.has(incoming.id)
      or season.is_pinned(outgoing.id)
      or any it in result { it.outgoing == outgoing }
  }

  season.outings.filter_map(outgoing => {
    var after = copy season
    if after.swap(outgoing.id, incoming) {
      Suggestion { incoming, outgoing, season: after }
    } else {
      none
    }
  })
}

// The selected people come first, then the total. Between equals, the fewest lose their outing.
fn best_of(
  choices: [Suggestion],
  members: [Member],
  season: Season,
  selected: [Member],
) -> Suggestion? {
  claim if result is some(it) {
    choices.has(it)
      and headcount(members, it.season.outings) > headcount(members, season.outings)
      and (selected.is_empty() or included(members, selected, it.season.outings) > 0)
  }

  claim every it in choices {
    not beats(it.season.outings, result, members, season, selected)
  }

  had_one = who_has_one(members, season.outings)
  proof lemmas.heads_add_up(members, season.outings, members.size)
  is_selected = members.map(member => selected.has(member))
  total = had_one.count(it => it)
  prove total == headcount(members, season.outings)
  scored = choices.map(it => (it, score(members, is_selected, had_one, it.season.outings)))
  prove every at, (it, points) in scored {
    it == choices[at]
      and points.total == headcount(members, it.season.outings)
      and points.included == included(members, selected, it.season.outings)
      and points.losses == losses(members, season.outings, it.season.outings)
  }

  prove if selected.is_empty() {
    every it in choices { included(members, selected, it.season.outings) == 0 }
  }

  helpful =
    scored.filter(((_, it)) => it.total > total and (selected.is_empty() or it.included > 0))
  (best, _) = try helpful.max_by(((_, it)) => (it.included, it.total, -it.losses))
  best
}

data Score { included: Int, total: Int, losses: Int }

fn score(members: [Member], is_selected: [Bool], had_one: [Bool], after: [Outing]) -> Score {
  spec all = range_list(0, members.size)
  claim result.total == headcount(members, after)
  claim result.included
    == all.count(at => is_selected.get(at) == true and has_outing(members, after, at))
  claim result.losses
    == all.count(at => had_one.get(at) == true and not has_outing(members, after, at))

  proof lemmas.heads_add_up(members, after, members.size)
  (everyone, has_one) = (positions(members), who_has_one(members, after))
  Score {
    included: everyone.count(at => is_selected[at] and has_one[at]),
    total: has_one.count(it => it),
    losses: everyone.count(at => had_one[at] and not has_one[at]),
  }
}
