// Facts about counting heads, which the longer proofs rest on. None of this is ever run.
import ./reach { Member, Outing, headcount, popularity, suits }

pub spec fn is_choice(mix: [Outing], options: [Outing], places: Int) -> Bool {
  mix.size <= places and every outing in mix { options.has(outing) }
}

pub spec fn without(outings: [Outing], unwanted: Outing) -> [Outing] {
  outings.filter(outing => outing != unwanted)
}

pub spec fn unreached(members: [Member], outings: [Outing]) -> [Member] {
  members.filter(member => not any outing in outings { suits(outing, member) })
}

spec fn is_ranked(members: [Member], outings: [Outing]) -> Bool {
  every i in 1..outings.size {
    popularity(members, outings[i - 1]) >= popularity(members, outings[i])
  }
}

pub spec fn fans_of_first(members: [Member], ranked: [Outing], places: Size) -> Int {
  ranked[..min(places, ranked.size)].sum(outing => popularity(members, outing))
}

pub proof fn more_outings_reach_no_fewer(members: [Member], fewer: [Outing], more: [Outing]) {
  require every outing in fewer { more.has(outing) }
  claim headcount(members, fewer) <= headcount(members, more)
}

// The outings that come second only add the people whom the first ones left out.
pub proof fn reach_in_two_parts(members: [Member], first: [Outing], second: [Outing]) {
  claim headcount(members, first + second)
    == headcount(members, first) + headcount(unreached(members, first), second)
}

pub proof fn choice_without_first(rival: [Outing], options: [Outing], places: Int) {
  require is_choice(rival, options, places), options.size > 0, rival.has(options[0])
  claim is_choice(without(rival, options[0]), options[1..], places - 1)
}

// This is why the search may skip a branch. An outing adds no more than its fans, and a rival that
// passes over the most popular one has to make do with one that has no more fans than it.
pub proof fn no_choice_beats_the_ceiling(
  members: [Member],
  ranked: [Outing],
  places: Size,
  rival: [Outing],
) {
  require is_ranked(members, ranked), is_choice(rival, ranked, places)
  claim headcount(members, rival) <= fans_of_first(members, ranked, places)

  if rival.is_empty() { return }
  if rival.has(ranked[0]) {
    no_choice_beats_the_ceiling(members, ranked[1..], places - 1, without(rival, ranked[0]))
  } else {
    no_choice_beats_the_ceiling(members, ranked[1..], places, rival)
  }
}
