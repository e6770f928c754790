// Facts about counting heads, which the longer proofs rest on. None of this is ever run.
import ./bottlenecks {
  bottleneck, bound, have_limits, no_bound_is_passed, seats_on, suits_another,
  the_bottleneck_is_met,
}
import ./reach { Member, Outing, has_outing, headcount, suits }

pub spec fn is_choice(mix: [Outing], options: [Outing], max_outings: Int) -> Bool {
  mix.size <= max_outings and every outing in mix { options.has(outing) }
}

pub spec fn without(outings: [Outing], unwanted: Outing) -> [Outing] {
  outings.filter(outing => outing != unwanted)
}

pub spec fn apart_from(outings: [Outing], unwanted: [Outing]) -> [Outing] {
  outings.filter(outing => not unwanted.has(outing))
}

pub spec fn unreached(members: [Member], outings: [Outing]) -> [Member] {
  members.filter(member => not any outing in outings { suits(outing, member) })
}

// How many would go on an outing if there were no others.
pub spec fn turnout(members: [Member], outing: Outing) -> Int {
  fans = members.count(member => suits(outing, member))
  if outing.seats is some(seats) { min(fans, seats) } else { fans }
}

spec fn is_ranked(members: [Member], outings: [Outing]) -> Bool {
  every i in 1..outings.size {
    turnout(members, outings[i - 1]) >= turnout(members, outings[i])
  }
}

pub spec fn turnout_of_first(members: [Member], ranked: [Outing], max_outings: Size) -> Int {
  ranked[..min(max_outings, ranked.size)].sum(outing => turnout(members, outing))
}

pub proof fn more_outings_reach_no_fewer(members: [Member], fewer: [Outing], more: [Outing]) {
  require every outing in fewer { more.has(outing) }
  claim headcount(members, fewer) <= headcount(members, more)

  the_bottleneck_is_met(members, more)
  no_bound_is_passed(members, fewer, bottleneck(members, more))
}

pub proof fn same_outings_reach_as_many(members: [Member], these: [Outing], those: [Outing]) {
  require every outing in these { those.has(outing) }, every outing in those { these.has(outing) }
  claim headcount(members, these) == headcount(members, those)

  more_outings_reach_no_fewer(members, these, those)
  more_outings_reach_no_fewer(members, those, these)
}

pub proof fn an_easier_outing_reaches_no_fewer(
  members: [Member],
  others: [Outing],
  harder: Outing,
  easier: Outing,
) {
  require easier == Outing { ..harder, price: easier.price, walk: easier.walk }
  require easier.price <= harder.price, easier.walk <= harder.walk, not others.has(easier)
  claim headcount(members, others + [harder]) <= headcount(members, others + [easier])

  full = bottleneck(members, others + [easier])
  in_its_place = full.map(outing => if outing == easier { harder } else { outing })
  the_bottleneck_is_met(members, others + [easier])
  no_bound_is_passed(members, others + [harder], in_its_place)
  prove every member in members {
    if suits_another(member, others + [harder], in_its_place) {
      suits_another(member, others + [easier], full)
    }
  }
}

pub proof fn no_outing_adds_more_than_its_turnout(
  members: [Member],
  others: [Outing],
  outing: Outing,
) {
  claim headcount(members, others + [outing])
    <= headcount(members, others) + turnout(members, outing)

  full = bottleneck(members, others)
  the_bottleneck_is_met(members, others)
  no_bound_is_passed(members, others + [outing], full)
  prove every member in members {
    if suits_another(member, others + [outing], full) {
      suits_another(member, others, full) or suits(outing, member)
    }
  }

  if outing.seats is not none {
    no_bound_is_passed(members, others + [outing], full + [outing])
    prove every member in members {
      if suits_another(member, others + [outing], full + [outing]) {
        suits_another(member, others, full)
      }
    }
  }
}

pub proof fn one_more_member_adds_one_at_most(members: [Member], outings: [Outing], at: Int) {
  require 0 <= at < members.size
  claim headcount(members[..at + 1], outings)
    == headcount(members[..at], outings) + Int(has_outing(members, outings, at))

  (before, after) = (members[..at], members[..at + 1])
  the_bottleneck_is_met(before, outings)
  the_bottleneck_is_met(after, outings)
  no_bound_is_passed(before, outings, bottleneck(after, outings))
  no_bound_is_passed(after, outings, bottleneck(before, outings))
}

pub proof fn heads_add_up(members: [Member], outings: [Outing], count: Int) {
  require 0 <= count <= members.size
  decreases count
  claim headcount(members[..count], outings)
    == range_list(0, count).count(at => has_outing(members, outings, at))

  if count > 0 {
    heads_add_up(members, outings, count - 1)
    one_more_member_adds_one_at_most(members, outings, count - 1)
  } else {
    the_bottleneck_is_met(members[..0], outings)
    no_bound_is_passed(members[..0], outings, [])
  }
}

// The fans of the outings that aren't in the bottleneck are sure of a seat, whatever is added. So
// they can be counted, and then left aside along with those outings.
pub proof fn reach_in_two_parts(
  members: [Member],
  chosen: [Outing],
  full: [Outing],
  more: [Outing],
) {
  require have_limits(full), every outing in full { chosen.has(outing) }
  require bound(members, chosen, full) == headcount(members, chosen)

  spec roomy = apart_from(chosen, full)
  spec rest = unreached(members, roomy)
  claim headcount(members, chosen + more) == members.size - rest.size + headcount(rest, full + more)
  claim members.size - rest.size + seats_on(full) == headcount(members, chosen)

  settled = members.count(member => suits_another(member, chosen, full))
  prove rest == members.filter(member => not suits_another(member, chosen, full))
  prove settled == members.size - rest.size
  prove headcount(members, chosen + more) <= settled + headcount(rest, full + more) by {
    neck = bottleneck(rest, full + more)
    the_bottleneck_is_met(rest, full + more)
    no_bound_is_passed(members, chosen + more, neck)
    prove every member in members {
      if suits_another(member, chosen + more, neck) {
        suits_another(member, chosen, full) or suits_another(member, full + more, neck)
      }
    }
  }

  whole = bottleneck(members, chosen + more)
  (inside, outside) = (whole.filter(outing => roomy.has(outing)), apart_from(whole, roomy))
  the_bottleneck_is_met(members, chosen + more)
  no_bound_is_passed(members, chosen, full + inside)
  no_bound_is_passed(rest, full + more, outside)
  prove seats_on(whole) == seats_on(inside) + seats_on(outside)
  prove seats_on(full + inside) == seats_on(full) + seats_on(inside)
  prove every member in members {
    if suits_another(member, chosen, full + inside) {
      suits_another(member, chosen, full) and suits_another(member, chosen + more, whole)
    }
  }

  prove every member in members {
    if not suits_another(member, chosen, full) and suits_another(member, full + more, outside) {
      suits_another(member, chosen + more, whole)
    }
  } by {
    prove every outing in full + more {
      if suits(outing, member) and not outside.has(outing) {
        not roomy.has(outing) and not whole.has(outing) and (chosen + more).has(outing)
      }
    }
  }

  prove members.count(member => suits_another(member, chosen, full + inside))
      + rest.count(member => suits_another(member, full + more, outside))
    <= members.count(member => suits_another(member, chosen + more, whole))
}

pub proof fn choice_without_first(rival: [Outing], options: [Outing], max_outings: Int) {
  require is_choice(rival, options, max_outings), options.size > 0, rival.has(options[0])
  claim is_choice(without(rival, options[0]), options[1..], max_outings - 1)
}

// This is why the search may skip a branch. An outing adds no more than its turnout, and a rival
// that passes over the first one has to make do with one whose turnout is no higher.
pub proof fn no_choice_beats_the_ceiling(
  members: [Member],
  full: [Outing],
  ranked: [Outing],
  max_outings: Size,
  rival: [Outing],
) {
  require is_ranked(members, ranked), is_choice(rival, ranked, max_outings)
  claim headcount(members, full + rival)
    <= headcount(members, full) + turnout_of_first(members, ranked, max_outings)

  if rival.is_empty() { return }
  if rival.has(ranked[0]) {
    rest = without(rival, ranked[0])
    no_choice_beats_the_ceiling(members, full, ranked[1..], max_outings - 1, rest)
    no_outing_adds_more_than_its_turnout(members, full + rest, ranked[0])
    more_outings_reach_no_fewer(members, full + rival, full + rest + [ranked[0]])
  } else {
    no_choice_beats_the_ceiling(members, full, ranked[1..], max_outings, rival)
  }
}
