// The figures behind each outing's bar.
import ./lemmas { more_outings_reach_no_fewer }
import ./reach { Member, Outing, headcount, popularity, suits, worth }
import ./season { Season }

pub data Bar {
  outing: Outing,
  fans: Size,   // This is everyone whom the outing suits.
  worth: Size,  // This is what it adds to the total, given the rest of the season.
}

pub fn bar_for(members: [Member], season: Season, outing: Outing) -> Bar {
  claim result.outing == outing and result.worth <= result.fans
  claim result.fans == members.count(member => suits(outing, member))

  // For an outing that isn't in the season, the bar promises just what adding it would give.
  claim if not season.has(outing.id) {
    headcount(members, season.outings) + result.worth
      == headcount(members, season.outings + [outing])
  }

  // For one that is, it says just what taking it out would cost.
  claim if season.outings.has(outing) {
    headcount(members, season.outings) - result.worth
      == headcount(members, season.others(outing.id))
  }

  others = season.others(outing.id)
  prove if season.outings.has(outing) {
    headcount(members, season.outings) == headcount(members, others + [outing])
  } by {
    more_outings_reach_no_fewer(members, season.outings, others + [outing])
    more_outings_reach_no_fewer(members, others + [outing], season.outings)
  }

  Bar { outing, fans: popularity(members, outing), worth: worth(members, others, outing) }
}

// The order doesn't depend on the season, so no bar moves away from under the pointer.
pub fn most_popular_first(members: [Member], outings: [Outing]) -> List<Outing> {
  claim is_permutation(result, outings)
  claim every i in 1..result.size {
    popularity(members, result[i - 1]) >= popularity(members, result[i])
  }

  outings.sorted_by(outing => -popularity(members, outing))
}
