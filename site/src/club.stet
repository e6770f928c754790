// Everything that the secretary works on: the replies, the outings on offer and the season.
import json { Json }
import ./reach { Member, Outing }
import ./season { Season, has_distinct_ids }

pub type Club {
  pub readonly members: List<Member>,
  pub readonly outings: List<Outing>,
  pub readonly season: Season,
}
  // Nobody is listed twice, so nobody can be counted twice.
  // allow(slow-guard): this only reads the page's own save, which has at most 1,000 replies.
  claim has_distinct_names(@members)
  claim has_distinct_ids(@outings)
  claim every outing in @season.outings { @outings.has(outing) }

pub Club is Json

fn has_distinct_names(members: [Member]) -> Bool {
  every later in 0..members.size {
    every earlier in 0..later { members[earlier].name != members[later].name }
  }
}

pub fn Club.new(members: [Member], outings: [Outing], season: Season) -> Club {
  require has_distinct_names(members), has_distinct_ids(outings)
  require every outing in season.outings { outings.has(outing) }

  Club { members, outings, season }
}

pub fn Club.set_season(edit self, season: Season) {
  require every outing in season.outings { @outings.has(outing) }

  @season = season
}
