// Everything that the secretary works on: the replies, the outings on offer and the season.
import json { Json }
import ./reach { Member, Outing, has_outing }
import ./season { Season, has_distinct_ids, keeps_pins, swapped }

pub type Club {
  pub readonly members: List<Member>,
  pub readonly outings: List<Outing>,
  pub readonly season: Season,
}
  // Nobody is listed twice, so nobody can be counted twice.
  claim has_distinct_names(@members)
  claim has_distinct_ids(@outings)
  // allow(slow-guard): a season has at most ten outings.
  claim every outing in @season.outings { @outings.has(outing) }
  // These hold for every way of changing a club, including any that's added later.
  claim every method except [set_members, add_members] { @members == old @members }
  claim every method except [offer, save_outing, delete_outing] { @outings == old @outings }
  claim every method {
    every id in old @season.pins { @season.has(id) }
  }
  claim every method except [toggle_pin, save_outing] { keeps_pins(old @season, @season) }

pub Club is Json

fn has_distinct_names(members: [Member]) -> Bool {
  every later in 0..members.size {
    every earlier in 0..later { members[earlier].name != members[later].name }
  }
}

// This doesn't rest on the wording of `has_distinct_names`, and so would catch a slip in it.
pub proof fn nobody_is_listed_twice(club: Club, name: Text) {
  claim club.members.count(member => member.name == name) <= 1
}

pub fn Club.new(members: [Member], outings: [Outing], season: Season) -> Club {
  require has_distinct_names(members), has_distinct_ids(outings)
  require every outing in season.outings { outings.has(outing) }
  claim result.members == members and result.outings == outings and result.season == season

  Club { members, outings, season }
}

// Whether `season` may take the place of the club's own.
pub fn Club.allows(self, season: Season) -> Bool {
  claim result
    == (keeps_pins(@season, season) and every outing in season.outings { @outings.has(outing) })

  season.pins == @season.pins
    and @season.outings.all(
      outing => not @season.is_pinned(outing.id) or season.outings.has(outing)
    )
    and season.outings.all(outing => @outings.has(outing))
}

pub fn Club.set_season(edit self, season: Season) {
  require @allows(season)
  claim @season == season

  @season = season
}

pub fn Club.toggle_pin(edit self, id: Int) {
  claim @season.is_pinned(id) == old (@season.has(id) and not @season.is_pinned(id))
  claim every other: Int {
    other == id or @season.is_pinned(other) == old @season.is_pinned(other)
  }

  claim @season.outings == old @season.outings and @season.max_outings == old @season.max_outings

  @season.toggle_pin(id)
}

// Changes an outing, in the season too. It has to be just as the secretary has `seen` it, since
// another tab may by now have given it other details.
pub fn Club.save_outing(edit self, seen: Outing, outing: Outing) {
  require @outings.has(seen), outing.id == seen.id
  claim @outings.has(outing) and @season.pins == old @season.pins
  claim every other in old @outings { other == seen or @outings.has(other) }
  claim every other in @outings { other == outing or (old @outings).has(other) }
  claim @season.outings == swapped(old @season.outings, outing.id, outing)
  claim @season.max_outings == old @season.max_outings

  @outings = @outings.map(it => if it.id == outing.id { outing } else { it })
  @season.revise(outing)
}

// Puts an outing on offer under a new id, so that it takes no other's place.
pub fn Club.offer(edit self, outing: Outing, new_id: Int) {
  require every other in @outings { other.id != new_id }
  claim @outings == old @outings + [Outing { ..outing, id: new_id }]
  claim @season == old @season

  @outings.push(Outing { ..outing, id: new_id })
}

// The outing has to be just as the secretary has `seen` it. A pinned one stays.
pub fn Club.delete_outing(edit self, seen: Outing) {
  require @outings.has(seen)
  claim keeps_pins(old @season, @season) and @season.max_outings == old @season.max_outings
  claim every other in old @outings { other == seen or @outings.has(other) }
  claim if old @season.is_pinned(seen.id) {
    identical(self, old self)
  } else {
    @outings == (old @outings).filter(outing => outing.id != seen.id)
      and @season.outings == old @season.others(seen.id)
  }

  if @season.is_pinned(seen.id) { return }
  @season.remove(seen.id)
  @outings.retain(outing => outing.id != seen.id)
}

// The outings and the season stay, and reach whom they now can.
pub fn Club.set_members(edit self, members: [Member]) {
  require has_distinct_names(members)
  claim @members == members and @season == old @season

  @members = members
}

// Late replies go after those already there. The outings and the season stay.
pub fn Club.add_members(edit self, late: [Member]) {
  require has_distinct_names(@members + late)
  claim @members == old @members + late and @season == old @season

  // Nobody loses their outing to a latecomer, though they may be moved to another.
  claim every at in 0..old @members.size {
    has_outing(@members, @season.outings, at) == old has_outing(@members, @season.outings, at)
  }

  @members.extend(late)
}
