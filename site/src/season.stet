// The outings that have been chosen, and which of them are pinned.
import json { Json }
import ./reach { Outing }

pub const longest_season = 10

// How many outings a season has room for.
pub type MaxOutings = Int where 1 <= it <= longest_season

pub type Season {
  pub readonly max_outings: MaxOutings,
  pub readonly outings: List<Outing>,
  pub readonly pins: List<Int>,  // These are the ids of the pinned outings.
}
  claim @outings.size <= @max_outings
  claim has_distinct_ids(@outings)
  // allow(slow-guard): a season has at most ten outings.
  claim every id in @pins { @outings.any(outing => outing.id == id) }

// Plans that are already saved call this field "places", so that stays its name there.
pub Season is Json { max_outings as "places" }

pub fn has_distinct_ids(outings: [Outing]) -> Bool {
  every later in 0..outings.size {
    every earlier in 0..later { outings[earlier].id != outings[later].id }
  }
}

// Whether every outing that was pinned is still there, unchanged and still pinned.
pub spec fn keeps_pins(before: Season, after: Season) -> Bool {
  after.pins == before.pins and every outing in before.outings {
    if before.pins.has(outing.id) { after.outings.has(outing) }
  }
}

// This would catch a slip in the wording of `keeps_pins`, which many claims rest on.
pub proof fn no_pinned_outing_is_lost(before: Season, after: Season) {
  require keeps_pins(before, after)
  claim every outing in before.outings {
    if before.is_pinned(outing.id) { after.outings.has(outing) and after.is_pinned(outing.id) }
  }
}

pub spec fn swapped(outings: [Outing], outgoing_id: Int, incoming: Outing) -> [Outing] {
  outings.map(outing => if outing.id == outgoing_id { incoming } else { outing })
}

pub proof fn no_outing_is_there_twice(season: Season, outing: Outing) {
  claim season.outings.count(other => other.id == outing.id) <= 1
}

pub fn Season.new(max_outings: MaxOutings) -> Season {
  Season { max_outings, outings: [], pins: [] }
}

// Other claims are worded with these four, so a slip in one would be in both the code and its
// claim.
pub fn Season.has(self, id: Int) -> Bool {
  claim result == @outings.map(outing => outing.id).has(id)

  @outings.any(outing => outing.id == id)
}

pub fn Season.is_pinned(self, id: Int) -> Bool {
  claim result == any pin in @pins { pin == id }

  @pins.has(id)
}

pub fn Season.has_room(self) -> Bool {
  claim result == (@outings.size != @max_outings)

  @outings.size < @max_outings
}

// The outings in the season, apart from the one with this id.
pub fn Season.others(self, id: Int) -> List<Outing> {
  claim every outing in result { @outings.has(outing) }
  claim every outing in @outings { result.has(outing) == (outing.id != id) }

  @outings.filter(outing => outing.id != id)
}

// Returns false if the season is full, or already has the outing.
pub fn Season.add(edit self, outing: Outing) -> ignorable Bool {
  claim result == (old @has_room() and not old @has(outing.id))
  claim if result { @outings == old @outings + [outing] } else { identical(self, old self) }
  claim keeps_pins(old self, self) and @max_outings == old @max_outings

  if not @has_room() or @has(outing.id) { return false }
  @outings.push(outing)
  true
}

// A pinned outing stays.
pub fn Season.remove(edit self, id: Int) {
  claim keeps_pins(old self, self) and @max_outings == old @max_outings
  claim @outings == if @is_pinned(id) { old @outings } else { old @others(id) }

  if not @is_pinned(id) { @outings = @others(id) }
}

// Puts one outing in the place of another. Returns false if that other is pinned or isn't there, or
// if the season already has the new one.
pub fn Season.swap(edit self, outgoing_id: Int, incoming: Outing) -> ignorable Bool {
  claim result == old (@has(outgoing_id) and not @is_pinned(outgoing_id) and not @has(incoming.id))
  claim if not result { identical(self, old self) }
  claim if result { @outings == swapped(old @outings, outgoing_id, incoming) }

  claim keeps_pins(old self, self) and @max_outings == old @max_outings

  if @is_pinned(outgoing_id) or @has(incoming.id) { return false }
  at = @outings.find_where(outing => outing.id == outgoing_id) else return false
  @outings[at] = incoming
  true
}

// Brings an outing's details up to date, if it's in the season.
pub fn Season.revise(edit self, outing: Outing) {
  claim @outings == swapped(old @outings, outing.id, outing)
  claim @pins == old @pins and @max_outings == old @max_outings

  @outings = @outings.map(it => if it.id == outing.id { outing } else { it })
}

// Takes out everything that isn't pinned.
pub fn Season.clear(edit self) {
  claim keeps_pins(old self, self) and @max_outings == old @max_outings
  claim @outings == (old @outings).filter(outing => @pins.has(outing.id))

  @outings = @outings.filter(outing => @pins.has(outing.id))
}

// Only an outing that's in the season can be pinned.
pub fn Season.toggle_pin(edit self, id: Int) {
  claim @is_pinned(id) == (@has(id) and not old @is_pinned(id))
  claim every other: Int { other == id or @is_pinned(other) == old @is_pinned(other) }
  claim @outings == old @outings and @max_outings == old @max_outings

  if @is_pinned(id) { @pins.retain(other => other != id) } else if @has(id) { @pins.push(id) }
}

pub fn Season.can_resize(self, max_outings: Int) -> Bool {
  claim result == (1 <= max_outings <= 10 and @outings.size <= max_outings)

  max(1, @outings.size) <= max_outings <= longest_season
}

// The season never shrinks so far that an outing would have to go.
pub fn Season.resize(edit self, max_outings: Int) {
  claim @max_outings == if old @can_resize(max_outings) { max_outings } else { old @max_outings }
  claim @outings == old @outings and @pins == old @pins

  if @can_resize(max_outings) { @max_outings = max_outings }
}
