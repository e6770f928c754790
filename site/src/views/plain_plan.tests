// What the dashboard should show, worked out slowly from the brief. This shares only types with the
// page's own code, so that a slip there isn't repeated here.
import ../club { Club }
import ../plain_seats { can_go, going, not_going }
import ../reach { Member, Outing }

pub data Plan {
  members: List<Member>,
  on_offer: List<Outing>,
  max_outings: Int,
  chosen: List<Outing> = [],
  pinned: List<Outing> = [],
  selected: List<Member> = [],
}

// An addition or a swap, with the title that the page gives it and the outings that it leads to.
pub data Move { title: Text, after: List<Outing> }

// Those who would have an outing, in a season of the outings with these names.
pub fn goers(club: Club, outing_names: [Text]) -> List<Member> {
  going(club.members, club.outings.filter(outing => outing_names.has(outing.name)))
}

pub fn Plan.total(self, outings: [Outing]) -> Int { going(@members, outings).size }

pub fn Plan.left_out(self) -> List<Member> { not_going(@members, @chosen) }

pub fn Plan.winners(self, move: Move) -> List<Member> { @with_a_seat(@left_out(), move.after) }

pub fn Plan.losers(self, move: Move) -> List<Member> {
  before = going(@members, @chosen)
  not_going(@members, move.after).filter(member => before.has(member))
}

// Those of these people who'd have an outing, when all of the members are after one.
pub fn Plan.with_a_seat(self, people: [Member], outings: [Outing]) -> List<Member> {
  going(@members, outings).filter(member => people.has(member))
}

pub fn Plan.fans(self, outing: Outing) -> Int { @members.count(member => can_go(member, outing)) }

pub fn Plan.seats_taken(self, outing: Outing) -> Int {
  min(@fans(outing), outing.seats else @members.size)
}

pub fn Plan.wanted_by(self, member: Member) -> List<Outing> {
  @chosen.filter(outing => member.interests.has(outing.interest))
}

// The people beside each reason: nothing appeals, the day, the price, the walk and no seat left.
pub fn Plan.reasons(self) -> List<List<Member>> {
  people = if @selected.is_empty() { @left_out() } else { @selected }
  [
    people.filter(it => @wanted_by(it).is_empty()),
    people.filter(it => @wanted_by(it).any(outing => not it.free_days.has(outing.day))),
    people.filter(it => @wanted_by(it).any(outing => outing.price > it.budget)),
    people.filter(it => @wanted_by(it).any(outing => outing.walk > it.longest_walk)),
    people.filter(it => @chosen.any(outing => can_go(it, outing))),
  ]
}

pub fn Plan.additions(self) -> List<Move> {
  if @chosen.size == @max_outings { return [] }
  @unchosen().map(outing => Move { title: "Add {outing.name}", after: @chosen + [outing] })
}

pub fn Plan.swaps(self) -> List<Move> {
  @unchosen().flat_map(incoming => {
    @unpinned().map(outgoing => Move {
      title: "Swap {outgoing.name} for {incoming.name}",
      after: @swapped(outgoing, incoming),
    })
  })
}

// The moves that the page may suggest. There are several if they tie on every count.
pub fn Plan.best_of(self, moves: [Move]) -> List<Move> {
  var best = moves.filter(it => @total(it.after) > @total(@chosen))
  if not @selected.is_empty() {
    best.retain(it => not @with_a_seat(@selected, it.after).is_empty())
  }

  best = highest(best, it => @with_a_seat(@selected, it.after).size)
  best = highest(best, it => @total(it.after))
  highest(best, it => -@losers(it).size)
}

pub fn Plan.unchosen(self) -> List<Outing> { @on_offer.filter(outing => not @chosen.has(outing)) }

pub fn Plan.unpinned(self) -> List<Outing> { @chosen.filter(outing => not @pinned.has(outing)) }

pub fn Plan.swapped(self, outgoing: Outing, incoming: Outing) -> List<Outing> {
  @chosen.map(outing => if outing == outgoing { incoming } else { outing })
}

// The pins, and then the outings with the most fans. A tie goes to the one that was offered first.
pub fn Plan.popular_mix(self) -> List<Outing> {
  ranked = @on_offer.filter(it => not @pinned.has(it)).sorted_by(it => -@fans(it))
  @kept() + ranked[..min(ranked.size, @max_outings - @pinned.size)]
}

// This tries every mix that keeps the pins.
pub fn Plan.best_total(self) -> Int {
  var mixes: List<List<Outing>> = [@kept()]
  for outing in @on_offer.filter(it => not @pinned.has(it)) {
    with_room = mixes.filter(mix => mix.size < @max_outings)
    mixes.append(with_room.map(mix => mix + [outing]))
  }

  mixes.map(mix => @total(mix)).max() else 0
}

pub fn Plan.kept(self) -> List<Outing> { @chosen.filter(outing => @pinned.has(outing)) }

pub fn Plan.toggle_pin(edit self, outing: Outing) {
  @pinned = @on_offer.filter(it => @pinned.has(it) != (it == outing))
}

// Whoever gets an outing leaves the selection.
pub fn Plan.choose(edit self, outings: [Outing]) {
  @chosen = outings
  @selected = @left_out().filter(member => @selected.has(member))
}

pub fn Plan.toggle_selected(edit self, member: Member) {
  @selected = @members.filter(it => @selected.has(it) != (it == member))
}

fn highest(moves: [Move], score: fn(Move) -> Int) -> List<Move> {
  moves.filter(move => moves.all(other => score(other) <= score(move)))
}

// The rest of this file is what the page should say, word for word.

pub fn Plan.tally(self, outing: Outing) -> Text {
  (taken, fans) = (@seats_taken(outing), @fans(outing))
  waiting = if taken < fans { ", {fans - taken} waiting" } else { "" }
  cost = @total(@chosen) - @total(@chosen.filter(other => other != outing))
  noun = if cost == 1 { "person" } else { "people" }
  "{taken} going{waiting}. Taking it out would cost {cost} {noun}."
}

// In a random club, every price is in whole pounds and every walk is under a kilometre.
pub fn Plan.obstacles(self, member: Member) -> List<Text> {
  if @wanted_by(member).is_empty() { return ["Nothing in the season appeals."] }
  @wanted_by(member).map(outing => {
    (pounds, metres) =
      ((outing.price - member.budget).units / 100, outing.walk - member.longest_walk)
    var parts = List<Text>()
    if not member.free_days.has(outing.day) { parts.push("not free on {outing.day.label}s") }
    if pounds > 0 { parts.push("£{pounds} over budget") }
    if metres > 0 { parts.push("{metres} m too far") }
    if parts.is_empty() { parts.push("full, with no seat left") }
    "{outing.name}: {in_a_list(parts)}."
  })
}

pub fn Plan.options_for(self, member: Member) -> Text {
  if not @on_offer.any(outing => can_go(member, outing)) {
    return "None of the outings on offer would suit."
  }

  var (with_room, without) = (List<Text>(), List<Text>())
  for outing in @unchosen().filter(it => can_go(member, it)) {
    has_seat = going(@members, @chosen + [outing]).has(member)
    if has_seat { with_room.push(outing.name) } else { without.push(outing.name) }
  }

  var parts = List<Text>()
  if not with_room.is_empty() { parts.push("Could go on: {with_room.join(", ")}.") }
  if not without.is_empty() { parts.push("Too few seats on: {without.join(", ")}.") }
  if parts.is_empty() { "None of the other outings on offer would suit." } else { parts.join(" ") }
}

pub fn Plan.story_of(self, move: Move, is_swap: Bool) -> Text {
  var story = "Brings in {who(@winners(move))}"
  if @selected.size > 1 {
    story.add(" ({@with_a_seat(@selected, move.after).size} of the selected)")
  }

  if not @losers(move).is_empty() {
    story.add(", but leaves out {who(@losers(move))}")
  } else if is_swap {
    story.add(", and loses nobody")
  }

  "{story}. That makes {@total(move.after)}."
}

pub fn Plan.why_nothing_is_suggested(self) -> Text {
  if @left_out().is_empty() { return "There’s nobody left to include." }
  people = if @selected.is_empty() { @left_out() } else { @selected }
  if not people.any(member => @on_offer.any(outing => can_go(member, outing))) {
    return "None of the outings on offer suits them. Changing a day, a price or a walk might."
  }

  if @chosen.size < @max_outings {
    expect @on_offer.any(outing => outing.seats is not none)
    return "No other outing on offer would get them a seat. More seats on one that suits them might."
  }

  pins = if @pinned.is_empty() { "" } else { "with these pins " }
  if @selected.is_empty() {
    "The season is full, and {pins}no single swap reaches more people."
  } else {
    "The season is full, and {pins}no swap that includes them raises the total."
  }
}

pub fn signed(change: Int) -> Text {
  "{if change > 0 { "+" } else if change < 0 { "−" } else { "" }}{change.abs()}"
}

fn who(people: [Member]) -> Text {
  if people.size > 3 { "{people.size} people" } else { in_a_list(people.map(it => it.name)) }
}

fn in_a_list(parts: [Text]) -> Text {
  if parts is [a, b, c] { "{a}, {b} and {c}" } else { parts.join(" and ") }
}
