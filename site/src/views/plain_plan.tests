// What the dashboard should show, worked out slowly from the brief. This shares only types with the
// page's own code, so that a slip there isn't repeated here.
import ../plain_seats { can_go, going, not_going }
import ../reach { Member, Outing }

pub data Plan {
  members: List<Member>,
  on_offer: List<Outing>,
  places: Int,
  chosen: List<Outing> = [],
  pinned: List<Outing> = [],
  selected: List<Member> = [],
}

// An addition or a swap, with the title that the page gives it and the outings that it leads to.
pub data Move { title: Text, after: List<Outing> }

pub fn Plan.total(self, outings: [Outing]) -> Int { going(@members, outings).size }

pub fn Plan.left_out(self) -> List<Member> { not_going(@members, @chosen) }

pub fn Plan.winners(self, move: Move) -> List<Member> { @with_a_seat(@left_out(), move.after) }

pub fn Plan.losers(self, move: Move) -> List<Member> {
  before = going(@members, @chosen)
  not_going(@members, move.after).filter(member => before.has(member))
}

// Those of these people who'd have an outing, when all of the members are after one.
pub fn Plan.with_a_seat(self, people: [Member], outings: [Outing]) -> List<Member> {
  going(@members, outings).filter(member => people.has(member))
}

pub fn Plan.fans(self, outing: Outing) -> Int { @members.count(member => can_go(member, outing)) }

pub fn Plan.seats_taken(self, outing: Outing) -> Int {
  min(@fans(outing), outing.seats else @members.size)
}

pub fn Plan.wanted_by(self, member: Member) -> List<Outing> {
  @chosen.filter(outing => member.interests.has(outing.interest))
}

// The people beside each reason: nothing appeals, the day, the price, the walk and no seat left.
pub fn Plan.reasons(self) -> List<List<Member>> {
  people = if @selected.is_empty() { @left_out() } else { @selected }
  [
    people.filter(it => @wanted_by(it).is_empty()),
    people.filter(it => @wanted_by(it).any(outing => not it.free_days.has(outing.day))),
    people.filter(it => @wanted_by(it).any(outing => outing.price > it.budget)),
    people.filter(it => @wanted_by(it).any(outing => outing.walk > it.longest_walk)),
    people.filter(it => @chosen.any(outing => can_go(it, outing))),
  ]
}

pub fn Plan.additions(self) -> List<Move> {
  if @chosen.size == @places { return [] }
  @unchosen().map(outing => Move { title: "Add {outing.name}", after: @chosen + [outing] })
}

pub fn Plan.swaps(self) -> List<Move> {
  @unchosen().flat_map(incoming => {
    @unpinned().map(outgoing => Move {
      title: "Swap {outgoing.name} for {incoming.name}",
      after: @swapped(outgoing, incoming),
    })
  })
}

// The moves that the page may suggest. There are several if they tie on every count.
pub fn Plan.best_of(self, moves: [Move]) -> List<Move> {
  var best = moves.filter(it => @total(it.after) > @total(@chosen))
  if not @selected.is_empty() {
    best.retain(it => not @with_a_seat(@selected, it.after).is_empty())
  }

  best = highest(best, it => @with_a_seat(@selected, it.after).size)
  best = highest(best, it => @total(it.after))
  highest(best, it => -@losers(it).size)
}

pub fn Plan.unchosen(self) -> List<Outing> { @on_offer.filter(outing => not @chosen.has(outing)) }

pub fn Plan.unpinned(self) -> List<Outing> { @chosen.filter(outing => not @pinned.has(outing)) }

pub fn Plan.swapped(self, outgoing: Outing, incoming: Outing) -> List<Outing> {
  @chosen.map(outing => if outing == outgoing { incoming } else { outing })
}

// The pins, and then the outings with the most fans. A tie goes to the one that was offered first.
pub fn Plan.popular_mix(self) -> List<Outing> {
  ranked = @on_offer.filter(it => not @pinned.has(it)).sorted_by(it => -@fans(it))
  @kept() + ranked[..min(ranked.size, @places - @pinned.size)]
}

// This tries every mix that keeps the pins.
pub fn Plan.best_total(self) -> Int {
  var mixes: List<List<Outing>> = [@kept()]
  for outing in @on_offer.filter(it => not @pinned.has(it)) {
    with_room = mixes.filter(mix => mix.size < @places)
    mixes.append(with_room.map(mix => mix + [outing]))
  }

  mixes.map(mix => @total(mix)).max() else 0
}

pub fn Plan.kept(self) -> List<Outing> { @chosen.filter(outing => @pinned.has(outing)) }

pub fn Plan.toggle_pin(edit self, outing: Outing) {
  @pinned = @on_offer.filter(it => @pinned.has(it) != (it == outing))
}

// Whoever gets an outing leaves the selection.
pub fn Plan.choose(edit self, outings: [Outing]) {
  @chosen = outings
  @selected = @left_out().filter(member => @selected.has(member))
}

pub fn Plan.toggle_selected(edit self, member: Member) {
  @selected = @members.filter(it => @selected.has(it) != (it == member))
}

fn highest(moves: [Move], score: fn(Move) -> Int) -> List<Move> {
  moves.filter(move => moves.all(other => score(other) <= score(move)))
}
