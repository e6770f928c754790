// An outing as it's being typed into its form, before it's saved.
import unicode
import ./reach { Interest, Member, Metres, Outing, Price, Weekday }
import ./seat_limit
import ./tailoring { made_for }

// A new outing goes by this id until it's saved. None that's on offer has it.
const unsaved_id = -1

pub data Draft {
  name: Text,
  interest: Interest,
  day: Weekday,
  price: Price?,  // This and the walk are none while they're blank or mistyped.
  walk: Metres?,
  seats: Text,

  // The outing that's being changed, as the form last saw it on offer. It's none for a new one.
  seen: Outing?,
}

// What another tab has done to the outing that's being changed.
pub type Interference = changed(Outing) | deleted

pub fn Draft.of(outing: Outing) -> Draft {
  Draft {
    name: outing.name,
    interest: outing.interest,
    day: outing.day,
    price: outing.price,
    walk: outing.walk,
    seats: seat_limit.write(outing.seats),
    seen: outing,
  }
}

pub fn Draft.fitted_to(people: [Member]) -> Draft {
  Draft { ..Draft.of(made_for(people, unsaved_id)), seen: none }
}

pub fn Draft.id(self) -> Int { @seen?.id else unsaved_id }

pub fn Draft.are_seats_mistyped(self) -> Bool { seat_limit.read(@seats) == :mistyped }

// This is none while the price or the walk is blank, or either of those or the seats is mistyped.
pub fn Draft.outing(self) -> Outing? {
  if @are_seats_mistyped() { return none }
  Outing {
    id: @id(),
    name: unicode.trim(@name),
    interest: @interest,
    day: @day,
    price: try @price,
    walk: try @walk,
    seats: seat_limit.read(@seats).seats(),
  }
}

// Takes in whatever another tab has done to the outing since it was seen, and says what that was.
pub fn Draft.catch_up(edit self, on_offer: [Outing]) -> Interference? {
  seen = try copy @seen
  if on_offer.has(seen) { return none }
  latest = on_offer.first_where(outing => outing.id == seen.id) else {
    // There's nothing left to save onto. The draft becomes that of a new outing, so that what was
    // typed can still be put on offer.
    @seen = none
    return :deleted
  }

  // A field that has been changed here stays as it was typed.
  if @name == seen.name { @name = latest.name }
  if @interest == seen.interest { @interest = latest.interest }
  if @day == seen.day { @day = latest.day }
  if @price == seen.price { @price = latest.price }
  if @walk == seen.walk { @walk = latest.walk }
  if not @are_seats_mistyped() and seat_limit.read(@seats).seats() == seen.seats {
    @seats = seat_limit.write(latest.seats)
  }

  @seen = latest
  :changed(latest)
}
