// How amounts and reasons are put into words.
import ./barriers { barriers_to }
import ./reach { Member, Metres, Outing, Pounds }

pub fn money(amount: Pounds) -> Text {
  if amount.units % 100 == 0 { "£{(amount.units / 100).with_commas()}" } else { "£{amount}" }
}

// A distance is never rounded, since a few metres can decide whether someone comes.
pub fn distance(metres: Metres) -> Text {
  if metres < 1000 or metres % 100 != 0 { return "{metres.with_commas()} m" }
  if metres % 1000 == 0 { "{metres / 1000} km" } else { "{metres / 1000}.{metres % 1000 / 100} km" }
}

pub fn signed(change: Int) -> Text {
  if change > 0 { "+{change}" } else if change < 0 { "−{-change}" } else { "0" }
}

pub fn particulars(outing: Outing) -> Text {
  price = if outing.price == 0 { "Free" } else { money(outing.price) }
  limit = if outing.seats is some(seats) { " · {seats.with_noun("seat", "seats")}" } else { "" }
  "{outing.day.short} · {price} · {distance(outing.walk)}{limit}"
}

// Joins the items as a sentence would, as in "tea, cake and jam".
pub fn listed(items: [Text]) -> Text {
  last = items.last() else return ""
  if items.size == 1 { last } else { "{items[..items.size - 1].join(", ")} and {last}" }
}

// A few people are named, and more than that are counted.
pub fn who(people: [Member]) -> Text {
  if people.is_empty() { return "nobody" }
  if people.size <= 3 { listed(people.map(member => member.name)) } else { "{people.size} people" }
}

// Says what keeps a member from an outing, and by how much.
pub fn obstacles(outing: Outing, member: Member) -> Text {
  listed(barriers_to(outing, member).map(barrier => match barrier {
    :interest => "not keen on {outing.interest.name}"
    :day => "not free on {outing.day.label}s"
    :price => "{money(outing.price - member.budget)} over budget"
    :walk => "{distance(outing.walk - member.longest_walk)} too far"
    :seat => "full, with no seat left"
  }))
}

expect listed([]) == "" and listed(["a"]) == "a" and listed(["a", "b", "c"]) == "a, b and c"
expect money(12) == "£12" and money(7.5) == "£7.50" and money(0) == "£0"
expect signed(1) == "+1" and signed(0) == "0" and signed(-2) == "−2"
expect distance(950) == "950 m" and distance(1250) == "1,250 m"
expect distance(1000) == "1 km" and distance(2500) == "2.5 km"
