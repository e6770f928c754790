// Ways to fit an outing to the people who are left out.
import ./lemmas
import ./reach {
  Interest, Member, Metres, Outing, Pounds, Price, Weekday, headcount, popularity, reach, suits,
}
import ./season { Season, swapped }

// What saving an outing with these details would do to the season's total.
pub fn change_in_total(members: [Member], season: Season, revised: Outing) -> Int {
  // `Club.save_outing` claims to leave the season with just these outings.
  spec saved = swapped(season.outings, revised.id, revised)
  claim headcount(members, season.outings) + result == headcount(members, saved)

  // Nothing is promised for leaving an outing as it is.
  claim if season.outings.has(revised) { result == 0 }

  var after = copy season
  after.revise(revised)
  reach(members, after.outings) - reach(members, season.outings)
}

// The smallest cut in price that would bring more people in, beside the `others` in the season.
pub fn cheaper(members: [Member], others: [Outing], outing: Outing) -> Outing? {
  require every other in others { other.id != outing.id }
  claim if result is some(it) {
    it == Outing { ..outing, price: it.price }
      and it.price < outing.price
      and brings_in_more(members, others, it, outing)
  }

  // No smaller cut would do, and there's a hint whenever a cut would help.
  claim every price: Price {
    if brings_in_more(members, others, Outing { ..outing, price }, outing) {
      result is some(it) and it.price >= price
    }
  }

  smallest_cut(members, others, outing, :price)
}

// The smallest cut in the walk that would bring more people in.
pub fn shorter(members: [Member], others: [Outing], outing: Outing) -> Outing? {
  require every other in others { other.id != outing.id }
  claim if result is some(it) {
    it == Outing { ..outing, walk: it.walk }
      and it.walk < outing.walk
      and brings_in_more(members, others, it, outing)
  }

  claim every walk: Metres {
    if brings_in_more(members, others, Outing { ..outing, walk }, outing) {
      result is some(it) and it.walk >= walk
    }
  }

  smallest_cut(members, others, outing, :walk)
}

spec fn brings_in_more(members: [Member], others: [Outing], cut: Outing, outing: Outing) -> Bool {
  headcount(members, others + [cut]) > headcount(members, others + [outing])
}

// A price is cut by the penny, and a walk by the metre.
pub type Demand = price | walk
type Amount = Int where 0 <= it

// A deeper cut never reaches fewer, so this halves the gap between an amount that's low enough and
// one that isn't.
fn smallest_cut(members: [Member], others: [Outing], outing: Outing, demand: Demand) -> Outing? {
  require every other in others { other.id != outing.id }
  claim if result is some(it) {
    it == cut_to(amount_of(demand, it), demand, outing)
      and amount_of(demand, it) < amount_of(demand, outing)
      and brings_in_more(members, others, it, outing)
  }

  claim every amount: Amount {
    if brings_in_more(members, others, cut_to(amount, demand, outing), outing) {
      result is some(it) and amount_of(demand, it) >= amount
    }
  }

  prove every low: Amount {
    every high: Amount {
      if low <= high {
        headcount(members, others + [cut_to(high, demand, outing)])
          <= headcount(members, others + [cut_to(low, demand, outing)])
      }
    }
  } by {
    (harder, easier) = (cut_to(high, demand, outing), cut_to(low, demand, outing))
    lemmas.an_easier_outing_reaches_no_fewer(members, others, harder, easier)
  }

  prove every amount: Amount {
    headcount(members, others + [cut_to(amount, demand, outing)])
      <= headcount(members, others + [cut_to(0, demand, outing)])
  } by {
    lemmas.an_easier_outing_reaches_no_fewer(
      members,
      others,
      cut_to(amount, demand, outing),
      cut_to(0, demand, outing),
    )
  }

  total = reach(members, others + [outing])
  var low_enough: Amount = 0, too_high = amount_of(demand, outing)
  if reach(members, others + [cut_to(low_enough, demand, outing)]) <= total { return none }
  while too_high - low_enough > 1 {
    invariant low_enough < too_high <= amount_of(demand, outing)
    invariant brings_in_more(members, others, cut_to(low_enough, demand, outing), outing)
    invariant not brings_in_more(members, others, cut_to(too_high, demand, outing), outing)

    middle = low_enough + (too_high - low_enough) / 2
    if reach(members, others + [cut_to(middle, demand, outing)]) > total {
      low_enough = middle
    } else {
      too_high = middle
    }
  }

  cut_to(low_enough, demand, outing)
}

fn amount_of(demand: Demand, outing: Outing) -> Amount {
  match demand {
    :price => outing.price.units
    :walk => outing.walk
  }
}

fn cut_to(amount: Amount, demand: Demand, outing: Outing) -> Outing {
  match demand {
    :price => Outing { ..outing, price: Pounds.units(amount) }
    :walk => Outing { ..outing, walk: amount }
  }
}

// An unnamed outing with the interest and the day that the most of these people share, and a price
// and a walk that all of those can manage.
pub fn made_for(people: [Member], id: Int) -> Outing {
  pairings = Interest.all.flat_map(interest => {
    Weekday.all.map(day => Outing { id, name: "", interest, day, price: 0, walk: 0 })
  })

  best =
    pairings.max_by(outing => popularity(people, outing)) else panic("there are interests and days")
  keen = people.filter(member => suits(best, member))
  Outing {
    ..best,
    price: keen.map(member => member.budget).min() else 0,
    walk: keen.map(member => member.longest_walk).min() else 0,
  }
}
