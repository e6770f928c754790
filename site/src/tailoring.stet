// Ways to fit an outing to the people who are waiting for one.
import ./reach { Interest, Member, Outing, Weekday, headcount, popularity, reach, suits }
import ./season { Season, swapped }

// What saving an outing with these details would do to the season's total.
pub fn change_in_total(members: [Member], season: Season, revised: Outing) -> Int {
  // `Club.save_outing` claims to leave the season with just these outings.
  spec saved = swapped(season.outings, revised.id, revised)
  claim headcount(members, season.outings) + result == headcount(members, saved)

  // Nothing is promised for leaving an outing as it is.
  claim if season.outings.has(revised) { result == 0 }

  var after = copy season
  after.revise(revised)
  reach(members, after.outings) - reach(members, season.outings)
}

// The smallest cut in price that would bring in someone else.
pub fn cheaper(outing: Outing, waiting: [Member]) -> Outing? {
  claim if result is some(it) {
    it == Outing { ..outing, price: it.price }
      and it.price < outing.price
      and popularity(waiting, it) > popularity(waiting, outing)
  }

  // No smaller cut would do, and there's a hint whenever a cut would help.
  claim every member in waiting {
    if suits(Outing { ..outing, price: 0 }, member) and not suits(outing, member) {
      result is some(it) and it.price >= member.budget
    }
  }

  free = Outing { ..outing, price: 0 }
  priced_out = waiting.filter(member => suits(free, member) and not suits(outing, member))
  nearest = try priced_out.max_by(member => member.budget)
  Outing { ..outing, price: nearest.budget }
}

// The smallest cut in the walk that would bring in someone else.
pub fn shorter(outing: Outing, waiting: [Member]) -> Outing? {
  claim if result is some(it) {
    it == Outing { ..outing, walk: it.walk }
      and it.walk < outing.walk
      and popularity(waiting, it) > popularity(waiting, outing)
  }

  claim every member in waiting {
    if suits(Outing { ..outing, walk: 0 }, member) and not suits(outing, member) {
      result is some(it) and it.walk >= member.longest_walk
    }
  }

  seated = Outing { ..outing, walk: 0 }
  tired_out = waiting.filter(member => suits(seated, member) and not suits(outing, member))
  nearest = try tired_out.max_by(member => member.longest_walk)
  Outing { ..outing, walk: nearest.longest_walk }
}

// An unnamed outing with the interest and the day that the most of these people share, and a price
// and a walk that all of those can manage.
pub fn made_for(people: [Member], id: Int) -> Outing {
  pairings = Interest.all.flat_map(interest => {
    Weekday.all.map(day => Outing { id, name: "", interest, day, price: 0, walk: 0 })
  })

  best =
    pairings.max_by(outing => popularity(people, outing)) else panic("there are interests and days")
  keen = people.filter(member => suits(best, member))
  Outing {
    ..best,
    price: keen.map(member => member.budget).min() else 0,
    walk: keen.map(member => member.longest_walk).min() else 0,
  }
}
