// The search for the few outings that reach the most people. Taking the longest bar each time isn't
// enough, so this goes through the combinations, and skips those that can't win.
import ./bars { most_popular_first }
import ./reach { Member, Outing, headcount, left_out, popularity, reach }

pub spec fn is_choice(mix: [Outing], options: [Outing], places: Int) -> Bool {
  mix.size <= places and every outing in mix { options.has(outing) }
}

// Returns the best choice of up to `places` options, as long as that reaches more than `to_beat`.
// Each comparison of a member with an outing uses up some `effort`. Once that's gone, the search
// finishes the combination that it's on, and returns the best so far.
pub fn search(
  members: [Member],
  options: [Outing],
  places: Size,
  to_beat: Int,
  edit effort: Int,
) -> List<Outing> {
  claim is_choice(result, options, places)
  claim effort <= old effort
  tested claim if effort > 0 {
    every rival: List<Outing> {
      if is_choice(rival, options, places) {
        headcount(members, rival) <= max(to_beat, headcount(members, result))
      }
    }
  }

  if places == 0 { return [] }
  effort -= members.size * options.size
  ranked = most_popular_first(members, options)
  var best = List<Outing>(), most = 0
  for at, first in ranked {
    target = max(to_beat, most)
    if ceiling(members, ranked[at..], places) <= target { break }
    waiting = left_out(members, [first])
    still_to_beat = target - (members.size - waiting.size)
    mix = [first] + search(waiting, ranked[at + 1..], places - 1, still_to_beat, edit effort)
    total = reach(members, mix)
    if total > most { (best, most) = (mix, total) }
    if effort <= 0 { break }
  }

  best
}

// What the first few outings would reach if no two of them pleased the same person.
fn ceiling(members: [Member], ranked: [Outing], places: Size) -> Int {
  ranked[..min(places, ranked.size)].sum(outing => popularity(members, outing))
}
