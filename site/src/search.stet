// The search for the few outings that reach the most people. Taking the longest bar each time isn't
// enough, so this goes through the combinations, and skips those that can't win.
import ./bars { most_popular_first }
import ./lemmas { is_choice, without }
import ./reach { Member, Outing, headcount, unsuited, popularity, reach }

// Returns the best choice of up to `places` options, as long as that reaches more than `to_beat`.
// Each comparison of a member with an outing uses up some `effort`. Once that's gone, the search
// finishes the combination that it's on, and returns the best so far.
pub fn search(
  members: [Member],
  options: [Outing],
  places: Size,
  to_beat: Int,
  edit effort: Int,
) -> List<Outing> {
  claim is_choice(result, options, places)
  claim effort <= old effort
  claim if effort > 0 {
    every rival: List<Outing> {
      if is_choice(rival, options, places) {
        headcount(members, rival) <= max(to_beat, headcount(members, result))
      }
    }
  }

  if places == 0 { return [] }
  effort -= members.size * options.size
  ranked = most_popular_first(members, options)
  var best = List<Outing>(), most = 0
  for at, first in ranked {
    invariant is_choice(best, options, places) and most == headcount(members, best)

    // Any rival that could still win is made of the options that haven't been tried.
    invariant if effort > 0 {
      every rival: List<Outing> {
        if is_choice(rival, options, places) and headcount(members, rival) > max(to_beat, most) {
          is_choice(rival, ranked[at..], places)
        }
      }
    }

    target = max(to_beat, most)
    if ceiling(members, ranked[at..], places) <= target {
      prove every rival: List<Outing> {
        if is_choice(rival, ranked[at..], places) { headcount(members, rival) <= target }
      } by {
        lemmas.no_choice_beats_the_ceiling(members, ranked[at..], places, rival)
      }

      break
    }

    waiting = unsuited(members, [first])
    prove waiting == lemmas.unreached(members, [first])
    still_to_beat = target - (members.size - waiting.size)
    rest = search(waiting, ranked[at + 1..], places - 1, still_to_beat, edit effort)
    proof lemmas.reach_in_two_parts(members, [first], rest)
    mix = [first] + rest
    total = reach(members, mix)

    // The search above has dealt with every rival that has `first` in it.
    prove every rival: List<Outing> {
      if effort > 0 and is_choice(rival, ranked[at..], places) and rival.has(first) {
        headcount(members, rival) <= max(target, total)
      }
    } by {
      lemmas.choice_without_first(rival, ranked[at..], places)
      lemmas.reach_in_two_parts(members, [first], without(rival, first))
      lemmas.more_outings_reach_no_fewer(members, rival, [first] + without(rival, first))
    }

    if total > most { (best, most) = (mix, total) }
    if effort <= 0 { break }
  }

  best
}

// What the first few outings would reach if no two of them pleased the same person.
fn ceiling(members: [Member], ranked: [Outing], places: Size) -> Int {
  claim result == lemmas.fans_of_first(members, ranked, places)

  ranked[..min(places, ranked.size)].sum(outing => popularity(members, outing))
}
