// The search for the few outings that reach the most people. Taking the longest bar each time isn't
// enough, so this goes through the combinations, and skips those that can't win.
import ./bottlenecks
import ./lemmas { is_choice, without }
import ./reach { Member, Outing, headcount, popularity, unsuited }
import ./seating { full_outings }

// What's still open once some outings are chosen. The `full` ones have turned someone away, so
// their seats may yet change hands. All the others have room for every one of their fans, who are
// settled. `members` are those who aren't.
pub type Contest { pub readonly members: List<Member>, pub readonly full: List<Outing> }
  claim headcount(@members, @full) == bottlenecks.seats_on(@full)

pub fn Contest.new(members: [Member], chosen: [Outing]) -> Contest {
  claim every more: List<Outing> {
    headcount(members, chosen + more)
      == members.size - result.members.size + headcount(result.members, result.full + more)
  }

  claim every outing in result.full { chosen.has(outing) }

  full = full_outings(members, chosen)
  unsettled = unsuited(members, chosen.filter(outing => not full.has(outing)))
  prove every more: List<Outing> {
    headcount(members, chosen + more)
      == members.size - unsettled.size + headcount(unsettled, full + more)
  } by {
    lemmas.reach_in_two_parts(members, chosen, full, more)
  }

  proof lemmas.reach_in_two_parts(members, chosen, full, [])
  Contest { members: unsettled, full }
}

// Returns the best choice of up to `max_outings` options, as long as that reaches more than
// `to_beat`, and how many it reaches along with the full outings. Each comparison of a member with
// an outing uses up some `effort`. Once that's gone, the search finishes the combination that it's
// on, and returns the best so far.
pub fn search(
  contest: Contest,
  options: [Outing],
  max_outings: Size,
  to_beat: Int,
  edit effort: Int,
) -> (List<Outing>, Int) {
  claim is_choice(result.0, options, max_outings)
  claim result.1 == headcount(contest.members, contest.full + result.0)
  claim effort <= old effort
  claim if effort > 0 {
    every rival: List<Outing> {
      if is_choice(rival, options, max_outings) {
        headcount(contest.members, contest.full + rival) <= max(to_beat, result.1)
      }
    }
  }

  (members, full) = (contest.members, contest.full)
  seated = seats_on(full)
  if max_outings == 0 { return ([], seated) }
  effort -= members.size * options.size
  ranked = options.sorted_by(outing => -most_going(members, outing))
  var best = List<Outing>(), most = seated
  for at, first in ranked {
    invariant is_choice(best, options, max_outings) and most == headcount(members, full + best)

    // Any rival that could still win is made of the options that haven't been tried.
    invariant if effort > 0 {
      every rival: List<Outing> {
        if is_choice(rival, options, max_outings)
            and headcount(members, full + rival) > max(to_beat, most) {
          is_choice(rival, ranked[at..], max_outings)
        }
      }
    }

    target = max(to_beat, most)
    if seated + ceiling(members, ranked[at..], max_outings) <= target {
      prove every rival: List<Outing> {
        if is_choice(rival, ranked[at..], max_outings) {
          headcount(members, full + rival) <= target
        }
      } by {
        lemmas.no_choice_beats_the_ceiling(members, full, ranked[at..], max_outings, rival)
      }

      break
    }

    chosen = contest.full[..] + [first]
    effort -= members.size * chosen.count(outing => outing.seats is not none)
    next = Contest(members, chosen)
    settled = members.size - next.members.size
    (rest, reached) = search(next, ranked[at + 1..], max_outings - 1, target - settled, edit effort)

    // The search above has dealt with every rival that has `first` in it.
    prove every rival: List<Outing> {
      if effort > 0 and is_choice(rival, ranked[at..], max_outings) and rival.has(first) {
        headcount(members, full + rival) <= max(target, settled + reached)
      }
    } by {
      lemmas.choice_without_first(rival, ranked[at..], max_outings)
      lemmas.more_outings_reach_no_fewer(members, full + rival, chosen + without(rival, first))
    }

    if settled + reached > most { (best, most) = ([first] + rest, settled + reached) }
    if effort <= 0 { break }
  }

  (best, most)
}

// What the first few outings would add if no two of them pleased the same person.
fn ceiling(members: [Member], ranked: [Outing], max_outings: Size) -> Int {
  claim result == lemmas.turnout_of_first(members, ranked, max_outings)

  ranked[..min(max_outings, ranked.size)].sum(outing => most_going(members, outing))
}

fn most_going(members: [Member], outing: Outing) -> Int {
  claim result == lemmas.turnout(members, outing)

  fans = popularity(members, outing)
  min(fans, outing.seats else fans)
}

fn seats_on(full: [Outing]) -> Int {
  claim result == bottlenecks.seats_on(full)

  full.sum(outing => Int(outing.seats else 0))
}
