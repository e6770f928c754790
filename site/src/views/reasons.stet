// What stops the selected people, or everyone who's left out if nobody is selected.
import icons { Icon }
import ../barriers { Barrier, favourite_interest, freest_day, stopped_by, wanted_by }
import ../reach { Member, Outing, reached, suits }
import ../state
import ../words

table drawing(barrier: Barrier) -> icons.Drawing {
  :interest => icons.heart
  :day      => icons.calendar
  :price    => icons.wallet
  :walk     => icons.footprints
  :seat     => icons.armchair
}

// For each outing that has a limit, these are the names of those who'd have an outing if it were
// added. The stories share this, since there may be hundreds of them.
live seated_with = Map.of(state.on_offer.filter(outing => outing.seats is not none), outing => {
  seated = reached(state.members, state.season.outings + [outing])
  (outing.id, Set.of(seated.map(member => member.name)))
})

pub view Reasons() {
  <section class="panel reasons" id="reasons" aria-label="What stops them" tabindex="-1">
    if state.left_out.is_empty() {
      <h2>"Nothing stops anyone"</h2>
      <p class="note">"Every member has an outing that they want and can manage."</p>
    } else if state.selected.is_empty() {
      <h2>"What stops the {state.left_out.size} left out"</h2>
      <Summary people={state.left_out}/>
    } else if state.selected[..] is [member] {
      <h2>"What stops {member.name}"</h2>
      <Story member={member}/>
    } else {
      <h2>"What stops these {state.selected.size}"</h2>
      <Summary people={state.selected}/>
      <details>
        <summary>"One by one"</summary>
        <div class="stories" tabindex="0">
          for member in state.selected {
            <article><h3>{member.name}</h3><Story member={member}/></article>
          }
        </div>
      </details>
    }
  </section>
}

view Summary(people: [Member]) {
  <div class="barriers">
    for barrier in Barrier.all {
      stopped = stopped_by(barrier, people, state.season.outings)
      <button
        class="plain barrier"
        aria-label="{barrier.label}: select these {stopped.size}"
        disabled={stopped.is_empty()}
        on.click={state.select(stopped)}
      >
        <Icon name={drawing(barrier)}/>
        <span>{barrier.label}</span>
        <span class="track"><i style.width="{stopped.size * 100 / max(1, people.size)}%"></i></span>
        <b>"{stopped.size}"</b>
      </button>
    }
  </div>
  <p class="note">
    "One person can have several reasons."
    if favourite_interest(people) is some((interest, count)) {
      " The top interest is " <b>"{interest.name} ({count})"</b> "."
    }
    if freest_day(people) is some((day, count)) {
      " The best day is " <b>"{day.label} ({count})"</b> "."
    }
  </p>
}

view Story(member: Member) {
  live wanted = wanted_by(member, state.season.outings)
  live suitable = state.on_offer.filter(outing => suits(outing, member))
  live untried = @suitable.filter(outing => not state.season.has(outing.id))
  live options = @untried.filter(outing => would_get_a_seat(member, outing))
  live too_small = @untried.filter(outing => not @options.has(outing))

  <ul class="reply">
    for barrier in Barrier.all {
      if answer(barrier, member) is some(text) { <li><Icon name={drawing(barrier)}/>{text}</li> }
    }
  </ul>
  <ul class="obstacles">
    if @wanted.is_empty() { <li>"Nothing in the season appeals."</li> }
    for outing in @wanted {
      <li><b>{outing.name}</b> ": {words.obstacles(outing, member)}."</li>
    }
  </ul>
  <p class="note options">
    if @suitable.is_empty() {
      "None of the outings on offer would suit."
    } else if @untried.is_empty() {
      "None of the other outings on offer would suit."
    }
    if not @options.is_empty() { "Could go on: {names(@options)}." }
    if not @too_small.is_empty() { " Too few seats on: {names(@too_small)}." }
  </p>
}

fn would_get_a_seat(member: Member, outing: Outing) -> Bool {
  @seated_with.get(outing.id).map(seated => seated.has(member.name)) else true
}

fn names(outings: [Outing]) -> Text { outings.map(outing => outing.name).join(", ") }

// The part of a member's reply that decides this barrier.
fn answer(barrier: Barrier, member: Member) -> Text? {
  match barrier {
    :interest if member.interests.is_empty() => "No interests given"
    :interest => "Likes {words.listed(member.interests.map(it => Text(it.name)))}"
    :day if member.free_days.is_empty() => "No free days"
    :day => "Free {member.free_days.map(day => day.short).join(", ")}"
    :price => "Up to {words.money(member.budget)}"
    :walk => "Walks {words.distance(member.longest_walk)}"
    :seat => none
  }
}
