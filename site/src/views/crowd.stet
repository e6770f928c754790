// Every member, drawn once, among those who have an outing or those who are left out.
import ../reach { Member, is_reached, suits }
import ../state
import ./portrait { Mood, Portrait }

pub view Crowd() {
  <section class="panel crowd" aria-label="The members">
    <header>
      <h2>"Have an outing " <span class="count going">"{state.reached.size}"</span></h2>
      <p>"Each dot is an outing that they can go on."</p>
    </header>
    if state.reached.is_empty() {
      <p class="nobody">"Nobody yet. Click an outing into the season."</p>
    }
    <ul class="people reached">
      for member in state.reached { <Goer member={member}/> }
    </ul>
    <header>
      <h2>"Still left out " <span class="count">"{state.left_out.size}"</span></h2>
    </header>
    if state.left_out.is_empty() {
      <p class="nobody">"Nobody. There’s an outing for everyone!"</p>
    }
    <ul class="people left-out">
      for member in state.left_out {
        <li data-tip={member.name}><Portrait name={member.name} mood={mood_of(member)}/></li>
      }
    </ul>
  </section>
}

view Goer(member: Member) {
  live trips = state.season.outings.filter(outing => suits(outing, member))
  live label = "{member.name}: {@trips.map(outing => outing.name).join(", ")}"

  <li data-tip={@label}>
    <span role="img" aria-label={@label}>
      <Portrait name={member.name} mood={mood_of(member)}/>
    </span>
    <span class="dots">
      for _ in @trips { <i></i> }
    </span>
  </li>
}

fn mood_of(member: Member) -> Mood {
  has_outing = is_reached(member, state.season.outings)
  would_have = if state.preview is some(outings) { is_reached(member, outings) } else { has_outing }
  match (has_outing, would_have) {
    (true, true) => :going
    (false, true) => :gaining
    (true, false) => :losing
    (false, false) => :waiting
  }
}
