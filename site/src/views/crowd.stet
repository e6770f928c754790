// Every member, drawn once, among those who have an outing or those who are left out.
import widgets/list_keys
import ../reach { Member }
import ../state
import ./portrait { Mood, Portrait }

pub view Crowd() {
  <section class="panel crowd" aria-label="The members">
    <header>
      <h2>"Have an outing " <span class="count going">"{state.reached.size}"</span></h2>
      <p>"Each dot is an outing that they have a seat on."</p>
    </header>
    if state.reached.is_empty() {
      <p class="nobody">"Nobody yet. Click an outing into the season."</p>
    }
    <ul class="people reached">
      for member in state.reached { <Goer member={member}/> }
    </ul>
    <header>
      <h2>"Still left out " <span class="count">"{state.left_out.size}"</span></h2>
      if not state.left_out.is_empty() { <SelectAll/> }
    </header>
    if state.left_out.is_empty() {
      <p class="nobody">"Nobody. There’s an outing for everyone!"</p>
    } else {
      <LeftOut/>
    }
  </section>
}

view SelectAll() {
  live has_selection = not state.selected.is_empty()

  <p>
    if @has_selection { "{state.selected.size} selected. " } else { "Click people to see why, or " }
    <button
      class="link"
      on.click={if @has_selection { state.select([]) } else { state.select(state.left_out) }}
    >
      if @has_selection { "Clear the selection" } else { "select them all" }
    </button>
  </p>
}

// The whole group is one stop for the Tab key, and the arrow keys move within it.
view LeftOut() {
  var last_focused = 0
  live tab_stop = min(@last_focused, state.left_out.size - 1)

  fn move_focus(key: KeyEvent) {
    move = list_keys.move_for(key.key, :row) else list_keys.move_for(key.key, :column) else return
    next = list_keys.item_after(move, @tab_stop, state.left_out.size, :stop, _ => true) else return
    key.prevent_default()
    Window.focus("left-out-{next}")
  }

  <ul
    class="people left-out"
    role="toolbar"
    aria-label="Members who are left out"
    on.keydown={move_focus(event)}
    on.keydown.escape={state.select([])}
  >
    for i, member in state.left_out {
      <li role="none">
        <button
          class="plain"
          id="left-out-{i}"
          tabindex={if i == @tab_stop { 0 } else { -1 }}
          aria-label={member.name}
          aria-pressed={state.selected_names.has(member.name)}
          data-tip={member.name}
          on.focus={@last_focused = i}
          on.click={state.toggle_selected(member.name)}
        >
          <Portrait name={member.name} mood={mood_of(member)}/>
        </button>
      </li>
    }
  </ul>
}

view Goer(member: Member) {
  live trips = state.trips.get(member.name) else []
  live label = "{member.name}: {@trips.map(outing => outing.name).join(", ")}"

  <li data-tip={@label}>
    <span role="img" aria-label={@label}>
      <Portrait name={member.name} mood={mood_of(member)}/>
    </span>
    <span class="dots">
      for _ in @trips { <i></i> }
    </span>
  </li>
}

fn mood_of(member: Member) -> Mood {
  has_outing = state.trips.has(member.name)
  would_have = if state.previewed is some(names) { names.has(member.name) } else { has_outing }
  match (has_outing, would_have) {
    (true, true) => :going
    (false, true) => :gaining
    (true, false) => :losing
    (false, false) => :left_out
  }
}
