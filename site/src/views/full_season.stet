// Asks how to make room for an outing, and shows the total that each answer would give.
import widgets/dialog
import ../advice { swaps_for }
import ../reach { Outing, reach }
import ../state

pub view FullSeason(incoming: Outing, on.close) {
  live swaps =
    swaps_for(incoming, state.season).sorted_by(it => -reach(state.members, it.season.outings))

  // Another tab may settle the question while it's being asked.
  task close_when_settled {
    run while state.season.has_room() or state.season.has(incoming.id)

    on.close()
  }

  <dialog.Dialog class="full" aria-label="The season is full" on.close={on.close()}>
    <h2>"The season is full"</h2>
    <p>"How would you like to make room for " <b>{incoming.name}</b> "?"</p>
    <div class="ways">
      for swap in @swaps key swap.outgoing?.id {
        outgoing = swap.outgoing else continue
        <Way
          label="Take out {outgoing.name}"
          outcome={swap.season.outings}
          on.choose={
            state.adopt(swap.season)
            on.close()
          }
        />
      }
      if state.season.can_resize(state.season.max_outings + 1) {
        <Way
          label="Allow one more outing"
          outcome={state.season.outings + [incoming]}
          on.choose={
            state.grow_and_add(incoming)
            on.close()
          }
        />
      }
    </div>
    if not state.season.pins.is_empty() {
      <p class="muted">"A pinned outing stays until you unpin it."</p>
    }
    <footer><button on.click={on.close()}>"Leave it out"</button></footer>
  </dialog.Dialog>
}

view Way(label: Str, outcome: [Outing], on.choose) {
  live total = reach(state.members, outcome)
  live change = @total - state.reached.size

  <button class="plain way" on.click={on.choose()}>
    <span class="label">{label}</span>
    <small>" {@total} reached "</small>
    <b class.gain={@change > 0} class.loss={@change < 0}>
      if @change < 0 { "−{-@change}" } else { "+{@change}" }
    </b>
  </button>
}
