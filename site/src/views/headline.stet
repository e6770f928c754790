// The total that the whole page is about.
import ../reach { unsuited }
import ../state

pub view Headline() {
  live reached_count = state.reached.size
  live left_out_count = state.left_out.size
  live beyond_reach = unsuited(state.members, state.on_offer)

  fn explain_beyond_reach() {
    state.select(@beyond_reach)
    Window.scroll_into_view("reasons")
  }

  <div class="headline" role="status">
    <h2>
      <strong>"{@reached_count}"</strong>
      " of {state.members.size.with_noun("member", "members")} "
      if @reached_count == 1 { "has an outing" } else { "have an outing" }
    </h2>
    <p>
      if @left_out_count == 0 {
        "Nobody is left out."
      } else {
        verb = if @left_out_count == 1 { "is" } else { "are" }
        "{@left_out_count.with_commas()} {verb} still left out"
        if not @beyond_reach.is_empty() {
          ", including "
          <button class="link" on.click={explain_beyond_reach()}>
            "{@beyond_reach.size} whom nothing on offer suits"
          </button>
        }
        "."
      }
    </p>
  </div>
}

// On a narrow screen the bars are far from the headline, so this keeps the total in sight.
pub view RunningTotal() {
  <p class="running-total dark" aria-hidden="true">
    <b>"{state.reached.size}"</b> " of {state.members.size} reached"
  </p>
}
