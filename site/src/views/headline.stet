// The total that the whole page is about.
import ../reach { unsuited }
import ../state

pub view Headline() {
  live count = state.reached.size
  live waiting = state.left_out.size
  live beyond_reach = unsuited(state.members, state.on_offer)

  fn explain_beyond_reach() {
    state.select(@beyond_reach)
    Window.scroll_into_view("reasons")
  }

  <div class="headline" role="status">
    <h2>
      <strong>"{@count}"</strong>
      " of {state.members.size.with_noun("member", "members")} "
      if @count == 1 { "has an outing" } else { "have an outing" }
    </h2>
    <p>
      if @waiting == 0 {
        "Nobody is left out."
      } else {
        "{@waiting.with_commas()} {if @waiting == 1 { "is" } else { "are" }} still left out"
        if not @beyond_reach.is_empty() {
          ", including "
          <button class="link" on.click={explain_beyond_reach()}>
            "{@beyond_reach.size} whom nothing on offer suits"
          </button>
        }
        "."
      }
    </p>
  </div>
}

// On a narrow screen the bars are far from the headline, so this keeps the total in sight.
pub view RunningTotal() {
  <p class="running-total dark" aria-hidden="true">
    <b>"{state.reached.size}"</b> " of {state.members.size} reached"
  </p>
}
