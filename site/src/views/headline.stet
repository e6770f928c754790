// The total that the whole page is about.
import ../state

pub view Headline() {
  live count = state.reached.size

  <div class="headline" role="status">
    <h2>
      <strong>"{@count}"</strong>
      " of {state.members.size.with_noun("member", "members")} "
      if @count == 1 { "has an outing" } else { "have an outing" }
    </h2>
  </div>
}
