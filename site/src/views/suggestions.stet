// The addition and the swap that would include more people.
import ../advice { Suggestion, best_addition, best_swap, gained, lost }
import ../reach { is_suited, reach }
import ../state
import ../words
import ./outing_editor { NewOutingButton }
import ./preview_button { PreviewButton }

pub view Suggestions() {
  live addition = best_addition(state.members, state.on_offer, state.season, state.selected)
  live swap = best_swap(state.members, state.on_offer, state.season, state.selected)

  <section class="panel suggestions" aria-label="Suggestions" tabindex="-1">
    <h2>
      match state.selected[..] {
        [] => "To include more"
        [member] => "To include {member.name}"
        else => "To include these {state.selected.size}"
      }
    </h2>
    if @addition is some(addition) { <Offer suggestion={addition} is_main={true}/> }
    if @swap is some(swap) { <Offer suggestion={swap} is_main={@addition is none}/> }
    if @addition is none and @swap is none { <p class="no-offer">{why_none()}</p> }
    if not state.left_out.is_empty() {
      <NewOutingButton class="link invent">"Plan a new outing for them"</NewOutingButton>
    }
  </section>
}

view Offer(suggestion: Suggestion, is_main: Bool) {
  live after = suggestion.season.outings
  live total = reach(state.members, @after)
  live winners = gained(state.members, state.season.outings, @after)
  live losers = lost(state.members, state.season.outings, @after)
  live included = @winners.count(member => state.selected_names.has(member.name))
  live is_swap = suggestion.outgoing is not none

  <article class="offer" class.swap={@is_swap} class.addition={not @is_swap}>
    <b class="gain">"+{@total - state.reached.size}"</b>
    <div>
      <h3>
        if suggestion.outgoing is some(outgoing) {
          "Swap " <b>{outgoing.name}</b> " for " <b>{suggestion.incoming.name}</b>
        } else {
          "Add " <b>{suggestion.incoming.name}</b>
        }
      </h3>
      <p>
        "Brings in {words.who(@winners)}"
        if state.selected.size > 1 { " ({@included} of the selected)" }
        if not @losers.is_empty() {
          ", but " <span class="loss">"leaves out {words.who(@losers)}"</span>
        } else if @is_swap {
          ", and loses nobody"
        }
        ". That makes {@total}."
      </p>
    </div>
    // The next suggestion takes this one's place, and a double click shouldn't accept it unread.
    <PreviewButton
      outcome={@after}
      class="small"
      class.primary={is_main}
      aria-label={if @is_swap { "Swap them" } else { "Add it" }}
      on.click={if event.click_count < 2 { state.adopt(suggestion.season) }}
    >
      if @is_swap { "Swap" } else { "Add" }
    </PreviewButton>
  </article>
}

fn why_none() -> Text {
  if state.left_out.is_empty() { return "There’s nobody left to include." }
  if not state.in_question.any(member => is_suited(member, state.on_offer)) {
    return "None of the outings on offer suits them. Changing a day, a price or a walk might."
  }

  if state.season.has_room() {
    return "No other outing on offer would get them a seat. More seats on one that suits them might."
  }

  swap = if state.selected.is_empty() {
    "no single swap reaches more people"
  } else {
    "no swap that includes them raises the total"
  }

  if state.season.pins.is_empty() {
    "The season is full, and {swap}."
  } else {
    "The season is full, and with these pins {swap}."
  }
}
