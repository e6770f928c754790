// The season as a row of tickets, with a blank for each outing that it still has room for.
import icons { Icon }
import ../bars { bar_for }
import ../lists { list_of }
import ../reach { Outing }
import ../state
import ../words
import ./interest_icon { InterestIcon }

pub view Tickets() {
  live season = state.season

  <div class="season">
    <ol class="tickets" aria-label="Outings in the season" tabindex="-1">
      for outing in @season.outings { <Ticket outing={outing}/> }
      for _ in @season.outings.size..@season.max_outings {
        <li class="blank">"Room for an outing"</li>
      }
    </ol>
    <div class="controls">
      <div class="max-outings">
        <button
          class="icon small"
          aria-label="One outing fewer"
          disabled={not @season.can_resize(@season.max_outings - 1)}
          on.click={state.resize(@season.max_outings - 1)}
        >
          <Icon name={icons.minus}/>
        </button>
        <span>{@season.max_outings.with_noun("outing", "outings")}</span>
        <button
          class="icon small"
          aria-label="One outing more"
          disabled={not @season.can_resize(@season.max_outings + 1)}
          on.click={state.resize(@season.max_outings + 1)}
        >
          <Icon name={icons.plus}/>
        </button>
      </div>
      <button
        class="ghost small"
        disabled={@season.outings.all(outing => @season.is_pinned(outing.id))}
        on.click={state.clear()}
      >
        if @season.pins.is_empty() { "Clear the season" } else { "Clear all but pins" }
      </button>
    </div>
  </div>
}

view Ticket(outing: Outing) {
  live is_pinned = state.season.is_pinned(outing.id)
  live bar = bar_for(state.members, state.season, outing)
  live list = list_of(outing, state.lists)

  <li class="ticket light" class.pinned={@is_pinned}>
    <div class="face">
      <h3><InterestIcon interest={outing.interest}/><span>{outing.name}</span></h3>
      <small>{words.particulars(outing)}</small>
      <small class="tally">
        "{@list.going.size} going"
        if not @list.waiting.is_empty() { ", {@list.waiting.size} waiting" }
        ". "
        <b class.nobody={@bar.worth == 0}>
          "Taking it out would cost " <span>"{@bar.worth.with_noun("person", "people")}."</span>
        </b>
      </small>
    </div>
    <div class="stub">
      <PinButton outing={outing} is_pinned={@is_pinned}/>
      <button
        class="ghost icon small"
        aria-label="Take out {outing.name}"
        disabled={@is_pinned}
        on.click={state.remove(outing.id)}
      >
        <Icon name={icons.x}/>
      </button>
    </div>
  </li>
}

// app.stet claims that no other control unpins. This one does nothing else, so no press can unpin
// an outing and then take it out.
view PinButton(outing: Outing, is_pinned: Bool) {
  claim never uses Storage.set except [state.toggle_pin]

  <button
    class="ghost icon small"
    aria-label="Pin {outing.name}"
    aria-pressed={is_pinned}
    data-tip={if is_pinned { "Unpin" } else { "Pin it, so that every suggestion keeps it" }}
    on.click={state.toggle_pin(outing.id)}
  >
    <Icon name={icons.pin}/>
  </button>
}
