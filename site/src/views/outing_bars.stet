// A bar for each outing, which a click puts into the season or takes out.
import icons { Icon }
import widgets/toasts
import ../bars { Bar, bar_for, most_popular_first }
import ../lists { list_of }
import ../state
import ../words
import ./full_season { FullSeason }
import ./interest_icon { InterestIcon }
import ./outing_editor { NewOutingButton }
import ./preview_button { PreviewButton }

pub view OutingBars() {
  live outings = most_popular_first(state.members, state.on_offer)
  live rows = @outings.map(outing => bar_for(state.members, state.season, outing))
  live longest = max(1, @rows.first()?.fans else 0)
  live has_limits = state.on_offer.any(outing => outing.seats is not none)

  <section class="panel outings" aria-labelledby="outings-title">
    <header>
      <h2 id="outings-title">"Outings on offer"</h2>
      <p>"Most popular first. Click one in, and watch the other bars."</p>
    </header>
    <ul class="key">
      <li><i class="new"></i>"New people"</li>
      <li>
        <i class="again"></i>
        if @has_limits { "Others it suits" } else { "Already have an outing" }
      </li>
      <li><i class="going"></i>"In the season"</li>
    </ul>
    <ul class="bars" tabindex="-1">
      for bar in @rows key bar.outing.id { <BarRow bar={bar} longest={@longest}/> }
    </ul>
    if @rows.is_empty() { <p class="muted">"Nothing is on offer yet."</p> }
    <NewOutingButton><Icon name={icons.plus}/>"Add an outing of your own"</NewOutingButton>
  </section>
}

view BarRow(bar: Bar, longest: Int) {
  var is_making_room = false
  live outing = bar.outing
  live is_chosen = state.season.has(@outing.id)
  live list = list_of(@outing, state.lists)
  live filled = if @is_chosen { @list.going.size } else { bar.worth }
  live outcome = if @is_chosen {
    state.season.others(@outing.id)
  } else {
    state.season.outings + [@outing]
  }

  fn toggle() {
    if state.season.is_pinned(@outing.id) {
      toasts.show("{@outing.name} is pinned. Unpin it to take it out.")
    } else if @is_chosen {
      state.remove(@outing.id)
    } else if state.season.has_room() {
      state.add(@outing)
    } else {
      @is_making_room = true
    }
  }

  <li>
    <PreviewButton
      outcome={@outcome}
      class="plain bar"
      aria-label={@outing.name}
      aria-describedby="particulars-{@outing.id} figure-{@outing.id}"
      aria-pressed={@is_chosen}
      on.click={toggle()}
    >
      <span class="mark">
        if state.season.is_pinned(@outing.id) {
          <Icon name={icons.pin}/>
        } else if @is_chosen {
          <Icon name={icons.check}/>
        } else {
          <InterestIcon interest={@outing.interest}/>
        }
      </span>
      <span class="words">
        <span class="outing-name">{@outing.name}</span>
        <small id="particulars-{@outing.id}">{words.particulars(@outing)}</small>
      </span>
      <span class="track">
        <span class="fans" style.width="{bar.fans * 100 / longest}%"></span>
        <span class="fill" style.width="{@filled * 100 / longest}%"></span>
      </span>
      <span class="figure" class.nobody={@filled == 0} id="figure-{@outing.id}">
        if @is_chosen {
          <b>"{@list.going.size}"</b><small>" going"</small>
          if not @list.waiting.is_empty() {
            <small class="waiting">" {@list.waiting.size} waiting"</small>
          }
        } else {
          <b>"+{bar.worth}"</b><small>" of {bar.fans}"</small>
        }
      </span>
    </PreviewButton>
    <button
      class="ghost icon small change"
      aria-label="Change {@outing.name}"
      data-tip="Change the day, price, walk or seats"
      on.click={outing_editor.open(@outing)}
    >
      <Icon name={icons.pencil}/>
    </button>
    if @is_making_room {
      <FullSeason key={@outing.id} incoming={@outing} on.close={@is_making_room = false}/>
    }
  </li>
}
