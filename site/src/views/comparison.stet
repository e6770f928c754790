// The season's reach, beside what the most popular outings and the best mix would reach.
import ../mixes { best_mix, only_pins, popular_mix }
import ../reach { reach }
import ../season { Season }
import ../state
import ../words
import ./preview_button { PreviewButton }

pub view Comparison() {
  // The mixes only depend on the pins and `max_outings`, so most clicks don't start a new search.
  live start = only_pins(state.season)
  live popular = popular_mix(state.members, state.on_offer, @start)
  live best = best_mix(state.members, state.on_offer, @start)
  live best_reach = reach(state.members, @best.season.outings)

  <div class="comparison">
    <Rival name="Most popular" season={@popular}/>
    <OwnSeason/>
    <Rival
      name={if @best.is_certain { "Best mix" } else { "Best mix found" }}
      season={if @best_reach > state.reached.size { @best.season } else { state.season }}
      is_best={true}
    />
  </div>
}

view OwnSeason() {
  live now = state.reached.size
  live previewed = state.previewed?.size else @now

  <div class="mix own">
    <MixName name="Your season" season={state.season}/>
    <span class="track">
      <i
        class="change"
        class.loss={@previewed < @now}
        style.width="{percent(max(@now, @previewed))}%"
      ></i>
      <i class="kept" style.width="{percent(min(@now, @previewed))}%"></i>
    </span>
    <b>"{@now}"</b>
    <span class="previewed" class.loss={@previewed < @now}>
      if state.preview is not none { "→ {@previewed}" }
    </span>
  </div>
}

view Rival(name: Str, season: Season, is_best: Bool = false) {
  live total = reach(state.members, season.outings)
  live is_in_use = season.outings.size == state.season.outings.size
    and season.outings.all(outing => state.season.has(outing.id))

  <div class="mix" class.best={is_best} class.popular={not is_best}>
    <MixName name={name} season={season}/>
    <span class="track"><i style.width="{percent(@total)}%"></i></span>
    <b>"{@total}"</b>
    <PreviewButton
      outcome={season.outings}
      class="small"
      aria-label="{name}: {if @is_in_use { "in use" } else { "use it" }}"
      aria-disabled={@is_in_use}
      data-tip={words.listed(season.outings.map(outing => outing.name))}
      on.click={if not @is_in_use { state.adopt(season) }}
    >
      if @is_in_use { "In use" } else { "Use it" }
    </PreviewButton>
  </div>
}

view MixName(name: Str, season: Season) {
  <span class="mix-name">
    {name}
    <small class="wide-only">
      " {season.outings.size.with_noun("outing", "outings")}"
      if not season.pins.is_empty() { ", {season.pins.size} pinned" }
    </small>
  </span>
}

fn percent(count: Size) -> F64 {
  (F64(count) * 100.0 / F64(max(1, state.members.size))).round_to(1)
}
