// The fields of an outing's form, which say as they're filled in who would come.
import ../draft { Draft }
import ../reach { Interest, Outing, Weekday, left_out, max_seats, popularity, worth }
import ../state
import ../tailoring { Demand, change_in_total, cheaper, shorter }
import ../words

pub view OutingFields(edit draft: Draft, is_name_taken: Bool) {
  live outing = @draft.outing()
  live others = state.season.others(@draft.id())
  live is_in_season = state.season.has(@draft.id())
  live are_seats_mistyped = @draft.are_seats_mistyped()

  <div class="fields">
    <NameField name={edit @draft.name} is_taken={is_name_taken}/>
    <label>
      "Interest"
      <select value={edit @draft.interest}>
        for choice in Interest.all { <option value={choice.name}>{choice.label}</option> }
      </select>
    </label>
  </div>
  <DayChooser day={edit @draft.day} outing={@outing} others={@others} is_in_season={@is_in_season}/>
  <div class="fields">
    <Hinted demand={:price} outing={@outing} others={@others} on.cut={@draft.price = value.price}>
      <label>"Price in pounds" <input inputmode="decimal" value={edit @draft.price}/></label>
    </Hinted>
    <Hinted demand={:walk} outing={@outing} others={@others} on.cut={@draft.walk = value.walk}>
      <label>"Walk in metres" <input inputmode="numeric" value={edit @draft.walk}/></label>
    </Hinted>
  </div>
  <SeatsField seats={edit @draft.seats} is_mistyped={@are_seats_mistyped}/>
  if not @are_seats_mistyped { <Forecast outing={@outing} others={@others}/> }
}

view NameField(edit name: Text, is_taken: Bool) {
  <label>
    "Name"
    <input
      aria-label="Name"
      autofocus
      maxlength="50"
      autocomplete="off"
      aria-invalid={is_taken}
      value={edit @name}
    />
    if is_taken {
      <small class="danger">"Another outing has that name."</small>
    }
  </label>
}

view DayChooser(edit day: Weekday, outing: Outing?, others: [Outing], is_in_season: Bool) {
  <fieldset>
    <legend>
      if is_in_season {
        "Day, and how saving would change the season’s total"
      } else {
        "Day, and the new people it would reach"
      }
    </legend>
    <div class="days">
      for choice in Weekday.all {
        moved = outing.map(it => Outing { ..it, day: choice })
        change = if is_in_season {
          moved.map(it => change_in_total(state.members, state.season, it))
        } else {
          none
        }

        <button
          type="button"
          class.loss={change is some(it) and it < 0}
          class.no-change={change == 0}
          aria-pressed={choice == @day}
          on.click={@day = choice}
        >
          "{choice.short} "
          <b>
            if change is some(it) {
              {words.signed(it)}
            } else if moved is some(it) {
              "+{worth(state.members, others, it)}"
            } else {
              "?"
            }
          </b>
        </button>
      }
    </div>
  </fieldset>
}

// The price's field or the walk's, above the smallest cut in it that would bring more people in.
view Hinted(demand: Demand, outing: Outing?, others: [Outing], children: view(), on.cut: Outing) {
  <div>
    children()
    if outing is some(typed) and hint_for(demand, typed, others) is some((cut, amount)) {
      more = worth(state.members, others, cut) - worth(state.members, others, typed)
      <button type="button" class="link hint" on.click={on.cut(cut)}>
        "At {amount}, {more} more could come"
      </button>
    }
  </div>
}

// The outing after the cut, and its new price or walk in words.
fn hint_for(demand: Demand, outing: Outing, others: [Outing]) -> (Outing, Text)? {
  match demand {
    :price => cheaper(state.members, others, outing).map(cut => (cut, words.money(cut.price)))
    :walk => shorter(state.members, others, outing).map(cut => (cut, words.distance(cut.walk)))
  }
}

view SeatsField(edit seats: Text, is_mistyped: Bool) {
  <label class="seats">
    "Seats"
    <input
      aria-label="Seats"
      aria-describedby="seats-help"
      aria-invalid={is_mistyped}
      inputmode="numeric"
      autocomplete="off"
      value={edit @seats}
    />
    <small id="seats-help" class.danger={is_mistyped} aria-live="polite">
      if is_mistyped {
        "Seats must be a whole number from 1 to {max_seats.with_commas()}, or blank for no limit."
      } else {
        "Leave it blank for no limit."
      }
    </small>
  </label>
}

view Forecast(outing: Outing?, others: [Outing]) {
  // These are the people who'd have nothing without this outing.
  live otherwise_left_out = left_out(state.members, others)

  <p class="forecast" role="status">
    if outing is some(typed) {
      with_nothing = popularity(@otherwise_left_out, typed)
      added = worth(state.members, others, typed)
      "It suits "
      <b>{popularity(state.members, typed).with_noun("member", "members")}</b>
      ", including "
      <b>"{with_nothing}"</b> " with nothing else in the season."
      if added != with_nothing {
        " Counting seats, it adds " <b>"{added}"</b> " to the total."
      }
    } else {
      "Give a price such as 12.50 and a walk such as 800, to see who could come."
    }
  </p>
}
