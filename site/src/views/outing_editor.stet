// A form for a new outing or a changed one, which says as it's filled in who would come.
import icons { Icon }
import widgets/dialog
import widgets/toasts
import ../draft { Draft, Interference }
import ../outing_names
import ../reach { Interest, Outing, Weekday, left_out, max_seats, popularity, worth }
import ../state
import ../tailoring { change_in_total, cheaper, shorter }
import ../words

// The draft that the form starts from. It's kept apart from the rows and the suggestions, since
// another tab's save can take those away while the form is being filled in.
var opened: Draft? = none

pub fn open(outing: Outing) { @opened = Draft.of(outing) }

// Opens the form on an outing that's fitted to the selected people, or to everyone left out.
pub view NewOutingButton(children: view(), ...button) {
  <button ... on.click={@opened = Draft.fitted_to(state.in_question)}>children()</button>
}

pub view OutingEditor() {
  if @opened is some(start) {
    <OutingForm key={start.id()} start={start} on.close={@opened = none}/>
  }
}

view OutingForm(start: Draft, on.close) {
  var draft = start
  var news: Text? = none  // This tells of anything that another tab has done in the meantime.

  live outing = @draft.outing()

  // With these two apart, typing in the other fields doesn't have the name judged again.
  live (name, seen) = (@draft.name, @draft.seen)
  live verdict = outing_names.judge(@name, @seen, state.on_offer)
  live can_save = @outing is not none and @verdict == :allowed

  live others = state.season.others(@draft.id())
  live is_in_season = state.season.has(@draft.id())
  live change = @outing.map(it => change_in_total(state.members, state.season, it))
  live title = if @seen is none { "A new outing" } else { "Change this outing" }

  // If another tab has changed or deleted the outing, this says so in the form, and returns false.
  fn confirm_as_seen() -> Bool {
    state.catch_up()
    interference = @draft.catch_up(state.on_offer) else return true
    @news = news_of(interference)
    false
  }

  fn save() {
    // A frozen tab only now takes in the saves that it missed, and they may change the figure.
    (was_in_season, promised) = (@is_in_season, copy @change)
    if not confirm_as_seen() or not @can_save { return }
    if was_in_season and @change != promised {
      @news = news_of_another_total
      return
    }

    typed = @outing else return
    if @seen is some(seen) {
      state.revise(seen, typed)
    } else {
      state.offer(typed)
      toasts.show("{typed.name} is on offer. Click its bar to put it in the season.")
    }

    on.close()
  }

  fn delete() {
    if not confirm_as_seen() or state.season.is_pinned(@draft.id()) { return }
    state.delete_outing(@seen else return)
    on.close()
  }

  <dialog.AlertDialog class="editor" aria-label={@title} on.close={on.close()}>
    <h2>{@title}</h2>
    <form on.submit={save()}>
      <div class="fields">
        <label>
          "Name"
          <input
            aria-label="Name"
            autofocus
            maxlength="50"
            autocomplete="off"
            aria-invalid={@verdict == :taken}
            value={edit @draft.name}
          />
          if @verdict == :taken {
            <small class="danger">"Another outing has that name."</small>
          }
        </label>
        <label>
          "Interest"
          <select value={edit @draft.interest}>
            for choice in Interest.all { <option value={choice.name}>{choice.label}</option> }
          </select>
        </label>
      </div>
      <DayChooser
        day={edit @draft.day}
        outing={@outing}
        others={@others}
        is_in_season={@is_in_season}
      />
      <div class="fields">
        <div>
          <label>"Price in pounds" <input inputmode="decimal" value={edit @draft.price}/></label>
          if @outing is some(outing) and cheaper(state.members, @others, outing) is some(cut) {
            <Hint
              amount={words.money(cut.price)}
              more={added_by(cut, outing, @others)}
              on.accept={@draft.price = cut.price}
            />
          }
        </div>
        <div>
          <label>"Walk in metres" <input inputmode="numeric" value={edit @draft.walk}/></label>
          if @outing is some(outing) and shorter(state.members, @others, outing) is some(cut) {
            <Hint
              amount={words.distance(cut.walk)}
              more={added_by(cut, outing, @others)}
              on.accept={@draft.walk = cut.walk}
            />
          }
        </div>
      </div>
      <SeatsField seats={edit @draft.seats} is_mistyped={@draft.are_seats_mistyped()}/>
      if not @draft.are_seats_mistyped() { <Forecast outing={@outing} others={@others}/> }
      if @news is some(news) { <p class="alert warning" role="alert">{news}</p> }
      <footer>
        if @seen is some(seen) { <DeleteButton id={seen.id} on.delete={delete()}/> }
        <button type="button" on.click={on.close()}>"Cancel"</button>
        <button class="primary" disabled={not @can_save}>
          if @seen is none { "Put it on offer" } else { "Save" }
        </button>
      </footer>
    </form>
  </dialog.AlertDialog>
}

const news_of_another_total = "Another tab has changed the plan, and so what saving this would do. "
  + "Check the days, and try again."

fn news_of(interference: Interference) -> Text {
  match interference {
    :changed(latest) => "Another tab has changed this to {latest.name} ({latest.interest.label} · "
      + "{words.particulars(latest)}). The form now has that, with what you typed. Check it, and "
      + "try again."
    :deleted => "Another tab has deleted this outing. You can put it on offer again."
  }
}

view DayChooser(edit day: Weekday, outing: Outing?, others: [Outing], is_in_season: Bool) {
  <fieldset>
    <legend>
      if is_in_season {
        "Day, and how saving would change the season’s total"
      } else {
        "Day, and the new people it would reach"
      }
    </legend>
    <div class="days">
      for choice in Weekday.all {
        moved = outing.map(it => Outing { ..it, day: choice })
        change = if is_in_season {
          moved.map(it => change_in_total(state.members, state.season, it))
        } else {
          none
        }

        <button
          type="button"
          class.loss={change is some(it) and it < 0}
          class.no-change={change == 0}
          aria-pressed={choice == @day}
          on.click={@day = choice}
        >
          "{choice.short} "
          <b>
            if change is some(it) {
              {words.signed(it)}
            } else if moved is some(it) {
              "+{worth(state.members, others, it)}"
            } else {
              "?"
            }
          </b>
        </button>
      }
    </div>
  </fieldset>
}

view SeatsField(edit seats: Text, is_mistyped: Bool) {
  <label class="seats">
    "Seats"
    <input
      aria-label="Seats"
      aria-describedby="seats-help"
      aria-invalid={is_mistyped}
      inputmode="numeric"
      autocomplete="off"
      value={edit @seats}
    />
    <small id="seats-help" class.danger={is_mistyped} aria-live="polite">
      if is_mistyped {
        "Seats must be a whole number from 1 to {max_seats.with_commas()}, or blank for no limit."
      } else {
        "Leave it blank for no limit."
      }
    </small>
  </label>
}

fn added_by(cut: Outing, outing: Outing, others: [Outing]) -> Int {
  worth(state.members, others, cut) - worth(state.members, others, outing)
}

view Hint(amount: Str, more: Int, on.accept) {
  <button type="button" class="link hint" on.click={on.accept()}>
    "At {amount}, {more} more could come"
  </button>
}

view DeleteButton(id: Int, on.delete) {
  live is_pinned = state.season.is_pinned(id)

  <button type="button" class="ghost delete" disabled={@is_pinned} on.click={on.delete()}>
    <Icon name={icons.trash_2}/>
    if @is_pinned { "Unpin to delete" } else { "Delete" }
  </button>
}

view Forecast(outing: Outing?, others: [Outing]) {
  // These are the people who'd have nothing without this outing.
  live otherwise_left_out = left_out(state.members, others)

  <p class="forecast" role="status">
    if outing is some(typed) {
      with_nothing = popularity(@otherwise_left_out, typed)
      added = worth(state.members, others, typed)
      "It suits "
      <b>{popularity(state.members, typed).with_noun("member", "members")}</b>
      ", including "
      <b>"{with_nothing}"</b> " with nothing else in the season."
      if added != with_nothing {
        " Counting seats, it adds " <b>"{added}"</b> " to the total."
      }
    } else {
      "Give a price such as 12.50 and a walk such as 800, to see who could come."
    }
  </p>
}
