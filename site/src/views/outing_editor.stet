// A form for a new outing or a changed one, which says as it's filled in who would come.
import icons { Icon }
import unicode
import widgets/dialog
import widgets/toasts
import ../outing_names
import ../reach {
  Interest, Member, Metres, Outing, Price, Weekday, left_out, max_seats, popularity, worth,
}
import ../seat_limit
import ../state
import ../tailoring { change_in_total, cheaper, made_for, shorter }
import ../words

// No outing that's on offer has this id.
const draft_id = -1

// The outing that the form is open on. It's kept apart from the rows and the suggestions, since
// another tab's save can take those away while the form is being filled in.
var opened: Outing? = none

pub fn open(outing: Outing) { @opened = outing }

// Opens the form on an outing that's fitted to the selected people, or to everyone left out.
pub view NewOutingButton(children: view(), ...button) {
  <button ... on.click={open(made_for(state.in_question, draft_id))}>children()</button>
}

pub view OutingEditor() {
  if @opened is some(start) {
    <OutingForm key={start.id} start={start} on.close={@opened = none}/>
  }
}

view OutingForm(start: Outing, on.close) {
  var name = start.name
  var interest = start.interest
  var day = start.day
  var price: Price? = start.price
  var walk: Metres? = start.walk
  var seats = seat_limit.write(start.seats)

  // The outing as it was before anything was typed, and what another tab has done to it since.
  var seen = start
  var news: Text? = none

  live limit = seat_limit.read(@seats)

  // This is none while the price or the walk is blank, or either of those or the seats is mistyped.
  live draft = if @price is some(price) and @walk is some(walk) and @limit != :mistyped {
    some(Outing {
      id: @seen.id,
      name: unicode.trim(@name),
      interest: @interest,
      day: @day,
      price,
      walk,
      seats: @limit.seats(),
    })
  } else {
    none
  }

  live verdict = outing_names.judge(@name, if @is_new { none } else { some(@seen) }, state.on_offer)
  live is_name_taken = @verdict == :taken
  live can_save = @draft is not none and @verdict == :allowed

  live others = state.season.others(@seen.id)
  live is_new = @seen.id == draft_id
  live is_in_season = state.season.has(@seen.id)
  live change = @draft.map(outing => change_in_total(state.members, state.season, outing))
  live title = if @is_new { "A new outing" } else { "Change this outing" }

  // If another tab has changed or deleted the outing, this says so in the form, and returns false.
  fn confirm_as_seen() -> Bool {
    state.catch_up()
    if @is_new or state.on_offer.has(@seen) { return true }
    if state.on_offer.first_where(outing => outing.id == @seen.id) is some(latest) {
      take_in(latest)
      @news = "Another tab has changed this to {latest.name} ({latest.interest.label} · "
        + "{words.particulars(latest)}). The form now has that, with what you typed. Check it, and "
        + "try again."
    } else {
      @seen.id = draft_id
      @news = "Another tab has deleted this outing. You can put it on offer again."
    }

    false
  }

  // A field that has been changed here stays as it was typed.
  fn take_in(latest: Outing) {
    if @name == @seen.name { @name = latest.name }
    if @interest == @seen.interest { @interest = latest.interest }
    if @day == @seen.day { @day = latest.day }
    if @price == @seen.price { @price = latest.price }
    if @walk == @seen.walk { @walk = latest.walk }
    if @limit != :mistyped and @limit.seats() == @seen.seats {
      @seats = seat_limit.write(latest.seats)
    }

    @seen = latest
  }

  fn save() {
    // A frozen tab only now takes in the saves that it missed, and they may change the figure.
    (was_in_season, promised) = (@is_in_season, copy @change)
    if not confirm_as_seen() or not @can_save { return }
    if was_in_season and @change != promised {
      @news = "Another tab has changed the plan, and so what saving this would do. Check the days, "
        + "and try again."
      return
    }

    outing = @draft else return
    if @is_new {
      state.offer(outing)
      toasts.show("{outing.name} is on offer. Click its bar to put it in the season.")
    } else {
      state.revise(@seen, outing)
    }

    on.close()
  }

  fn delete() {
    if not confirm_as_seen() or state.season.is_pinned(@seen.id) { return }
    state.delete_outing(@seen)
    on.close()
  }

  <dialog.AlertDialog class="editor" aria-label={@title} on.close={on.close()}>
    <h2>{@title}</h2>
    <form on.submit={save()}>
      <div class="fields">
        <label>
          "Name"
          <input
            aria-label="Name"
            autofocus
            maxlength="50"
            autocomplete="off"
            aria-invalid={@is_name_taken}
            value={edit @name}
          />
          if @is_name_taken {
            <small class="danger">"Another outing has that name."</small>
          }
        </label>
        <label>
          "Interest"
          <select value={edit @interest}>
            for choice in Interest.all { <option value={choice.name}>{choice.label}</option> }
          </select>
        </label>
      </div>
      <DayChooser day={edit @day} draft={@draft} others={@others} is_in_season={@is_in_season}/>
      <div class="fields">
        <div>
          <label>"Price in pounds" <input inputmode="decimal" value={edit @price}/></label>
          if @draft is some(draft) and cheaper(state.members, @others, draft) is some(cut) {
            <Hint
              amount={words.money(cut.price)}
              more={added_by(cut, draft, @others)}
              on.accept={@price = cut.price}
            />
          }
        </div>
        <div>
          <label>"Walk in metres" <input inputmode="numeric" value={edit @walk}/></label>
          if @draft is some(draft) and shorter(state.members, @others, draft) is some(cut) {
            <Hint
              amount={words.distance(cut.walk)}
              more={added_by(cut, draft, @others)}
              on.accept={@walk = cut.walk}
            />
          }
        </div>
      </div>
      <SeatsField seats={edit @seats} is_mistyped={@limit == :mistyped}/>
      if @limit != :mistyped { <Forecast draft={@draft} others={@others}/> }
      if @news is some(news) { <p class="alert warning" role="alert">{news}</p> }
      <footer>
        if not @is_new { <DeleteButton id={@seen.id} on.delete={delete()}/> }
        <button type="button" on.click={on.close()}>"Cancel"</button>
        <button class="primary" disabled={not @can_save}>
          if @is_new { "Put it on offer" } else { "Save" }
        </button>
      </footer>
    </form>
  </dialog.AlertDialog>
}

view DayChooser(edit day: Weekday, draft: Outing?, others: [Outing], is_in_season: Bool) {
  <fieldset>
    <legend>
      if is_in_season {
        "Day, and how saving would change the season’s total"
      } else {
        "Day, and the new people it would reach"
      }
    </legend>
    <div class="days">
      for choice in Weekday.all {
        moved = draft.map(outing => Outing { ..outing, day: choice })
        change = if is_in_season {
          moved.map(outing => change_in_total(state.members, state.season, outing))
        } else {
          none
        }

        <button
          type="button"
          class.loss={change is some(it) and it < 0}
          class.no-change={change == 0}
          aria-pressed={choice == @day}
          on.click={@day = choice}
        >
          "{choice.short} "
          <b>
            if change is some(it) {
              {words.signed(it)}
            } else if moved is some(outing) {
              "+{worth(state.members, others, outing)}"
            } else {
              "?"
            }
          </b>
        </button>
      }
    </div>
  </fieldset>
}

view SeatsField(edit seats: Text, is_mistyped: Bool) {
  <label class="seats">
    "Seats"
    <input
      aria-label="Seats"
      aria-describedby="seats-help"
      aria-invalid={is_mistyped}
      inputmode="numeric"
      autocomplete="off"
      value={edit @seats}
    />
    <small id="seats-help" class.danger={is_mistyped} aria-live="polite">
      if is_mistyped {
        "Seats must be a whole number from 1 to {max_seats.with_commas()}, or blank for no limit."
      } else {
        "Leave it blank for no limit."
      }
    </small>
  </label>
}

fn added_by(cut: Outing, draft: Outing, others: [Outing]) -> Int {
  worth(state.members, others, cut) - worth(state.members, others, draft)
}

view Hint(amount: Str, more: Int, on.accept) {
  <button type="button" class="link hint" on.click={on.accept()}>
    "At {amount}, {more} more could come"
  </button>
}

view DeleteButton(id: Int, on.delete) {
  live is_pinned = state.season.is_pinned(id)

  <button type="button" class="ghost delete" disabled={@is_pinned} on.click={on.delete()}>
    <Icon name={icons.trash_2}/>
    if @is_pinned { "Unpin to delete" } else { "Delete" }
  </button>
}

view Forecast(draft: Outing?, others: [Outing]) {
  // These are the people who'd have nothing without this outing.
  live otherwise_left_out = left_out(state.members, others)

  <p class="forecast" role="status">
    if draft is some(outing) {
      with_nothing = popularity(@otherwise_left_out, outing)
      added = worth(state.members, others, outing)
      "It suits "
      <b>{popularity(state.members, outing).with_noun("member", "members")}</b>
      ", including "
      <b>"{with_nothing}"</b> " with nothing else in the season."
      if added != with_nothing {
        " Counting seats, it adds " <b>"{added}"</b> " to the total."
      }
    } else {
      "Give a price such as 12.50 and a walk such as 800, to see who could come."
    }
  </p>
}
