// A form for a new outing or a changed one, which says as it's filled in who would come.
import icons { Icon }
import unicode
import widgets/dialog
import widgets/toasts
import ../reach { Interest, Member, Metres, Outing, Price, Weekday, left_out, popularity }
import ../spelling { key_for }
import ../state
import ../tailoring { cheaper, made_for, shorter }
import ../words

// No outing that's on offer has this id.
const draft_id = -1

// The outing that the form is open on. It's kept apart from the rows and the suggestions, since
// another tab's save can take those away while the form is being filled in.
var opened: Outing? = none

pub fn open(outing: Outing) { @opened = outing }

// Opens the form on an outing that's fitted to the selected people, or to everyone left out.
pub view NewOutingButton(children: view(), ...button) {
  <button ... on.click={open(made_for(state.in_question, draft_id))}>children()</button>
}

pub view OutingEditor() {
  if @opened is some(start) {
    <OutingForm key={start.id} start={start} on.close={@opened = none}/>
  }
}

view OutingForm(start: Outing, on.close) {
  var name = start.name
  var interest = start.interest
  var day = start.day
  var price: Price? = start.price
  var walk: Metres? = start.walk

  // This is none while the price or the walk is blank or mistyped.
  live draft = if @price is some(price) and @walk is some(walk) {
    some(Outing {
      id: start.id,
      name: unicode.trim(@name),
      interest: @interest,
      day: @day,
      price,
      walk,
    })
  } else {
    none
  }

  live name_key = key_for(@name)
  live is_name_taken =
    state.on_offer.any(other => { other.id != start.id and key_for(other.name) == @name_key })

  live can_save = @draft is not none and not @name_key.is_empty() and not @is_name_taken

  // These are the people who'd have nothing without this outing.
  live waiting = left_out(state.members, state.season.others(start.id))
  live is_new = start.id == draft_id
  live title = if @is_new { "A new outing" } else { "Change this outing" }

  fn save() {
    outing = @draft else return
    if not @can_save { return }
    if @is_new {
      state.offer(outing)
      toasts.show("{outing.name} is on offer. Click its bar to put it in the season.")
    } else {
      state.revise(outing)
    }

    on.close()
  }

  fn delete() {
    state.delete_outing(start.id)
    on.close()
  }

  <dialog.AlertDialog class="editor" aria-label={@title} on.close={on.close()}>
    <h2>{@title}</h2>
    <form on.submit={save()}>
      <div class="fields">
        <label>
          "Name"
          <input
            aria-label="Name"
            autofocus
            maxlength="50"
            autocomplete="off"
            aria-invalid={@is_name_taken}
            value={edit @name}
          />
          if @is_name_taken {
            <small class="danger">"Another outing has that name."</small>
          }
        </label>
        <label>
          "Interest"
          <select value={edit @interest}>
            for choice in Interest.all { <option value={choice.name}>{choice.label}</option> }
          </select>
        </label>
      </div>
      <DayChooser day={edit @day} draft={@draft} waiting={@waiting}/>
      <div class="fields">
        <div>
          <label>"Price in pounds" <input inputmode="decimal" value={edit @price}/></label>
          if @draft is some(draft) and cheaper(draft, @waiting) is some(cut) {
            <Hint
              amount={words.money(cut.price)}
              more={added_by(cut, draft, @waiting)}
              on.accept={@price = cut.price}
            />
          }
        </div>
        <div>
          <label>"Walk in metres" <input inputmode="numeric" value={edit @walk}/></label>
          if @draft is some(draft) and shorter(draft, @waiting) is some(cut) {
            <Hint
              amount={words.distance(cut.walk)}
              more={added_by(cut, draft, @waiting)}
              on.accept={@walk = cut.walk}
            />
          }
        </div>
      </div>
      <Forecast draft={@draft} waiting={@waiting}/>
      <footer>
        if not @is_new { <DeleteButton id={start.id} on.delete={delete()}/> }
        <button type="button" on.click={on.close()}>"Cancel"</button>
        <button class="primary" disabled={not @can_save}>
          if @is_new { "Put it on offer" } else { "Save" }
        </button>
      </footer>
    </form>
  </dialog.AlertDialog>
}

view DayChooser(edit day: Weekday, draft: Outing?, waiting: [Member]) {
  <fieldset>
    <legend>"Day, and the new people it would reach"</legend>
    <div class="days">
      for choice in Weekday.all {
        <button type="button" aria-pressed={choice == @day} on.click={@day = choice}>
          "{choice.short} "
          <b>
            if draft is some(outing) {
              "+{popularity(waiting, Outing { ..outing, day: choice })}"
            } else {
              "?"
            }
          </b>
        </button>
      }
    </div>
  </fieldset>
}

fn added_by(cut: Outing, draft: Outing, waiting: [Member]) -> Int {
  popularity(waiting, cut) - popularity(waiting, draft)
}

view Hint(amount: Str, more: Int, on.accept) {
  <button type="button" class="link hint" on.click={on.accept()}>
    "At {amount}, {more} more could come"
  </button>
}

view DeleteButton(id: Int, on.delete) {
  live is_pinned = state.season.is_pinned(id)

  <button type="button" class="ghost delete" disabled={@is_pinned} on.click={on.delete()}>
    <Icon name={icons.trash_2}/>
    if @is_pinned { "Unpin to delete" } else { "Delete" }
  </button>
}

view Forecast(draft: Outing?, waiting: [Member]) {
  <p class="forecast" role="status">
    if draft is some(outing) {
      "It suits "
      <b>{popularity(state.members, outing).with_noun("member", "members")}</b>
      ", including "
      <b>"{popularity(waiting, outing)}"</b> " with nothing else in the season."
    } else {
      "Give a price such as 12.50 and a walk such as 800, to see who could come."
    }
  </p>
}
