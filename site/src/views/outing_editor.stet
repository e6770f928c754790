// The form that saves a new outing or a changed one, or deletes one.
import icons { Icon }
import widgets/dialog
import widgets/toasts
import ../draft { Draft, Interference }
import ../outing_names
import ../reach { Outing }
import ../state
import ../tailoring { change_in_total }
import ../words
import ./outing_fields { OutingFields }

// The draft that the form starts from. It's kept apart from the rows and the suggestions, since
// another tab's save can take those away while the form is being filled in.
var opened: Draft? = none

pub fn open(outing: Outing) { @opened = Draft.of(outing) }

// Opens the form on an outing that's fitted to the selected people, or to everyone left out.
pub view NewOutingButton(children: view(), ...button) {
  <button ... on.click={@opened = Draft.fitted_to(state.in_question)}>children()</button>
}

pub view OutingEditor() {
  if @opened is some(start) {
    <OutingForm key={start.id()} start={start} on.close={@opened = none}/>
  }
}

view OutingForm(start: Draft, on.close) {
  var draft = start
  var news: Text? = none  // This tells of anything that another tab has done in the meantime.

  live outing = @draft.outing()

  // With these two apart, typing in the other fields doesn't have the name judged again.
  live (name, seen) = (@draft.name, @draft.seen)
  live verdict = outing_names.judge(@name, @seen, state.on_offer)
  live can_save = @outing is not none and @verdict == :allowed

  live change = @outing.map(it => change_in_total(state.members, state.season, it))
  live title = if @seen is none { "A new outing" } else { "Change this outing" }

  // If another tab has changed or deleted the outing, this says so in the form, and returns false.
  fn confirm_as_seen() -> Bool {
    state.catch_up()
    interference = @draft.catch_up(state.on_offer) else return true
    @news = news_of(interference)
    false
  }

  fn save() {
    // A frozen tab only now takes in the saves that it missed, and they may change the figure.
    (was_in_season, promised) = (state.season.has(@draft.id()), copy @change)
    if not confirm_as_seen() or not @can_save { return }
    if was_in_season and @change != promised {
      @news = news_of_another_total
      return
    }

    typed = @outing else return
    if @seen is some(seen) {
      state.revise(seen, typed)
    } else {
      state.offer(typed)
      toasts.show("{typed.name} is on offer. Click its bar to put it in the season.")
    }

    on.close()
  }

  fn delete() {
    if not confirm_as_seen() or state.season.is_pinned(@draft.id()) { return }
    state.delete_outing(@seen else return)
    on.close()
  }

  <dialog.AlertDialog class="editor" aria-label={@title} on.close={on.close()}>
    <h2>{@title}</h2>
    <form on.submit={save()}>
      <OutingFields draft={edit @draft} is_name_taken={@verdict == :taken}/>
      if @news is some(news) { <p class="alert warning" role="alert">{news}</p> }
      <footer>
        if @seen is some(seen) { <DeleteButton id={seen.id} on.delete={delete()}/> }
        <button type="button" on.click={on.close()}>"Cancel"</button>
        <button class="primary" disabled={not @can_save}>
          if @seen is none { "Put it on offer" } else { "Save" }
        </button>
      </footer>
    </form>
  </dialog.AlertDialog>
}

const news_of_another_total = "Another tab has changed the plan, and so what saving this would do. "
  + "Check the days, and try again."

fn news_of(interference: Interference) -> Text {
  match interference {
    :changed(latest) => "Another tab has changed this to {latest.name} ({latest.interest.label} · "
      + "{words.particulars(latest)}). The form now has that, with what you typed. Check it, and "
      + "try again."
    :deleted => "Another tab has deleted this outing. You can put it on offer again."
  }
}

view DeleteButton(id: Int, on.delete) {
  live is_pinned = state.season.is_pinned(id)

  <button type="button" class="ghost delete" disabled={@is_pinned} on.click={on.delete()}>
    <Icon name={icons.trash_2}/>
    if @is_pinned { "Unpin to delete" } else { "Delete" }
  </button>
}
