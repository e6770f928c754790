import icons { Icon }
import widgets/dialog
import widgets/shortcuts { Command }
import widgets/tabs
import widgets/toasts
import widgets/tooltips
import ./club { Club }
import ./reach { Outing }
import ./reply_files
import ./state
import ./views/dashboard { Dashboard }
import ./views/lists_page { ListsPage }
import ./views/outing_editor
import ./views/replies_page { RepliesPage }
import ./views/tickets

// No change takes a pinned outing out of the season. It stays pinned unless its own pin was
// pressed, and stays as it was unless its own form was saved.
claim before state.save_step(was, now) {
  every outing in was.season.outings {
    if was.season.is_pinned(outing.id) {
      now.season.has(outing.id)
        and (now.season.is_pinned(outing.id) or Club.toggle_pin(id: outing.id) called)
        and (now.season.outings.has(outing) or was_edited(outing))
    }
  }
}

spec fn was_edited(outing: Outing) -> Bool {
  any Club.save_outing(_, seen, _) returned _ { seen == outing }
}

claim never uses Club.toggle_pin except [tickets.PinButton]
claim never uses Club.save_outing except [outing_editor.OutingEditor]
claim never uses Club.delete_outing except [outing_editor.OutingEditor]

// The only other ways to change the plan are Undo, Redo and starting again, which asks first.
claim never uses state.save_step except [state.change_club]

claim never uses Storage.set except [
  state.save_step,
  state.step_back,
  state.step_forward,
  state.start_again,
]

claim before state.start_again() { dialog.confirm returned true }

// The replies only change by a file that was accepted. A late one puts its replies after those that
// it was read against, and changes nothing else.
claim before state.save_step(was, now) {
  now.members == was.members
    or Club.set_members called
    or now.outings == was.outings
      and now.season == was.season
      and any reply_files.read_late(_, earlier) returned late {
        earlier == was.members and now.members == was.members + late
      }
}

claim before state.set_members(members) { reply_files.read_opened returned members }
claim before reply_files.read_opened(text) { reply_files.text_of returned text }
claim before state.add_late_replies(text) { reply_files.text_of returned text }
claim never uses Club.set_members except [state.set_members]

table Screen | label: Str {
  plan       | "Plan the season"
  replies    | "Replies"
  lists      | "Lists"
}

type Step = back | forward

const commands: List<Command<Step>> = [
  Command { id: :back, label: "Undo", keys: "mod+z" },
  Command { id: :forward, label: "Redo", keys: "mod+shift+z" },
]

view Page() {
  var screen = Screen.plan
  var listener = shortcuts.Listener()

  <div
    class="app"
    on.keydown={
      step = @listener.press(event, commands) else return
      match step {
        :back => state.step_back()
        :forward => state.step_forward()
      }
    }
  >
    <header class="masthead dark">
      <h1><Icon name={icons.bus}/>"An Outing for Everyone"</h1>
      <tabs.Tabs
        id="screens"
        aria-label="Screens"
        items={Screen.all}
        selected={@screen}
        on.select={
          @screen = value
          state.end_preview()
        }
      >
        view label(screen) { {screen.label} }
      </tabs.Tabs>
      <History/>
    </header>
    <main>
      if state.was_save_unreadable {
        <p class="alert warning" role="alert">
          "The plan that was saved in this browser couldn’t be read, so this is the made-up club."
        </p>
      }
      <tabs.Panel id="screens">
        match @screen {
          :plan => <Dashboard/>
          :replies => <RepliesPage/>
          :lists => <ListsPage/>
        }
      </tabs.Panel>
    </main>
    <toasts.ToastList/>
    <tooltips.Tooltips popup_class="tip"/>
  </div>
}

view History() {
  <div class="history">
    <button class="ghost small" disabled={not state.can_undo} on.click={state.step_back()}>
      <Icon name={icons.undo_2}/>"Undo"
    </button>
    <button class="ghost small" disabled={not state.can_redo} on.click={state.step_forward()}>
      <Icon name={icons.redo_2}/>"Redo"
    </button>
  </div>
}
