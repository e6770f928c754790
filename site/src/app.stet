import icons { Icon }
import widgets/shortcuts { Command }
import widgets/tabs
import widgets/toasts
import widgets/tooltips
import ./state
import ./views/dashboard { Dashboard }
import ./views/replies_page { RepliesPage }

table Screen | label: Str {
  plan       | "Plan the season"
  replies    | "Replies"
}

type Step = back | forward

const commands: List<Command<Step>> = [
  Command { id: :back, label: "Undo", keys: "mod+z" },
  Command { id: :forward, label: "Redo", keys: "mod+shift+z" },
]

view Page() {
  var screen = Screen.plan
  var listener = shortcuts.Listener()

  <div
    class="app"
    on.keydown={
      step = @listener.press(event, commands) else return
      match step {
        :back => state.step_back()
        :forward => state.step_forward()
      }
    }
  >
    <header class="masthead dark">
      <h1><Icon name={icons.bus}/>"An Outing for Everyone"</h1>
      <tabs.Tabs
        id="screens"
        aria-label="Screens"
        items={Screen.all}
        selected={@screen}
        on.select={@screen = value}
      >
        view label(screen) { {screen.label} }
      </tabs.Tabs>
      <History/>
    </header>
    <main>
      if state.was_save_unreadable {
        <p class="alert warning" role="alert">
          "The plan that was saved in this browser couldn’t be read, so this is the made-up club."
        </p>
      }
      <tabs.Panel id="screens">
        match @screen {
          :plan => <Dashboard/>
          :replies => <RepliesPage/>
        }
      </tabs.Panel>
    </main>
    <toasts.ToastList/>
    <tooltips.Tooltips popup_class="tip"/>
  </div>
}

view History() {
  <div class="history">
    <button class="ghost small" disabled={not state.can_undo} on.click={state.step_back()}>
      <Icon name={icons.undo_2}/>"Undo"
    </button>
    <button class="ghost small" disabled={not state.can_redo} on.click={state.step_forward()}>
      <Icon name={icons.redo_2}/>"Redo"
    </button>
  </div>
}
