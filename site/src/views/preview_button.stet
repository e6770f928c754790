import ../reach { Outing }
import ../state

// A button that shows in the crowd who would gain and lose if the season held `outcome`. It listens
// for Tab and not for the focus, which also comes back to it when a dialog closes.
pub view PreviewButton(outcome: [Outing], children: view(), ...button) {
  <button
    ...
    on.pointerenter={if not event.touch { state.show_preview(outcome) }}
    on.pointerleave={state.end_preview()}
    on.keyup={if event.key == "Tab" { state.show_preview(outcome) }}
    on.blur={state.end_preview()}
  >
    children()
  </button>
}
