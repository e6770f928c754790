// The members' replies, and the ways to open a club's own and add to them.
import browser
import icons { Icon }
import uploads
import widgets/dialog
import ../replies
import ../sample { sample_club }
import ../state
import ./file_intake { file_intake }
import ./replies_help { RepliesHelp }
import ./replies_table { RepliesTable }

pub view RepliesPage() {
  live intake = file_intake()
  live is_sample = state.members == sample_club.members

  <uploads.DropZone class="replies" on.files={@intake.open(value)}>
    <section class="panel">
      <header>
        <div>
          <h2>{state.members.size.with_noun("reply", "replies")}</h2>
          <p>
            if @is_sample { "These members are made up. " }
            "Replies stay in this browser, and aren’t sent anywhere."
          </p>
        </div>
        <Buttons intake={@intake}/>
      </header>
      if @intake.refusal is some(refusal) { <p class="alert danger" role="alert">{refusal}</p> }
      <RepliesHelp is_open={@intake.refusal is not none}/>
      <RepliesTable/>
    </section>
  </uploads.DropZone>
  <dialog.ConfirmDialog/>
}

view Buttons(intake: file_intake) {
  action start_again() {
    skip if running

    detail = "The made-up replies, outings and season will take the place of yours."
    if await dialog.confirm("Start again?", detail: detail, accept: "Go back to the made-up club") {
      intake.forget_refusal()
      state.start_again()
    }
  }

  <div class="row">
    <button class="ghost" on.click={start_again()}>
      <Icon name={icons.rotate_ccw}/>"Start again"
    </button>
    <button on.click={Files.download(File([replies.write(state.members)], "replies.csv"))}>
      <Icon name={icons.download}/>"Download"
    </button>
    <uploads.FileButton
      class="primary"
      accept=".csv,text/csv"
      multiple={false}
      on.files={intake.open(value)}
    >
      <Icon name={icons.folder_open}/>"Open your own"
    </uploads.FileButton>
    // A file that's still being opened would replace the batch.
    <LateRepliesButton is_disabled={intake.is_opening} on.files={intake.add_late(value)}/>
  </div>
}

// This takes the files that are chosen with it, dropped on it, or pasted while it has the focus.
view LateRepliesButton(is_disabled: Bool, on.files: List<File>) {
  <uploads.DropZone
    on.files={on.files(value)}
    // The tab's own zone would light up too, and stay lit, since it never hears this drop.
    on.dragenter={event.stop_propagation()}
    on.dragover={event.stop_propagation()}
    // A paste goes to any selected text before the focus, and there it would replace the replies.
    on.focusin={if document.get_selection() is some(selection) { selection.remove_all_ranges() }}
  >
    <uploads.FileButton
      accept=".csv,text/csv"
      multiple={false}
      disabled={is_disabled}
      on.files={on.files(value)}
    >
      <Icon name={icons.user_plus}/>"Add late replies"
    </uploads.FileButton>
  </uploads.DropZone>
}
