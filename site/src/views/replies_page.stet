// The members' replies, and the ways to open a club's own and add to them.
import browser
import icons { Icon }
import uploads
import widgets/dialog
import widgets/toasts
import ../reach { Interest }
import ../replies { Unreadable }
import ../reply_files { Purpose }
import ../sample { sample_club }
import ../state
import ../walks
import ../words
import ./replies_table { RepliesTable }

pub view RepliesPage() {
  var problem: Text? = none
  live is_sample = state.members == sample_club.members

  action open(files: List<File>) {
    restart if running

    claim never uses Storage.set except [state.set_members]

    await take_in(files, :opened, text => {
      members = reply_files.read_opened(text)
      state.set_members(members)
      "Opened {members.size.with_noun("reply", "replies")}."
    })
  }

  // Each batch has to go in, and in the order that they were chosen.
  action add_late(files: List<File>) {
    queue if running

    claim never uses Storage.set except [state.add_late_replies]

    // The button is disabled while a file is being opened, but it can still be dropped on.
    await until not open.running
    await take_in(files, :added, text => {
      added = state.add_late_replies(text)
      "Added {added.with_noun("reply", "replies")}, making {state.members.size.with_commas()}."
    })
  }

  // `use_text` changes the replies, and says what it has done.
  fn take_in(files: [File], purpose: Purpose, use_text: fn(Str) -> Text fails Unreadable) {
    if files.is_empty() { return }
    news = use_text(await reply_files.text_of(files)) catch fault {
      @problem = reply_files.refusal(files, purpose, fault)
      return
    }

    @problem = none
    toasts.show(news, kind: :success)
  }

  action start_again() {
    skip if running

    detail = "The made-up replies, outings and season will take the place of yours."
    if await dialog.confirm("Start again?", detail: detail, accept: "Go back to the made-up club") {
      @problem = none
      state.start_again()
    }
  }

  <uploads.DropZone class="replies" on.files={open(value)}>
    <section class="panel">
      <header>
        <div>
          <h2>{state.members.size.with_noun("reply", "replies")}</h2>
          <p>
            if @is_sample { "These members are made up. " }
            "Replies stay in this browser, and aren’t sent anywhere."
          </p>
        </div>
        <div class="row">
          <button class="ghost" on.click={start_again()}>
            <Icon name={icons.rotate_ccw}/>"Start again"
          </button>
          <button on.click={Files.download(File([replies.write(state.members)], "replies.csv"))}>
            <Icon name={icons.download}/>"Download"
          </button>
          <uploads.FileButton
            class="primary"
            accept=".csv,text/csv"
            multiple={false}
            on.files={open(value)}
          >
            <Icon name={icons.folder_open}/>"Open your own"
          </uploads.FileButton>
          // A file that's still being opened would replace the batch.
          <LateRepliesButton is_disabled={open.running} on.files={add_late(value)}/>
        </div>
      </header>
      if @problem is some(problem) { <p class="alert danger" role="alert">{problem}</p> }
      <details open={@problem is not none}>
        <summary>"How to lay out your own replies"</summary>
        <p>
          "Download these, change them in a spreadsheet, and save them as CSV. Each member has one "
          "line, with a name, interests, free days from Monday to Friday, a budget for one outing in "
          "pounds, and a longest walk. The interests are "
          "{words.listed(Interest.all.map(interest => Text(interest.name)))}."
        </p>
        <p>
          "A walk is in whole metres, such as 800 or 1,250 m, or in km or miles with up to three "
          "decimal places, such as 2.5 km or 2 miles. Those are rounded down to a metre. A number "
          "from 1 to {walks.max_unclear_walk} needs “metres”, “km” or “miles” after it, since “2” or "
          "“2m” could mean metres or miles."
        </p>
        <p>
          "“Add late replies” keeps your replies, and puts the file’s after them. So does dropping "
          "the file on that button, or pasting it while the button has the focus. That file has the "
          "same headings, and only those who haven’t replied yet."
        </p>
        <p>
          "“Open your own” replaces all the replies, and so does dropping or pasting a file anywhere "
          "else on this tab. Either way, several files at once are refused."
        </p>
      </details>
      <RepliesTable/>
    </section>
  </uploads.DropZone>
  <dialog.ConfirmDialog/>
}

// This takes the files that are chosen with it, dropped on it, or pasted while it has the focus.
view LateRepliesButton(is_disabled: Bool, on.files: List<File>) {
  <uploads.DropZone
    on.files={on.files(value)}
    // The tab's own zone would light up too, and stay lit, since it never hears this drop.
    on.dragenter={event.stop_propagation()}
    on.dragover={event.stop_propagation()}
    // A paste goes to any selected text before the focus, and there it would replace the replies.
    on.focusin={if document.get_selection() is some(selection) { selection.remove_all_ranges() }}
  >
    <uploads.FileButton
      accept=".csv,text/csv"
      multiple={false}
      disabled={is_disabled}
      on.files={on.files(value)}
    >
      <Icon name={icons.user_plus}/>"Add late replies"
    </uploads.FileButton>
  </uploads.DropZone>
}
