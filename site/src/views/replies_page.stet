// The members' replies, and the ways to open a club's own and add to them.
import browser
import icons { Icon }
import uploads
import widgets/dialog
import widgets/toasts
import ../reach { Interest, Member }
import ../replies { max_file_bytes }
import ../sample { sample_club }
import ../state
import ../walks
import ../words
import ./replies_table { RepliesTable }

const one_file_please = "Put all the replies in one file, and try again."

pub view RepliesPage() {
  var problem: Text? = none
  live is_sample = state.members == sample_club.members

  action open(files: List<File>) {
    restart if running

    claim never uses Storage.set except [state.set_members]

    if files.size > 1 {
      @problem = "Those {files.size} files weren’t opened. {one_file_please}"
      return
    }

    file = files.first() else return
    members = await read_file(file) catch e {
      @problem = "{Files.name(file)} wasn’t opened. {e.message}"
      return
    }

    @problem = none
    state.set_members(members)
    toasts.show("Opened {members.size.with_noun("reply", "replies")}.", kind: :success)
  }

  // Each batch has to go in, and in the order that they were chosen.
  action add_late(files: List<File>) {
    queue if running

    claim never uses Storage.set except [state.add_late_replies]

    // The button is disabled while a file is being opened, but it can still be dropped on.
    await until not open.running
    if files.size > 1 {
      @problem = "Those {files.size} files weren’t added. {one_file_please}"
      return
    }

    file = files.first() else return
    added = state.add_late_replies(await read_text(file)) catch e {
      @problem = "{Files.name(file)} wasn’t added. {e.message}"
      return
    }

    @problem = none
    toasts.show(
      "Added {added.with_noun("reply", "replies")}, making {state.members.size.with_commas()}.",
      kind: :success,
    )
  }

  action start_again() {
    skip if running

    detail = "The made-up replies, outings and season will take the place of yours."
    if await dialog.confirm("Start again?", detail: detail, accept: "Go back to the made-up club") {
      @problem = none
      state.start_again()
    }
  }

  <uploads.DropZone class="replies" on.files={open(value)}>
    <section class="panel">
      <header>
        <div>
          <h2>{state.members.size.with_noun("reply", "replies")}</h2>
          <p>
            if @is_sample { "These members are made up. " }
            "Replies stay in this browser, and aren’t sent anywhere."
          </p>
        </div>
        <div class="row">
          <button class="ghost" on.click={start_again()}>
            <Icon name={icons.rotate_ccw}/>"Start again"
          </button>
          <button on.click={Files.download(File([replies.write(state.members)], "replies.csv"))}>
            <Icon name={icons.download}/>"Download"
          </button>
          <uploads.FileButton
            class="primary"
            accept=".csv,text/csv"
            multiple={false}
            on.files={open(value)}
          >
            <Icon name={icons.folder_open}/>"Open your own"
          </uploads.FileButton>
          // A file that's still being opened would replace the batch.
          <LateRepliesButton is_disabled={open.running} on.files={add_late(value)}/>
        </div>
      </header>
      if @problem is some(problem) { <p class="alert danger" role="alert">{problem}</p> }
      <details open={@problem is not none}>
        <summary>"How to lay out your own replies"</summary>
        <p>
          "Download these, change them in a spreadsheet, and save them as CSV. Each member has one "
          "line, with a name, interests, free days from Monday to Friday, a budget for one outing in "
          "pounds, and a longest walk. The interests are "
          "{words.listed(Interest.all.map(interest => Text(interest.name)))}."
        </p>
        <p>
          "A walk is in whole metres, such as 800 or 1,250 m, or in km or miles with up to three "
          "decimal places, such as 2.5 km or 2 miles. Those are rounded down to a metre. A number "
          "from 1 to {walks.max_unclear_walk} needs “metres”, “km” or “miles” after it, since “2” or "
          "“2m” could mean metres or miles."
        </p>
        <p>
          "“Add late replies” keeps your replies, and puts the file’s after them. So does dropping "
          "the file on that button, or pasting it while the button has the focus. That file has the "
          "same headings, and only those who haven’t replied yet."
        </p>
        <p>
          "“Open your own” replaces all the replies, and so does dropping or pasting a file anywhere "
          "else on this tab. Either way, several files at once are refused."
        </p>
      </details>
      <RepliesTable/>
    </section>
  </uploads.DropZone>
  <dialog.ConfirmDialog/>
}

// This takes the files that are chosen with it, dropped on it, or pasted while it has the focus.
view LateRepliesButton(is_disabled: Bool, on.files: List<File>) {
  <uploads.DropZone
    on.files={on.files(value)}
    // The tab's own zone would light up too, and stay lit, since it never hears this drop.
    on.dragenter={event.stop_propagation()}
    on.dragover={event.stop_propagation()}
    // A paste goes to any selected text before the focus, and there it would replace the replies.
    on.focusin={if document.get_selection() is some(selection) { selection.remove_all_ranges() }}
  >
    <uploads.FileButton
      accept=".csv,text/csv"
      multiple={false}
      disabled={is_disabled}
      on.files={on.files(value)}
    >
      <Icon name={icons.user_plus}/>"Add late replies"
    </uploads.FileButton>
  </uploads.DropZone>
}

fn read_file(file: File) -> List<Member> {
  // Whatever is opened has a download that's small enough to open too.
  claim if succeeds { replies.write(result).size <= max_file_bytes }

  members = replies.read(await read_text(file))
  check_size(replies.write(members).size)
  members
}

fn read_text(file: File) -> Text {
  check_size(Files.size(file))
  await Files.read_text(file)
    else fail replies.Unreadable { message: "Save it as “CSV UTF-8”, and try again." }
}

fn check_size(bytes: Int) {
  if bytes > max_file_bytes {
    fail replies.Unreadable { message: "It’s too large to be a list of replies." }
  }
}
