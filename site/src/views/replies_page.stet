// The members' replies, and the way to open a club's own.
import browser
import icons { Icon }
import uploads
import widgets/dialog
import widgets/toasts
import ../reach { Interest, Member }
import ../replies { max_file_bytes }
import ../sample { sample_club }
import ../state
import ../walks
import ../words
import ./replies_table { RepliesTable }

pub view RepliesPage() {
  var problem: Text? = none
  live is_sample = state.members == sample_club.members

  action open(files: List<File>) {
    restart if running

    if files.size > 1 {
      @problem = "Those {files.size} files weren’t opened. "
        + "Put all the replies in one file, and try again."
      return
    }

    file = files.first() else return
    members = await read_file(file) catch e {
      @problem = "{Files.name(file)} wasn’t opened. {e.message}"
      return
    }

    @problem = none
    state.set_members(members)
    toasts.show("Opened {members.size.with_noun("reply", "replies")}.", kind: :success)
  }

  action start_again() {
    skip if running

    detail = "The made-up replies, outings and season will take the place of yours."
    if await dialog.confirm("Start again?", detail: detail, accept: "Go back to the made-up club") {
      @problem = none
      state.start_again()
    }
  }

  <uploads.DropZone class="replies" on.files={open(value)}>
    <section class="panel">
      <header>
        <div>
          <h2>{state.members.size.with_noun("reply", "replies")}</h2>
          <p>
            if @is_sample { "These members are made up. " }
            "Replies stay in this browser, and aren’t sent anywhere."
          </p>
        </div>
        <div class="row">
          <button class="ghost" on.click={start_again()}>
            <Icon name={icons.rotate_ccw}/>"Start again"
          </button>
          <button on.click={Files.download(File([replies.write(state.members)], "replies.csv"))}>
            <Icon name={icons.download}/>"Download"
          </button>
          <uploads.FileButton
            class="primary"
            accept=".csv,text/csv"
            multiple={false}
            on.files={open(value)}
          >
            <Icon name={icons.folder_open}/>"Open your own"
          </uploads.FileButton>
        </div>
      </header>
      if @problem is some(problem) { <p class="alert danger" role="alert">{problem}</p> }
      <details open={@problem is not none}>
        <summary>"How to lay out your own replies"</summary>
        <p>
          "Download these, change them in a spreadsheet, and save them as CSV. Each member has one "
          "line, with a name, interests, free days from Monday to Friday, a budget for one outing in "
          "pounds, and a longest walk. The interests are "
          "{words.listed(Interest.all.map(interest => Text(interest.name)))}."
        </p>
        <p>
          "A walk is in whole metres, such as 800 or 1,250 m, or in km or miles with up to three "
          "decimal places, such as 2.5 km or 2 miles. Those are rounded down to a metre. A number "
          "from 1 to {walks.max_unclear_walk} needs “metres”, “km” or “miles” after it, since “2” or "
          "“2m” could mean metres or miles."
        </p>
      </details>
      <RepliesTable/>
    </section>
  </uploads.DropZone>
  <dialog.ConfirmDialog/>
}

fn read_file(file: File) -> List<Member> {
  // Whatever is opened has a download that's small enough to open too.
  claim if succeeds { replies.write(result).size <= max_file_bytes }

  check_size(Files.size(file))
  text = await Files.read_text(file)
    else fail replies.Unreadable { message: "Save it as “CSV UTF-8”, and try again." }
  members = replies.read(text)
  check_size(replies.write(members).size)
  members
}

fn check_size(bytes: Int) {
  if bytes > max_file_bytes {
    fail replies.Unreadable { message: "It’s too large to be a list of replies." }
  }
}
