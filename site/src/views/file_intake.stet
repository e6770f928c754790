// Puts the files that the Replies tab is given into the plan, and says how that went. The rules for
// them are in reply_files.stet.
import widgets/toasts
import ../replies { Unreadable }
import ../reply_files { Purpose }
import ../state

pub helper file_intake() {
  // This is why the latest file was refused, if it was.
  pub var refusal: Text? = none
  pub live is_opening = open.running

  pub fn forget_refusal() { @refusal = none }

  pub action open(files: List<File>) {
    restart if running

    claim never uses Storage.set except [state.set_members]

    await take_in(files, :opened, text => {
      members = reply_files.read_opened(text)
      state.set_members(members)
      "Opened {members.size.with_noun("reply", "replies")}."
    })
  }

  // Each batch has to go in, and in the order that they were chosen.
  pub action add_late(files: List<File>) {
    queue if running

    claim never uses Storage.set except [state.add_late_replies]

    // The button is disabled while a file is being opened, but it can still be dropped on.
    await until not open.running
    await take_in(files, :added, text => {
      added = state.add_late_replies(text)
      "Added {added.with_noun("reply", "replies")}, making {state.members.size.with_commas()}."
    })
  }

  // `use_text` changes the replies, and says what it has done.
  fn take_in(files: [File], purpose: Purpose, use_text: fn(Str) -> Text fails Unreadable) {
    if files.is_empty() { return }
    news = use_text(await reply_files.text_of(files)) catch fault {
      @refusal = reply_files.refusal(files, purpose, fault)
      return
    }

    @refusal = none
    toasts.show(news, kind: :success)
  }
}
