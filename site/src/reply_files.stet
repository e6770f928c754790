// The rules for taking in a file of replies, whether it's opened or added late. Its rows are read
// by replies.stet, and a fault in any of them refuses the file too.
import browser
import ./reach { Member }
import ./replies { Unreadable, are_all_different, are_all_new, max_replies }

// This is ten times what the most replies would usually take.
const max_file_bytes = 1_000_000

const too_large = "It’s too large to be a list of replies."

// A file is opened in place of all the replies, or added after them.
pub type Purpose = opened | added

// There has to be just one file, in UTF-8 and within the limit.
pub fn text_of(files: [File]) -> Text fails Unreadable {
  require not files.is_empty()

  [file] = files else refuse("Put all the replies in one file, and try again.")
  if Files.size(file) > max_file_bytes { refuse(too_large) }
  await Files.read_text(file) else refuse("Save it as “CSV UTF-8”, and try again.")
}

// The replies in a file that's to take the place of all the others.
pub fn read_opened(text: Str) -> List<Member> fails Unreadable {
  claim if succeeds { 1 <= result.size <= 1000 and are_all_different(result) }
  claim if succeeds { replies.write(result).size <= max_file_bytes }

  members = replies.read(text)
  check_download(members, too_large)
  members
}

// The replies in a file that's to go after the `earlier` ones.
pub fn read_late(text: Str, earlier: [Member]) -> List<Member> fails Unreadable {
  claim if succeeds { 1 <= result.size <= 1000 - earlier.size }
  claim if succeeds { are_all_different(result) and are_all_new(result, earlier) }
  claim if succeeds { replies.write(earlier + result).size <= max_file_bytes }

  late = replies.read(text, earlier: earlier)
  together = earlier + late
  if together.size > max_replies {
    refuse(
      "That would make {together.size.with_commas()} replies, "
        + "and the limit is {max_replies.with_commas()}."
    )
  }

  check_download(together, "With it, the replies’ download would be too large to open again.")
  late
}

// What the secretary is told, if any of those three fails.
pub fn refusal(files: [File], purpose: Purpose, fault: Unreadable) -> Text {
  start = if files is [file] {
    "{Files.name(file)} wasn’t"
  } else {
    "Those {files.size} files weren’t"
  }

  "{start} {purpose.name}. {fault.message}"
}

// The download of all the replies has to be small enough to open again. It can outgrow the file
// that they came from.
fn check_download(members: [Member], reason: Str) fails Unreadable {
  claim if succeeds { replies.write(members).size <= max_file_bytes }

  if replies.write(members).size > max_file_bytes { refuse(reason) }
}

fn refuse(reason: Str) -> never fails Unreadable { fail Unreadable { message: reason } }
