// What counts as the same words. Text that's pasted from e-mails and web pages brings odd spaces
// and marks that can't be seen, and each keyboard has its own apostrophe and hyphen.
import unicode

// Two names have the same key if they read the same, apart from their spaces and what capitals
// often lose: the accents on Latin and Greek letters, and the dot on an i. It's empty if there's
// nothing to read.
pub fn key_for(name: Str) -> Text {
  var key = "", is_latin_or_greek = false
  for character in unicode.nfd(unicode.name_key(as_seen(name).replace(" ", ""))).chars {
    // An accent has no script of its own, and inherits that of the letter before it.
    script = unicode.script(character)
    if script == :inherited and is_latin_or_greek { continue }
    if script != :common { is_latin_or_greek = script is :latin | :greek }
    key.push_char(if character == 'ı' { 'i' } else { plain_form(character) })
  }

  key
}

// In a file's headings, the gaps between words and the accents still count.
pub fn heading_key(heading: Str) -> Text {
  var key = ""
  for character in as_seen(heading).chars { key.push_char(plain_form(character)) }
  unicode.name_key(key)
}

// The text with one plain space between its words.
pub fn evenly_spaced(text: Str) -> Text {
  // `words` would split at a byte-order mark, though it leaves no gap.
  unicode.words(text.replace("\u{feff}", "")).join(" ")
}

// The same, without whatever can't be seen.
pub fn as_seen(text: Str) -> Text {
  evenly_spaced(unicode.split_where(evenly_spaced(text), is_unseen).join(""))
}

fn is_unseen(character: Char) -> Bool {
  unicode.is_default_ignorable(character) or unicode.category(character) == :control
}

fn plain_form(character: Char) -> Char {
  if character is '’' | '‘' | 'ʼ' | '`' | '´' | '′' { return '\'' }
  if character == '−' or unicode.category(character) == :dash_punctuation { return '-' }
  character
}
