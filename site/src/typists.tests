// The ways in which keyboards, phones, word processors and pasting spell what reads the same.
import random
import unicode

const spaces: List<Text> = [" ", "  ", "\u{a0}", "\u{2009}", "\u{202f}", " \u{200b} "]
const apostrophes: List<Text> = ["'", "’", "‘", "ʼ", "`", "´", "′"]
const hyphens: List<Text> = ["-", "\u{2010}", "\u{2011}", "–", "—", "−"]
const accents: List<Text> = ["é", "É", "e\u{301}"]
const unseen: List<Text> = ["\u{200b}", "\u{ad}", "\u{200e}", "\u{feff}", "\u{7f}"]

// Spells each character in any of its ways, and now and then adds one that can't be seen.
pub fn respelled(text: Str, seed: Int) -> Text {
  var dice = random.new(seed), output = ""
  for character in text.chars {
    written = "{character}"
    ways = [spaces, apostrophes, hyphens, accents].first_where(it => it.has(written))
      else [unicode.lower(written), unicode.upper(written)]
    output.add(ways[dice.below(ways.size)])
    if dice.below(8) == 0 { output.add(unseen[dice.below(unseen.size)]) }
  }

  output
}
