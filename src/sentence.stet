// A transcribed sentence and its words.
import unicode

// An apostrophe and a colon aren't here, since they often stand for a glottal stop and a long
// vowel.
const punctuation = ".,;!?¿¡…\"“”„«»‹›()[]—–、。，！？「」"

// `before` and `after` are the punctuation around the word, which is shown and never glossed.
pub type Word {
  pub readonly before: Text = "",
  pub readonly text: Text,
  pub readonly after: Text = "",
}

pub fn Word.with_punctuation(self) -> Text { "{@before}{@text}{@after}" }

pub type Sentence {
  pub readonly line: Text,  // Exactly as it was transcribed.
  pub readonly words: List<Word>,
  pub readonly translation: Text,
}
  claim @words.size > 0

// Returns none for a blank line.
pub fn Sentence.parse(line: Str, translation: Str = "") -> Sentence? {
  words = split_words(line)
  if words.is_empty() { return none }
  Sentence { line, words, translation }
}

fn is_punctuation(char: Char) -> Bool { punctuation.chars.any(mark => mark == char) }

// Punctuation that stands alone goes with the word before it, or else with the first word. In a
// line that has nothing else, it counts as a word.
fn split_words(line: Str) -> List<Word> {
  var words = List<Word>(), opening = ""
  for token in unicode.words(line) {
    (before, rest) = unicode.split_prefix_where(token, is_punctuation)
    (text, after) = unicode.split_suffix_where(rest, is_punctuation)
    if not text.is_empty() {
      words.push(Word { before: replace(edit opening, "") + before, text, after })
    } else if words.is_empty() {
      opening.add("{token} ")
    } else {
      words[words.size - 1].after.add(" {token}")
    }
  }

  if opening.is_empty() { words } else { unicode.words(line).map(text => Word { text }) }
}
