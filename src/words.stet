// Splits a line into words, and sets their punctuation aside. It's a part, so that no other module
// can build a Word.
part of sentence

// The first and last code of each range of full stops, commas and the like, in any script.
const clause_endings: List<Int> =
  unicode.property_ranges("Terminal_Punctuation") else panic("Unicode defines it")

const other_punctuation = "¿¡…\"“”„«»‹›()[]—–「」『』（）《》〈〉【】"

// An apostrophe and a colon don't count, since they often stand for a glottal stop and a long
// vowel.
fn is_punctuation(char: Char) -> Bool {
  if char == ':' or unicode.is_letter(char) { return false }

  other_punctuation.chars.any(mark => mark == char)
    or clause_endings.chunks(2).any(range => range[0] <= Int(char) <= range[1])
}

// At the start of a word, these stand for a click and a glottal stop.
fn is_initial_sound(char: Char) -> Bool { char is '!' | '?' }

// Punctuation that stands alone goes with the word before it, or else with the first word. In a
// line that has nothing else, it counts as a word.
fn split_words(line: Str) -> List<Word> {
  claim every word in result { word.morphs.size == 0 }

  var words = List<Word>(), opening = ""
  for token in unicode.words(line) {
    (marks, rest) = unicode.split_prefix_where(token, is_punctuation)
    (before, sounds) = unicode.split_suffix_where(marks, is_initial_sound)
    (text, after) = unicode.split_suffix_where(rest, is_punctuation)
    if not text.is_empty() {
      words.push(Word { before: replace(edit opening, "") + before, text: sounds + text, after })
    } else if words.is_empty() {
      opening.add("{token} ")
    } else {
      words[words.size - 1].after.add(" {token}")
    }
  }

  if opening.is_empty() { words } else { unicode.words(line).map(text => Word { text }) }
}
