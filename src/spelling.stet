// Comparing and cutting words, however their accents were typed.
import unicode

// Two spellings are the same form if they have the same key. Case doesn't count, and nor does
// whether an accent was typed with its letter or after it. The accents themselves do.
pub fn key(spelling: Str) -> Text {
  if spelling.is_ascii() { spelling.lower_ascii() } else { unicode.nfc(unicode.lower(spelling)) }
}

expect key("BE\u{301}") == key("b\u{e9}") and key("bɛ́") != key("bɛ̀")

// A key for searching, in which accents don't count either.
pub fn loose_key(text: Str) -> Text {
  if text.is_ascii() { return text.lower_ascii() }

  var bare = ""
  for char in unicode.nfd(text).chars {
    if unicode.category(char) != :nonspacing_mark { bare.push_char(char) }
  }

  // Turkish ı only meets I by way of capitals.
  unicode.fold_full(unicode.upper(bare))
}

expect loose_key("Tɔ̃́L\u{e9}") == "tɔle"

// Returns the byte offsets where a word may be cut, including both of its ends. None of them
// separates a letter from its accents.
pub fn cut_points(word: Str) -> List<Size> {
  var points: List<Size> = [0], end = 0
  for letter in unicode.graphemes(word) {
    end += letter.size
    points.push(end)
  }

  points
}

expect cut_points("tɔ̃́ka") == [0, 1, 7, 8, 9]

// An accent with no letter, such as a floating tone, needs a dotted circle to be seen.
pub fn visible(text: Str) -> Text {
  is_floating = text.chars.first() is some(first)
    and unicode.category(first) is :nonspacing_mark | :enclosing_mark
  if is_floating { "◌{text}" } else { text }
}
