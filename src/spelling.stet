// Comparing and cutting words, however their accents were typed.
import unicode

const dot_above = "\u{307}"

// Two spellings are the same form if they have the same key. Case doesn't count, and nor does
// whether an accent was typed with its letter or after it. The accents themselves do.
pub fn key(spelling: Str) -> Text {
  if spelling.is_ascii() { return spelling.lower_ascii() }
  unicode.nfc(with_plain_i(unicode.lower(spelling)))
}

expect key("BE\u{301}") == key("b\u{e9}") and key("bɛ́") != key("bɛ̀")

// Drops a dot that's directly over an i, as in the lowercase of İ. An accent that's below the
// letter doesn't come between them, since it's the same text whichever of the two was typed first.
pub fn with_plain_i(text: Str) -> Text {
  if not text.contains(dot_above) { return text }

  var plain = "", is_over_i = false
  for char in unicode.nfd(text).chars {
    if is_over_i and "{char}" == dot_above { continue }
    is_over_i = char == 'i' or (is_over_i and sorts_before_dot(char))
    plain.push_char(char)
  }

  unicode.nfc(plain)
}

// Whether it's an accent that leaves the dot's place free, as one below the letter does.
// Normalizing moves such an accent in front of a dot above, but not a letter or another accent
// above.
fn sorts_before_dot(char: Char) -> Bool { unicode.nfd("{dot_above}{char}").ends_with(dot_above) }

expect sorts_before_dot('\u{323}') and not sorts_before_dot(each('\u{301}', 'a'))

// A key for searching, in which accents don't count either.
pub fn loose_key(text: Str) -> Text {
  if text.is_ascii() { return text.lower_ascii() }

  var bare = ""
  for char in unicode.nfd(text).chars {
    if unicode.category(char) != :nonspacing_mark { bare.push_char(char) }
  }

  // Turkish ı only meets I by way of capitals.
  unicode.fold_full(unicode.upper(bare))
}

expect loose_key("Tɔ̃́L\u{e9}") == "tɔle"

// A hyphen inside a word, with no other beside it, marks a boundary.
pub fn is_boundary(word: [u8], at: Int) -> Bool {
  0 < at < word.size - 1 and word[at] == '-' and word[at - 1] != '-' and word[at + 1] != '-'
}

// Returns the parts of a word between the boundaries that were transcribed.
pub fn parts(word: Str) -> List<Str> {
  var found = List<Str>(), start = 0
  for at in 0..word.size {
    if not is_boundary(word, at) { continue }
    found.push(word[start..at])
    start = at + 1
  }

  found.push(word[start..])
  found
}

expect parts("-a-b--c-d-") == ["-a", "b--c", "d-"] and parts("-") == ["-"]

// A place to cut a word, in bytes. One piece stops at `end`, and the next begins at `start`.
pub data Cut { end: Size, start: Size }

// Whether it's at a transcribed boundary, whose hyphen is left out of both pieces.
pub fn Cut.has_hyphen(self) -> Bool { @end < @start }

// Returns the places where a word may be cut, including both of its ends. None of them separates a
// letter from its accents.
pub fn cut_points(word: Str) -> List<Cut> {
  var points: List<Cut> = [Cut { end: 0, start: 0 }]
  for at, part in parts(word) {
    if at > 0 { points[points.size - 1].start += 1 }
    for letter in unicode.graphemes(part) {
      end = points[points.size - 1].start + letter.size
      points.push(Cut { end, start: end })
    }
  }

  points
}

expect cut_points("tɔ̃́ka").map(point => point.end) == [0, 1, 7, 8, 9]
expect cut_points("a-b").map(point => (point.end, point.start)) == [(0, 0), (1, 2), (3, 3)]

// Whether these forms, with the hyphens that were transcribed between them, are exactly the word.
// It's the check on every way of cutting one, so it mustn't share their code.
pub fn spells(forms: [Text], word: [u8]) -> Bool {
  var at = 0
  for form in forms {
    if not word[at..].starts_with(form) and is_boundary(word, at) { at += 1 }
    if not word[at..].starts_with(form) { return false }
    at += form.size
  }

  at == word.size
}

expect spells(["a", "mi", "ka"], each("amika", "a-mika", "a-mi-ka")) and spells(["a-b"], "a-b")
expect not spells(["a", "b"], each("-ab", "ab-", "a--b", "a.b", "a", "abb"))
expect not spells(each(["ab"], ["a-", "-b"], ["a"]), "a-b") and not spells(["a-", "b"], "a--b")

// Returns where each form starts and ends in a word that they spell.
pub fn extents(forms: [Text], word: Str) -> List<(Size, Size)> {
  var found = List<(Size, Size)>(), start = 0
  for form in forms {
    if not word[start..].starts_with(form) { start += 1 }  // A hyphen is between them.
    found.push((start, start + form.size))
    start += form.size
  }

  found
}

expect extents(["a", "mi", "-", "ka"], "a-mi-ka") == [(0, 1), (2, 4), (4, 5), (5, 7)]

// Cuts `other` after the same letters as `word`, which is the same form and is cut into `forms`.
// Returns none if their letters don't line up with those cuts.
pub fn respell(forms: [Text], word: Str, other: Str) -> List<Text>? {
  if word == other { return copy forms }

  (was, now) = (letter_edges(word), letter_edges(other))
  if was.size != now.size { return none }

  var respelled = List<Text>()
  for (start, end) in extents(forms, word) {
    respelled.push(other[now[try was.find(start)]..now[try was.find(end)]])
  }

  respelled
}

// A boundary's hyphen counts as a letter here, since on an earlier desk it can be a morpheme.
fn letter_edges(word: Str) -> List<Size> {
  var edges = List<Size>()
  for point in cut_points(word) {
    edges.push(point.end)
    if point.has_hyphen() { edges.push(point.start) }
  }

  edges
}

// An accent with no letter, such as a floating tone, needs a dotted circle to be seen.
pub fn visible(text: Str) -> Text {
  is_floating = text.chars.first() is some(first)
    and unicode.category(first) is :nonspacing_mark | :enclosing_mark
  if is_floating { "◌{text}" } else { text }
}
