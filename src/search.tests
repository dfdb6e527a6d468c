import ./fixtures { glossed, morph, place }

const text = "su:drink-ka>PST amika\ntɔ̃:river-ga/ka>LOC ami:mother-ka>LOC"

test "an entry's uses include its variants, and not its look-alikes or guesses" {
  expect uses_of(morph("ka>LOC").entry, glossed(text))
    == [Hit { place: place(1, 0), morph: 1 }, Hit { place: place(1, 1), morph: 1 }]
}

test "a search looks at spellings, glosses and translations" {
  var sentences = glossed(text)
  sentences[1].set_translation("By the water")
  (query, expected): (Str, List<Place>) = each(
    ("TƆGA", [place(1, 0)]),
    ("mik", [place(0, 1), place(1, 1)]),
    ("mother", [place(1, 1)]),
    ("water", [place(1)]),
    ("suka ami", [place(0)]),
  )
  expect matches(query, sentences).map(hit => hit.place) == expected
}

test "a search finds a dotted capital, and words however they were spaced" {
  (line, query) = each(("İlk", "ilk"), ("ami  su", "ami su"), ("ami\u{a0}su", "ami su"))
  expect matches(query, [Sentence.parse(line) else panic("it isn't blank")]).size == 1
}

// A letter as it's transcribed, and as someone might type it to search.
table Letter  | written: Str      | typed: Str {
  plain       | "a"               | "A"
  composed    | "\u{c9}"          | "e"
  stacked     | "ɔ\u{303}\u{301}" | "Ɔ\u{300}"
  dotted      | "İ"               | "i"
  dotless     | "I"               | "ı"
  sharp       | "ß"               | "SS"
  final_sigma | "ς"               | "Σ"
  subscript   | "α\u{345}"        | "\u{1fb3}"
}

table Gap  | written: Str {
  single   | " "
  double   | "  "
  no_break | "\u{a0}"
}

type Letters = List<Letter> where 1 <= it.size <= 4
type Phrase = List<(Letters, Gap)> where 1 <= it.size <= 4

test "any run of a sentence's words is found, in any case and with any accents" (
  phrase: Phrase,
  skipped: u8,
) {
  words = phrase.map(((letters, gap)) => letters.map(one => one.written).join("") + gap.written)
  sentence = Sentence.parse(words.join("")) else panic("it isn't blank")
  typed = phrase.map(((letters, _)) => letters.map(one => one.typed).join(""))
  expect not matches(typed[Int(skipped) % typed.size..].join(" "), [sentence]).is_empty()
}
