import ./fixtures { glossed, morph, place }

const text = "su:drink-ka>PST amika\ntɔ̃:river-ga/ka>LOC ami:mother-ka>LOC"

test "an entry's uses include its variants, and not its look-alikes or guesses" {
  expect uses_of(morph("ka>LOC").entry, glossed(text))
    == [Hit { place: place(1, 0), morph: 1 }, Hit { place: place(1, 1), morph: 1 }]
}

test "a search looks at spellings, glosses and translations" {
  var sentences = glossed(text)
  sentences[1].set_translation("By the water")
  (query, expected): (Str, List<Place>) = each(
    ("TƆGA", [place(1, 0)]),
    ("mik", [place(0, 1), place(1, 1)]),
    ("mother", [place(1, 1)]),
    ("water", [place(1)]),
    ("suka ami", [place(0)]),
  )
  expect matches(query, sentences).map(hit => hit.place) == expected
}

test "a search finds a dotted capital, and words however they were spaced" {
  (line, query) = each(("İlk", "ilk"), ("ami  su", "ami su"), ("ami\u{a0}su", "ami su"))
  expect matches(query, [Sentence.parse(line) else panic("it isn't blank")]).size == 1
}
