type Piece = List<Bool> where 1 <= it.size <= 3

fn written(piece: [Bool]) -> Text {
  piece.map(is_hyphen => if is_hyphen { "-" } else { "a" }).join("")
}

// An earlier release only asked this of a word, so whatever it saved can still be read.
test "forms spell the word that they make when they're joined" (pieces: List<Piece>) {
  forms = pieces.map(piece => written(piece))
  expect spells(forms, forms.join(""))
}

test "forms spell no other word, except with a lone hyphen between two of them" (
  first: Piece,
  second: Piece,
  word: List<Bool>,
) {
  (a, b) = (written(first), written(second))
  is_lone = not a.ends_with("-") and not b.starts_with("-")
  other = each(written(word), "{a}-{b}", "{a}--{b}", "-{a}{b}", "{a}{b}-")
  expect spells([a, b], other) == (other == a + b or (other == "{a}-{b}" and is_lone))
}

fn recut(forms: Str, word: Str, other: Str) -> Text? {
  respell(forms.split('|').map(form => copy form), word, other).map(cut => cut.join("|"))
}

test recut {
  "m\u{e9}|ka", "m\u{e9}ka", "Me\u{301}ka" => "Me\u{301}|ka"
  "a|mi|ka", "a-mika", "A-MIKA"            => "A|MI|KA"
  "pele-pele", "pele-pele", "Pele-pele"    => "Pele-pele"
  "ami|-|ka", "ami-ka", "AMI-KA"           => "AMI|-|KA"
  "οσ|α", "οσα", "ΟΣΑ"                     => "ΟΣ|Α"
  "e|\u{301}", "e\u{301}", "\u{e9}"        => none
}

// Two spellings of one letter, which may differ in their size.
table Letter | first: Str | second: Str {
  plain      | "k"        | "K"
  accented   | "\u{e9}"   | "E\u{301}"
  stacked    | "ɔ̃́"        | "Ɔ̃́"
  reordered  | "\u{1ed9}" | "o\u{302}\u{323}"
  dotted     | "İ"        | "i\u{307}"
  syllable   | "\u{d55c}" | "\u{1112}\u{1161}\u{11ab}"
}

type Gap = nothing | cut | hyphen | cut_at_hyphen

test "a word is cut after the same letters in any spelling" (
  first: Letter,
  rest: List<(Gap, Letter)>,
) {
  var word = copy first.first, other = copy first.second
  var forms: List<Text> = [word], expected: List<Text> = [other]
  for (gap, letter) in rest {
    hyphen = if gap is :hyphen | :cut_at_hyphen { "-" } else { "" }
    word.add("{hyphen}{letter.first}")
    other.add("{hyphen}{letter.second}")
    if gap is :cut | :cut_at_hyphen {
      forms.push(letter.first)
      expected.push(letter.second)
    } else {
      forms[forms.size - 1].add("{hyphen}{letter.first}")
      expected[expected.size - 1].add("{hyphen}{letter.second}")
    }
  }

  expect key(word) == key(other) and spells(expected, other)
  expect respell(forms, word, other) == expected and respell(expected, other, word) == forms
}

test "every capital is the same form as its small letter, however its accents were typed" {
  for code in 0..=0x1ffff {
    capital = Char.of(u32(code)) else continue
    small = unicode.lower_char(capital)
    if small == capital { continue }

    for accent in ["", "\u{301}", "\u{323}"] {
      typed = "{capital}{accent}"
      expected = unicode.nfc("{small}{accent}")
      expect key(typed) == expected and key(unicode.nfd(typed)) == expected
    }
  }
}

table Accent | mark: Str {
  acute      | "\u{301}"
  dot        | "\u{307}"
  dot_below  | "\u{323}"
  ogonek     | "\u{328}"
}

test "each way to write i is one form, whatever accents follow" (accents: List<Accent>) {
  marks = accents.map(accent => accent.mark).join("")
  word = "k{each("İ", "I", "I\u{307}", "i\u{307}")}{marks}"
  expected = key("ki{marks}")
  expect key(each(word, unicode.nfd(word), unicode.nfc(word), expected)) == expected
  if not accents.has(:dot) { expect expected == unicode.nfc("ki{marks}") }
}

test "a dot that isn't an i's own still counts, and so does the lack of one" {
  word = each("ılık", "ı\u{307}", "iz\u{307}", "j\u{307}", "i\u{301}\u{307}", "i-\u{307}")
  expect key(word) == unicode.nfc(word)
}
