import ./fixtures { desk_with, place }
import ./sentence { Sentence }

test "an export is aligned through accents and wrapping, and marks its guesses" {
  var desk = desk_with("Tɔ̃́:river-ga/ka>LOC 山:hill-ka>LOC «tɔ̃́ka» bɛ̀.")
  desk.translate(place(0), "At the river.")
  expected = """
    A gloss that begins with ?
    is an unconfirmed guess,
    and ??? is unknown.

    (text 1)
    Tɔ̃́ga        山ka
    Tɔ̃́   -ga    山  -ka
    river-LOC   hill-LOC

    «tɔ̃́ka»        bɛ̀.
    tɔ̃́    -ka     bɛ̀
    ?river-?LOC   ???
    ‘At the river.’

    Lexicon
    -ka  LOC    -ga ×1, -ka ×1
    tɔ̃́   river  tɔ̃́ ×1
    山   hill   山 ×1
    """
  expect aligned_text(desk, 28) == expected + "\n\n"
}

test "any text can be exported at any width" (line: Text, width: u8) {
  var desk = desk_with("a:x-b>Y")
  if Sentence.parse(line) is some(sentence) { desk = Desk.new(desk.sentences + [sentence]) }
  expect aligned_text(desk, Int(width) + 2).contains("Lexicon")
}

test "an export is known by its whole shape, and not by its headings" {
  exported = aligned_text(desk_with(each("ami", "ami:mother su", "ami:mother")), each(2, 80))
  expect is_export(exported) and not is_export("{exported}My notes\n")
  expect not is_export("(story 1)\nami\n\nLexicon\n{each("", "\n", "ami  mother\n\n", "1\n\n")}")
}
