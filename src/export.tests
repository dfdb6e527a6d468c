import ./fixtures { Corpus, desk_with, glossed, place, written }

test "an export is aligned through accents and wrapping, and marks its guesses" {
  var desk = desk_with("Tɔ̃́:river-ga/ka>LOC 山:hill-ka>LOC «tɔ̃́ka» bɛ̀.")
  desk.translate(place(0), "At the river.")
  expected = """
    A gloss that begins with ?
    is an unconfirmed guess,
    and ??? is unknown.

    (text 1)
    Tɔ̃́ga        山ka
    Tɔ̃́   -ga    山  -ka
    river-LOC   hill-LOC

    «tɔ̃́ka»        bɛ̀.
    tɔ̃́    -ka     bɛ̀
    ?river-?LOC   ???
    ‘At the river.’

    Lexicon
    -ka  LOC    -ga ×1, -ka ×1
    tɔ̃́   river  tɔ̃́ ×1
    山   hill   山 ×1
    """
  expect of_desk(desk, 28) == expected + "\n\n"
}

test "any text can be exported at any width" (line: Text, width: u8) {
  var desk = desk_with("a:x-b>Y")
  if Sentence.parse(line) is some(sentence) { desk = Desk.new(desk.sentences + [sentence]) }
  expect of_desk(desk, Int(width) + 2).contains("Lexicon")
}

test "an export is known by its whole shape, and not by its headings" {
  exported = of_desk(desk_with(each("ami", "ami:mother su", "ami:mother")), each(2, 80))
  expect is_export(exported) and not is_export("{exported}My notes\n")
  expect not is_export("(story 1)\nami\n\nLexicon\n{each("", "\n", "ami  mother\n\n", "1\n\n")}")
}

// The text "b" has old lines, and stands between two others, of which one has its file's name.
fn desk_around(own: Corpus, gone: Corpus, other: Corpus) -> Desk {
  Desk.new(
    text_of("a", other)
      + text_of("b", own)
      + text_of("b", gone).map(sentence => sentence.moved_to("b", none, ""))
      + text_of("day2/b", other)
  )
}

fn text_of(source: Str, corpus: Corpus) -> List<Sentence> {
  glossed(written(corpus)).map(sentence => sentence.moved_to(source, sentence.number, "So it is."))
}

// Returns an export's note about guesses, each of its sentences, and its lexicon.
fn sections(exported: Str) -> (Text, List<Text>, Text) {
  (body, some(lexicon)) = exported.cut_text("Lexicon\n") else panic("an export has a lexicon")
  blocks = body.split('(').map(block => copy block)
  (blocks[0], blocks[1..], lexicon)
}

test "a text's sentences read as in the whole export, and the rest as if it were alone" (
  own: Corpus,
  gone: Corpus,
  other: Corpus,
  columns: u8,
) {
  desk = desk_around(own, gone, other)
  width = Int(columns) + 2
  exported = of_text(desk, "b", width)
  (_, every_sentence, _) = sections(of_desk(desk, width))
  (note, _, lexicon) = sections(of_desk(desk_with(written(own)), width))
  expect sections(exported) == (note, copy every_sentence[other.size..][..own.size], lexicon)
  expect note.is_empty() == written(own).words().all(word => word.has(':'))

  // Otherwise the next export couldn't replace it.
  expect is_export(exported)
}
