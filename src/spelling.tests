type Piece = List<Bool> where 1 <= it.size <= 3

fn written(piece: [Bool]) -> Text {
  piece.map(is_hyphen => if is_hyphen { "-" } else { "a" }).join("")
}

// An earlier release only asked this of a word, so whatever it saved can still be read.
test "forms spell the word that they make when they're joined" (pieces: List<Piece>) {
  forms = pieces.map(piece => written(piece))
  expect spells(forms, forms.join(""))
}

test "forms spell no other word, except with a lone hyphen between two of them" (
  first: Piece,
  second: Piece,
  word: List<Bool>,
) {
  (a, b) = (written(first), written(second))
  is_lone = not a.ends_with("-") and not b.starts_with("-")
  other = each(written(word), "{a}-{b}", "{a}--{b}", "-{a}{b}", "{a}{b}-")
  expect spells([a, b], other) == (other == a + b or (other == "{a}-{b}" and is_lone))
}
