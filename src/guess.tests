import ./fixtures { glossed, ranked }

test "with nothing confirmed, a word is one unknown piece" {
  expect ranked(glossed("ami ami"), "ami") == ["ami:?"]
}

test "a new word is built from known pieces and their variants, in a possible order" {
  confirmed = glossed("ni<1SG-su:drink bɛ́:eat-ka>PST tɔ̃:sing-ga/ka>PST")
  expect ranked(confirmed, "Nibɛ́ga")[0] == "Ni:1SG bɛ́:eat ga:PST"
  expect ranked(confirmed, "kani") == ["kani:?"]
  expect ranked(confirmed, "nitupaka")[0] == "ni:1SG tupa:? ka:PST"
}

test "what was chosen most often for the same word is first" {
  (bird, drink) = ("nisu:bird", "ni<1SG-su:drink")
  expect ranked(glossed("{bird} {drink} {bird}"), "nisu")[..2] == ["nisu:bird", "ni:1SG su:drink"]
  expect ranked(glossed("{drink} {bird} {drink}"), "Nisu")[..2] == ["Ni:1SG su:drink", "Nisu:bird"]
}

test "earlier choices after the same stem decide between two suffixes" {
  confirmed = glossed("a<3SG-su:drink-ka>PST ami:mother-ka>LOC tɔ̃:river-ka>LOC ni<1SG-mi:see")
  expect ranked(confirmed, "nisuka")[0] == "ni:1SG su:drink ka:PST"
  expect ranked(confirmed, "nimika")[0] == "ni:1SG mi:see ka:LOC"
}

test "a guess keeps the word's own bytes, and never cuts off an accent" {
  expect ranked(glossed("b\u{e9}:eat-ka>PST"), "Be\u{301}ka")[0] == "Be\u{301}:eat ka:PST"
  expect ranked(glossed("bɛ:eat-ka>PST"), "bɛ́ka")[0] == "bɛ́:? ka:PST"
}

test "a long word that can be cut in countless ways doesn't take long" {
  expect ranked(glossed("a<A-a:b-a>C aa:d"), "a".repeat(300)).size == max_guesses
}

table Syllable | text: Str {
  a            | "a"
  capital      | "A"
  acute        | "\u{301}"
  ka           | "ka"
  dotted       | "İ"
  sigma        | "Σ"
}

test "every guess spells its word, and no two are alike" (syllables: List<Syllable>) {
  word = "k" + syllables.first_items(12).map(syllable => syllable.text).join("")
  lexicon = Lexicon.of(glossed("k<K-a:x-ka>P ka:y-á>Q k<K-İ:z-Σ>S kaΣ:w-a>R"))
  found = guesses(lexicon, word)
  for guess in found {
    expect guess.pieces.map(piece => piece.form).join("") == word
    expect guess.pieces.all(piece => not piece.form.is_empty() and piece.form[0] != 0xcc)
    expect found.count(other => other.pieces == guess.pieces) == 1
  }
}
