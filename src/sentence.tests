fn texts(line: Str) -> List<Text> { split_words(line).map(word => word.text) }

test "punctuation is set aside, but not the marks that stand for sounds" {
  expect texts("«Ka'a ta:», 'ami   bɛ́?") == ["Ka'a", "ta:", "'ami", "bɛ́"]
  expect texts("— ami … su !") == ["ami", "su"]
  expect texts("... ?") == ["...", "?"]
  expect Sentence.parse(" \u{a0} ") is none
}

test "the words and their punctuation are all of the line" (line: Text) {
  shown = split_words(line).map(word => word.with_punctuation()).join(" ")
  expect shown == unicode.words(line).join(" ")
}

test "so is the punctuation of other scripts" {
  expect texts("गया। ሄደ። ذهب، （山）") == ["गया", "ሄደ", "ذهب", "山"]
}
