import ./fixtures { glossed, morph }

test "an entry collects its variants, and one with the same spelling stays apart" {
  lexicon =
    Lexicon.of(glossed("ami:mother-ka>LOC tɔ̃:river-ga/ka>LOC su:drink-ka>PST AMI:mother-KA>LOC"))
  expect lexicon.describe_variants(morph("ka>LOC").entry) == "-ka ×2, -ga ×1"
  expect lexicon.entries_spelled("Ka") == [(morph("ka>LOC").entry, 2), (morph("ka>PST").entry, 1)]
  expect lexicon.uses(morph("ami:mother").entry) == 2
}

test "an accent is the same however it's typed, but another accent isn't" {
  lexicon = Lexicon.of(glossed("b\u{e9}:eat be\u{301}:eat be\u{300}:house"))
  expect lexicon.entries_spelled("be\u{301}") == [(morph("b\u{e9}:eat").entry, 2)]
  expect lexicon.entries_spelled("be").is_empty() and lexicon.all_entries().size == 2
}
