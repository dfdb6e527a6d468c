import ./fixtures { glossed, morphs }

test "only a confirmed word has morphemes to give, and only to the same form" {
  words = glossed("m\u{e9}:see-ka>PST ami")[0].words
  expect words[0].morphs_spelled_as("Me\u{301}KA") == morphs("Me\u{301}:see-KA>PST")
  expect words[0].morphs_spelled_as(each("m\u{e8}ka", "m\u{e9}-ka")) is none
  expect words[1].morphs_spelled_as("ami") is none
}
