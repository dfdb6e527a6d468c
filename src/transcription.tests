test "a line is a sentence, and a tab starts its translation" {
  sentences = parse("\u{feff}ami  su.\tMother drinks.\r\n\r\n\tnisu\n")
  expect sentences.map(found => found.line) == ["ami  su.", "nisu"]
  expect sentences.map(found => found.translation) == ["Mother drinks.", ""]
}
