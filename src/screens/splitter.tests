import /src/driver
import /src/fixtures { glossed }

test "boundaries go between letters, and never between a letter and its accents" {
  var user = driver.start("tɔ̃́ga")
  expect user.screen("bl-").contains(" t ɔ̃́-g a\n")
  expect user.screen("lllll hhhhh ").contains(" t-ɔ̃́-g-a\n")
  expect user.screen("x").contains(" t ɔ̃́ g a\n")
}

test "a piece that's left as it was keeps its entry" {
  var user = driver.start("nisu:bird-ka>LOC su:drink-ka>PST su:drink-ka>PST")
  user.press("bl \r1SG\r\r\r")
  expect user.app.desk.sentences
    == glossed("ni<1SG-su:drink-ka>LOC su:drink-ka>PST su:drink-ka>PST")
}

test "a word of one letter goes straight to its gloss" {
  var user = driver.start("ɛ́")
  user.press("band\r")
  expect user.app.desk.sentences == glossed("ɛ́:and")
}

test "the caret stays in view in a long word" {
  var user = driver.start("山".repeat(100))
  expect user.selection("b{"l".repeat(90)}-").ends_with("-")
}
