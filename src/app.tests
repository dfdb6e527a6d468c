import ./driver
import ./fixtures { glossed }

const known = "nisu:bird nisu:bird ni<1SG-su:drink ami:mother-ka>LOC"

test "a guess is marked on each gloss until it's accepted" {
  var user = driver.start("suka ami\n{known}")
  expect user.screen().contains(" su    -ka     ami\n ?drink-?LOC   ?mother\n")
  expect user.screen("\r").contains(" su   -ka    ami\n drink-LOC   ?mother\n")
  expect user.selection() == "ami"
}

test "Tab or a digit chooses another guess" {
  var user = driver.start("nisu\n{known}")
  user.press(each("\t\r", "2", "\t\t\x1b[Z "))
  expect user.app.desk.sentences == glossed("ni<1SG-su:drink\n{known}")
}

test "guesses aren't evidence, however many there are or however long they're looked at" {
  var user = driver.start("{"nisuka ".repeat(9)}\n{known}")
  user.press("\tl\t\tl.n\t")
  expect user.app.desk.lexicon == fixtures.desk_with(known).lexicon
}

test "A accepts just the complete guesses that are on show, as one step" {
  var user = driver.start("nisu nisu tupaka\n{known}")
  expect user.screen("\tA").contains("Confirmed 2 words.")
  expect user.app.desk.sentences == glossed("ni<1SG-su:drink nisu:bird tupaka\n{known}")
  expect user.screen("ju").contains("Undid the glossing of a sentence.")
  expect user.app.desk.sentences == glossed("nisu nisu tupaka\n{known}")
  expect user.screen("u").contains("There's nothing to undo.")
}

test "a word that's cleared stops being evidence" {
  var user = driver.start("ami:mother ami")
  expect user.screen().contains("mother   ?mother")
  expect user.screen("x").contains("???   ???")
}
