import /src/driver
import /src/fixtures { place }

const text = "ami:mother-ka>LOC su:drink-ka>PST\nnisu tɔ̃:river-ga/ka>LOC mi:see\nmika tupaka"

test "a morpheme opens its entry's uses, and Enter goes to one" {
  var user = driver.start(text)
  shown = user.screen(".c")
  expect shown.contains("-ka ‘LOC’: 2 confirmed uses, as -ga ×1, -ka ×1")
  expect shown.contains("ami-ka suka\n") and shown.contains("nisu tɔ̃-ga mi\n")
  expect user.screen("j").contains("river-LOC")
  expect user.selection("\r") == "tɔ̃ga" and user.app.reader.morph == 1
}

test "a guessed morpheme opens the confirmed uses, and an unknown one searches for its spelling" {
  var user = driver.start(text)
  expect user.screen("Gc").contains("mi ‘see’: 1 confirmed use")
  user.press("\x1b")
  expect user.screen("lc").contains("Search for “tupa”: 1 match")
}

test "a search lists what it finds, even if that's nothing" {
  var user = driver.start(text)
  expect user.screen("/zebra\rj\r").contains("0 matches")
  user.press("\x1b")
  user.press("\x15river\r\r")
  expect user.app.reader.place == place(1, 1) and user.app.screens.is_empty()
}

test "the keys that choose a morpheme go round at the word's ends" {
  var user = driver.start("a<3SG-pele:go-ka>PST")
  expect user.screen(",c").contains("-ka ‘PST’: 1 confirmed use")
  user.press("\x1b")
  expect user.screen(".c").contains("a- ‘3SG’: 1 confirmed use")
}
