import /src/driver
import /src/fixtures { glossed }

const escape = "\x1b"
const down = "\x1b[B"

test "capitals make an affix, and Tab overrules that" {
  var user = driver.start("nisuka nika")
  user.press("bl ll \r1SG\rdrink up\rPST\r")
  user.press("bxl \r1SG\t\rLOC\r")
  expect user.app.desk.sentences == glossed("ni<1SG-su:drink.up-ka>PST ni:1SG-ka>LOC")
}

test "a known gloss makes a variant, unless a new entry is chosen" {
  (keys, expected) = each(("\r", "ga/ka>LOC"), ("{down}\r", "ga>LOC"))
  var user = driver.start("tɔ̃ga ami:mother-ka>LOC")
  expect user.screen("bl \rriver\rLOC").contains("a new variant, beside -ka ×1")
  user.press(keys)
  expect user.app.desk.sentences == glossed("tɔ̃:river-{expected} ami:mother-ka>LOC")
}

test "accepting a guess asks only about its unknown stem" {
  var user = driver.start("tupaka ami:mother-ka>LOC")
  expect user.screen("\r").contains("Gloss for tupa:")
  user.press("hill\r")
  expect user.app.desk.sentences == glossed("tupa:hill-ka>LOC ami:mother-ka>LOC")
}

test "a word that's left half glossed isn't confirmed" {
  var user = driver.start("nisu")
  user.press("bl \r1SG\r{escape}")
  user.press(escape)
  expect user.app.screens.is_empty() and user.app.desk.sentences == glossed("nisu")
}

test "a gloss can't be blank or pass for a guess" {
  var user = driver.start("ami")
  expect user.screen("\r\r").contains("A gloss can't be blank.")
  expect user.screen("?mother\r").contains("marks a guess")
}

test "a stray accent isn't a gloss, and doesn't hide a ?" {
  var user = driver.start("ami")
  expect user.screen("\r\u{301}\r").contains("A gloss can't be blank.")
  expect user.screen("?mother\r").contains("marks a guess")
}
