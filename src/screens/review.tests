import /src/driver
import /src/fixtures { glossed }

const text = "su:drink-ka>PST ami:mother-ka>LOC\nami:mother-ka>LOC suka\nkɔ̃:sing-ga/ka>PST"
const erase = "\x15"

test "a correction previews its sentences, changes the picked ones, and undoes in one step" {
  var user = driver.start(text)
  user.size = (80, 40)
  preview = user.screen(".r{erase}PFV\r")
  expect preview.contains("drink-PST→PFV   mother-LOC") and preview.contains("sing-PST→PFV")
  expect preview.contains("[x] text 1") and not preview.contains("text 2")
  expect user.app.desk.sentences == glossed(text)

  expect user.screen(" ").contains("1 of 2 sentences will change. The rest keep -ka ‘PST’")
  user.press("\r")
  expect user.app.desk.sentences == glossed(text.replace("ga/ka>PST", "ga/ka>PFV"))
  expect user.screen("u").contains("Undid the correction of -ka ‘PST’.")
  expect user.app.desk.sentences == glossed(text)
}

test "a headword and a kind can be corrected, from a concordance too" {
  var user = driver.start(text)
  user.press("Lpst\rr\t{erase}ga\t \r\r")
  expect user.app.desk.sentences
    == glossed(text.replace("ga/ka>PST", "ga<PST").replace("ka>PST", "ka/ga<PST"))
}

test "nothing changes if no sentence is picked, or the review is left" {
  var user = driver.start(text)
  expect user.screen(".r\r").contains("Nothing has been changed yet.")
  expect user.screen("{erase}LOC\r").contains("is already in the lexicon")
  expect user.screen("n\r").contains("No sentence is picked.")
  user.press("a\x1b")
  user.press("\x1b")
  expect user.app.screens.is_empty() and user.app.desk.sentences == glossed(text)
}

test "an entry can't be corrected through a guess" {
  var user = driver.start(text)
  expect user.screen("jlr").contains("only a guess") and user.app.screens.is_empty()
}

test "in a sentence that's taller than the screen, each use can be seen" {
  var user =
    driver.start("{"ami:mother ".repeat(60)}su:drink {"ami:mother ".repeat(60)}su:drink-ka>PST")
  shown = user.screen("{"l".repeat(60)}r{erase}sip\r")
  expect shown.contains("drink→sip   mother") and shown.contains("use 1 of 2")
  expect user.screen("ll").contains("drink→sip-PST")
}
