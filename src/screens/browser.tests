import /src/driver

test "the lexicon lists entries with their variants, and narrows as you type" {
  var user = driver.start("ami:mother-ka>LOC su:drink-ka>PST tɔ̃:river-ga/ka>LOC nisu")
  shown = user.screen("L")
  expect shown.contains("5 entries") and shown.contains("-ka  LOC     suffix  -ga ×1, -ka ×1")
  expect user.screen("ga").contains("1 entry")
  expect user.screen("\r").contains("-ka ‘LOC’: 2 confirmed uses")
  user.press("\x1b")
  expect user.screen("x\r").contains("0 entries")
}
