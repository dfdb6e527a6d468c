import /src/driver
import /src/fixtures { described, glossed }

const escape = "\x1b"
const down = "\x1b[B"

test "capitals make an affix, and Tab overrules that" {
  var user = driver.start("nisuka nika")
  user.press("bl ll \r1SG\rdrink up\rPST\r")
  user.press("bxl \r1SG\t\rLOC\r")
  expect user.app.desk.sentences == glossed("ni<1SG-su:drink.up-ka>PST ni:1SG-ka>LOC")
}

test "a known gloss makes a variant, unless a new entry is chosen" {
  (keys, expected) = each(("\r", "ga/ka>LOC"), ("{down}\r", "ga>LOC"))
  var user = driver.start("tɔ̃ga ami:mother-ka>LOC")
  expect user.screen("bl \rriver\rLOC").contains("a new variant, beside -ka ×1")
  user.press(keys)
  expect user.app.desk.sentences == glossed("tɔ̃:river-{expected} ami:mother-ka>LOC")
}

test "accepting a guess asks only about its unknown stem" {
  var user = driver.start("tupaka ami:mother-ka>LOC")
  expect user.screen("\r").contains("Gloss for tupa:")
  user.press("hill\r")
  expect user.app.desk.sentences == glossed("tupa:hill-ka>LOC ami:mother-ka>LOC")
}

test "a word that's left half glossed isn't confirmed" {
  var user = driver.start("nisu")
  user.press("bl \r1SG\r{escape}")
  user.press(escape)
  expect user.app.screens.is_empty() and user.app.desk.sentences == glossed("nisu")
}

test "a gloss can't be blank or pass for a guess" {
  var user = driver.start("ami")
  expect user.screen("\r\r").contains("A gloss can't be blank.")
  expect user.screen("?mother\r").contains("marks a guess")
}

test "a stray accent isn't a gloss, and doesn't hide a ?" {
  var user = driver.start("ami")
  expect user.screen("\r\u{301}\r").contains("A gloss can't be blank.")
  expect user.screen("?mother\r").contains("marks a guess")
}

// Returns the offer that Enter would take after these keys.
fn first_offer(edit user: driver.Driver, keys: Str) -> Text {
  shown = user.screen(keys)
  row = shown.lines().first_where(line => line.starts_with(" ▸")) else panic("there's an offer")
  row.words().list()[1..].join(" ")
}

test "a suffix isn't filed under a prefix with its spelling and gloss" {
  var user = driver.start("apele\nsue\nmia\nsua")
  user.press("bx \r3SG\rgo\rbxl \rdrink\r3SG\r")
  expect first_offer(edit user, "bxl \rsee\r3SG") == "-e ‘3SG’ a new variant, beside -e ×1"
  expect user.screen("\r").contains("?drink-?3SG")

  lexicon = user.app.desk.lexicon
  affixes = lexicon.all_entries().filter(entry => entry.gloss == "3SG")
  expect affixes.map(entry => lexicon.describe_variants(entry)) == ["a- ×1", "-a ×1, -e ×1"]

  user.press("gr.SBJ\r\r")
  expect user.app.desk.sentences.map(one => described(one))
    == ["a<3SG.SBJ-pele:go", "su:drink-e>3SG", "mi:see-a>3SG", "sua"]
}

test "a prefix isn't filed under a suffix, but Tab chooses either, and a stem fits anywhere" {
  var user = driver.start("mia\napele\nsuaka\nni\nnika")
  user.press("bxl \rsee\r3SG\r")
  expect first_offer(edit user, "bx \r3SG") == "a- ‘3SG’ a new prefix"
  user.press("\rgo\r")
  expect first_offer(edit user, "bxl l \rdrink\r3SG") == "-a ‘3SG’ -a ×1"
  expect first_offer(edit user, "\t") == "a- ‘3SG’ a- ×1"
  user.press("\rPST\r\r1SG\r")
  expect first_offer(edit user, "bxl \r1SG") == "ni ‘1SG’ ni ×1"
}
