import /src/driver
import /src/fixtures { Corpus, glossed, written }

const text = "su:drink-ka>PST ami:mother-ka>LOC\nami:mother-ka>LOC suka\nkɔ̃:sing-ga/ka>PST"
const erase = "\x15"

test "a correction previews its sentences, changes the ticked ones, and undoes in one step" {
  var user = driver.start(text)
  user.size = (80, 40)
  preview = user.screen(".r{erase}PFV\r")
  expect preview.contains("drink-PST→PFV   mother-LOC") and preview.contains("sing-PST→PFV")
  expect preview.contains("[x] text 1") and not preview.contains("text 2")
  expect user.app.desk.sentences == glossed(text)

  expect user.screen(" ").contains("1 of 2 sentences will change. The rest keep -ka ‘PST’")
  user.press("\r")
  expect user.app.desk.sentences == glossed(text.replace("ga/ka>PST", "ga/ka>PFV"))
  expect user.screen("u").contains("Undid the correction of -ka ‘PST’.")
  expect user.app.desk.sentences == glossed(text)
}

test "a headword and a kind can be corrected, from a concordance too" {
  var user = driver.start(text)
  user.press("Lpst\rr\t{erase}ga\t \r\r")
  expect user.app.desk.sentences
    == glossed(text.replace("ga/ka>PST", "ga<PST").replace("ka>PST", "ka/ga<PST"))
}

test "a new headword is previewed beside its gloss, and leaves the morphemes as they were" {
  var user = driver.start("a<3SG-pele:go-ka>PST")
  expect user.screen(",r\t{erase}ga\r").contains("\n 3SG-go  -PST→-ga ‘PST’\n")
  user.press("\r")
  expect user.app.desk.sentences == glossed("a<3SG-pele:go-ka/ga>PST")
  expect user.exported().contains("\n-ga   PST  -ka ×1\n")
  expect user.screen("U").contains("There's nothing to redo.")
}

test "nothing changes if no sentence is ticked, or the preview is left" {
  var user = driver.start(text)
  expect user.screen(".r\r").contains("Nothing has been changed yet.")
  expect user.screen("{erase}LOC\r").contains("is already in the lexicon")
  expect user.screen("n\r").contains("No sentence is picked.")
  user.press("a\x1b")
  user.press("\x1b")
  expect user.app.screens.is_empty() and user.app.desk.sentences == glossed(text)
}

test "an entry can't be corrected through a guess" {
  var user = driver.start(text)
  expect user.screen("jlr").contains("only a guess") and user.app.screens.is_empty()
}

test "in a sentence that's taller than the screen, each use can be seen" {
  var user =
    driver.start("{"ami:mother ".repeat(60)}su:drink {"ami:mother ".repeat(60)}su:drink-ka>PST")
  shown = user.screen("{"l".repeat(60)}r{erase}sip\r")
  expect shown.contains("drink→sip   mother") and shown.contains("use 1 of 2")
  expect user.screen("ll").contains("drink→sip-PST")
}

table Press | keys: Str {
  down      | "j"
  up        | "k"
  first     | "g"
  last      | "G"
  next_use  | "l"
  toggle    | " "
  tick_all  | "a"
  tick_none | "n"
}

test "the sentences that are ticked on the screen are the ones that change" (
  corpus: Corpus,
  presses: List<Press>,
) {
  lines = "su:drink-ka>PST\n{written(corpus)}".lines().map(line => copy line)
  var user = driver.start(lines.join("\n"))
  user.size = (200, 50)
  shown = user.screen(".r{erase}PFV\r{presses.first_items(12).map(press => press.keys).join("")}")

  var expected = copy lines
  for at, line in lines {
    (_, ticked) = shown.cut_text("[x] text {at + 1}\n")
    (_, unticked) = shown.cut_text("[ ] text {at + 1}\n")
    expect (ticked is not none or unticked is not none) == line.contains(">PST")

    if ticked is some(below) {
      expect below.lines()[2].count("PST→PFV") == line.count(">PST")
      expected[at] = line.replace(">PST", ">PFV")
    } else if unticked is some(below) {
      expect not below.lines()[2].contains("→")
    }
  }

  user.press("\r")
  expect user.app.desk.sentences == glossed(expected.join("\n"))
  user.press("u")
  expect user.app.desk.sentences == glossed(lines.join("\n"))
}

test "Space unticks the sentence that's highlighted" {
  var user = driver.start(text)
  user.size = (80, 40)
  expect user.selection(".r{erase}PFV\rj ") == "[ ] text 3"
  expect user.selection("k") == "[x] text 1"
}

test "a correction can't make a gloss blank or pass for a guess" {
  var user = driver.start(text)
  expect user.screen(".r{erase}\r").contains("A gloss can't be blank.")
  expect user.screen("?PST\r").contains("marks a guess") and user.app.screens.size == 1
}
