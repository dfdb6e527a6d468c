// Hyphens in a transcription, followed through the guesses, the screens and the lexicon.
import ./driver
import ./fixtures { glossed, ranked }

test "a hyphen that was transcribed is a boundary, and is shown once" {
  var user = driver.start("amika ami-ka")
  expect user.screen("bll \rmother\rLOC\r")
    .contains(" amika        ami-ka\n ami   -ka    ami    -ka\n mother-LOC   ?mother-?LOC\n")

  user.press("\r")
  expect user.exported().ends_with("Lexicon\nami  mother  ami ×2\n-ka  LOC     -ka ×2\n\n")
  expect not user.exported().contains("--")
  expect user.screen(".c").contains("-ka ‘LOC’: 2 confirmed uses, as -ka ×2 *\n")
  expect user.screen("r\x15DAT\r\r").contains(" mother-DAT   mother-DAT\n")
}

table Run   | text: Str {
  stem      | "ami"
  suffix    | "ka"
  prefix    | "ni"
  inflected | "Amika"
  unknown   | "pɛ̀lu"
  letter    | "山"
  tone      | "\u{300}"
}

type Runs = List<Run> where 2 <= it.size <= 4

// Whether the splitter's boundary is changed, at each place from the left.
type Toggles = List<Bool> where it.size <= 12

const known = "ami:mother-ka>LOC ni<1SG-su:drink"

// Says where the word has to be cut, by the number of bytes before each hyphen, hyphens aside.
fn ends_of(parts: [Text]) -> Set<Int> {
  Set.of(List.filled_by(parts.size, at => parts[..=at].sum(part => part.size)))
}

test "every guess cuts at each hyphen, and leaves it out of the pieces" (runs: Runs) {
  parts = runs.map(run => copy run.text)
  var user = driver.start("{parts.join("-")}\n{known}")
  for guess in user.app.reader.guesses(user.app.desk) {
    forms = guess.pieces.map(piece => piece.form)
    expect forms.join("") == parts.join("") and ends_of(forms).has_all(ends_of(parts))
    expect not user.screen().contains("--") and not user.screen("\t").contains("--")
  }
}

test "however a word is cut, no hyphen is doubled, lost or left on a morpheme's edge" (
  runs: Runs,
  toggles: Toggles,
) {
  word = runs.map(run => run.text).join("-")
  var user = driver.start("{word} {word}\n{known}")
  user.size = (200, 40)
  var shown = user.screen("b{each("", "x")}")
  for is_toggled in toggles {
    shown.add(user.screen(if is_toggled { " l" } else { "l" }))
  }

  shown.add(user.screen("\r"))
  while not user.app.screens.is_empty() { shown.add(user.screen("new\r")) }

  // The word's two copies are now confirmed and guessed alike.
  rows = user.screen().lines().map(row => row.replace("◌", ""))
  forms = user.app.desk.sentences[0].words[0].morphs.map(morph => morph.form)
  expect rows[2].words().list() == [word[..], word[..]]
  expect rows[3].replace(" ", "") == forms.join("-").repeat(2)

  // Taking out the boundaries that weren't transcribed gives the word back.
  var spelled = ""
  for form in forms {
    if word[spelled.size..].starts_with("-") { spelled.add("-") }
    spelled.add(form)
    expect not form.starts_with("-") and not form.ends_with("-")
  }

  expect spelled == word
  expect user.app.desk.lexicon.all_entries().all(entry => {
    not entry.headword.starts_with("-") and not entry.headword.ends_with("-")
  })

  for keys in ["h", "c", "r", "s\r", "\rL"] { shown.add(user.screen(keys)) }
  expect not shown.contains("--") and not user.exported(200).contains("--")
}

test "a guess may cut elsewhere too, but doesn't join what a hyphen parts" {
  found = ranked(glossed("a<3SG-mi:see-ka>PST ami:mother-ka>LOC"), "a-mika")
  expect found[0] == "a:3SG mi:see ka:PST" and found.all(guess => guess.starts_with("a:"))
}

test "known pieces are found on either side of a hyphen, however rare they are" {
  (word, best) = each(
    ("ami-tupa", "ami:mother tupa:?"),
    ("tupa-ami", "tupa:? ami:mother"),
    ("ni-tu-pa-ka", "ni:1SG tu:? pa:? ka:LOC"),
    ("amika-nisu", "ami:mother ka:LOC ni:1SG su:drink"),
    ("tupa-su-ka", "tupa:? su:drink ka:LOC"),
  )
  expect ranked(glossed("{known}\n{"hɔ:water ".repeat(300)}"), word)[0] == best
}

test "a boundary can be removed, and its hyphen then stays inside the morpheme" {
  var user = driver.start("pele-pele pele-pele ni-")
  expect user.screen().contains(" pele-pele   pele-pele   ni-\n ??? -???    ??? -???    ???\n")
  expect user.screen("b").contains(" p e l e-p e l e\n")
  expect user.screen("x").contains(" p e l e - p e l e\n")
  expect user.screen("\rwander\r")
    .contains(" pele-pele   pele-pele   ni-\n wander      ?wander     ???\n")
  expect user.exported().ends_with("Lexicon\npele-pele  wander  pele-pele ×1\n\n")

  expect ranked(glossed(known) + user.app.desk.sentences, "Pele-peleka")[0]
    == "Pele-pele:wander ka:LOC"
}

test "there's one place to cut at a boundary's hyphen, and a place on each side of any other" {
  var user = driver.start("-a-b--c-")
  expect user.screen("bx").contains(" - a - b - - c -\n")
  expect user.screen(" l l l l l \r").contains(" -  a  b  -  -  c  -\n")
}

test "pieces on each side of a hyphen keep their entries in the splitter" {
  var user = driver.start("ami-ka su:drink-ka>PST su:drink-ka>PST ami:mother-ka>LOC")
  expect user.screen("\rhb\r\r\r").contains(" mother-LOC   drink-PST")
}

test "the caret stays in view among hyphens" {
  var user = driver.start(List.filled(60, "山").join("-"))
  expect user.selection("bx{"l".repeat(50)}").ends_with("-")
}

test "a floating tone after a hyphen is a morpheme, on a dotted circle" {
  var user = driver.start("ba-\u{300}")
  expect user.screen().contains("1  ba-◌\u{300}  ???-???")
  expect user.screen("\rhouse\rGEN\r").contains(" ba   -◌\u{300}\n house-GEN\n")
  expect user.exported().contains("-◌\u{300}  GEN")
}
