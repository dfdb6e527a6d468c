// Hyphens in a transcription, followed through the guesses, the screens and the lexicon.
import ./driver { Driver }
import ./export

fn exported(user: Driver) -> Text { export.aligned_text(user.app.desk, 200) }

test "a hyphen that was transcribed is a boundary, and is shown once" {
  var user = driver.start("amika ami-ka")
  expect user.screen("bll \rmother\rLOC\r")
    .contains(" amika        ami-ka\n ami   -ka    ami    -ka\n mother-LOC   ?mother-?LOC\n")

  user.press("\r")
  expect exported(user).ends_with("Lexicon\nami  mother  ami ×2\n-ka  LOC     -ka ×2\n\n")
  expect not exported(user).contains("--")
  expect user.screen(".c").contains("-ka ‘LOC’: 2 confirmed uses, as -ka ×2\n")
  expect user.screen("r\x15DAT\r\r").contains(" mother-DAT   mother-DAT\n")
}

table Run   | text: Str {
  stem      | "ami"
  suffix    | "ka"
  prefix    | "ni"
  inflected | "Amika"
  unknown   | "pɛ̀lu"
  letter    | "山"
  tone      | "\u{300}"
}

type Runs = List<Run> where 2 <= it.size <= 4

// Whether the splitter's boundary is changed, at each place from the left.
type Toggles = List<Bool> where it.size <= 12

const known = "ami:mother-ka>LOC ni<1SG-su:drink"

// Says where the word has to be cut, by the number of bytes before each hyphen, hyphens aside.
fn ends_of(parts: [Text]) -> Set<Int> {
  Set.of(List.filled_by(parts.size, at => parts[..=at].sum(part => part.size)))
}

test "every guess cuts at each hyphen, and leaves it out of the pieces" (runs: Runs) {
  parts = runs.map(run => copy run.text)
  var user = driver.start("{parts.join("-")}\n{known}")
  for guess in user.app.reader.guesses(user.app.desk) {
    forms = guess.pieces.map(piece => piece.form)
    expect forms.join("") == parts.join("") and ends_of(forms).has_all(ends_of(parts))
    expect not user.screen().contains("--") and not user.screen("\t").contains("--")
  }
}

test "however a word is cut, no hyphen is doubled, lost or left on a morpheme's edge" (
  runs: Runs,
  toggles: Toggles,
) {
  word = runs.map(run => run.text).join("-")
  var user = driver.start("{word} {word}\n{known}")
  user.size = (200, 40)
  var shown = user.screen("b{each("", "x")}")
  for is_toggled in toggles {
    shown.add(user.screen(if is_toggled { " l" } else { "l" }))
  }

  shown.add(user.screen("\r"))
  while not user.app.screens.is_empty() { shown.add(user.screen("new\r")) }

  // The word's two copies are now confirmed and guessed alike.
  rows = user.screen().lines().map(row => row.replace("◌", ""))
  forms = user.app.desk.sentences[0].words[0].morphs.map(morph => morph.form)
  expect rows[2].words().list() == [word[..], word[..]]
  expect rows[3].replace(" ", "") == forms.join("-").repeat(2)

  // Taking out the boundaries that weren't transcribed gives the word back.
  var spelled = ""
  for form in forms {
    if word[spelled.size..].starts_with("-") { spelled.add("-") }
    spelled.add(form)
    expect not form.starts_with("-") and not form.ends_with("-")
  }

  expect spelled == word
  expect user.app.desk.lexicon.all_entries().all(entry => {
    not entry.headword.starts_with("-") and not entry.headword.ends_with("-")
  })

  for keys in ["h", "c", "r", "s\r", "\rL"] { shown.add(user.screen(keys)) }
  expect not shown.contains("--") and not exported(user).contains("--")
}
