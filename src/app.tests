import ./driver
import ./lexicon { Lexicon }
import ./fixtures { Token, Tokens, glossed, place, written }

const known = "nisu:bird nisu:bird ni<1SG-su:drink ami:mother-ka>LOC"

test "a guess is marked on each gloss until it's accepted" {
  var user = driver.start("suka ami\n{known}")
  expect user.screen().contains(" su    -ka     ami\n ?drink-?LOC   ?mother\n")
  expect user.screen("\r").contains(" su   -ka    ami\n drink-LOC   ?mother\n")
  expect user.selection() == "ami"
}

test "Tab or a digit chooses another guess" {
  var user = driver.start("nisu\n{known}")
  user.press(each("\t\r", "2", "\t\t\x1b[Z "))
  expect user.app.desk.sentences == glossed("ni<1SG-su:drink\n{known}")
}

test "guesses aren't evidence, however many there are or however long they're looked at" {
  var user = driver.start("{"nisuka ".repeat(9)}\n{known}")
  user.press("\tl\t\tl.n\t")
  expect user.app.desk.lexicon == fixtures.desk_with(known).lexicon
}

test "A accepts just the complete guesses that are on show, as one step" {
  var user = driver.start("nisu nisu tupaka\n{known}")
  expect user.screen("\tA").contains("Confirmed 2 words.")
  expect user.app.desk.sentences == glossed("ni<1SG-su:drink nisu:bird tupaka\n{known}")
  expect user.screen("ju").contains("Undid the glossing of a sentence.")
  expect user.app.desk.sentences == glossed("nisu nisu tupaka\n{known}")
  expect user.screen("u").contains("There's nothing to undo.")
}

// The first sentence's row of glosses, without the spaces that line them up.
fn glosses_shown(edit user: driver.Driver, keys: Str) -> List<Text> {
  user.screen(keys).lines()[4].replace("-", " -").words().map(gloss => copy gloss)
}

test "accepting confirms the guess that's on show, and leaves other sentences alone" (
  tokens: Tokens,
  turns: u8,
) {
  var user = driver.start(written([[Token.ambiguous] + tokens, Token.all]))
  user.size = (250, 24)
  before = glosses_shown(edit user, "\t".repeat(turns % 2))
  own = user.app.reader.pieces(user.app.desk).size
  others = copy user.app.desk.sentences[1..]

  user.press(each("\r", "A"))
  after = glosses_shown(edit user, "")
  expect after[..own] == before[..own].map(gloss => gloss.replace("?", ""))
  expect user.app.desk.sentences[1..] == others
}

test "the editor starts at the first unconfirmed word from the last text, and never before it" {
  (text, expected) = each(
    ("ami\nsu:drink nisu\nsila", place(1, 1)),
    ("ami\nsu:drink\nsila", place(2)),
    ("ami\nsu:drink\nsila:fish", place(1)),
    ("ami:mother\nsu:drink", place(1)),
  )
  expect App.new(fixtures.desk_with(text), place(1)).reader.place == expected
}

test "a word that's cleared stops being evidence" {
  var user = driver.start("ami:mother ami")
  expect user.screen().contains("mother   ?mother")
  expect user.screen("x").contains("???   ???")
}

test "? lists the keys" {
  var user = driver.start("ami")
  expect user.screen("?").contains("place boundaries") and user.screen("G").contains("export")
  expect user.screen().contains("W            export just the text that the cursor is in")
}

// Keys by themselves, and runs of them that reach the deeper screens.
const moves: List<Text> = [
  "h",
  "l",
  "j",
  "k",
  "n",
  ",",
  ".",
  "\t",
  "\r",
  " ",
  "2",
  "5",
  "A",
  "b",
  "x",
  "t",
  "c",
  "r",
  "L",
  "/",
  "u",
  "U",
  "W",
  "?",
  "G",
  "a",
  "\x1b",
  "\x1b[B",
  "\x1b[6~",
  "\x7f",
  "\u{301}",
  "山",
  "\x1b[200~a\tb\n\x1b[201~",
  "b \rX\rword\r\r\r",
  "\rLOC\r",
  "rQ\r",
  "rQ\r\r",
  ".r\x15LOC\r \r",
  "cr\x15PST\r\r",
  "L\r",
]

test "whatever is typed on a screen of any size, the rules hold" (
  choices: List<u8>,
  columns: u8,
  rows: u8,
) {
  set_time_limit(120s)
  var user = driver.start("Nisuka, tɔ̃́ga 山 amika.\n{known} su:drink-ka>PST\nsu:drink-ka>PST ɛ́")
  user.size = (1 + columns % 90, 1 + rows % 30)
  original = user.app.desk.sentences

  for choice in choices.first_items(30) {
    user.press(moves[Int(choice) % moves.size])
    desk = user.app.desk
    expect desk.lexicon == Lexicon.of(desk.sentences)
    expect desk.sentences.map(one => one.line) == original.map(one => one.line)
    for morph in desk.sentences.flat_map(one => one.words).flat_map(word => word.morphs) {
      expect morph.form.char_list().first() is some(first) and first is not '\u{300}'..='\u{36f}'
      expect not morph.entry.gloss.is_blank() and not morph.entry.gloss.starts_with("?")
      expect not morph.entry.gloss.chars.any(char => char == '-' or char.is_space())
    }
  }

  while user.app.desk.undo() is not none {}
  expect user.app.desk.sentences == original
}

test "a word that starts with a click or a glottal stop is another word" {
  var user = driver.start(`xoo !xoo ?ama ama? "!'oo!" ? su`)
  expect user.app.desk.sentences[0].words.map(word => word.text)
    == ["xoo", "!xoo", "?ama", "ama", "!'oo", "su"]
  expect user.screen("\rdie\rA").contains("1 of 6 words confirmed")
}

const review_moves: List<Text> = ["R", "R\r", "Ra\r", "Rnj \r", "RGx\r", "u", "U", "Gl", "lll"]

test "whatever is typed around a review, the file's lines stay, and undo brings back the old" (
  choices: List<(Bool, u8)>,
  columns: u8,
  rows: u8,
) {
  set_time_limit(120s)
  original = fixtures.revised(
    glossed("{known}\tTyped.\nsu:drink-ka>PST ɛ́\n山:hill tɔ̃́:river sila"),
    "Nisu nisu.\nNisu amika, Suka\nɛ́",
  )
  var user = driver.open(original)
  user.size = (1 + columns % 90, 1 + rows % 30)

  for (is_review, choice) in choices.first_items(20) {
    keys = if is_review { review_moves } else { moves }
    user.press(keys[Int(choice) % keys.size])
    desk = user.app.desk
    expect desk.lexicon == Lexicon.of(desk.sentences)
    expect desk.sentences[..3].map(one => one.line) == original[..3].map(one => one.line)
  }

  while user.app.desk.undo() is not none {}
  expect user.app.desk.sentences == original
}

test "I stays the capital of i, and not of ı" {
  var user = driver.start("ılık:warm ilik Ilık")
  expect user.screen().contains(" warm   ???    ???\n")
}
