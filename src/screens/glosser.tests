import /src/driver
import /src/fixtures { described, glossed }

const escape = "\x1b"
const down = "\x1b[B"

test "capitals make an affix, and Tab overrules that" {
  var user = driver.start("nisuka nika")
  user.press("bl ll \r1SG\rdrink up\rPST\r")
  user.press("bxl \r1SG\t\rLOC\r")
  expect user.app.desk.sentences == glossed("ni<1SG-su:drink.up-ka>PST ni:1SG-ka>LOC")
}

test "a known gloss makes a variant, unless a new entry is chosen" {
  (keys, expected) = each(("\r", "ga/ka>LOC"), ("{down}\r", "ga>LOC"))
  var user = driver.start("tɔ̃ga ami:mother-ka>LOC")
  expect user.screen("bl \rriver\rLOC").contains("a new variant, beside -ka ×1")
  user.press(keys)
  expect user.app.desk.sentences == glossed("tɔ̃:river-{expected} ami:mother-ka>LOC")
}

test "accepting a guess asks only about its unknown stem" {
  var user = driver.start("tupaka ami:mother-ka>LOC")
  expect user.screen("\r").contains("Gloss for tupa:")
  user.press("hill\r")
  expect user.app.desk.sentences == glossed("tupa:hill-ka>LOC ami:mother-ka>LOC")
}

test "a word that's left half glossed isn't confirmed" {
  var user = driver.start("nisu")
  user.press("bl \r1SG\r{escape}")
  user.press(escape)
  expect user.app.screens.is_empty() and user.app.desk.sentences == glossed("nisu")
}

test "a gloss can't be blank or pass for a guess" {
  var user = driver.start("ami")
  expect user.screen("\r\r").contains("A gloss can't be blank.")
  expect user.screen("?mother\r").contains("marks a guess")
}

test "a stray accent isn't a gloss, and doesn't hide a ?" {
  var user = driver.start("ami")
  expect user.screen("\r\u{301}\r").contains("A gloss can't be blank.")
  expect user.screen("?mother\r").contains("marks a guess")
}

// Returns the offer that Enter would take after these keys.
fn first_offer(edit user: driver.Driver, keys: Str) -> Text {
  shown = user.screen(keys)
  row = shown.lines().first_where(line => line.starts_with(" ▸")) else panic("there's an offer")
  row.words().list()[1..].join(" ")
}

test "a suffix isn't filed under a prefix with its spelling and gloss" {
  var user = driver.start("apele\nsue\nmia\nsua")
  user.press("bx \r3SG\rgo\rbxl \rdrink\r3SG\r")
  expect first_offer(edit user, "bxl \rsee\r3SG") == "-e ‘3SG’ a new variant, beside -e ×1"
  expect user.screen("\r").contains("?drink-?3SG")

  lexicon = user.app.desk.lexicon
  affixes = lexicon.all_entries().filter(entry => entry.gloss == "3SG")
  expect affixes.map(entry => lexicon.describe_variants(entry)) == ["a- ×1", "-a ×1, -e ×1"]

  user.press("gr.SBJ\r\r")
  expect user.app.desk.sentences.map(one => described(one))
    == ["a<3SG.SBJ-pele:go", "su:drink-e>3SG", "mi:see-a>3SG", "sua"]
}

test "a prefix isn't filed under a suffix, but Tab chooses either, and a stem fits anywhere" {
  var user = driver.start("mia\napele\nsuaka\nni\nnika")
  user.press("bxl \rsee\r3SG\r")
  expect first_offer(edit user, "bx \r3SG") == "a- ‘3SG’ a new prefix"
  user.press("\rgo\r")
  expect first_offer(edit user, "bxl l \rdrink\r3SG") == "-a ‘3SG’ -a ×1"
  expect first_offer(edit user, "\t") == "a- ‘3SG’ a- ×1"
  user.press("\rPST\r\r1SG\r")
  expect first_offer(edit user, "bxl \r1SG") == "ni ‘1SG’ ni ×1"
}

test "a guess's unknown piece gets its kind from its gloss, and Tab overrules that" {
  var user = driver.start("amika\nnisulu\ntupa-ka-lu")
  user.press("bll \rmother\rLOC\rbxlll \rbird\rPL\r")
  expect first_offer(edit user, "\r1SG") == "tupa- ‘1SG’ a new prefix"
  expect first_offer(edit user, "\t") == "tupa ‘1SG’ a new stem"
  expect user.screen("\r").contains(" 1SG -LOC-PL\n")
  expect described(user.app.desk.sentences[2]) == "tupa:1SG-ka>LOC-lu>PL"
  expect user.exported().contains("-ka ×2\n") and user.exported().contains("-lu ×2\n")
}

type Kinds = List<Kind> where it.size <= 3

// Each is spelled a or e, and is one of three glosses.
type Known = List<(Bool, Kind, u8)>

test "whatever the lexicon has, an affix that's out of place comes after the new entry" (
  known: Known,
  before: Kinds,
  is_last: Bool,
) {
  glosses: List<Text> = ["3SG", "3SG.OBJ", "he"]
  words = known.map(((is_alike, kind, gloss)) => {
    "{if is_alike { "a" } else { "e" }}{["<", ":", ">"][Int(kind)]}{glosses[gloss % 3]}-su:drink"
  })

  lexicon = Lexicon.of(glossed(words.join(" ")))
  (typed, chosen): (Text, Kind?) = (each("3SG", "he"), each(none, :prefix, :stem, :suffix))
  var pieces =
    before.map(kind => Piece { form: "o", entry: Entry { headword: "o", gloss: "O", kind } })
  pieces.grow_by(if is_last { 1 } else { 2 }, Piece { form: "a" })
  var glosser = Glosser {
    ..Glosser.for_unknown(pieces),
    typed: Editor.with_text(typed, []),
    kind: chosen,
  }

  is_for_suffix = is_last or before.has(:stem) or before.has(:suffix)
  wrong: Kind? = if pieces.size == 1 { none } else if is_for_suffix { :prefix } else { :suffix }
  offers = glosser.offers(lexicon)
  new_at = offers.find(glosser.new_entry()) else panic("a new entry is offered")
  expect offers[..new_at + 1].all(entry => entry.kind != wrong or entry.kind == chosen)

  // Each entry is still there to be chosen, and one that fits and has had this form comes first.
  for entry in lexicon.all_entries().filter(one => one.gloss.starts_with(typed)) {
    expect offers.count(offer => offer == entry) == 1
    if entry.gloss == typed and entry.headword == "a" and entry.kind != wrong and chosen is none {
      expect offers[0].headword == "a" and lexicon.uses(offers[0]) >= lexicon.uses(entry)
    }
  }

  _ = glosser.handle(:key(:enter, :plain), lexicon)
  expect glosser.pieces[before.size].entry == offers[0]
}
