import /src/driver { Driver }
import /src/fixtures { described, glossed, morphs, revised }

// Opens a glossed text after its file was edited.
fn revise(lines: Str, file: Str) -> Driver { driver.open(revised(glossed(lines), file)) }

fn desk_of(user: Driver) -> List<Text> { user.app.desk.sentences.map(one => described(one)) }

test "work follows a line whose case and punctuation were revised, and one undo takes it back" {
  var user = revise("Ami:mother nisu a<3SG-mi:see-ka>PST\tMother saw a bird.", "«ami NISU amika.»")
  before = user.exported()
  expected = """
     1 of 1 old line ticked: 2 words carried, 0 dropped
     text (no longer in the file)
     Ami      nisu   amika
     Ami      nisu   a  -mi -ka
     mother   ???    3SG-see-PST
     ‘Mother saw a bird.’

     → text 1
     «ami     NISU   amika.»
     ami      NISU   a  -mi -ka
     mother   ???    3SG-see-PST
     ‘Mother saw a bird.’
    """
  expect user.screen("R").starts_with(expected)
  expect user.selection() == "[x] 2 words carried, 0 dropped, translation carried"
  user.press("\x1b")
  expect user.app.screens.is_empty() and user.app.desk.revision == 0 and user.exported() == before

  expect user.screen("R\r").contains("2 words carried, 0 dropped. Press u to undo.")
  expect desk_of(user) == ["«ami:mother NISU a<3SG-mi:see-ka>PST.»\tMother saw a bird."]
  expect user.selection() == "NISU"
  after = user.exported()
  expect after.contains("ami ×1")

  expect user.screen("u").contains("Undid the review of old lines.") and user.exported() == before
  user.press("U")
  expect user.exported() == after
}

test "a word with another tone gets nothing, and its old gloss is marked as dropped" {
  var user = revise("Ami:mother bɛ́:eat-ka>PST a<3SG-pele:go-ka>PST", "Ami bɛ̀ka hɔ apeleka")
  expect user.screen("R").contains(" mother   eat-PST [dropped]   3SG-go  -PST\n")
  expect user.selection() == "[x] 2 words carried, 1 dropped"
  user.press("\r")
  expect desk_of(user) == ["Ami:mother bɛ̀ka hɔ a<3SG-pele:go-ka>PST"]
  expect not user.exported().contains("eat")
  expect user.app.desk.lexicon.uses(fixtures.morph("ka>PST").entry) == 1
}

test "a word is cut after its accent, however that was typed" {
  var user = revise("m\u{e9}:see-ka>PST", "me\u{301}ka")
  user.press("R\r")
  expect desk_of(user) == ["me\u{301}:see-ka>PST"]
}

test "each half of a line that was split gets its own words, and the first the translation" {
  var user = revise(
    "nisu:bird a<3SG-kɔ̃:sing-ga>PST ni<1SG-su:drink hɔ:and wa<3PL-su:drink-ka>PST\tTyped.",
    "Nisu akɔ̃ga.\nNisu hɔ wasuka.",
  )
  user.press("R\r")
  expect desk_of(user)
    == ["Nisu:bird a<3SG-kɔ̃:sing-ga>PST.\tTyped.", "Ni<1SG-su:drink hɔ:and wa<3PL-su:drink-ka>PST."]
}

const went = "ami:mother a<3SG-pele:go-ka>PST"
const sang = "nisu:bird a<3SG-kɔ̃:sing-ga>PST"
const joined = "ami apeleka, nisu akɔ̃ga"

test "lines that were joined bring their translations together" {
  var user = revise("{went}\tMother went.\n{sang}\tA bird sang.", joined)
  expect user.screen("R").contains("‘Mother went. A bird sang.’")
  user.press("\r")
  expect desk_of(user) == ["{went}, {sang}\tMother went. A bird sang."]
}

test "an unticked line stays, and can be reviewed in a later session" {
  var user = revise("{went}\tMother went.\n{sang}\tA bird sang.", joined)
  shown = user.screen("Rj ")
  expect shown.contains("stays unless ticked") and shown.contains("‘Mother went.’")
  user.press("\r")
  expect desk_of(user) == ["{went}, nisu akɔ̃ga\tMother went.", "old: {sang}\tA bird sang."]

  user = driver.open(revised(user.app.desk.sentences, joined))
  expect user.screen("R").contains("‘A bird sang.’ [dropped]")
  expect user.selection() == "[x] 2 words carried, 0 dropped, translation dropped"
  user.press("\r")
  expect desk_of(user) == ["{went}, {sang}\tMother went."]
}

test "an old line isn't paired with one that was in the file all along" {
  longer = "ami nisu amika apeleka"
  var user = revise("ami:mother nisu:bird amika:saw\n{longer}", "ami nisu amiga\n{longer}")
  expect user.screen("R").contains("→ text 1") and not user.screen().contains("apeleka")

  user = driver.open(revised(user.app.desk.sentences, "ami nisu amiga.\n{longer}"))
  expect user.screen("R").contains("1 of 1 old line ticked: 2 words carried, 1 dropped")
  user.press("\r")
  expect desk_of(user) == ["ami:mother nisu:bird amiga.", longer]
}

test "x sets a line's pairs aside, and a line with no pair can be ticked to drop it" {
  var user = revise("{went}\nhɔ:and wasuka:drank", "ami sila abɛ́ka")
  before = desk_of(user)
  first = user.screen("R")
  expect first.contains("[x] 1 word carried, 1 dropped  text  ami apeleka")
  expect first.contains("[ ] 0 words carried, 2 dropped  text  hɔ wasuka")
  expect user.screen("j").contains("no pair")
  expect user.selection("kx") == "[x] 0 words carried, 2 dropped"
  expect user.screen().contains("pairs set aside") and not user.screen().contains("sila")
  expect user.screen("x") == first

  expect user.screen("xa\r").contains("0 words carried, 4 dropped.")
  expect desk_of(user) == ["ami sila abɛ́ka"] and user.app.desk.lexicon.all_entries().is_empty()
  expect user.screen("R").contains("There are no old lines.") and user.app.screens.is_empty()
  user.press("u")
  expect desk_of(user) == before
}

test "setting pairs aside doesn't give their words to another old line" {
  var user = revise("nisu:bird\nni<1SG-su:drink", "nisu.")
  expect user.selection("Rxj") == "[ ] 0 words carried, 1 dropped"
}

test "what was confirmed or typed on the new line is kept" {
  var user = revise("nisu:bird pele:go\tIt goes.", "nisu pele.")
  user.press("bxl \r1SG\rdrink\rtI drink and go.\r")
  shown = user.screen("R")
  expect shown.contains(" bird [dropped]   go\n ‘It goes.’ [dropped]\n")
  expect shown.contains(" 1SG-drink   go\n ‘I drink and go.’\n")
  expect user.selection() == "[x] 1 word carried, 1 dropped, translation dropped"
  user.press("\r")
  expect desk_of(user) == ["ni<1SG-su:drink pele:go.\tI drink and go."]
}

test "a line starts ticked for its translation alone, and Enter needs a tick" {
  var user = revise("ami su\tTyped.", "ami su.")
  expect user.selection("R") == "[x] 0 words carried, 0 dropped, translation carried"
  expect user.screen("n\r").contains("No old line is ticked.") and user.app.desk.revision == 0
}

test "in a preview that's taller than the screen, each word can be seen" {
  many = "ami:mother ".repeat(60)
  var user = revise("{many}su:drink", "{"ami ".repeat(60)}sila")
  expect not user.screen("R").contains("[dropped]")
  expect user.screen("l".repeat(60)).contains("drink [dropped]")
  expect user.screen("l".repeat(99)).contains("sila")
  expect user.screen("h".repeat(121)).contains("no longer in the file")
}

type Form = su | mi | ka
data DrawnWord { form: Form, is_confirmed: Bool }
type DrawnWords = List<DrawnWord> where 1 <= it.size <= 4
data DrawnLine { words: DrawnWords, is_typed: Bool }
type DrawnText = List<DrawnLine> where 1 <= it.size <= 3

table Press | keys: Str {
  down      | "j"
  up        | "k"
  toggle    | " "
  set_aside | "x"
  tick_all  | "a"
  tick_none | "n"
}

// Each gloss and translation is unlike any other, so that it can be followed.
fn drawn(text: [DrawnLine], prefix: Str) -> List<Sentence> {
  lines = List.filled_by(text.size, at => {
    words = List.filled_by(text[at].words.size, word => {
      DrawnWord { form, is_confirmed } = text[at].words[word]
      spelled = if prefix == "old" { copy form.name } else { form.name.upper_ascii() }
      if is_confirmed { "{spelled}:{prefix}{at}{word}" } else { spelled }
    })

    "{words.join(" ")}\t{if text[at].is_typed { "{prefix}.typed{at}" } else { "" }}"
  })

  glossed(lines.join("\n"))
}

// Returns each word's confirmed gloss or else ?, and then any translation.
fn work_of(sentence: Sentence) -> List<Text> {
  sentence.words.map(word => word.morphs.first()?.entry.gloss else "?")
    + sentence.translation().words().map(typed => copy typed)
}

// The same, from the rows below a line's heading.
fn work_shown(below: Str) -> List<Text> {
  rows = below.lines()
  rows[2].words().map(gloss => if gloss.starts_with("?") { "?" } else { copy gloss })
    + rows[3].replace("‘", "").replace("’", "").words().map(typed => copy typed)
}

test "Enter does just what the review showed" (
  earlier: DrawnText,
  later: DrawnText,
  presses: List<Press>,
) {
  set_time_limit(120s)
  (gone, fresh) = (drawn(earlier, "old"), drawn(later, "new"))
  var user = driver.open(fresh + gone.map(one => one.moved_to("text", none, "")))
  user.size = (100, 40)
  before = copy user.app.desk.sentences
  user.press("R{presses.first_items(6).map(press => press.keys).join("")}g")

  var shown = fresh.map(one => work_of(one)), staying = List<Sentence>(), carried = List<Text>()
  var words_carried = 0, words_dropped = 0
  for at, was in gone {
    (screen, row) = (user.screen(), user.selection())
    user.press("j")
    for line in 0..fresh.size {
      if screen.cut_text("→ text {line + 1}\n").1 is some(below) { shown[line] = work_shown(below) }
    }

    work = work_of(was).filter(one => one != "?")
    kept = work.filter(one => not screen.replace("’", "").contains("{one} [dropped]"))
    words = kept.count(one => not one.contains("typed"))
    dropped = was.words.count(word => word.is_confirmed()) - words
    expect row.contains("] {words.with_noun("word", "words")} carried, {dropped} dropped")
    if presses.is_empty() { expect row.starts_with("[x]") == not kept.is_empty() }

    if row.starts_with("[x]") {
      carried.append(kept)
      (words_carried, words_dropped) = (words_carried + words, words_dropped + dropped)
    } else {
      staying.push(before[fresh.size + at])
    }
  }

  notice = user.screen("\r")
  after = copy user.app.desk.sentences
  expect after[fresh.size..] == staying and after[..fresh.size].map(one => work_of(one)) == shown
  expect shown.flat_map(work => work).filter(one => one.starts_with("old")).sorted()
    == carried.sorted()

  for at, was in fresh {
    expect was.own_translation is none or after[at].own_translation == was.own_translation
    for word, now in after[at].words {
      if now == was.words[word] { continue }
      expect not was.words[word].is_confirmed() and now.morphs[0].form == now.text
      expect now.morphs[0].entry.headword == now.text.lower_ascii()
    }
  }

  if staying.size == gone.size { return }
  expect notice.contains("{describe_counts(words_carried, words_dropped)}. Press u")
  user.press("u")
  expect user.app.desk.sentences == before
}
