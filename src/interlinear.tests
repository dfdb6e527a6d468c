// These read each screen that shows glosses, and an export, as a person would: by rows and columns.
import extra/tui { Frame }
import ./driver { Driver }
import ./fixtures { Token, Tokens, written }

// A terminal's columns, of which two are margins.
type Columns = Int where 4 <= it <= 50

// The sentence under test comes first, and its guesses come from the second.
fn start(tokens: [Token], columns: Int) -> Driver {
  var user = driver.start(written([[Token.drank] + tokens, Token.all]))
  user.size = (columns, 500)
  user
}

// The test knows each letter's width, and doesn't ask the library.
fn width_of(char: Char) -> Int {
  match char {
    '\u{300}'..='\u{36f}' => 0
    '山' => 2
    else => 1
  }
}

// Cuts a row at its spaces and before its hyphens, and returns the parts by their columns.
fn parts_of(row: Str) -> Map<Int, Text> {
  var parts = Map<Int, Text>(), column = 0, first = 0
  for char in row.chars {
    if char == '-' { first = column }
    column += width_of(char)
    if char == ' ' { first = column } else { parts.get_or_insert(first, "").push_char(char) }
  }

  parts
}

// Returns what should be shown for the first sentence, with `past` as the gloss of -ka ‘PST’.
fn expected_morphs(user: Driver, past: Str = "PST") -> List<GlossedForm> {
  desk = user.app.desk
  var morphs = List<GlossedForm>()
  for word in desk.sentences[0].words {
    for at, morph in word.morphs {
      is_past = morph.entry == fixtures.morph("ka>PST").entry
      morphs.push(hyphenated(at, morph.form, if is_past { past } else { morph.entry.gloss }))
    }

    if not word.morphs.is_empty() { continue }
    for at, piece in guess.guesses(desk.lexicon, word.text)[0].pieces {
      morphs.push(
        hyphenated(
          at,
          piece.form,
          if piece.entry is some(entry) { "?{entry.gloss}" } else { "???" },
        )
      )
    }
  }

  morphs
}

fn hyphenated(at: Int, form: Str, gloss: Str) -> GlossedForm {
  if at == 0 {
    GlossedForm { form, gloss }
  } else {
    GlossedForm { form: "-{form}", gloss: "-{gloss}" }
  }
}

// The rows start with the sentence's first words. A morpheme and its gloss have to start in the
// same column, and one that's too wide for a line goes on in the next.
fn check_rows(rows: [Str], expected: [GlossedForm], width: Int) {
  var done = 0, seen = GlossedForm { form: "", gloss: "" }, top = 0
  while done < expected.size {
    expect rows[top..top + 3].all(row => row.char_list().sum(char => width_of(char)) <= width)
    (forms, glosses) = (parts_of(rows[top + 1]), parts_of(rows[top + 2]))
    for column in Set.of(forms.keys() + glosses.keys()).keys().sorted() {
      if seen.form.is_empty() { expect forms.has(column) and glosses.has(column) }
      seen.form.add(forms.get(column) else "")
      seen.gloss.add(glosses.get(column) else "")
      expect expected[done].form.starts_with(seen.form)
      expect expected[done].gloss.starts_with(seen.gloss)
      if seen == expected[done] {
        (done, seen) = (done + 1, GlossedForm { form: "", gloss: "" })
      }
    }

    top += 4
  }
}

test "in the text, guesses are marked and glosses are under their morphemes" (
  tokens: Tokens,
  columns: Columns,
) {
  var user = start(tokens, columns)
  check_rows(user.screen().lines()[2..], expected_morphs(user), columns - 1)
}

test "so they are in a correction's preview, ticked or not" (tokens: Tokens, columns: Columns) {
  var user = start(tokens, columns)
  check_rows(user.screen(".r\x15PFV\r").lines()[2..], expected_morphs(user, "PST→PFV"), columns - 1)
  check_rows(user.screen(" ").lines()[2..], expected_morphs(user), columns - 1)
}

test "so they are in an export" (tokens: Tokens, columns: Columns) {
  user = start(tokens, columns)
  exported = user.exported(columns - 2)
  below = exported.cut_text("(text 1)\n").1 else panic("each sentence has its label")
  check_rows(below.lines(), expected_morphs(user), columns - 2)
}

// Returns the column and the text of what's underlined in a row.
fn underlined(frame: Frame, row: Int) -> (Int, Text) {
  runs = frame.runs()[row]
  at = runs.find_where(run => run.style.underline) else panic("something is underlined")
  (runs[..at].sum(run => run.text.char_list().sum(char => width_of(char))), runs[at].text)
}

test "a concordance's panel has the text's own line, and points at the use in it" (
  tokens: Tokens,
  columns: Columns,
  choice: u8,
) {
  var user = start(tokens, columns)
  text = user.screen()
  uses = expected_morphs(user, "here").filter(shown => shown.gloss == "-here")
  chosen = Int(choice) % uses.size

  frame = user.press(".c{"j".repeat(chosen)}")
  top = frame.rows - 1 - page.panel_height
  expect text.contains("\n{user.screen().lines()[top..top + 3].join("\n")}\n")

  (form, gloss) = (underlined(frame, top + 1), underlined(frame, top + 2))
  expect form.0 == gloss.0
  expect uses[chosen].form.starts_with(form.1) and "-PST".starts_with(gloss.1)
}

test "a search shows a guessed word as a guess" {
  var user = driver.start("su:drink-ka>PST kɔ̃́:sing\nsu:drink kɔ̃́ka")
  expect user.screen("/kɔka\r").contains(" su      kɔ̃́ka\n su      kɔ̃́   -ka\n drink   ?sing-?PST\n")
}

test "a floating tone is shown, over its gloss" {
  var user = driver.start("ba:house \u{300}:GEN")
  expect user.screen().contains(" ba      ◌\u{300}\n ba      ◌\u{300}\n house   GEN\n")
}

// These can come in any order, so an accent needn't follow a letter.
table Sign | text: Str {
  letter   | "a"
  tone     | "\u{300}"
  ring     | "\u{20dd}"
  space    | " "
  quote    | "«"
}

type Signs = List<Sign> where 1 <= it.size <= 8

test "each accent of a word is shown, and in its own column" (signs: Signs) {
  line = "a " + signs.map(sign => sign.text).join("")
  var user = driver.start(line)
  accent = each(Sign.tone, Sign.ring).text
  word = user.app.desk.sentences[0].words.size - 1
  text = user.app.desk.sentences[0].words[word].text

  // The words, their morphemes, and then the last word in the panel.
  rows = user.screen("l".repeat(word)).lines().map(row => copy row)
  in_words = user.app.desk.sentences[0].words.sum(one => one.text.count(accent))
  expect rows[2].count(accent) == line.count(accent) and rows[3].count(accent) == in_words
  expect rows[17].count(accent) == text.count(accent)

  exported = user.exported()
  expect not exported.contains(" {accent}") and not exported.contains("\n{accent}")
}
