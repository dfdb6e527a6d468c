// Writes the desk's texts and lexicon as plain text, aligned for a font of fixed width.
import extra/tui { Style, display_width }
import ./desk { Desk }
import ./interlinear
import ./layout
import ./lexicon { Lexicon }
import ./page { Row, span }
import ./sentence { Sentence }

// It has to hold the widest letter.
pub type Width = Int where 2 <= it <= 65_535, "must be from 2 to 65535"

pub const default_width: Width = 80

const legend = "A gloss that begins with ? is an unconfirmed guess, and ??? is unknown."

// What `w` exports: every text, with its old lines.
pub fn of_desk(desk: Desk, width: Width) -> Text {
  claim before align(_, evidence, _, _) { identical(evidence, desk.lexicon) }

  align(desk.sentences, desk.lexicon, desk.lexicon, width)
}

// What `W` exports.
pub fn of_text(desk: Desk, source: Str, width: Width) -> Text {
  // It has just the lines that are in this text's file, and the entries that are confirmed in them.
  claim before align(sentences, _, listed, _) {
    sentences == desk.sentences.filter(one => one.source == source and one.number is not none)
      and listed.is_tally_of(sentences)
  }

  // Its guesses don't lose what the other texts have shown.
  claim before align(_, evidence, _, _) { identical(evidence, desk.lexicon) }
  claim any align(_, _, _, _) returned aligned { result == aligned }

  text = desk.sentences.filter(sentence => sentence.source == source and not sentence.is_old())
  align(text, desk.lexicon, Lexicon.of(text), width)
}

// Guesses come from `evidence`, and the export ends with the entries of `listed`.
fn align(sentences: [Sentence], evidence: Lexicon, listed: Lexicon, width: Width) -> Text {
  var out = ""
  if sentences.any(sentence => sentence.words.any(word => not word.is_confirmed())) {
    add_rows(edit out, page.paragraph(legend, Style {}, width))
  }

  for sentence in sentences {
    stacks = sentence.words.map(word => interlinear.stack(word, evidence))
    rows = interlinear.rows(sentence, layout.lay_out(stacks, width), width, (_, _) => Style {})
    out.add("({sentence.label()})\n")
    add_rows(edit out, rows)
  }

  out.add("Lexicon\n")
  add_rows(edit out, page.columns(listed.all_entries().map(entry => {
    [
      span(entry.kind.hyphenate(entry.headword)),
      span(entry.gloss),
      span(listed.describe_variants(entry)),
    ]
  })))

  out
}

// An export ends with its lexicon, each row of which ends with a count, and then a blank line. If
// there are no rows, then nothing was confirmed, so it starts with the legend.
pub fn is_export(contents: [u8]) -> Bool {
  text = contents.utf8() else return false
  [_, .., lexicon] = text.split_text("\n\nLexicon\n") else return false
  if lexicon == "\n" {
    return text.words().list().join("").starts_with(legend.replace(" ", ""))
  }

  rows = lexicon.strip_suffix("\n\n") else return false
  rows.split('\n').all(row => {
    row.split_text(" ×") is [_, .., count] and count.parse_digits(10) is not none
  })
}

// Adds a blank line after the rows.
fn add_rows(edit out: Text, rows: [Row]) {
  for row in rows {
    var line = "", column = 0
    for one in row {
      line.add(" ".repeat(one.column - column))
      line.add(one.text)
      column = one.column + display_width(one.text)
    }

    out.add("{line.trim_end()}\n")
  }

  out.add("\n")
}
