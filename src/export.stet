// Writes the desk's texts and lexicon as plain text, aligned for a font of fixed width.
import extra/tui { Style, display_width }
import ./desk { Desk, Place }
import ./interlinear
import ./layout
import ./page { Row, span }

// It has to hold the widest letter.
pub type Width = Int where 2 <= it <= 65_535, "must be from 2 to 65535"

pub const default_width: Width = 80

const legend = "A gloss that begins with ? is an unconfirmed guess, and ??? is unknown."

pub fn aligned_text(desk: Desk, width: Width) -> Text {
  var out = ""
  if desk.unconfirmed_after(Place {}) is not none {
    add_rows(edit out, page.paragraph(legend, Style {}, width))
  }

  for sentence in desk.sentences {
    stacks = sentence.words.map(word => interlinear.stack(word, desk.lexicon))
    rows = interlinear.rows(sentence, layout.lay_out(stacks, width), width, (_, _) => Style {})
    out.add("({sentence.label()})\n")
    add_rows(edit out, rows)
  }

  out.add("Lexicon\n")
  add_rows(edit out, page.columns(desk.lexicon.all_entries().map(entry => {
    [
      span(entry.kind.hyphenate(entry.headword)),
      span(entry.gloss),
      span(desk.lexicon.describe_variants(entry)),
    ]
  })))

  out
}

// Every export has the label of a first sentence, and the lexicon's heading.
pub fn is_export(contents: [u8]) -> Bool {
  contents.contains(" 1)\n") and contents.contains("\n\nLexicon\n")
}

// Adds a blank line after the rows.
fn add_rows(edit out: Text, rows: [Row]) {
  for row in rows {
    var line = "", column = 0
    for one in row {
      line.add(" ".repeat(one.column - column))
      line.add(one.text)
      column = one.column + display_width(one.text)
    }

    out.add("{line.trim_end()}\n")
  }

  out.add("\n")
}
