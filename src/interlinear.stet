// Turns a sentence into rows: each word over its morphemes and their glosses.
import extra/tui { Style }
import ./guess
import ./layout { GlossedForm, Line, Stack }
import ./lexicon { Lexicon }
import ./page { Block, Row, Span }
import ./sentence { Sentence, Word }

pub const gloss_style = Style { color: :cyan }
pub const guess_style = Style { color: :yellow, italic: true }

pub type Part = word | form(Size) | gloss(Size)

// Stacks a word over its confirmed morphemes, or else over a guess. `choice` is the guess's rank,
// from 0.
pub fn stack(word: Word, lexicon: Lexicon, choice: Size = 0) -> Stack {
  // A guess is marked in the text itself, so it shows without colors and in an export.
  claim word.is_confirmed() or every shown in result.morphs { shown.gloss.starts_with("?") }

  // Each morpheme is shown, and a confirmed one has its own gloss.
  claim if word.is_confirmed() {
    result.morphs.size == word.morphs.size and every at, morph in word.morphs {
      result.morphs[at].form == morph.form and result.morphs[at].gloss == morph.entry.gloss
    }
  } else {
    result.morphs.size == guess.guesses(lexicon, word.text)[choice].pieces.size
  }

  morphs = if word.is_confirmed() {
    word.morphs.map(morph => GlossedForm { form: morph.form, gloss: morph.entry.gloss })
  } else {
    guess.guesses(lexicon, word.text)[choice].pieces.map(piece => {
      GlossedForm { form: piece.form, gloss: "?{piece.entry?.gloss else "??"}" }
    })
  }

  Stack { word: word.with_punctuation(), morphs }
}

pub fn usual_style(word: Word, part: Part) -> Style {
  match part {
    :word => page.bold
    _ if not word.is_confirmed() => guess_style
    :form(_) => Style {}
    :gloss(_) => gloss_style
  }
}

// Each line takes four rows, of which the last is blank or starts the translation.
const rows_per_line = 4

// In a line, the morphemes are below the words.
const morpheme_row = 1

// `style` is given a word's position in the sentence, and a part of that word.
pub fn rows(
  sentence: Sentence,
  lines: [Line],
  width: Size,
  style: fn(Size, Part) -> Style,
) -> List<Row> {
  // On every screen and in an export, a gloss is in the row below its morpheme, and in its column.
  claim every at, line in lines { shows(result, at * rows_per_line + morpheme_row, line) }

  var out = List<Row>()
  for done, line in lines {
    invariant out.size == max(done * rows_per_line - 1, 0)
    invariant every at in 0..done { shows(out, at * rows_per_line + morpheme_row, lines[at]) }

    if not out.is_empty() { out.push([]) }
    out.push(line.headings.map(heading => {
      Span { column: heading.column, text: heading.text, style: style(heading.word, :word) }
    }))

    out.push(line.cells.map(cell => {
      Span { column: cell.column, text: cell.form, style: style(cell.word, :form(cell.morph)) }
    }))

    out.push(line.cells.map(cell => {
      Span { column: cell.column, text: cell.gloss, style: style(cell.word, :gloss(cell.morph)) }
    }))
  }

  if not sentence.translation().is_empty() {
    out.append(page.paragraph("‘{sentence.translation()}’", Style { color: :green }, width))
  }

  out
}

// Whether this row has the line's morphemes, and the next has their glosses.
spec fn shows(rows: [Row], row: Int, line: Line) -> Bool {
  0 <= row < rows.size - 1
    and rows[row].size == line.cells.size
    and rows[row + 1].size == line.cells.size
    and every at, cell in line.cells {
      (form, gloss) = (rows[row][at], rows[row + 1][at])
      form.text == cell.form
        and gloss.text == cell.gloss
        and form.column == cell.column
        and gloss.column == cell.column
    }
}

// A word's position in its sentence, and a morpheme's in that word.
pub data Focus { word: Size, morph: Size = 0 }

// Lays out a sentence as an item of a list: a heading, the sentence, any `footer` and a blank row.
// If that's too tall for the screen, the morpheme in `focus` stays in view.
pub fn block(
  take heading: Span,
  sentence: Sentence,
  stacks: [Stack],
  focus: Focus?,
  width: Size,
  footer: [Row] = [],
  style: fn(Size, Part) -> Style,
) -> Block {
  lines = layout.lay_out(stacks, width)
  var out: List<Row> = [[heading]]
  top = out.size
  out.append(rows(sentence, lines, width, style))
  out.extend(footer)
  out.push([])

  wanted = focus else return Block { rows: out }
  line = layout.line_of(lines, wanted.word, wanted.morph) else panic("each word is laid out")
  Block { rows: out, focus: top + line * rows_per_line + morpheme_row }
}
