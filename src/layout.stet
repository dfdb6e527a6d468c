// Stacks words over their morphemes and glosses, and wraps them to a width. Widths are counted in
// the terminal's columns, where a combining accent takes none.
import unicode
import extra/tui { display_width }
import ./spelling

const word_gap = 3
const spaces = ascii_set(" \t")

pub data GlossedForm { form: Text, gloss: Text }
pub data Stack { word: Text, morphs: List<GlossedForm> }

// A morpheme and its gloss are placed as one cell, so nothing can move one without the other.
pub data Cell { column: Size, word: Size, morph: Size, form: Text, gloss: Text }
pub data Heading { column: Size, word: Size, text: Text }

// Three rows: the words, their morphemes and the glosses.
pub data Line { headings: List<Heading> = [], cells: List<Cell> = [] }

data Spot { line: Size, column: Size }

// A word moves to the next line whole. One that's wider than a line is broken between morphemes,
// and a morpheme or a gloss that's wider than a line is broken between letters.
pub fn lay_out(stacks: [Stack], width: Size) -> List<Line> {
  var parts = List<Line>()
  for word, stack in stacks { parts.append(word_parts(word, stack, width)) }

  var lines = List<Line>()
  for at, spot in flow(parts.map(part => part.width()), word_gap, width) {
    lines.grow_to(spot.line + 1, Line {})
    edit line = lines[spot.line]
    line.headings.append(parts[at].headings.map(one => Heading { ..one, column: spot.column }))
    line.cells.append(parts[at].cells.map(one => Cell { ..one, column: spot.column + one.column }))
  }

  lines
}

// Returns the position of the line where a morpheme starts.
pub fn line_of(lines: [Line], word: Size, morph: Size) -> Size? {
  lines.find_where(line => line.cells.any(cell => cell.word == word and cell.morph == morph))
}

// Lays out one word by itself, which usually takes one line.
fn word_parts(word: Size, stack: Stack, width: Size) -> List<Line> {
  var cells = List<Cell>()
  for morph, shown in stack.morphs {
    hyphen = if morph == 0 { "" } else { "-" }
    forms = break_up("{hyphen}{spelling.visible(shown.form)}", width)
    glosses = break_up("{hyphen}{shown.gloss}", width)
    for at in 0..max(forms.size, glosses.size) {
      form = forms.get(at) else ""
      cells.push(Cell { column: 0, word, morph, form, gloss: glosses.get(at) else "" })
    }
  }

  var parts = break_up(spelling.visible(stack.word), width)
    .map(text => { Line { headings: [Heading { column: 0, word, text }] } })
  for at, spot in flow(cells.map(cell => cell.width()), 0, width) {
    parts.grow_to(spot.line + 1, Line {})
    parts[spot.line].cells.push(Cell { ..cells[at], column: spot.column })
  }

  parts
}

fn Cell.width(self) -> Size { max(display_width(@form), display_width(@gloss)) }

fn Line.width(self) -> Size {
  top = if @headings.last() is some(last) { last.column + display_width(last.text) } else { 0 }
  if @cells.last() is some(cell) { max(top, cell.column + cell.width()) } else { top }
}

// Wraps text at its spaces, so that a path stays in one piece unless it's wider than a line.
pub fn wrap(text: Str, width: Size) -> List<Text> {
  fill(text.split_in(spaces).list().flat_map(word => break_up(word, width)), width)
}

// Puts as many of the parts in each line as fit, with a space between them.
pub fn fill(parts: [Text], width: Size) -> List<Text> { join_in_lines(parts, " ", width) }

fn break_up(text: Str, width: Size) -> List<Text> {
  if display_width(text) <= width { return [text] }
  join_in_lines(unicode.graphemes(text).map(letter => copy letter), "", width)
}

fn join_in_lines(parts: [Text], gap: Str, width: Size) -> List<Text> {
  var lines = List<Text>()
  for at, spot in flow(parts.map(part => display_width(part)), display_width(gap), width) {
    if spot.line < lines.size { lines[spot.line].add(gap) } else { lines.push("") }
    lines[spot.line].add(parts[at])
  }

  lines
}

// Places boxes of these widths from left to right, in lines of `limit` columns.
fn flow(widths: [Size], gap: Size, limit: Size) -> List<Spot> {
  claim result.size == widths.size

  // A box only passes the edge if it's too wide for any line.
  claim every at, spot in result { spot.column == 0 or spot.column + widths[at] <= limit }

  // A box comes after the one before it, without overlapping, or else starts the next line.
  claim every at in 1..result.size {
    end = result[at - 1].column + widths[at - 1] + gap
    if end + widths[at] <= limit {
      result[at].line == result[at - 1].line and result[at].column == end
    } else {
      result[at].line == result[at - 1].line + 1 and result[at].column == 0
    }
  }

  var spots = List<Spot>(), line = 0, column = 0
  for at, width in widths {
    if at > 0 and column + width > limit { (line, column) = (line + 1, 0) }
    spots.push(Spot { line, column })
    column += width + gap
  }

  spots
}
