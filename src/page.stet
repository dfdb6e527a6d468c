// What a screen is made of: rows of styled text, a panel below them and a line of help.
import extra/tui { Editor, Key, Run, Style, display_width }
import ./spelling

pub const panel_height = 6

const items_per_page = 10

pub const muted = Style { dim: true }
pub const bold = Style { bold: true }

pub data Span { column: Size, text: Text, style: Style, has_cursor: Bool = false }
pub type Row = List<Span>

// The room for a page's body. The panel is as wide.
pub data Room { width: Size, height: Size }

pub data Page { title: Text, body: List<Row>, panel: List<Row> = [], keys: Text }

// The rows for one item of a list. If they don't all fit, those from `focus` on matter most.
pub data Block { rows: List<Row>, focus: Size = 0 }

pub fn span(text: Str, style: Style = Style {}) -> Span {
  Span { column: 0, text: spelling.visible(text), style }
}

// Puts the spans one after another.
pub fn row(take spans: List<Span>) -> Row {
  var column = 0
  for edit each_span in spans {
    each_span.column = column
    column += display_width(each_span.text)
  }

  spans
}

pub fn pointer(is_current: Bool) -> Span {
  span(if is_current { "▸" } else { " " }, bold)
}

// Lines up the spans of each row in columns.
pub fn columns(take rows: List<List<Span>>) -> List<Row> {
  var widths = List<Size>()
  for cells in rows {
    widths.grow_to(cells.size, 0)
    for at, cell in cells { widths[at] = max(widths[at], display_width(cell.text)) }
  }

  for edit cells in rows {
    for at in 1..cells.size { cells[at].column = cells[at - 1].column + widths[at - 1] + 2 }
  }

  rows
}

// A `window` on items of one row each.
pub fn list(rows: [Row], current: Size, height: Size) -> List<Row> {
  window(rows.size, current, height, at => Block { rows: [rows[at]] })
}

// Returns the item that a key moves to, or none if it isn't a key for moving in a list.
pub fn move_in_list(key: Key, current: Size, count: Size) -> Size? {
  target = match key {
    :up | :char('k') => current - 1
    :down | :char('j') => current + 1
    :page_up => current - items_per_page
    :page_down => current + items_per_page
    :home | :char('g') => 0
    :end | :char('G') => count - 1
    else => return none
  }

  max(min(target, count - 1), 0)
}

// A line that's being typed, after its label. A long one shows the part that has the cursor.
pub fn field(label: Str, editor: Editor, width: Size) -> Row {
  shown_label = tui.truncate(label, width / 2)
  start = display_width(shown_label)
  (rows, (column, _)) = editor.visible_rows(width - start, 1)
  typed = rows.flat_map(runs => runs.map(run => run.text)).join("")
  [
    span(shown_label, bold),
    Span { column: start, text: tui.without_line_break(typed), style: Style {} },
    Span { ..span(""), column: start + column, has_cursor: true },
  ]
}

pub fn paragraph(text: Str, style: Style, width: Size) -> List<Row> {
  tui.wrap([Run { text }], width).map(runs => {
    row([span(runs.map(run => run.text).join("").trim_end(), style)])
  })
}

// Scrolls a list so that the current item is in view, a third of the way down if it can be. Only
// the items in view are laid out.
pub fn window(count: Size, current: Size, height: Size, item: fn(Size) -> Block) -> List<Row> {
  if count == 0 { return [] }

  block = item(current)
  if block.rows.size > height {
    first = (block.focus - height / 3).clamp(0, block.rows.size - height)
    return copy block.rows[first..first + height]
  }

  var below = block.rows, next = current + 1
  while below.size < height and next < count {
    below.append(item(next).rows)
    next += 1
  }

  room_above = max(min(height / 3, height - block.rows.size), height - below.size)
  var above = List<Row>(), previous = current
  while above.size < room_above and previous > 0 {
    previous -= 1
    above = item(previous).rows + above
  }

  var rows = copy above.last_items(room_above)
  rows.append(below)
  rows.truncate(height)
  rows
}
