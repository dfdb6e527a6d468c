// Draws the screen.
import unicode
import extra/term_ui as ui
import extra/tui { Color, Frame, Style, display_width }
import ./app { App }
import ./page { Room, Row, panel_height }

const margin = 1

// Enough to say "Not saved".
const least_title_width = 11

// Enough for the cursor's word, its morphemes and their glosses.
const least_body_height = 3

// Enough for a gloss that's being typed.
const least_panel_height = 1

pub fn show(edit app: App) {
  ui.intercept_keys(event => {
    // The library quits at Ctrl-C, redraws at Ctrl-L and suspends at Ctrl-Z.
    if event is :key(:char('c' | 'l' | 'z'), :ctrl) { return false }
    app.handle(event)
    true
  })

  ui.canvas((edit frame) => draw(edit frame, app))
}

// From the top: the title, the body, a rule with any notice on it, the panel and the help.
fn draw(edit frame: Frame, app: App) {
  width = max(frame.columns - 2 * margin, 1)
  room = max(frame.rows - 3, 0)
  usual_height = max(room - panel_height, 0)

  // A notice's further rows come out of the body, and then out of the panel.
  least_height = min(usual_height, least_body_height)
  notice = app.notice.rows(width, 1 + max(room - least_height - least_panel_height, 0))
  further = max(notice.size - 1, 0)
  height = max(usual_height - further, least_height)
  shown = app.page(Room { width, height })

  draw_title(edit frame, shown.title, app)
  put_rows(edit frame, 1, shown.body)
  draw_notice(edit frame, 1 + height, notice)
  put_rows(edit frame, 2 + height + further, shown.panel.first_items(room - height - further))
  frame.put(margin, frame.rows - 1, tui.truncate(shown.keys, width), page.muted)
}

fn draw_notice(edit frame: Frame, top: Int, rows: [Text]) {
  for at in 0..max(rows.size, 1) {
    frame.put(0, top + at, "─".repeat(frame.columns), page.muted)
  }

  for at, row in rows {
    frame.put(margin, top + at, " {row} ", Style { color: :magenta, bold: true })
  }
}

fn draw_title(edit frame: Frame, title: Str, app: App) {
  (text, background): (Text, Color) = match app.save_problem {
    some(problem) => ("Not saved: {problem}", :red)
    none => (if app.is_saved() { copy title } else { "{title} *" }, :blue)
  }

  bar = Style { color: :white, background, bold: true }
  frame.put(0, 0, " ".repeat(frame.columns), bar)

  // The kept files are named on the right, and a long title gives way to them.
  var room = max(frame.columns - margin, 0)
  if not app.kept.is_empty() {
    note = "  Other work is in {app.kept.join(", ")} "
    shown = unicode.truncate_start(note, max(room - least_title_width, 0))
    room -= display_width(shown)
    frame.put(margin + room, 0, shown, bar)
  }

  frame.put(margin, 0, tui.truncate(text, room), bar)
}

fn put_rows(edit frame: Frame, top: Int, rows: [Row]) {
  for at, row in rows {
    for span in row {
      frame.put(margin + span.column, top + at, span.text, span.style)
      if span.has_cursor { frame.cursor = (margin + span.column, top + at) }
    }
  }
}
