// Draws the screen.
import extra/term_ui as ui
import extra/tui { Frame, Style }
import ./app { App }

pub fn show(edit app: App) {
  ui.intercept_keys(event => {
    // The library quits at Ctrl-C, redraws at Ctrl-L and suspends at Ctrl-Z.
    if event is :key(:char('c' | 'l' | 'z'), :ctrl) { return false }
    app.handle(event)
    true
  })

  ui.canvas((edit frame) => draw(edit frame, app))
}

fn draw(edit frame: Frame, app: App) {
  var column = 1
  for at, word in app.desk.sentences[app.cursor.sentence].words {
    frame.put(column, 1, word.with_punctuation(), Style { reverse: at == app.cursor.word })
    column += tui.display_width(word.with_punctuation()) + 1
  }
}
