// Types at the interface and reads its screen, with no terminal.
import extra/term_ui as ui
import extra/tui { Frame }
import ./app { App }
import ./desk { Desk }
import ./export
import ./fixtures
import ./sentence { Sentence }
import ./view

pub data Driver { app: App, size: (Int, Int) = (80, 24) }

// The cursor starts at the first word, even if that's confirmed.
pub fn open(take sentences: List<Sentence>) -> Driver {
  Driver { app: App { desk: Desk.new(sentences) } }
}

// The text is written as for `fixtures.glossed`.
pub fn start(lines: Str) -> Driver { open(fixtures.glossed(lines)) }

pub fn Driver.press(edit self, keys: Str) -> ignorable Frame {
  var session = ui.Session.new(@size)
  session.send_keys(keys, uses_alt: false)
  session.render((edit provider) => with ui.View = edit provider { view.show(edit @app) })
}

// Returns the screen after these keys, without the spaces that end its rows.
pub fn Driver.screen(edit self, keys: Str = "") -> Text {
  text = @press(keys).text()
  text.lines().map(line => line.trim_end()).join("\n")
}

pub fn Driver.selection(edit self, keys: Str = "") -> Text {
  ui.highlighted_text(@press(keys)).trim()
}

// Returns what `w` would write.
pub fn Driver.exported(self, width: export.Width = export.default_width) -> Text {
  export.of_desk(@app.desk, width)
}
