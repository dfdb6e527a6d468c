// Types at the interface and reads its screen, with no terminal.
import extra/term_ui as ui
import extra/tui { Frame }
import ./app { App }
import ./fixtures
import ./view

pub data Driver { app: App, size: (Int, Int) = (80, 24) }

// The text is written as for `fixtures.glossed`.
pub fn start(lines: Str) -> Driver { Driver { app: App { desk: fixtures.desk_with(lines) } } }

pub fn Driver.press(edit self, keys: Str) -> ignorable Frame {
  var session = ui.Session.new(@size)
  session.send_keys(keys, uses_alt: false)
  session.render((edit provider) => with ui.View = edit provider { view.show(edit @app) })
}

// Returns the screen after these keys, without the spaces that end its rows.
pub fn Driver.screen(edit self, keys: Str = "") -> Text {
  text = @press(keys).text()
  text.lines().map(line => line.trim_end()).join("\n")
}

pub fn Driver.selection(edit self, keys: Str = "") -> Text {
  ui.highlighted_text(@press(keys)).trim()
}
