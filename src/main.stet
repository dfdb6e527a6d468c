// glossdesk TEXT
//
// An editor for interlinear glossing.
import cli
import io
import screen_io { ScreenIo }
import terminal
import extra/term_ui as ui
import ./app { App }
import ./desk { Desk }
import ./transcription
import ./view

// Splits transcribed sentences into glossed morphemes.
data Options { text: cli.File }

Options is cli.Cli { text as "TEXT" }

// How long the program has to finish after a signal such as SIGTERM.
const time_to_stop = 5s

// The state holds the whole corpus, so this doesn't use `ui.run`, which copies it at every key.
fn run_on_screen(edit app: App) -> ui.Ending {
  options = ui.Options { uses_mouse: false, uses_alt: false }
  (ending, received) = terminal.full_screen(time_to_stop, screen => with ScreenIo = screen.io() {
    ui.run_without_undo(options, (edit provider) => with ui.View = edit provider {
      view.show(edit app)
      if app.wants_to_quit { ui.quit() }
    })
  })

  // If a signal stopped the program, it exits by that signal once main has returned.
  if received is some(signal) { Signals.exit_with_signal(signal) }
  ending
}

fn main() -> u8 {
  options = cli.read<Options>("glossdesk") catch e { return cli.report(e) }
  contents = io.read_text(options.text.path()) catch e { return io.report(1, "glossdesk: {e}") }
  var app = App { desk: Desk.new(transcription.parse(options.text.text(), contents)) }
  if app.desk.sentences.is_empty() { return io.report(1, "glossdesk: there are no sentences") }

  ending = run_on_screen(edit app) catch e {
    return io.report(1, "glossdesk: can't use the terminal: {e}")
  }

  match ending {
    :quit => 0
    :interrupted => 130  // as a shell reports Ctrl-C
  }
}
