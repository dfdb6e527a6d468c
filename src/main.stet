// glossdesk [--desk FOLDER] [--width COLUMNS] [TEXT...]
//
// An editor for interlinear glossing.
import cli
import io
import screen_io { ScreenIo }
import system
import terminal
import extra/term_ui as ui
import ./app { App }
import ./desk { Desk, Place }
import ./disk/exports { Refusal }
import ./disk/store { Store }
import ./disk/texts
import ./export { Width }
import ./failure { Failure }
import ./notice { Notice }
import ./transcription
import ./view

// Splits transcribed sentences into glossed morphemes. Press ? in the editor for its keys.
data Options {
  desk: cli.File?,  // where work is kept (default: glossing)
  width: Width = export.default_width,  // where an export's lines wrap
  texts: List<cli.File>,  // a sentence on each line, and perhaps a tab and its translation
}

Options is cli.Cli {
  desk as "-d --desk FOLDER", width as "-w --width COLUMNS", texts as "TEXT"
}

// How long the program has to finish after a signal such as SIGTERM.
const time_to_stop = 5s
const save_interval = 1s

// Only the store and the exports write, and no work is saved until the earlier work has been read.
claim never uses files except [
  files.read,
  Store.open,
  Store.save,
  exports.save_desk,
  exports.save_text,
]

claim before Store.save(_, _) { Store.load returned _ }

// Starts at the first unconfirmed word of the last text that's named.
fn open_desk(edit store: Store, named: [cli.File]) -> App {
  saved = store.load()
  var sentences = saved
  files = named.map(text => texts.read_text(store.folder, text.path(), saved))
  merged = transcription.merge_all(edit sentences, files)
  if sentences.is_empty() {
    fail Failure { message: "this desk has no sentences, so name a TEXT" }
  }

  // A new text waits for the first change to be saved, in case it was opened by mistake.
  is_save_due = not transcription.only_adds_texts(saved, sentences)
  var app = App.new(Desk.new(sentences), Place { sentence: merged.start })
  if is_save_due { app.mark_unsaved() }
  app.notice = Notice.at_opening(merged.renames, app.desk.sentences.count(one => one.is_old()))
  app
}

fn save(edit store: Store, edit app: App) {
  // The work only counts as saved once it has been.
  claim if app.saved_revision != old app.saved_revision {
    any Store.save(_, sentences) returned _ { sentences == app.desk.sentences }
  }

  claim if succeeds { app.is_saved() }

  if app.is_saved() { return }

  // Work that arrives in the middle of a save stops it, and this may be the session's last.
  store.save(app.desk.sentences) catch io.Error { reason: :changed, .. } {
    store.save(app.desk.sentences)
  }

  app.mark_saved()
}

// After a failure the work is still in memory, so the session goes on and the save is tried again.
fn try_saving(edit store: Store, edit app: App) {
  app.save_problem = none
  save(edit store, edit app) catch e { app.save_problem = "{e}" }
  app.kept = store.kept
}

// Tries an export, which returns its file's name, and says how that went.
fn try_exporting(write: fn() -> Text fails Refusal | io.Error) -> Notice {
  Notice.exported(write()) catch e {
    match e {
      Refusal(refusal) => Notice.export_refused(refusal)
      io.Error(error) => Notice.export_failed(error)
    }
  }
}

// Does the work that needs the disk or the terminal.
fn attend(edit store: Store, width: Width, edit app: App) {
  if not app.is_saved() and ui.every("save", save_interval) { try_saving(edit store, edit app) }

  match app.request.take() else return {
    :export_desk => {
      aligned = export.of_desk(app.desk, width)
      app.notice = try_exporting(() => exports.save_desk(store.folder, aligned))
    }
    :export_text(source) => {
      aligned = export.of_text(app.desk, source, width)
      app.notice =
        try_exporting(() => exports.save_text(store.folder, source, aligned, app.desk.sentences))
    }
    :quit => {
      try_saving(edit store, edit app)
      if app.is_saved() { return ui.quit() }
      app.notice = Notice.quit_refused()
    }
  }
}

// The state holds the whole corpus, so this doesn't use `ui.run`, which copies it at every key.
fn run_on_screen(edit store: Store, width: Width, edit app: App) -> ui.Ending {
  options = ui.Options { uses_mouse: false, uses_alt: false }
  (ending, received) = terminal.full_screen(time_to_stop, screen => with ScreenIo = screen.io() {
    ui.run_without_undo(options, (edit provider) => with ui.View = edit provider {
      view.show(edit app)
      attend(edit store, width, edit app)
    })
  })

  // If a signal stopped the program, it exits by that signal once main has returned.
  if received is some(signal) { Signals.exit_with_signal(signal) }
  ending
}

fn run(options: Options) -> ui.Ending {
  folder: Path = if options.desk is some(named) { named.path() } else { "glossing" }

  // These come first, so that a slip on the command line doesn't leave an empty desk behind.
  for text in options.texts { _ = io.real_path(text.path()) }
  if options.texts.is_empty() and not io.exists(folder) {
    fail Failure { message: "there's no desk here yet, so name a TEXT" }
  }

  var store = Store.open(folder)
  var app = open_desk(edit store, options.texts)
  ending = run_on_screen(edit store, options.width, edit app) catch e {
    save_at_exit(edit store, edit app)
    fail Failure { message: "can't use the terminal: {e}" }
  }

  save_at_exit(edit store, edit app)
  ending
}

fn save_at_exit(edit store: Store, edit app: App) {
  try_saving(edit store, edit app)
  if not app.kept.is_empty() {
    names = app.kept.join(", ")
    io.print_error("glossdesk: other work arrived, and is kept in the desk's folder as {names}")
  }

  if app.save_problem is some(problem) {
    fail Failure { message: "the latest changes weren't saved: {system.unquoted_line(problem)}" }
  }
}

fn main() -> u8 {
  options = cli.read<Options>("glossdesk") catch e { return cli.report(e) }
  ending = run(options) catch e {
    return match e {
      Failure(failure) => io.report(1, "glossdesk: {failure.message}")
      io.Error(reason) => io.report(1, "glossdesk: {reason}")
    }
  }

  match ending {
    :quit => 0
    :interrupted => 130  // as a shell reports Ctrl-C
  }
}
