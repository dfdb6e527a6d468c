// glossdesk [--desk FOLDER] [--width COLUMNS] [TEXT...]
//
// An editor for interlinear glossing.
import cli
import io
import screen_io { ScreenIo }
import system
import terminal
import extra/term_ui as ui
import ./app { App }
import ./desk { Desk, Place }
import ./disk/exports { Refusal }
import ./disk/store { Store }
import ./disk/texts
import ./export { Width }
import ./failure { Failure }
import ./notice { Notice }
import ./sentence { Sentence }
import ./transcription { Rename }
import ./view

// Splits transcribed sentences into glossed morphemes. Press ? in the editor for its keys.
data Options {
  desk: cli.File?,  // where work is kept (default: glossing)
  width: Width = export.default_width,  // where an export's lines wrap
  texts: List<cli.File>,  // a sentence on each line, and perhaps a tab and its translation
}

Options is cli.Cli {
  desk as "-d --desk FOLDER", width as "-w --width COLUMNS", texts as "TEXT"
}

// How long the program has to finish after a signal such as SIGTERM.
const time_to_stop = 5s
const save_interval = 1s

// Only the store and the exports write, and no work is saved until the earlier work has been read.
claim never uses files except [
  files.read,
  Store.open,
  Store.save,
  exports.save_desk,
  exports.save_text,
]

claim before Store.save(_, _) { Store.load returned _ }

// Starts at the first unconfirmed word of the last text that's named.
fn open_desk(edit store: Store, named: [cli.File]) -> App {
  saved = store.load()
  var sentences = saved
  files = named.map(text => texts.read_text(store.folder, text.path(), saved))
  merged = transcription.merge_all(edit sentences, files)
  if sentences.is_empty() {
    fail Failure { message: "this desk has no sentences, so name a TEXT" }
  }

  is_stale = not only_adds_texts(saved, sentences)
  var app = App.new(Desk.new(sentences), Place { sentence: merged.start })
  if is_stale { app.saved_revision = none }
  app.notice = opening_notice(merged.renames, app.desk.sentences.count(one => one.is_old()))
  app
}

// A copy can't be told from a rename, so the user has to know of each.
fn opening_notice(renames: [Rename], old_lines: Size) -> Notice {
  var phrases = renames.map(one => "{one.to} was taken for {one.from}, renamed.")
  var counts = List<Text>()
  if not renames.is_empty() { counts.push(renames.size.with_noun("rename", "renames")) }
  if old_lines > 0 {
    counts.push(old_lines.with_noun("old line", "old lines"))
    phrases.push(describe_old_lines(old_lines))
  }

  Notice { if_cut: "{counts.join(", ")}. {phrases.join(" ")}", phrases }
}

fn describe_old_lines(count: Size) -> Text {
  if count == 1 {
    return "There's 1 old line, no longer in its file. R reviews it."
  }

  "There are {count.with_commas()} old lines, no longer in their files. R reviews them."
}

// A new text waits for the first change to be saved, in case it was opened by mistake.
fn only_adds_texts(saved: [Sentence], opened: [Sentence]) -> Bool {
  opened.first_items(saved.size) == saved and opened.get(saved.size)?.source != saved.last()?.source
}

fn save(edit store: Store, edit app: App) {
  // The work only counts as saved once it has been.
  claim if app.saved_revision != old app.saved_revision {
    any Store.save(_, sentences) returned _ { sentences == app.desk.sentences }
  }

  claim if succeeds { app.is_saved() }

  if app.is_saved() { return }

  // Work that arrives in the middle of a save stops it, and this may be the session's last.
  store.save(app.desk.sentences) catch io.Error { reason: :changed, .. } {
    store.save(app.desk.sentences)
  }

  app.saved_revision = app.desk.revision
}

// After a failure the work is still in memory, so the session goes on and the save is tried again.
fn try_saving(edit store: Store, edit app: App) {
  app.save_problem = none
  save(edit store, edit app) catch e { app.save_problem = "{e}" }
  app.kept = store.kept
}

// Tries an export, which returns its file's name, and says how that went.
fn export_notice(write: fn() -> Text fails Refusal | io.Error) -> Notice {
  Notice("Exported to {write()}") catch e {
    match e {
      Refusal(refusal) => {
        file = "{quoted_line(refusal.file)}"
        Notice {
          phrases: ["Not exported:", file, "{refusal.reason}"],
          if_cut: "Not exported: the file {refusal.reason}: {file}",
        }
      }
      io.Error(error) => Notice {
        phrases: ["Not exported:", "{error}"],
        if_cut: "Not exported: {error.reason}: {quoted_line(error.path)}",
      }
    }
  }
}

// Does the work that needs the disk or the terminal.
fn attend(edit store: Store, width: Width, edit app: App) {
  if not app.is_saved() and ui.every("save", save_interval) { try_saving(edit store, edit app) }

  match app.request.take() else return {
    :export_desk => {
      aligned = export.of_desk(app.desk, width)
      app.notice = export_notice(() => exports.save_desk(store.folder, aligned))
    }
    :export_text(source) => {
      aligned = export.of_text(app.desk, source, width)
      app.notice =
        export_notice(() => exports.save_text(store.folder, source, aligned, app.desk.sentences))
    }
    :quit => {
      try_saving(edit store, edit app)
      if app.is_saved() { return ui.quit() }
      app.notice = Notice("Your work isn't saved. Ctrl-C quits anyway.")
    }
  }
}

// The state holds the whole corpus, so this doesn't use `ui.run`, which copies it at every key.
fn run_on_screen(edit store: Store, width: Width, edit app: App) -> ui.Ending {
  options = ui.Options { uses_mouse: false, uses_alt: false }
  (ending, received) = terminal.full_screen(time_to_stop, screen => with ScreenIo = screen.io() {
    ui.run_without_undo(options, (edit provider) => with ui.View = edit provider {
      view.show(edit app)
      attend(edit store, width, edit app)
    })
  })

  // If a signal stopped the program, it exits by that signal once main has returned.
  if received is some(signal) { Signals.exit_with_signal(signal) }
  ending
}

fn run(options: Options) -> ui.Ending {
  folder: Path = if options.desk is some(named) { named.path() } else { "glossing" }

  // These come first, so that a slip on the command line doesn't leave an empty desk behind.
  for text in options.texts { _ = io.real_path(text.path()) }
  if options.texts.is_empty() and not io.exists(folder) {
    fail Failure { message: "there's no desk here yet, so name a TEXT" }
  }

  var store = Store.open(folder)
  var app = open_desk(edit store, options.texts)
  ending = run_on_screen(edit store, options.width, edit app) catch e {
    save_at_exit(edit store, edit app)
    fail Failure { message: "can't use the terminal: {e}" }
  }

  save_at_exit(edit store, edit app)
  ending
}

fn save_at_exit(edit store: Store, edit app: App) {
  try_saving(edit store, edit app)
  if not app.kept.is_empty() {
    names = app.kept.join(", ")
    io.print_error("glossdesk: other work arrived, and is kept in the desk's folder as {names}")
  }

  if app.save_problem is some(problem) {
    fail Failure { message: "the latest changes weren't saved: {system.unquoted_line(problem)}" }
  }
}

fn main() -> u8 {
  options = cli.read<Options>("glossdesk") catch e { return cli.report(e) }
  ending = run(options) catch e {
    return match e {
      Failure(failure) => io.report(1, "glossdesk: {failure.message}")
      io.Error(reason) => io.report(1, "glossdesk: {reason}")
    }
  }

  match ending {
    :quit => 0
    :interrupted => 130  // as a shell reports Ctrl-C
  }
}
