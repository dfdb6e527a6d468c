// Reads transcriptions, and gives each the name of its text.
import io
import /src/failure { Failure }
import /src/sentence { Sentence }
import /src/transcription
import ./folder { DeskFolder }

// Returns the sentences of a transcription, of which there's at least one. `saved` are all that are
// on the desk.
pub fn read_text(desk: DeskFolder, file: Path, saved: [Sentence]) -> List<Sentence> {
  claim never uses files except [files.read]

  if desk.is_rewritten(file) { fail own_file(file) }

  contents = io.read_text(file)
  source = text_name(io.real_path(desk.path), io.real_path(file))

  // A text can't be taken off the desk, so an export that's already there still has to open.
  aliases = desk.names_as_export(file, contents).map(name => source_in(desk, name))
  if not aliases.is_empty()
      and not saved.any(one => one.source == source or aliases.has(one.source)) {
    fail own_file(file)
  }

  sentences = transcription.parse(source, contents)
  if sentences.is_empty() {
    fail Failure { message: "{file.display()} has no sentences" }
  }

  sentences
}

fn own_file(file: Path) -> Failure {
  Failure { message: "{file.display()} is one of the desk's own files" }
}

// Returns what a file of the desk's folder would be called as a text.
pub fn source_in(desk: DeskFolder, name: Str) -> Text {
  real = io.real_path(desk.path)
  text_name(real, "{real}/{name}")
}

// A text is named by the way to it from the folder that the desk is in. That doesn't depend on
// where the program was started, and stays the same if the desk and its texts are moved together.
fn text_name(desk: Str, file: Str) -> Text {
  home = desk.cut_last('/').0.split('/').list()
  steps = file.split('/').list()
  var shared = 0
  while shared < min(home.size, steps.size - 1) and home[shared] == steps[shared] { shared += 1 }
  "../".repeat(home.size - shared) + steps[shared..].join("/")
}

expect text_name("/field/glossing", "/field/day1/a.txt") == "day1/a.txt"
expect text_name("/field/work/glossing", "/field/a.txt") == "../a.txt"
expect text_name("/glossing", "/a.txt") == "a.txt"
