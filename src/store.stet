// The desk's folder, where work is kept between sessions.
import io
import json { Json }
import ./export
import ./sentence { Sentence }
import ./transcription

pub data Failure { message: LogLine }

// The lexicon isn't saved, since it follows from the sentences.
data Work { sentences: List<Sentence> }

Work is Json { is_saved = true }

// The lock keeps out a second session, whose saves would overwrite this one's.
pub type Store { folder: Path, lock: io.Lock }

pub fn Store.open(folder: Path) -> Store {
  io.make_folders(folder)
  lock = io.lock("{folder}/", 0s) catch io.Error { reason: :busy, .. } {
    fail Failure { message: "this desk is open in another session" }
  }

  Store { folder, lock }
}

fn Store.work_file(self) -> Path { "{@folder}/work.json" }

fn Store.export_file(self) -> Path { "{@folder}/interlinear.txt" }

pub fn Store.load(self) -> List<Sentence> {
  claim never uses files except [files.read]

  // What a save wrote is read back exactly.
  claim every work: Work {
    if last io.read(_, _) returned saved and json.spells(saved, work) {
      succeeds and result == work.sentences
    }
  }

  // Only a missing file counts as no work, so one that can't be read isn't saved over.
  claim if succeeds {
    io.read returned _ or io.read failed io.Error { reason: :missing, .. }
  }

  claim if succeeds { json.decode_saved<Work> never failed }

  saved = io.read(@work_file()) catch io.Error { reason: :missing, .. } { return [] }
  work = json.decode_saved<Work>(saved) catch e {
    fail Failure { message: "the desk's work.json is damaged, and was left as it is: {e}" }
  }

  work.sentences
}

pub fn Store.save(self, sentences: [Sentence]) {
  claim never uses files except [io.save]
  claim before io.save(path, saved, _) {
    path == @work_file() and json.spells(saved, Work { sentences })
  }

  claim if succeeds { io.save returned _ }

  io.save(@work_file(), json.encode(Work { sentences }))
}

// Returns the name of the file that it wrote.
pub fn Store.save_export(self, text: Str) -> Text {
  claim never uses files except [files.read, io.save]
  claim before io.save(path, _, _) { path == @export_file() }

  // The desk's folder may be one where the user keeps other files.
  earlier = io.read(@export_file()) catch io.Error { reason: :missing, .. } { [] }
  if not earlier.is_empty() and not export.is_export(earlier) {
    fail Failure { message: "{@export_file().display()} is in the way, and isn't an export" }
  }

  io.save(@export_file(), text)
  "{@export_file().display()}"
}

// Returns the sentences of a transcription, of which there's at least one.
pub fn Store.read_text(self, file: Path) -> List<Sentence> {
  claim never uses files except [files.read]

  // A save or an export would write over it.
  if io.is_same_file(file, @work_file()) or io.is_same_file(file, @export_file()) {
    fail Failure { message: "{file.display()} is one of the desk's own files" }
  }

  contents = io.read_text(file)
  name = text_name(io.real_path(@folder), io.real_path(file))
  sentences = transcription.parse(name, contents)
  if sentences.is_empty() {
    fail Failure { message: "{file.display()} has no sentences" }
  }

  sentences
}

// A text is named by the way to it from the folder that the desk is in. That doesn't depend on
// where the program was started, and stays the same if the desk and its texts are moved together.
fn text_name(desk: Str, file: Str) -> Text {
  home = desk.cut_last('/').0.split('/').list()
  steps = file.split('/').list()
  var shared = 0
  while shared < min(home.size, steps.size - 1) and home[shared] == steps[shared] { shared += 1 }
  "../".repeat(home.size - shared) + steps[shared..].join("/")
}

expect text_name("/field/glossing", "/field/day1/a.txt") == "day1/a.txt"
expect text_name("/field/work/glossing", "/field/a.txt") == "../a.txt"
expect text_name("/glossing", "/a.txt") == "a.txt"
