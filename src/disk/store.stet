// Keeps the work between sessions.
import file_changes { Snapshot }
import file_details
import io
import json
import /src/export
import /src/failure { Failure }
import /src/saved_work { Work }
import /src/sentence { Sentence }
import /src/transcription
import ./folder { DeskFolder }

// Why an export may not be written to a file.
pub data Refusal { file: Text, reason: LogLine }

pub type Store {
  pub readonly folder: DeskFolder,
  seen: List<u8>? = none,  // What was last loaded, saved or kept.
  attempted: List<u8>? = none,  // A save that failed, perhaps after it had replaced the file.
  pub readonly kept: List<Text> = [],  // The names under which this session has kept other work.
}

pub fn Store.open(path: Path) -> Store {
  claim if succeeds { result.seen is none and result.attempted is none }

  Store { folder: DeskFolder.open(path) }
}

pub fn Store.load(edit self) -> List<Sentence> {
  claim never uses files except [files.read]

  // What a save wrote is read back exactly.
  claim every work: Work {
    if last io.read(_, _) returned saved and json.spells(saved, work) {
      succeeds and result == work.sentences
    }
  }

  // Only a missing file counts as no work, so one that can't be read isn't saved over.
  claim if succeeds {
    io.read returned _ or io.read failed io.Error { reason: :missing, .. }
  }

  claim if succeeds { json.decode_saved<Work> never failed }

  // It only takes what it read for the session's own.
  claim @seen == old @seen or any io.read(_, _) returned saved { @seen == saved }
  claim @attempted == old @attempted

  saved = io.read(@folder.work_file()) catch io.Error { reason: :missing, .. } { return [] }
  work = json.decode_saved<Work>(saved) catch e {
    fail Failure { message: "the desk's work.json is damaged, and was left as it is: {e}" }
  }

  @seen = saved
  work.sentences
}

// Fails with `changed` if other work arrives in the middle of the save.
pub fn Store.save(edit self, sentences: [Sentence]) {
  claim never uses files except [files.read, file_details.copy_new, Snapshot.replace_if_unchanged]
  claim before Snapshot.replace_if_unchanged(_, path, saved, _) {
    path == (old self).folder.work_file() and json.spells(saved, Work { sentences })
  }

  // It only replaces what this session has read or written, or has made a copy of.
  claim before Snapshot.replace_if_unchanged(replaced, _, _, _) {
    replaced.bytes is none or (old self).knows(replaced.bytes) or is_copied(replaced.bytes)
  }

  claim every contents: List<u8> {
    if @knows(contents) {
      (old self).knows(contents) or is_copied(contents) or json.spells(contents, Work { sentences })
    }
  }

  claim if succeeds { Snapshot.replace_if_unchanged returned _ }

  saved = json.encode(Work { sentences }).into_bytes()
  found = file_changes.snapshot(@folder.work_file())
  if found.bytes is some(contents) and contents != @seen {
    @seen = if contents == @attempted { contents } else { @keep() }
    if contents != @seen { fail io.error(@folder.work_file(), :changed) }
  }

  @attempted = saved
  found.replace_if_unchanged(@folder.work_file(), saved)
  @seen = @attempted.take()
}

spec fn Store.knows(self, contents: List<u8>?) -> Bool {
  contents == @seen or contents == @attempted
}

spec fn is_copied(contents: List<u8>?) -> Bool {
  any file_details.copy_new(_, kept, _) returned _ {
    any io.read(opened, _) returned copied { opened == kept and contents == copied }
  }
}

// Copies work.json under the first number that's free, with a mode that lets in no new reader.
// Returns what the copy holds, since work.json may have changed again.
fn Store.keep(edit self) -> List<u8> {
  var number = 0
  loop {
    number += 1
    name = folder.kept_name(number)
    file = @folder.file(name)
    file_details.copy_new(@folder.work_file(), file) catch e {
      match e.reason {
        :exists => continue
        :busy | :missing => fail io.error(@folder.work_file(), :changed)
        else => fail e
      }
    }

    @kept.push(name)
    return io.read(file)
  }
}

// Returns the name of the file that it wrote.
pub fn Store.save_export(self, text: Str) -> Text {
  claim never uses files except [files.read, io.save]
  claim before io.save(path, _, _) { path == @folder.desk_export_file() }

  replace_export(@folder.desk_export_file(), text)
}

// Saves the export of the text `source`, under the name of its file. `sentences` are all that are
// on the desk. Returns the name of the file that it wrote.
pub fn Store.save_text_export(self, source: Str, text: Str, sentences: [Sentence]) -> Text {
  claim never uses files except [files.read, io.save]
  claim if succeeds { io.save returned _ }

  // It writes only in the desk's folder, and never the work or the whole desk's export.
  claim before io.save(path, saved, _) {
    path == @folder.file(file_name(source))
      and saved == text.bytes
      and file_name(source) != "work.json"
      and file_name(source) != "interlinear.txt"
  }

  name = file_name(source)
  file = @folder.file(name)
  if folder.is_reserved(name) {
    fail Refusal { file: file.display(), reason: "is one of the desk's own files" }
  }

  // A transcription may be empty or missing by now, or may read like an export.
  as_source = @source_named(name)
  if sentences.any(sentence => sentence.source == as_source) {
    fail Refusal { file: file.display(), reason: "is a transcription" }
  }

  replace_export(file, text)
}

fn file_name(source: Str) -> Str { source.cut_last('/').1 else source }

fn replace_export(file: Path, text: Str) -> Text {
  // The desk's folder may be one where the user keeps other files.
  claim before io.save(path, _, _) {
    io.read(path, _) failed io.Error { reason: :missing, .. }
      or any io.read(opened, _) returned found {
        opened == path and (found.is_empty() or export.is_export(found))
      }
  }

  earlier = io.read(file) catch io.Error { reason: :missing, .. } { [] }
  if not earlier.is_empty() and not export.is_export(earlier) {
    fail Refusal { file: file.display(), reason: "is in the way, and isn't an export" }
  }

  io.save(file, text)
  file.display()
}

// Returns the sentences of a transcription, of which there's at least one. `saved` are all that are
// on the desk.
pub fn Store.read_text(self, file: Path, saved: [Sentence]) -> List<Sentence> {
  claim never uses files except [files.read]

  if @folder.is_rewritten(file) {
    fail Failure { message: "{file.display()} is one of the desk's own files" }
  }

  contents = io.read_text(file)
  name = text_name(io.real_path(@folder.path), io.real_path(file))

  // A text can't be taken off the desk, so an export that's already there still has to open.
  names = @folder.names_as_export(file, contents).map(one => @source_named(one))
  if not names.is_empty() and not saved.any(one => one.source == name or names.has(one.source)) {
    fail Failure { message: "{file.display()} is one of the desk's own files" }
  }

  sentences = transcription.parse(name, contents)
  if sentences.is_empty() {
    fail Failure { message: "{file.display()} has no sentences" }
  }

  sentences
}

// Returns what a file of the desk's folder would be called as a text.
fn Store.source_named(self, name: Str) -> Text {
  desk = io.real_path(@folder.path)
  text_name(desk, "{desk}/{name}")
}

// A text is named by the way to it from the folder that the desk is in. That doesn't depend on
// where the program was started, and stays the same if the desk and its texts are moved together.
fn text_name(desk: Str, file: Str) -> Text {
  home = desk.cut_last('/').0.split('/').list()
  steps = file.split('/').list()
  var shared = 0
  while shared < min(home.size, steps.size - 1) and home[shared] == steps[shared] { shared += 1 }
  "../".repeat(home.size - shared) + steps[shared..].join("/")
}

expect text_name("/field/glossing", "/field/day1/a.txt") == "day1/a.txt"
expect text_name("/field/work/glossing", "/field/a.txt") == "../a.txt"
expect text_name("/glossing", "/a.txt") == "a.txt"
