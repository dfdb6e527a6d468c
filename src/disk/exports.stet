// Writes exports in the desk's folder, over nothing but an earlier export.
import io
import /src/export
import /src/sentence { Sentence }
import ./folder { DeskFolder }
import ./texts

// Why an export may not be written to a file.
pub data Refusal { file: Text, reason: LogLine }

// Saves the whole desk's export, and returns the name of the file that it wrote.
pub fn save_desk(desk: DeskFolder, text: Str) -> Text {
  claim never uses files except [files.read, io.save]
  claim before io.save(path, _, _) { path == desk.desk_export_file() }

  replace_export(desk.desk_export_file(), text)
}

// Saves the export of the text `source`, under the name of its file. `sentences` are all that are
// on the desk. Returns the name of the file that it wrote.
pub fn save_text(desk: DeskFolder, source: Str, text: Str, sentences: [Sentence]) -> Text {
  claim never uses files except [files.read, io.save]
  claim if succeeds { io.save returned _ }

  // It writes only in the desk's folder, and never the work or the whole desk's export.
  claim before io.save(path, saved, _) {
    path == desk.file(file_name(source))
      and saved == text.bytes
      and file_name(source) != "work.json"
      and file_name(source) != "interlinear.txt"
  }

  name = file_name(source)
  file = desk.file(name)
  if folder.is_reserved(name) {
    fail Refusal { file: file.display(), reason: "is one of the desk's own files" }
  }

  // A transcription may be empty or missing by now, or may read like an export.
  as_source = texts.source_in(desk, name)
  if sentences.any(sentence => sentence.source == as_source) {
    fail Refusal { file: file.display(), reason: "is a transcription" }
  }

  replace_export(file, text)
}

fn file_name(source: Str) -> Str { source.cut_last('/').1 else source }

fn replace_export(file: Path, text: Str) -> Text {
  // The desk's folder may be one where the user keeps other files.
  claim before io.save(path, _, _) {
    io.read(path, _) failed io.Error { reason: :missing, .. }
      or any io.read(opened, _) returned found {
        opened == path and (found.is_empty() or export.is_export(found))
      }
  }

  earlier = io.read(file) catch io.Error { reason: :missing, .. } { [] }
  if not earlier.is_empty() and not export.is_export(earlier) {
    fail Refusal { file: file.display(), reason: "is in the way, and isn't an export" }
  }

  io.save(file, text)
  file.display()
}
