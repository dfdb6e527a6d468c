// The desk's folder, and which of the files in it are the desk's own.
//
// There are two questions about a file, and their answers differ:
//
// - May `W` take its name? Not if the desk could ever need that name, even if there's no such file
//   yet. So `is_reserved` goes by the name alone, and includes the kept files.
// - May it be opened as a transcription? Not if the desk would write over it, which it never does
//   to a kept file. A link can lead here under any name, so `is_rewritten` and `names_as_export` go
//   by which file it is. `W`'s exports have no fixed names, so they're known by what they hold.
import io
import /src/export
import /src/failure { Failure }

pub type DeskFolder {
  pub readonly path: Path,
  lock: io.Lock,  // Keeps out a second session, but not a sync.
}

pub fn DeskFolder.open(path: Path) -> DeskFolder {
  io.make_folders(path)
  lock = io.lock("{path}/", 0s) catch io.Error { reason: :busy, .. } {
    fail Failure { message: "this desk is open in another session" }
  }

  DeskFolder { path, lock }
}

pub fn DeskFolder.file(self, name: Str) -> Path { "{@path}/{name}" }

// These two may be links. They don't use `file`, since a save won't follow a link that data names.
pub fn DeskFolder.work_file(self) -> Path { "{@path}/work.json" }

pub fn DeskFolder.desk_export_file(self) -> Path { "{@path}/interlinear.txt" }

pub fn kept_name(number: Int) -> Text { "work.kept-{number}.json" }

// Case is ignored, as it is by some of the disks that a desk may be on.
pub fn is_reserved(name: Str) -> Bool {
  lower = name.lower_ascii()
  lower == "work.json"
    or lower == "interlinear.txt"
    or (lower.starts_with("work.kept-") and lower.ends_with(".json"))
}

// Whether it's the file that a save writes, or the one that `w` does.
pub fn DeskFolder.is_rewritten(self, file: Path) -> Bool {
  io.is_same_file(file, @work_file()) or io.is_same_file(file, @desk_export_file())
}

// If a file reads as an export, returns each name that it has directly in this folder.
pub fn DeskFolder.names_as_export(self, file: Path, contents: Str) -> List<Text> {
  if not export.is_export(contents) { return [] }

  stat = io.stat(file) else fail io.error(file, :missing)
  io.list(@path).filter(one => one.stat.is_same_file(stat)).map(one => one.name)
}
