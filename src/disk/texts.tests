import file_details
import system { FakeDisk }
import /src/fixtures { Corpus, glossed }
import ./exports { exported }
import ./store { Store }

with Fs, Disk, FileInfo, FileControl = FakeDisk.new()

test "the desk's own files aren't transcriptions, by any name" {
  var store = Store.open("glossing")
  store.save(glossed("ami:mother"))
  _ = exports.save_desk(store.folder, "ami")
  expect read_text(
    store.folder,
    each("glossing/work.json", "./glossing/../glossing/interlinear.txt"),
    [],
  ) fails Failure { .. }
}

test "whatever was exported doesn't open as a transcription, by any path" (
  corpus: Corpus,
  width: u8,
) {
  desk = DeskFolder.open("glossing")
  _ = exports.save_text(desk, "day1/tɔ̃ 1", exported(corpus, width), [])
  file_details.make_symlink("glossing/tɔ̃ 1", "soft")
  file_details.make_hard_link("glossing/tɔ̃ 1", "hard")
  file_details.make_symlink("glossing", "linked")

  paths: List<Path> = [
    "glossing/tɔ̃ 1",
    "./glossing/../glossing/tɔ̃ 1",
    "linked/tɔ̃ 1",
    "soft",
    "hard",
  ]
  for path in paths { expect read_text(desk, path, []) fails Failure { .. } }
}

test "a file opens unless it both reads as an export and is directly in the desk's folder" {
  desk = DeskFolder.open("glossing")
  io.make_folders("glossing/day1")
  like_export = exported([[:bird]], 78)
  _ = exports.save_text(desk, "a.txt", like_export, [])

  files: List<(Path, Text)> = [
    ("a.txt", like_export),
    ("glossing/day1/a.txt", like_export),
    ("glossing/b.txt", "ami"),
  ]
  for (path, contents) in files {
    io.save(path, contents)
    expect read_text(desk, path, [])[0].source == path.display()
  }
}
