import system { FakeDisk }
import /src/desk { Desk }
import /src/fixtures { Corpus, glossed, written }
import /src/transcription

with Fs, Disk, FileInfo, FileControl = FakeDisk.new()

pub fn exported(corpus: Corpus, width: u8) -> Text {
  export.of_desk(Desk.new(glossed(written(corpus))), Int(width) + 2)
}

test "an export replaces any earlier export, and no other file" (
  corpus: Corpus,
  width: u8,
  other: List<u8>,
) {
  desk = DeskFolder.open("glossing")
  _ = save_desk(desk, exported(corpus, width))
  _ = save_desk(desk, "the next")
  expect io.read_text("glossing/interlinear.txt") == "the next"

  own = concat([each("", "Lexicon\n", "(story 1)\n"), written(corpus), other])
  io.save("glossing/interlinear.txt", own)
  is_refused = {
    _ = save_desk(desk, exported(corpus, width))
    false
  } catch _ {
    true
  }

  expect io.read("glossing/interlinear.txt") == own and is_refused
}

test "a text's export has its file's name, and replaces the last one" (corpus: Corpus, width: u8) {
  desk = DeskFolder.open("glossing")
  name = each("river.txt", "tɔ̃ 1", "work.txt")
  for (folders, text) in [("", exported(corpus, width)), ("../day1/", "the next")] {
    source = "{folders}{name}"
    sentences = transcription.parse(source, "ami")
    expect save_text(desk, source, text, sentences) == "glossing/{name}"
    expect io.read_text("glossing/{name}") == text
  }
}

test "a text's export doesn't take the name of one of the desk's own files" {
  desk = DeskFolder.open("glossing")
  name = each("work.json", "Work.JSON", "work.kept-1.json", "interlinear.txt")
  expect save_text(desk, "day1/{name}", "ami", []) fails Refusal { .. }
  expect io.list_names("glossing").is_empty()
}

test "a text's export doesn't replace a file that isn't an export" {
  desk = DeskFolder.open("glossing")
  io.save("glossing/river.txt", "My notes")
  expect save_text(desk, "river.txt", "ami", []) fails Refusal { .. }
  expect io.read_text("glossing/river.txt") == "My notes"
}

test "a text's export doesn't take any transcription's place, whatever is there now" {
  desk = DeskFolder.open("glossing")
  file: Path = "glossing/river.txt"
  io.save(file, "ami")
  sentences = transcription.parse("river.txt", "su") + texts.read_text(desk, file, [])

  now: Text? = each(none, "", export.of_desk(Desk.new(sentences), 80))
  if now is some(contents) { io.save(file, contents) } else { io.remove(file) }
  source = sentences[each(0, 1)].source
  expect save_text(desk, source, "the next", sentences) fails Refusal { .. }
  expect Fs.files.get("glossing/river.txt").map(bytes => bytes.utf8_lossy()) == now
}
