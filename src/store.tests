import system { FakeDisk }
import ./desk { Desk }
import ./fixtures { Corpus, glossed, written }

with Fs, Disk, FileInfo, FileControl = FakeDisk.new()

type Typed = nothing | emptied | text(Text)

// Whether a sentence is still in its file, the file's translation, and what was typed over that.
type Details = List<(Bool, Text, Typed)>

test "a whole desk is loaded as it was saved" (corpus: Corpus, details: Details, line: Text) {
  var sentences = glossed(written(corpus))
  if Sentence.parse(line) is some(odd) { sentences.push(odd.moved_to(line, 1, "")) }

  for at, (is_in_file, given, typed) in details.first_items(sentences.size) {
    edit sentence = sentences[at]
    sentence = sentence.moved_to("../día 1.txt", if is_in_file { at + 1 } else { none }, given)
    match typed {
      :nothing => {}
      :emptied => sentence.set_translation("")
      :text(translation) => sentence.set_translation(translation)
    }
  }

  desk = Desk.new(sentences)
  store = Store.open("glossing")
  store.save(desk.sentences)
  expect Desk.new(store.load()) == desk
}

test "work that can't be read isn't taken for an empty desk" {
  store = Store.open("glossing")
  store.save(glossed("ami:mother"))
  Fs.denied = ["glossing/work.json"]
  expect store.load() fails io.Error { reason: :denied, .. }
}

test "the desk's own files aren't transcriptions, by any name" {
  store = Store.open("glossing")
  store.save(glossed("ami:mother"))
  _ = store.save_export("ami")
  expect store.read_text(
    each("glossing/work.json", "./glossing/../glossing/interlinear.txt")
  ) fails Failure { .. }
}

fn exported(corpus: Corpus, width: u8) -> Text {
  export.aligned_text(Desk.new(glossed(written(corpus))), Int(width) + 2)
}

test "an export replaces any earlier export, and no other file" (
  corpus: Corpus,
  width: u8,
  other: List<u8>,
) {
  store = Store.open("glossing")
  _ = store.save_export(exported(corpus, width))
  _ = store.save_export("the next")
  expect io.read_text("glossing/interlinear.txt") == "the next"

  own = concat([each("", "Lexicon\n", "(story 1)\n"), written(corpus), other])
  io.save("glossing/interlinear.txt", own)
  is_refused = {
    _ = store.save_export(exported(corpus, width))
    false
  } catch _ {
    true
  }

  expect io.read("glossing/interlinear.txt") == own and is_refused
}
