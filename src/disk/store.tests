import file_details
import system { FakeDisk }
import /src/desk { Desk }
import /src/fixtures { Corpus, glossed, written }
import /src/transcription

with Fs, Disk, FileInfo, FileControl = FakeDisk.new()

type Typed = nothing | emptied | text(Text)

// Whether a sentence is still in its file, the file's translation, and what was typed over that.
type Details = List<(Bool, Text, Typed)>

test "a whole desk is loaded as it was saved" (corpus: Corpus, details: Details, line: Text) {
  var sentences = glossed(written(corpus))
  if Sentence.parse(line) is some(odd) { sentences.push(odd.moved_to(line, 1, "")) }

  for at, (is_in_file, given, typed) in details.first_items(sentences.size) {
    edit sentence = sentences[at]
    sentence = sentence.moved_to("../día 1.txt", if is_in_file { at + 1 } else { none }, given)
    match typed {
      :nothing => {}
      :emptied => sentence.set_translation("")
      :text(translation) => sentence.set_translation(translation)
    }
  }

  desk = Desk.new(sentences)
  var store = Store.open("glossing")
  store.save(desk.sentences)
  expect Desk.new(store.load()) == desk
}

test "work that can't be read isn't taken for an empty desk" {
  var store = Store.open("glossing")
  store.save(glossed("ami:mother"))
  Fs.denied = ["glossing/work.json"]
  expect store.load() fails io.Error { reason: :denied, .. }
}

test "other work that can't be read or kept is left alone" {
  var store = Store.open("glossing")
  io.save("glossing/work.json", "theirs")
  Fs.denied = [each("glossing/work.json", "glossing/work.kept-1.json")]
  expect store.save(glossed("ami:mother")) fails io.Error { reason: :denied, .. }
  Fs.denied = []
  expect io.read_text("glossing/work.json") == "theirs" and store.kept.is_empty()
}

test "other work takes the first name that's free" {
  var store = Store.open("glossing")
  io.make_folders("glossing/work.kept-1.json")
  io.save("glossing/work.kept-3.json", "mine")
  for arrival in ["first", "second"] {
    io.save("glossing/work.json", arrival)
    store.save(glossed("ami:mother"))
  }

  expect store.kept == ["work.kept-2.json", "work.kept-4.json"]
}

test "a kept copy of private work is private" {
  var store = Store.open("glossing")
  io.save_private("glossing/work.json", "theirs")
  store.save(glossed("ami:mother"))
  expect io.read_text("glossing/work.kept-1.json") == "theirs"
  expect file_details.metadata("glossing/work.kept-1.json", follow: false)?.mode == 0o600
}

// Whether someone who doesn't own the file may read it, if they're in these groups.
fn may_read(path: Path, groups: [Int]) -> Bool {
  file = file_details.metadata(path, follow: true) else panic("it's there")
  (file.mode & if groups.has(file.group) { 0o040 } else { 0o004 }) != 0
}

test "whatever its mode and group, nobody new can read work once it's kept" {
  var store = Store.open("glossing")
  arrival: Path = each("glossing/work.json", "glossing/linked.json")
  io.save(arrival, "theirs")
  if not io.exists("glossing/work.json") {
    file_details.make_symlink("linked.json", "glossing/work.json")
  }

  (own, other) = (Fs.group, Fs.group + 1)
  (group, is_writable) = (each(own, other), each(true, false))
  for_owner = if is_writable { 0o600 } else { 0o400 }
  file_details.chown(arrival, none, group)
  file_details.chmod(arrival, for_owner + each(0, 0o040, 0o060) + each(0, 0o004))

  people: List<List<Int>> = [[], [own], [other], [own, other]]
  before = people.filter(groups => may_read(arrival, groups))
  if is_writable {
    store.save(glossed("ami:mother"))
  } else {
    expect store.save(glossed("ami:mother")) fails io.Error { reason: :denied, .. }
  }

  after = people.filter(groups => may_read("glossing/work.kept-1.json", groups))
  expect after.all(groups => before.has(groups))

  // Those who share a desk can still read what's kept.
  if group == own { expect after == before }
}

test "wherever a save fails, other work survives, and the session's own isn't kept" {
  var store = Store.open("glossing")
  io.save("glossing/work.json", "theirs")
  Fs.failing_changes = [each(0..20)]
  for text in ["ami:mother", "ami:aunt", "ami:sister"] {
    store.save(glossed(text)) catch _ {}
  }

  Fs.failing_changes = []
  store.save(glossed("ami:niece"))
  expect store.kept.size == 1 and io.read_text("glossing/{store.kept[0]}") == "theirs"
  expect store.load() == glossed("ami:niece")
}

table Spaces | text: Str {
  nothing    | ""
  one        | " "
  several    | "   "
  no_break   | "\u{a0}"
  wide       | "\u{3000} "
}

data Padding { before: Spaces, after: Spaces }
data Row { is_refrain: Bool, was: Padding, now: Padding }
type Rows = List<Row> where 1 <= it.size <= 5

fn Padding.around(self, line: Str) -> Text { "{@before.text}{line}{@after.text}" }

test "however the spaces at their ends change, lines keep their own work" (rows: Rows) {
  lines = List.filled_by(rows.size, at => if rows[at].is_refrain { "hɔ" } else { "ami  su{at}" })
  (was, now) = (each("", "Mother drinks."), each("", "\t", "\tMother drinks."))
  is_earlier_release = each(false, true)

  var sentences = List.filled_by(rows.size, at => {
    line = rows[at].was.around(lines[at])
    var sentence = if is_earlier_release {
      Sentence.parse(line) else panic("it isn't blank")
    } else {
      transcription.parse("a", "{line}\t{was}")[0]
    }

    sentence.set_morphs(0, fixtures.morphs("{sentence.words[0].text}:gloss{at}"))
    sentence.moved_to("a", at + 1, was)
  })

  var store = Store.open("glossing")
  if is_earlier_release {
    io.save("glossing/work.json", `{"stet_version":2,"sentences":` + json.encode(sentences) + "}")
  } else {
    store.save(sentences)
  }

  file = List.filled_by(rows.size, at => rows[at].now.around(lines[at]) + now).join("\n")
  expect fixtures.revised(store.load(), file, "a").map(one => fixtures.described(one))
    == sentences.map(one => fixtures.described(one))
}
