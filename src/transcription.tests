import ./fixtures { morphs }

test "a line is a sentence, and a tab starts its translation" {
  sentences = parse("a.txt", "\u{feff}ami  su.\tMother drinks.\r\n\r\n\tnisu\n")
  expect sentences.map(found => found.line) == ["ami  su.", "nisu"]
  expect sentences.map(found => copy found.translation()) == ["Mother drinks.", ""]
}

fn labels(sentences: [Sentence]) -> List<Text> {
  sentences.map(one => "{one.label()} {one.line}{if one.has_work() { "*" } else { "" }}")
}

test "work follows its lines when their file is edited or renamed" {
  var sentences = parse("a", "ami\nsu\nnisu") + parse("b", "su")
  sentences[0].set_morphs(0, morphs("ami:mother"))
  sentences[1].set_translation("Drink!")

  expect merge(edit sentences, parse("a", "tɔ̃\nsu\tSip!")) == 0
  expect labels(sentences) == ["a 1 tɔ̃", "a 2 su*", "a (no longer in the file) ami*", "b 1 su"]
  expect sentences[1].translation() == "Drink!"

  expect merge_all(edit sentences, [parse("c", "tɔ̃\nsu\tSip!")]).start == 0
  expect merge(edit sentences, parse("c", "ami\nsu")) == 0
  expect merge_all(edit sentences, [parse("d", "ami")]).start == 3
  expect labels(sentences) == ["c 1 ami*", "c 2 su*", "b 1 su", "d 1 ami"]
}

// Returns the gloss of each sentence's first word, once the file is edited.
fn glosses_after(edited: Str) -> List<Text> {
  var sentences = parse("a", "ami\nnisu\tA bird.\nsu\nhɔ\nnisu\tI drink.\nsila")
  sentences[1].set_morphs(0, morphs("nisu:bird"))
  sentences[4].set_morphs(0, morphs("ni<1SG-su:drink"))
  _ = merge(edit sentences, parse("a", edited))
  sentences.map(one => one.words[0].morphs.map(morph => morph.entry.gloss).join("-"))
}

test "a line that's repeated keeps its own work, and doesn't get another copy's" {
  (bird, drink) = ("bird", "1SG-drink")
  expect glosses_after("nisu\tI drink.") == [drink, bird]
  expect glosses_after("nisu\tI drink.\nnisu\tA bird.") == [drink, bird]
  expect glosses_after("nisu\tA bird.\nami\nnisu\tA bird.\nsu\nnisu\tI drink.")
    == ["", "", bird, "", drink]
  expect glosses_after("nisu\nnisu") == [bird, drink]
}

test "copies that stay in a file keep their order, whatever changes around them" {
  var sentences = parse("a", "su\nami\nsu\nsu\nsu")
  for at, edit sentence in sentences { sentence.set_translation("{at}") }
  _ = merge(edit sentences, parse("a", "su\nsu\nsu\nsu"))
  expect sentences.map(one => copy one.translation()) == ["0", "2", "3", "4", "1"]
}

type Name = a | b | c
type Lines = List<Name> where 1 <= it.size <= 5

test "whatever files are opened, no work is lost or doubled" (files: List<(Name, Lines, u8)>) {
  var sentences = List<Sentence>(), work = Set<(Text, Text)>()
  for step, (name, lines, choice) in files.first_items(12) {
    start =
      merge_all(edit sentences, [parse(name.name, lines.map(line => line.name).join("\n"))]).start
    for at, line in lines { expect sentences[start + at].line == line.name }

    found = sentences.filter_map(one => (one.line, try one.own_translation))
    expect found.size == work.size and Set.of(found) == work

    edit chosen = sentences[start + Int(choice) % lines.size]
    if not chosen.has_work() {
      chosen.set_translation("{step}")
      work.add((chosen.line, "{step}"))
    }
  }
}

// Gives a sentence work that no other has: a gloss, a typed translation or both.
fn mark(edit sentence: Sentence, serial: Int, choice: u8) {
  if choice % 3 != 0 {
    sentence.set_morphs(0, morphs("{sentence.words[0].text}:gloss{serial}"))
  }

  if choice % 3 != 1 { sentence.set_translation("typed {serial}") }
}

fn work_on(sentence: Sentence) -> Text {
  glosses = sentence.words[0].morphs.map(morph => morph.entry.gloss).join("-")
  "{sentence.line}|{glosses}|{sentence.own_translation else ""}"
}

fn all_work(sentences: [Sentence]) -> List<Text> {
  sentences.map(one => work_on(one)).filter(work => not work.ends_with("||")).sorted()
}

// Each has a line, and perhaps a translation.
type Rows = List<(Name, Name?)> where 1 <= it.size <= 6

fn file(name: Str, rows: [(Name, Name?)]) -> List<Sentence> {
  parse(name, rows.map(((line, given)) => "{line.name}\t{given?.name else ""}").join("\n"))
}

test "however files are edited, glosses stay on their lines, and reopening changes nothing" (
  files: List<(Name, Rows, u8)>,
) {
  var sentences = List<Sentence>()
  for step, (name, rows, choice) in files.first_items(10) {
    (before, fresh) = (copy sentences, file(name.name, rows))
    start = merge_all(edit sentences, [fresh]).start
    expect all_work(sentences) == all_work(before)
    expect sentences.all(one => one.number is not none or one.has_work())

    // If the file has as many copies of a line as before, they have all of its work.
    earlier = before.filter(one => one.source == name.name)
    for line in Name.all {
      was = earlier.filter(one => one.line == line.name).map(one => work_on(one))
      now = sentences[start..start + rows.size].filter(one => one.line == line.name)
      if was.size <= now.size { expect was.all(work => now.any(one => work_on(one) == work)) }
    }

    once = copy sentences
    expect merge_all(edit sentences, [fresh]).start == start and sentences == once

    edit chosen = sentences[start + Int(choice) % rows.size]
    if not chosen.has_work() { mark(edit chosen, step, choice / 8) }
  }
}

test "when a line is deleted, the copies of other lines keep their own work" (
  rows: Rows,
  choice: u8,
) {
  var sentences = file("a", rows + [(:a, none)])
  for at, edit sentence in sentences { mark(edit sentence, at, choice) }

  deleted = Int(choice) % rows.size
  var shorter: List<(Name, Name?)> = rows + [(:a, none)], expected = copy sentences
  shorter.remove(deleted)
  gone = expected.remove(deleted)

  _ = merge(edit sentences, file("a", shorter))
  for at, was in expected {
    if was.line != gone.line { expect work_on(sentences[at]) == work_on(was) }
  }
}

// Files that are alike in each way that could mislead.
table Contents | text: Str {
  list         | "ami\nsu"
  translated   | "ami\tMother.\nsu"
  longer       | "ami\nsu\nnisu"
  unrelated    | "sila"
}

fn with_translations(sentences: [Sentence], name: Str) -> List<(Text, Text)> {
  sentences
    .filter(one => one.source == name and one.number is not none)
    .map(one => (one.line, one.given_translation))
}

test "whatever files are named together, work only changes texts by a rename" (
  sessions: List<List<(Name, Contents)>>,
) {
  var sentences = List<Sentence>(), serial = 0
  for named in sessions.first_items(6) {
    files = Map.of_pairs(named).map((name, contents) => parse(name.name, contents.text))
    before = copy sentences
    _ = merge_all(edit sentences, files)
    for fresh in files {
      expect with_translations(sentences, fresh[0].source)
        == with_translations(fresh, fresh[0].source)
    }

    for was in before {
      now = sentences.first_where(one => work_on(one) == work_on(was)) else panic("no work is lost")
      if now.source == was.source { continue }

      text = with_translations(before, was.source)
      expect with_translations(sentences, now.source) == text
      expect files.all(fresh => with_translations(fresh, was.source) != text)
    }

    for edit sentence in sentences {
      serial += 1
      if not sentence.has_work() { mark(edit sentence, serial, 1) }
    }
  }
}

test "renames are followed in any order, unless two texts could be meant" {
  var sentences = parse("a", "ami") + parse("b", "su") + parse("c", "hɔ") + parse("d", "hɔ")
  for edit sentence in sentences { sentence.set_translation("typed") }

  var files: List<List<Sentence>> = [parse("a", "sila"), parse("b", "ami"), parse("e", "su")]
  if each(false, true) { files.reverse() }
  _ = merge_all(edit sentences, files + [parse("f", "hɔ")])
  expect labels(sentences) == ["b 1 ami*", "e 1 su*", "c 1 hɔ*", "d 1 hɔ*", "a 1 sila", "f 1 hɔ"]
}

test "a repeated line keeps its work when a passage is deleted or moved" {
  var sentences = parse("a", "ami\nnisu\nsu\nhɔ\nnisu\nsila")
  sentences[1].set_translation("A bird.")
  sentences[4].set_translation("I drink.")
  edited = each("nisu\nsila", "nisu\nsila\nami\nnisu\nsu")
  _ = merge(edit sentences, parse("a", edited))
  expect sentences[0].translation() == "I drink."
}

// What becomes of a passage of three lines, of which the second is a refrain.
type Fate = kept | deleted | first_line_cut | last_line_cut | first_reworded | last_reworded
type Passages = List<(Fate, u8)> where 1 <= it.size <= 5

test "a refrain that's still beside a line of its own passage keeps its own work" (
  passages: Passages,
  adds_passage: Bool,
) {
  var lines = List<Text>(), edited = List<(u8, Int, Text)>()
  for at, (fate, position) in passages {
    lines.push("first{at}\nsu\nlast{at}")
    edited.push(
      (
        position,
        at,
        match fate {
          :kept => lines[at]
          :deleted => continue
          :first_line_cut => "su\nlast{at}"
          :last_line_cut => "first{at}\nsu"
          :first_reworded => "other{at}\nsu\nlast{at}"
          :last_reworded => "first{at}\nsu\nother{at}"
        },
      )
    )
  }

  var sentences = parse("a", lines.join("\n"))
  for at in 0..passages.size { sentences[3 * at + 1].set_translation("{at}") }

  edited.sort_by(passage => passage.0)
  opening = if adds_passage { "su\nnew\n" } else { "" }
  _ = merge(edit sentences, parse("a", "{opening}{edited.map(one => one.2).join("\n")}\nend"))

  refrains = sentences.filter(one => one.line == "su" and one.number is not none)
  expect refrains.last_items(edited.size).map(one => copy one.translation())
    == edited.map(passage => "{passage.1}")
}

test "a line that moves from beside one copy to beside another doesn't take work with it" {
  var sentences = parse("a", "ami\nnisu\nsu\nnisu\nsila")
  sentences[1].set_translation("A bird.")
  sentences[3].set_translation("I drink.")
  edited = each("nisu su ami nisu sila", "ami nisu nisu su sila", "ami nisu sila su nisu")
  _ = merge(edit sentences, parse("a", edited.replace(" ", "\n")))
  expect sentences.filter_map(one => one.own_translation) == ["A bird.", "I drink."]
}

test "a line may end with LF, CR LF or CR" {
  (first, second) = (each("\n", "\r\n", "\r"), each("\n", "\r\n", "\r"))
  sentences = parse("a", "ami su\tMother drinks.{first}nisu\tA bird.{second}sila")
  expect with_translations(sentences, "a")
    == [("ami su", "Mother drinks."), ("nisu", "A bird."), ("sila", "")]
}

test "a line is dated when it comes, leaves or comes back, and not when it moves or is renamed" {
  var sentences = List<Sentence>()
  _ = merge(edit sentences, parse("a", "ami\nsu\nnisu"))
  for edit sentence in sentences { sentence.set_translation("typed") }

  _ = merge(edit sentences, parse("a", "sila\nnisu\tA bird."))
  _ = merge(edit sentences, parse("a", "nisu\nsila\nsu\nhɔ"))
  _ = merge_all(edit sentences, [parse("b", "nisu\nsila\nsu\nhɔ")])
  expect sentences.map(one => "{one.line} {one.since}")
    == ["nisu 0", "sila 1", "su 2", "hɔ 2", "ami 1"]
}

test "however a file is edited, the dates say which lines came when an old one left, or later" (
  editions: List<Lines>,
) {
  var sentences = List<Sentence>(), in_file = Set<Text>(), changed_at = Map<Text, Int>()
  for step, lines in editions.first_items(8) {
    now = Set.of(lines.map(line => copy line.name))
    for line in now.difference(in_file).union(in_file.difference(now)) { changed_at[line] = step }
    in_file = now

    _ = merge(edit sentences, parse("a", in_file.keys().join("\n")))
    for gone in sentences.filter(one => one.is_old()) {
      for one in sentences.filter(other => not other.is_old()) {
        expect (one.since >= gone.since) == (changed_at[one.line] >= changed_at[gone.line])
      }
    }

    sentences[0].set_translation("typed")
  }
}
