// Reads files of transcribed sentences, and brings them onto the desk.
import unicode
import ./sentence { Sentence }
import ./sentence_specs { is_worked_on, same_work }
import ./unchanged { copies, copies_among }

const line_ends = ascii_set("\r\n")

// Each line that isn't blank is a sentence. What follows a tab is its free translation.
pub fn parse(source: Str, contents: Str) -> List<Sentence> {
  claim every at, sentence in result {
    sentence.source == source and sentence.number == at + 1 and not is_worked_on(sentence)
  }

  var sentences = List<Sentence>()
  for row in contents.trim_prefix("\u{feff}").split_in(line_ends) {
    (line, translation) = unicode.trim(row).cut('\t')
    sentence = Sentence.parse(unicode.trim(line)) else continue
    given = unicode.words(translation else "").join(" ")
    sentences.push(sentence.moved_to(source, sentences.size + 1, given))
  }

  sentences
}

pub data Rename { from: Text, to: Text }

// `start` is the position of the last file's first sentence.
pub data Merged { start: Size, renames: List<Rename> }

// Brings the files that were named together onto the desk.
pub fn merge_all(edit sentences: List<Sentence>, files: [List<Sentence>]) -> Merged {
  require files.all(file => not file.is_empty())
  proved require every file in files {
    every sentence in file { not is_worked_on(sentence) }
  }

  // Each of them is on the desk afterward, under its own name.
  claim every file in files { has_text(sentences, file[0].source) }

  claim every work: Sentence {
    if is_worked_on(work) { copies(sentences, work) == copies(old sentences, work) }
  }

  renames = follow_renames(edit sentences, files)
  var start = 0
  for done, file in files {
    invariant every earlier in files[..done] { has_text(sentences, earlier[0].source) }

    start = merge(edit sentences, file)
  }

  Merged { start, renames }
}

// Whether the desk has nothing new but whole texts, after those that were saved.
pub fn only_adds_texts(saved: [Sentence], opened: [Sentence]) -> Bool {
  opened.first_items(saved.size) == saved and opened.get(saved.size)?.source != saved.last()?.source
}

// Gives each text whose file was renamed its new name.
fn follow_renames(edit sentences: List<Sentence>, files: [List<Sentence>]) -> List<Rename> {
  require files.all(file => not file.is_empty())
  claim sentences.size == old sentences.size
    and every at, was in old sentences { same_work(sentences[at], was) }

  // One rename can free the name that another needs.
  var renames = List<Rename>()
  loop {
    earlier = renames.size
    for file in files {
      former = former_name(sentences, file, files) else continue
      for edit one in sentences {
        if one.source == former {
          one = one.moved_to(file[0].source, one.number, one.given_translation)
        }
      }

      renames.push(Rename { from: former, to: file[0].source })
    }

    if renames.size == earlier { return renames }
  }
}

// A file that's new to the desk was renamed if just one text reads the same and has lost its file.
fn former_name(sentences: [Sentence], fresh: [Sentence], files: [List<Sentence>]) -> Text? {
  if find_text(sentences, fresh[0].source) is not none { return none }

  wanted = lines_in_file(fresh)
  alike = sentences
    .chunks_by(sentence => sentence.source[..])
    .filter(text => lines_in_file(text) == wanted and not has_its_file(text, files))
  if alike.size == 1 { alike[0][0].source } else { none }
}

// Whether one of the files has this text's name, and at least half of its lines.
fn has_its_file(text: [Sentence], files: [List<Sentence>]) -> Bool {
  file = files.first_where(one => one[0].source == text[0].source) else return false
  (was, now) = (lines_in_file(text), Set.of(file.map(sentence => sentence.line)))
  2 * was.count(((line, _)) => now.has(line)) >= was.size
}

fn lines_in_file(text: [Sentence]) -> List<(Text, Text)> {
  text.filter(one => not one.is_old()).map(one => (one.line, one.given_translation))
}

// Adds a file's sentences to those on the desk, and returns where they start. If the file is
// already there, this brings it up to date, and each line that's unchanged keeps its work. Work on
// a line that has gone is kept too, after the file's last sentence.
fn merge(edit sentences: List<Sentence>, fresh: [Sentence]) -> Size {
  require not fresh.is_empty()
  proved require every sentence in fresh { not is_worked_on(sentence) }

  // The desk has the file's lines, in order.
  claim result + fresh.size <= sentences.size
    and every at, sentence in fresh { is_from(sentences[result + at], sentence) }

  // No work is lost, doubled or put on another line.
  claim every work: Sentence {
    if is_worked_on(work) { copies(sentences, work) == copies(old sentences, work) }
  }

  // It takes the place of the text with its name, if there is one, and leaves other texts alone.
  claim if has_text(old sentences, fresh[0].source) {
    (old sentences).get(result)?.source == fresh[0].source
  }

  claim every at, was in old sentences {
    if was.source != fresh[0].source {
      sentences.get(if at < result { at } else { at + sentences.size - old sentences.size }) == was
    }
  }

  (start, end) = find_text(sentences, fresh[0].source) else (sentences.size, sentences.size)
  later = sentences.split_off(end)
  earlier = sentences.split_off(start)
  sentences.append(follow(earlier, fresh))
  sentences.append(later)
  start
}

spec fn is_from(sentence: Sentence, in_file: Sentence) -> Bool {
  sentence.line == in_file.line
    and sentence.source == in_file.source
    and sentence.number == in_file.number
    and sentence.given_translation == in_file.given_translation
}

// Returns the file's sentences with the work that was done on them, and then those that have gone.
fn follow(take earlier: List<Sentence>, fresh: [Sentence]) -> List<Sentence> {
  require not fresh.is_empty()
  proved require every sentence in fresh { not is_worked_on(sentence) }
  claim fresh.size <= result.size and every at, sentence in fresh { is_from(result[at], sentence) }
  claim every work: Sentence {
    if is_worked_on(work) { copies(result, work) == copies(old earlier, work) }
  }

  // A line is only marked as gone if it has work, and the file has no place left for it.
  claim every gone in result[fresh.size..] {
    gone.number is none
      and gone.source == fresh[0].source
      and is_worked_on(gone)
      and every at, sentence in fresh {
        if sentence.line == gone.line {
          any kept in old earlier { same_work(result[at], kept) }
        }
      }
  }

  edition = next_edition(earlier)
  (placed, unplaced) = unchanged.place_earlier(earlier, fresh)
  var followed = List<Sentence>()
  for at, sentence in fresh {
    invariant followed.size == at and every i in 0..at {
      is_from(followed[i], fresh[i]) and if placed[i] is some(kept) { same_work(followed[i], kept) }
    }

    invariant every work: Sentence {
      if is_worked_on(work) { copies(followed, work) == copies_among(placed[..at], work) }
    }

    followed.push(match placed[at] {
      some(kept) => kept.moved_to(sentence.source, sentence.number, sentence.given_translation)
        .dated(if kept.is_old() { edition } else { kept.since })
      none => sentence.dated(edition)
    })
  }

  spec in_file = followed
  for done, left in unplaced {
    invariant in_file.is_prefix_of(followed)
    invariant every gone in followed[fresh.size..] {
      gone.number is none
        and gone.source == fresh[0].source
        and is_worked_on(gone)
        and every at, sentence in fresh {
          if sentence.line == gone.line { placed[at] is not none }
        }
    }

    invariant every work: Sentence {
      if is_worked_on(work) {
        copies(followed, work) == copies(in_file, work) + copies_among(unplaced[..done], work)
      }
    }

    if left is some(gone) and gone.has_work() {
      since = if gone.is_old() { gone.since } else { edition }
      followed.push(gone.moved_to(fresh[0].source, none, gone.given_translation).dated(since))
    }
  }

  followed
}

// Editions only have to be in order, so the lines that are on the desk are enough to count them.
fn next_edition(text: [Sentence]) -> Size {
  if text.map(sentence => sentence.since).max() is some(latest) { latest + 1 } else { 0 }
}

// Returns where the text with this name starts and ends.
fn find_text(sentences: [Sentence], source: Str) -> (Size, Size)? {
  claim (result is not none) == has_text(sentences, source)
  claim if result is some((start, end)) {
    start < end <= sentences.size and every at in start..end { sentences[at].source == source }
  }

  start = try sentences.find_where(sentence => sentence.source == source)
  rest = sentences[start..]
  (start, start + (rest.find_where(sentence => sentence.source != source) else rest.size))
}

spec fn has_text(sentences: [Sentence], source: Str) -> Bool {
  any sentence in sentences { sentence.source == source }
}
