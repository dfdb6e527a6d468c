// Reads files of transcribed sentences, and brings them onto the desk.
import unicode
import ./sentence { Sentence }

// Each line that isn't blank is a sentence. What follows a tab is its free translation.
pub fn parse(source: Str, contents: Str) -> List<Sentence> {
  var sentences = List<Sentence>()
  for row in contents.trim_prefix("\u{feff}").lines() {
    (line, translation) = unicode.trim(row).cut('\t')
    sentence = Sentence.parse(line) else continue
    given = unicode.words(translation else "").join(" ")
    sentences.push(sentence.moved_to(source, sentences.size + 1, given))
  }

  sentences
}

// Adds a file's sentences to those on the desk, and returns where they start. If the file is
// already there, this brings it up to date, and each line that's unchanged keeps its work. Work on
// a line that has gone is kept too, after the file's last sentence.
pub fn merge(edit sentences: List<Sentence>, take fresh: List<Sentence>) -> Size {
  require not fresh.is_empty()

  source = fresh[0].source
  (start, end) = earlier_version(sentences, fresh) else (sentences.size, sentences.size)
  later = sentences.split_off(end)
  earlier = sentences.split_off(start)

  // A line can occur more than once, so its copies are paired up in order.
  var unpaired = Map<Text, List<Size>>(), is_paired = List.filled(earlier.size, false)
  for at, sentence in reverse earlier { unpaired.get_or_insert(sentence.line, []).push(at) }

  for sentence in take fresh {
    if unpaired.get_or_insert(sentence.line, []).pop() is some(at) {
      is_paired[at] = true
      sentences.push(earlier[at].moved_to(source, sentence.number, sentence.given_translation))
    } else {
      sentences.push(sentence)
    }
  }

  for at, gone in earlier {
    if not is_paired[at] and gone.has_work() {
      sentences.push(gone.moved_to(source, none, gone.given_translation))
    }
  }

  sentences.append(later)
  start
}

// Finds the text that has this file's name, or else the same lines, as after a file is renamed.
fn earlier_version(sentences: [Sentence], fresh: [Sentence]) -> (Size, Size)? {
  var start = 0, renamed: (Size, Size)? = none
  for text in sentences.chunks_by(sentence => sentence.source[..]) {
    range = (start, start + text.size)
    if text[0].source == fresh[0].source { return range }
    if lines_in_file(text) == lines_in_file(fresh) { renamed = range }
    start += text.size
  }

  renamed
}

fn lines_in_file(text: [Sentence]) -> List<Text> {
  text.filter_map(sentence => if sentence.number is none { none } else { sentence.line })
}
