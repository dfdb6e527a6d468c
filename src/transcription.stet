// Reads files of transcribed sentences, and brings them onto the desk.
import unicode
import ./sentence { Sentence }

// Each line that isn't blank is a sentence. What follows a tab is its free translation.
pub fn parse(source: Str, contents: Str) -> List<Sentence> {
  var sentences = List<Sentence>()
  for row in contents.trim_prefix("\u{feff}").lines() {
    (line, translation) = unicode.trim(row).cut('\t')
    sentence = Sentence.parse(line) else continue
    given = unicode.words(translation else "").join(" ")
    sentences.push(sentence.moved_to(source, sentences.size + 1, given))
  }

  sentences
}

// Adds a file's sentences to those on the desk, and returns where they start. If the file is
// already there, this brings it up to date, and each line that's unchanged keeps its work. Work on
// a line that has gone is kept too, after the file's last sentence.
pub fn merge(edit sentences: List<Sentence>, fresh: [Sentence]) -> Size {
  require not fresh.is_empty()

  (start, end) = earlier_version(sentences, fresh) else (sentences.size, sentences.size)
  later = sentences.split_off(end)
  earlier = sentences.split_off(start)
  sentences.append(follow(earlier, fresh))
  sentences.append(later)
  start
}

// Returns the file's sentences with the work that was done on them, and then those that have gone.
fn follow(take earlier: List<Sentence>, fresh: [Sentence]) -> List<Sentence> {
  require not fresh.is_empty()

  (was, now) = (contexts(earlier), contexts(fresh))
  var unpaired = List<Sentence?>(), paired: List<Sentence?> = List.filled(fresh.size, none)
  for sentence in take earlier { unpaired.push(sentence) }

  // A line can occur more than once and be glossed differently, so the surest pairs come first.
  pair_up(edit unpaired, edit paired, was, now, :in_place)
  pair_up(edit unpaired, edit paired, was, now, :translated)
  pair_up(edit unpaired, edit paired, was, now, :line)

  var followed = List<Sentence>()
  for at, sentence in fresh {
    followed.push(match paired[at] {
      some(kept) => kept.moved_to(sentence.source, sentence.number, sentence.given_translation)
      none => sentence
    })
  }

  for left in unpaired {
    if left is some(gone) and gone.has_work() {
      followed.push(gone.moved_to(fresh[0].source, none, gone.given_translation))
    }
  }

  followed
}

// A line, and what tells it from other copies of itself.
data Context { line: Text, translation: Text = "", above: Text = "", below: Text = "" }

// How much of two lines' contexts has to match.
type Likeness = in_place | translated | line

fn contexts(text: [Sentence]) -> List<Context> {
  List.filled_by(text.size, at => Context {
    line: text[at].line,
    translation: text[at].given_translation,
    above: line_in_file(text, at - 1),
    below: line_in_file(text, at + 1),
  })
}

fn line_in_file(text: [Sentence], at: Int) -> Text {
  if text.get(at) is some(sentence) and sentence.number is not none { sentence.line } else { "" }
}

fn Context.key(self, likeness: Likeness) -> Context {
  match likeness {
    :in_place => self
    :translated => Context { line: @line, translation: @translation }
    :line => Context { line: @line }
  }
}

// Moves earlier sentences to the empty places of the file's lines that are like them, in order.
// `was` has the contexts of `unpaired`, and `now` those of `paired`.
fn pair_up(
  edit unpaired: List<Sentence?>,
  edit paired: List<Sentence?>,
  was: [Context],
  now: [Context],
  likeness: Likeness,
) {
  var waiting = Map<Context, List<Size>>()
  for at in reverse 0..was.size {
    if unpaired[at] is not none { waiting.get_or_insert(was[at].key(likeness), []).push(at) }
  }

  for at, context in now {
    if paired[at] is not none { continue }
    edit alike = waiting.get(context.key(likeness)) else continue
    if alike.pop() is some(from) { paired[at] = unpaired[from].take() }
  }
}

// Finds the text that has this file's name, or else the same lines, as after a file is renamed.
fn earlier_version(sentences: [Sentence], fresh: [Sentence]) -> (Size, Size)? {
  var start = 0, renamed: (Size, Size)? = none
  for text in sentences.chunks_by(sentence => sentence.source[..]) {
    range = (start, start + text.size)
    if text[0].source == fresh[0].source { return range }
    if lines_in_file(text) == lines_in_file(fresh) { renamed = range }
    start += text.size
  }

  renamed
}

fn lines_in_file(text: [Sentence]) -> List<Text> {
  text.filter_map(sentence => if sentence.number is none { none } else { sentence.line })
}
