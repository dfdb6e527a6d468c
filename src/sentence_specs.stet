// How two versions of a sentence or a word may differ, after each change that the desk can make.
// Only claims use this.
import ./entry { Entry }
import ./sentence { Morph, Sentence }
import ./spelling

// Whether two sentences are the same, apart from the work that was done on them at the desk.
pub spec fn same_transcription(a: Sentence, b: Sentence) -> Bool {
  a.line == b.line
    and a.source == b.source
    and a.number == b.number
    and a.since == b.since
    and a.given_translation == b.given_translation
    and a.words.size == b.words.size
    and every at in 0..a.words.size {
      a.words[at].before == b.words[at].before
        and a.words[at].text == b.words[at].text
        and a.words[at].after == b.words[at].after
    }
}

// Whether two desks have the same lines in their files, whatever their work and their old lines.
pub spec fn same_files(a: [Sentence], b: [Sentence]) -> Bool { in_files(a) == in_files(b) }

spec fn in_files(sentences: [Sentence]) -> [Transcribed] {
  sentences.filter(one => one.number is not none).map(one => transcribed(one))
}

// All that `same_transcription` compares.
spec data Transcribed {
  place: (Text, Size?, Size),
  line: Text,
  translation: Text,
  words: List<(Text, Text, Text)>,
}

spec fn transcribed(sentence: Sentence) -> Transcribed {
  Transcribed {
    place: (sentence.source, sentence.number, sentence.since),
    line: sentence.line,
    translation: sentence.given_translation,
    words: sentence.words.map(word => (word.before, word.text, word.after)),
  }
}

pub proof fn work_leaves_files(a: [Sentence], b: [Sentence]) {
  require a.size == b.size, every at in 0..a.size { same_transcription(a[at], b[at]) }
  claim same_files(a, b)

  if a.size > 0 {
    last = a.size - 1
    work_leaves_files(a[..last], b[..last])
    prove transcribed(a[last]).words == transcribed(b[last]).words
  }
}

// Whether two sentences have the same line and the same work on it, wherever they are.
pub spec fn same_work(a: Sentence, b: Sentence) -> Bool {
  a.line == b.line and a.words == b.words and a.own_translation == b.own_translation
}

pub spec fn is_worked_on(sentence: Sentence) -> Bool {
  sentence.own_translation is not none or any word in sentence.words { word.morphs.size > 0 }
}

// Whether `after` is `before` showing this translation, with no other difference.
pub spec fn is_translated(before: Sentence, after: Sentence, translation: Str) -> Bool {
  same_transcription(after, before)
    and after.words == before.words
    and (after.own_translation else after.given_translation) == translation
}

// Whether `after` is `before` with these morphemes for these words, and no other difference. If a
// word is listed twice, the later one counts.
pub spec fn is_analyzed(
  before: Sentence,
  after: Sentence,
  analyses: [(Size, List<Morph>)],
) -> Bool {
  same_transcription(after, before)
    and after.own_translation == before.own_translation
    and every at, word in before.words {
      after.words[at].morphs == (last_analysis(at, analyses) else word.morphs)
    }
}

spec fn last_analysis(word: Int, analyses: [(Size, List<Morph>)]) -> List<Morph>? {
  (at, morphs) = try analyses.last()
  if at == word { morphs } else { last_analysis(word, analyses[..analyses.size - 1]) }
}

// Whether `after` is `before` with `to` in place of each use of `from`, and no other difference.
pub spec fn is_corrected(before: Sentence, after: Sentence, from: Entry, to: Entry) -> Bool {
  same_transcription(after, before)
    and after.own_translation == before.own_translation
    and every at, word in before.words {
      morphs = after.words[at].morphs
      morphs.size == word.morphs.size and every i, was in word.morphs {
        morphs[i].form == was.form
          and morphs[i].entry == if was.entry == from { to } else { was.entry }
      }
    }
}

pub spec fn same_form(a: Str, b: Str) -> Bool { form_of(a) is some(form) and form_of(b) == form }

// It's optional so that a spec can use it: to a proof, it's none if the call doesn't return.
fn form_of(word: Str) -> Text? { spelling.key(word) }

// Whether two words are both confirmed, with the same entries in the same order.
pub spec fn same_entries(a: [Morph], b: [Morph]) -> Bool {
  a.size == b.size > 0 and every at, morph in a { morph.entry == b[at].entry }
}
