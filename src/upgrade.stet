// Brings the work on an earlier release's desk up to date.
import ./entry { Entry }
import ./sentence { Morph, Sentence }
import ./spelling

// A line used to keep the spaces before its translation's tab.
pub fn with_trimmed_lines(take sentences: List<Sentence>) -> List<Sentence> {
  for edit sentence in sentences { sentence.trim_line() }
  sentences
}

// İ used to give its headword an i with an extra dot.
pub fn with_plain_headwords(take sentences: List<Sentence>) -> List<Sentence> {
  for edit sentence in sentences {
    revise(edit sentence, morphs => morphs.map(one => Morph {
      ..one,
      entry: Entry { ..one.entry, headword: spelling.with_plain_i(one.entry.headword) },
    }))
  }

  sentences
}

// The entries that have had a boundary's hyphen taken from the start or the end of a form.
type Trimmed { at_start: Set<Entry> = Set(), at_end: Set<Entry> = Set() }

// A boundary's hyphen used to go in the morpheme on one side, and from there into its headword.
// This takes it out of both. Every use of the entry gets the new headword, so it stays one entry.
pub fn without_boundary_hyphens(take sentences: List<Sentence>) -> List<Sentence> {
  var trimmed = Trimmed {}
  for edit sentence in sentences { revise(edit sentence, morphs => trimmed.forms(morphs)) }
  if trimmed.at_start.is_empty() and trimmed.at_end.is_empty() { return sentences }

  for edit sentence in sentences {
    revise(edit sentence, morphs => morphs.map(one => Morph {
      ..one,
      entry: trimmed.entry(one.entry),
    }))
  }

  sentences
}

// A desk has to open, so a word would stay as it was if the new morphemes didn't spell it.
fn revise(edit sentence: Sentence, change: fn([Morph]) -> List<Morph>) {
  for at in 0..sentence.words.size {
    sentence.set_morphs_if_spelled(at, change(sentence.words[at].morphs))
  }
}

// A hyphen that was glossed by itself stays, since its gloss would go with it.
fn Trimmed.forms(edit self, morphs: [Morph]) -> List<Morph> {
  var revised = copy morphs
  for at, edit morph in revised {
    if morphs.get(at - 1) is some(previous) and not previous.form.ends_with("-") {
      if without_first_hyphen(morph.form) is some(form) {
        morph.form = form
        @at_start.add(morph.entry)
      }
    }

    if morphs.get(at + 1) is some(next) and not next.form.starts_with("-") {
      if without_last_hyphen(morph.form) is some(form) {
        morph.form = form
        @at_end.add(morph.entry)
      }
    }
  }

  revised
}

fn Trimmed.entry(self, entry: Entry) -> Entry {
  var headword = entry.headword
  if @at_start.has(entry) and without_first_hyphen(headword) is some(rest) { headword = rest }
  if @at_end.has(entry) and without_last_hyphen(headword) is some(rest) { headword = rest }
  Entry { ..entry, headword }
}

// These return none unless there's just one hyphen at that end, and something beside it.
fn without_first_hyphen(form: Str) -> Text? {
  rest = try form.strip_prefix("-")
  if rest.is_empty() or rest.starts_with("-") { none } else { copy rest }
}

fn without_last_hyphen(form: Str) -> Text? {
  rest = try form.strip_suffix("-")
  if rest.is_empty() or rest.ends_with("-") { none } else { copy rest }
}
