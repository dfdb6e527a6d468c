// Matches the lines of an edited file with the sentences that it had before.
import ./sentence { Sentence, same_work }

// Returns the earlier sentence for each of the file's lines, and those that are left over.
pub fn pair_lines(
  take earlier: List<Sentence>,
  fresh: [Sentence],
) -> (List<Sentence?>, List<Sentence?>) {
  claim result.0.size == fresh.size and every at, place in result.0 {
    if place is some(kept) {
      kept.line == fresh[at].line and (old earlier).has(kept)
    } else {
      every left in result.1 {
        if left is some(gone) { gone.line != fresh[at].line }
      }
    }
  }

  claim every work: Sentence {
    copies_among(result.0, work) + copies_among(result.1, work) == copies(old earlier, work)
  }

  (was, now) = (contexts(earlier), contexts(fresh))
  var unpaired = List<Sentence?>(), paired: List<Sentence?> = List.filled(fresh.size, none)
  for done, sentence in take earlier {
    invariant unpaired.size == done and every at in 0..done { unpaired[at] == (old earlier)[at] }
    invariant every work: Sentence {
      copies_among(unpaired, work) == copies((old earlier)[..done], work)
    }

    unpaired.push(sentence)
  }

  // A line can occur more than once and be glossed differently, so the surest pairs come first.
  for likeness in [Likeness.as_many, :in_place, :translated] {
    invariant fits(unpaired, was) and fits(paired, now)
    invariant every place in paired {
      if place is some(kept) { (old earlier).has(kept) }
    }

    invariant every at, place in unpaired { place is none or place == (old earlier)[at] }
    invariant every work: Sentence {
      copies_among(paired, work) + copies_among(unpaired, work) == copies(old earlier, work)
    }

    pair_up(edit unpaired, edit paired, was, now, likeness)
  }

  pair_up(edit unpaired, edit paired, was, now, :line)
  (paired, unpaired)
}

// A line, and what tells it from other copies of itself.
data Context {
  line: Text,
  translation: Text = "",
  repeats: Int = 0,  // How often the file has this line with this translation.
  above: Text = "",
  below: Text = "",
}

// How much of two lines' contexts has to match.
type Likeness =
  | as_many     // the line, its translation, and how many such copies there are
  | in_place    // the line, its translation, and the lines around it
  | translated  // the line and its translation
  | line

fn contexts(text: [Sentence]) -> List<Context> {
  claim result.size == text.size and every at, context in result { context.line == text[at].line }

  var repeats = Map<(Text, Text), Int>()
  for sentence in text {
    if sentence.number is not none {
      repeats.increment((sentence.line, sentence.given_translation))
    }
  }

  List.filled_by(text.size, at => Context {
    line: text[at].line,
    translation: text[at].given_translation,
    repeats: repeats.get((text[at].line, text[at].given_translation)) else 0,
    above: line_in_file(text, at - 1),
    below: line_in_file(text, at + 1),
  })
}

fn line_in_file(text: [Sentence], at: Int) -> Text {
  if text.get(at) is some(sentence) and sentence.number is not none { sentence.line } else { "" }
}

fn Context.key(self, likeness: Likeness) -> Context {
  match likeness {
    :as_many => Context { line: @line, translation: @translation, repeats: @repeats }
    :in_place => Context { ..self, repeats: 0 }
    :translated => Context { line: @line, translation: @translation }
    :line => Context { line: @line }
  }
}

// Moves earlier sentences to the empty places of the file's lines that are like them, in order.
// `was` has the contexts of `unpaired`, and `now` those of `paired`.
fn pair_up(
  edit unpaired: List<Sentence?>,
  edit paired: List<Sentence?>,
  was: [Context],
  now: [Context],
  likeness: Likeness,
) {
  proved require fits(unpaired, was), fits(paired, now)
  claim fits(unpaired, was) and fits(paired, now)
  claim every work: Sentence {
    copies_among(unpaired, work) + copies_among(paired, work)
      == copies_among(old unpaired, work) + copies_among(old paired, work)
  }

  claim every at, place in paired { place == (old paired)[at] or (old unpaired).has(place) }
  claim every at, place in unpaired { place is none or place == (old unpaired)[at] }

  // No two that are alike are left apart.
  claim every at, place in paired {
    every from, left in unpaired {
      if place is none and left is not none { now[at].key(likeness) != was[from].key(likeness) }
    }
  }

  var waiting = Map<Context, List<Size>>()
  for at in reverse 0..was.size {
    invariant holds_only(waiting, unpaired, was, likeness, at)
    invariant holds_all(waiting, unpaired, was, likeness, at)

    if unpaired[at] is not none { waiting.get_or_insert(was[at].key(likeness), []).push(at) }
  }

  for at, context in now {
    invariant fits(unpaired, was) and fits(paired, now)
    invariant holds_only(waiting, unpaired, was, likeness, 0)
    invariant holds_all(waiting, unpaired, was, likeness, 0)
    invariant every i in 0..at {
      if paired[i] is none and waiting.get(now[i].key(likeness)) is some(alike) { alike.size == 0 }
    }

    if paired[at] is not none { continue }
    edit alike = waiting.get(context.key(likeness)) else continue
    if alike.pop() is some(from) { paired[at] = unpaired[from].take() }
  }
}

// Whether what waits under each key is unpaired, has that key, and comes from `first` on, once.
spec fn holds_only(
  waiting: Map<Context, List<Size>>,
  unpaired: [Sentence?],
  was: [Context],
  likeness: Likeness,
  first: Int,
) -> Bool {
  unpaired.size == was.size and every key, alike in waiting {
    every i, from in alike {
      first <= from < was.size
        and unpaired[from] is not none
        and was[from].key(likeness) == key
        and every j in 0..i { alike[j] > from }
    }
  }
}

// Whether each unpaired sentence from `first` on is waiting under its key.
spec fn holds_all(
  waiting: Map<Context, List<Size>>,
  unpaired: [Sentence?],
  was: [Context],
  likeness: Likeness,
  first: Int,
) -> Bool {
  unpaired.size == was.size and every from, left in unpaired {
    if from >= first and left is not none {
      waiting.get(was[from].key(likeness)) is some(alike) and alike.has(from)
    }
  }
}

// How many of the sentences have this line and this work.
pub spec fn copies(sentences: [Sentence], work: Sentence) -> Int {
  sentences.count(sentence => same_work(sentence, work))
}

pub spec fn copies_among(places: [Sentence?], work: Sentence) -> Int {
  places.count(place => place is some(sentence) and same_work(sentence, work))
}

// Whether each sentence is in the place of its own line.
spec fn fits(places: [Sentence?], contexts: [Context]) -> Bool {
  places.size == contexts.size and every at, place in places {
    if place is some(sentence) { sentence.line == contexts[at].line }
  }
}
