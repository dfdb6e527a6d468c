// Matches the lines of an edited file with the sentences that it had before.
import ./sentence { Sentence, same_work }

// Returns the earlier sentence for each of the file's lines, and those that are left over.
pub fn pair_lines(
  take earlier: List<Sentence>,
  fresh: [Sentence],
) -> (List<Sentence?>, List<Sentence?>) {
  claim result.0.size == fresh.size and every at, place in result.0 {
    if place is some(kept) {
      kept.line == fresh[at].line and (old earlier).has(kept)
    } else {
      every left in result.1 {
        if left is some(gone) { gone.line != fresh[at].line }
      }
    }
  }

  claim every work: Sentence {
    copies_among(result.0, work) + copies_among(result.1, work) == copies(old earlier, work)
  }

  (before, after) = (contexts(earlier), contexts(fresh))
  (was, now) = (without_conflicts(before, after), without_conflicts(after, before))
  var unpaired = List<Sentence?>(), paired: List<Sentence?> = List.filled(fresh.size, none)
  for done, sentence in take earlier {
    invariant unpaired.size == done and every at in 0..done { unpaired[at] == (old earlier)[at] }
    invariant every work: Sentence {
      copies_among(unpaired, work) == copies((old earlier)[..done], work)
    }

    unpaired.push(sentence)
  }

  // A line can occur more than once and be glossed differently, so the surest pairs come first.
  for likeness in [Likeness.alone_after, :alone_before, :as_many, :in_place, :translated] {
    invariant fits(unpaired, was) and fits(paired, now)
    invariant every place in paired {
      if place is some(kept) { (old earlier).has(kept) }
    }

    invariant every at, place in unpaired { place is none or place == (old earlier)[at] }
    invariant every work: Sentence {
      copies_among(paired, work) + copies_among(unpaired, work) == copies(old earlier, work)
    }

    pair_up(edit unpaired, edit paired, was, now, likeness)
  }

  pair_up(edit unpaired, edit paired, was, now, :line)
  (paired, unpaired)
}

// A line, and what tells it from other copies of itself.
data Context {
  line: Text,
  translation: Text = "",
  repeats: Int = 0,  // How often the file has this line with this translation.
  above: Text = "",
  below: Text = "",
  is_alone_after: Bool = false,  // Whether it has a line above that no other such copy has.
  is_alone_before: Bool = false,
}

// How much of two lines' contexts has to match.
type Likeness =
  | alone_after   // the line, its translation, and a line above that only this copy has
  | alone_before  // the same, with the line below
  | as_many       // the line, its translation, and how many such copies there are
  | in_place      // the line, its translation, and the lines around it
  | translated    // the line and its translation
  | line

fn contexts(text: [Sentence]) -> List<Context> {
  claim result.size == text.size and every at, context in result { context.line == text[at].line }

  // The copies of each line and translation, in all and by the line above and the line below.
  var repeats = Map<(Text, Text), Int>()
  var after = Map<(Text, Text, Text), Int>(), before = Map<(Text, Text, Text), Int>()
  for at, sentence in text {
    if sentence.number is none { continue }
    repeats.increment((sentence.line, sentence.given_translation))
    after.increment((sentence.line, sentence.given_translation, neighbor(text, at, -1)))
    before.increment((sentence.line, sentence.given_translation, neighbor(text, at, 1)))
  }

  List.filled_by(text.size, at => {
    (line, translation) = (text[at].line, text[at].given_translation)
    (above, below) = (neighbor(text, at, -1), neighbor(text, at, 1))
    Context {
      repeats: repeats.get((line, translation)) else 0,
      is_alone_after: above != "" and after.get((line, translation, above)) == 1,
      is_alone_before: below != "" and before.get((line, translation, below)) == 1,
      line,
      translation,
      above,
      below,
    }
  })
}

// This is empty at the file's ends, and for a line that's no longer in the file.
fn neighbor(text: [Sentence], at: Size, step: Int) -> Text {
  next = text.get(at + step) else return ""
  if text[at].number is none or next.number is none { "" } else { next.line }
}

// Neither neighbor counts if the two of them point to different copies in the other version.
fn without_conflicts(own: [Context], other: [Context]) -> List<Context> {
  claim result.size == own.size and every at, context in result { context.line == own[at].line }

  var places = Map<Context, Size>()
  for at, context in other {
    if context.key(:alone_after) is some(key) { places[key] = at }
    if context.key(:alone_before) is some(key) { places[key] = at }
  }

  own.map(context => {
    is_torn = context.key(:alone_after) is some(above)
      and context.key(:alone_before) is some(below)
      and places.has(above)
      and places.has(below)
      and places[above] != places[below]
    if is_torn {
      Context { ..context, is_alone_after: false, is_alone_before: false }
    } else {
      context
    }
  })
}

// Returns none if this likeness says nothing about the line.
fn Context.key(self, likeness: Likeness) -> Context? {
  translated = Context { line: @line, translation: @translation }
  match likeness {
    :alone_after => if @is_alone_after { Context { ..translated, above: @above } } else { none }
    :alone_before => if @is_alone_before { Context { ..translated, below: @below } } else { none }
    :as_many => Context { ..translated, repeats: @repeats }
    :in_place => Context { ..translated, above: @above, below: @below }
    :translated => translated
    :line => Context { line: @line }
  }
}

// Moves earlier sentences to the empty places of the file's lines that are like them, in order.
// `was` has the contexts of `unpaired`, and `now` those of `paired`.
fn pair_up(
  edit unpaired: List<Sentence?>,
  edit paired: List<Sentence?>,
  was: [Context],
  now: [Context],
  likeness: Likeness,
) {
  proved require fits(unpaired, was), fits(paired, now)
  claim fits(unpaired, was) and fits(paired, now)
  claim every work: Sentence {
    copies_among(unpaired, work) + copies_among(paired, work)
      == copies_among(old unpaired, work) + copies_among(old paired, work)
  }

  claim every at, place in paired { place == (old paired)[at] or (old unpaired).has(place) }
  claim every at, place in unpaired { place is none or place == (old unpaired)[at] }

  // No two that are alike are left apart.
  claim every at, place in paired {
    every from, left in unpaired {
      if place is none and left is not none and now[at].key(likeness) is some(key) {
        was[from].key(likeness) != key
      }
    }
  }

  var waiting = Map<Context, List<Size>>()
  for at in reverse 0..was.size {
    invariant holds_only(waiting, unpaired, was, likeness, at)
    invariant holds_all(waiting, unpaired, was, likeness, at)

    if unpaired[at] is not none and was[at].key(likeness) is some(key) {
      waiting.get_or_insert(key, []).push(at)
    }
  }

  for at, context in now {
    invariant fits(unpaired, was) and fits(paired, now)
    invariant holds_only(waiting, unpaired, was, likeness, 0)
    invariant holds_all(waiting, unpaired, was, likeness, 0)

    // A line is only left empty once nothing like it is waiting.
    invariant every i in 0..at {
      if paired[i] is none
          and now[i].key(likeness) is some(key)
          and waiting.get(key) is some(alike) {
        alike.size == 0
      }
    }

    if paired[at] is not none { continue }
    key = context.key(likeness) else continue
    edit alike = waiting.get(key) else continue
    if alike.pop() is some(from) { paired[at] = unpaired[from].take() }
  }
}

// Whether what waits under each key is unpaired, has that key, and comes from `first` on, once.
spec fn holds_only(
  waiting: Map<Context, List<Size>>,
  unpaired: [Sentence?],
  was: [Context],
  likeness: Likeness,
  first: Int,
) -> Bool {
  unpaired.size == was.size and every key, alike in waiting {
    every i, from in alike {
      first <= from < was.size
        and unpaired[from] is not none
        and was[from].key(likeness) == key
        and every j in 0..i { alike[j] > from }
    }
  }
}

// Whether each unpaired sentence from `first` on is waiting under its key.
spec fn holds_all(
  waiting: Map<Context, List<Size>>,
  unpaired: [Sentence?],
  was: [Context],
  likeness: Likeness,
  first: Int,
) -> Bool {
  unpaired.size == was.size and every from, left in unpaired {
    if from >= first and left is not none and was[from].key(likeness) is some(key) {
      waiting.get(key) is some(alike) and alike.has(from)
    }
  }
}

// How many of the sentences have this line and this work.
pub spec fn copies(sentences: [Sentence], work: Sentence) -> Int {
  sentences.count(sentence => same_work(sentence, work))
}

pub spec fn copies_among(places: [Sentence?], work: Sentence) -> Int {
  places.count(place => place is some(sentence) and same_work(sentence, work))
}

// Whether each sentence is in the place of its own line.
spec fn fits(places: [Sentence?], contexts: [Context]) -> Bool {
  places.size == contexts.size and every at, place in places {
    if place is some(sentence) { sentence.line == contexts[at].line }
  }
}
