// Finds the lines of an edited file that are unchanged, and puts each earlier sentence in the place
// of its line. A line that reads differently is for the review to pair.
import ./sentence { Sentence }
import ./sentence_specs { same_work }

// Returns the earlier sentence for each of the file's lines, and those that are left over.
pub fn place_earlier(
  take earlier: List<Sentence>,
  fresh: [Sentence],
) -> (List<Sentence?>, List<Sentence?>) {
  claim result.0.size == fresh.size and every at, place in result.0 {
    if place is some(kept) {
      kept.line == fresh[at].line and (old earlier).has(kept)
    } else {
      every left in result.1 {
        if left is some(gone) { gone.line != fresh[at].line }
      }
    }
  }

  claim every work: Sentence {
    copies_among(result.0, work) + copies_among(result.1, work) == copies(old earlier, work)
  }

  (before, after) = (contexts(earlier), contexts(fresh))
  (was, now) = (without_conflicts(before, after), without_conflicts(after, before))
  var unplaced = List<Sentence?>(), placed: List<Sentence?> = List.filled(fresh.size, none)
  for done, sentence in take earlier {
    invariant unplaced.size == done and every at in 0..done { unplaced[at] == (old earlier)[at] }
    invariant every work: Sentence {
      copies_among(unplaced, work) == copies((old earlier)[..done], work)
    }

    unplaced.push(sentence)
  }

  // A line can occur more than once and be glossed differently, so the surest signs come first.
  for likeness in [Likeness.alone_after, :alone_before, :as_many, :in_place, :translated] {
    invariant fits(unplaced, was) and fits(placed, now)
    invariant every place in placed {
      if place is some(kept) { (old earlier).has(kept) }
    }

    invariant every at, place in unplaced { place is none or place == (old earlier)[at] }
    invariant every work: Sentence {
      copies_among(placed, work) + copies_among(unplaced, work) == copies(old earlier, work)
    }

    place_alike(edit unplaced, edit placed, was, now, likeness)
  }

  place_alike(edit unplaced, edit placed, was, now, :line)
  (placed, unplaced)
}

// A line, and what tells it from other copies of itself.
data Context {
  line: Text,
  translation: Text = "",
  repeats: Int = 0,  // How often the file has this line with this translation.
  above: Text = "",
  below: Text = "",
  is_alone_after: Bool = false,  // Whether it has a line above that no other such copy has.
  is_alone_before: Bool = false,
}

// How much of two lines' contexts has to be the same.
type Likeness =
  | alone_after   // the line, its translation, and a line above that only this copy has
  | alone_before  // the same, with the line below
  | as_many       // the line, its translation, and how many such copies there are
  | in_place      // the line, its translation, and the lines around it
  | translated    // the line and its translation
  | line

fn contexts(text: [Sentence]) -> List<Context> {
  claim result.size == text.size and every at, context in result { context.line == text[at].line }

  // The copies of each line and translation, in all and by the line above and the line below.
  var repeats = Map<(Text, Text), Int>()
  var after = Map<(Text, Text, Text), Int>(), before = Map<(Text, Text, Text), Int>()
  for at, sentence in text {
    if sentence.is_old() { continue }
    repeats.increment((sentence.line, sentence.given_translation))
    after.increment((sentence.line, sentence.given_translation, neighbor(text, at, -1)))
    before.increment((sentence.line, sentence.given_translation, neighbor(text, at, 1)))
  }

  List.filled_by(text.size, at => {
    (line, translation) = (text[at].line, text[at].given_translation)
    (above, below) = (neighbor(text, at, -1), neighbor(text, at, 1))
    Context {
      repeats: repeats.get((line, translation)) else 0,
      is_alone_after: above != "" and after.get((line, translation, above)) == 1,
      is_alone_before: below != "" and before.get((line, translation, below)) == 1,
      line,
      translation,
      above,
      below,
    }
  })
}

// This is empty at the file's ends, and for a line that's no longer in the file.
fn neighbor(text: [Sentence], at: Size, step: Int) -> Text {
  next = text.get(at + step) else return ""
  if text[at].is_old() or next.is_old() { "" } else { next.line }
}

// Neither neighbor counts if the two of them point to different copies in the other version.
fn without_conflicts(own: [Context], other: [Context]) -> List<Context> {
  claim result.size == own.size and every at, context in result { context.line == own[at].line }

  var places = Map<Context, Size>()
  for at, context in other {
    if context.key(:alone_after) is some(key) { places[key] = at }
    if context.key(:alone_before) is some(key) { places[key] = at }
  }

  own.map(context => {
    is_torn = context.key(:alone_after) is some(above)
      and context.key(:alone_before) is some(below)
      and places.has(above)
      and places.has(below)
      and places[above] != places[below]
    if is_torn {
      Context { ..context, is_alone_after: false, is_alone_before: false }
    } else {
      context
    }
  })
}

// Returns none if this likeness says nothing about the line.
fn Context.key(self, likeness: Likeness) -> Context? {
  translated = Context { line: @line, translation: @translation }
  match likeness {
    :alone_after => if @is_alone_after { Context { ..translated, above: @above } } else { none }
    :alone_before => if @is_alone_before { Context { ..translated, below: @below } } else { none }
    :as_many => Context { ..translated, repeats: @repeats }
    :in_place => Context { ..translated, above: @above, below: @below }
    :translated => translated
    :line => Context { line: @line }
  }
}

// Moves earlier sentences to the empty places of the file's lines that are like them, in order.
// `was` has the contexts of `unplaced`, and `now` those of `placed`.
fn place_alike(
  edit unplaced: List<Sentence?>,
  edit placed: List<Sentence?>,
  was: [Context],
  now: [Context],
  likeness: Likeness,
) {
  proved require fits(unplaced, was), fits(placed, now)
  claim fits(unplaced, was) and fits(placed, now)
  claim every work: Sentence {
    copies_among(unplaced, work) + copies_among(placed, work)
      == copies_among(old unplaced, work) + copies_among(old placed, work)
  }

  claim every at, place in placed { place == (old placed)[at] or (old unplaced).has(place) }
  claim every at, place in unplaced { place is none or place == (old unplaced)[at] }

  // No two that are alike are left apart.
  claim every at, place in placed {
    every from, left in unplaced {
      if place is none and left is not none and now[at].key(likeness) is some(key) {
        was[from].key(likeness) != key
      }
    }
  }

  var waiting = Map<Context, List<Size>>()
  for at in reverse 0..was.size {
    invariant holds_only(waiting, unplaced, was, likeness, at)
    invariant holds_all(waiting, unplaced, was, likeness, at)

    if unplaced[at] is not none and was[at].key(likeness) is some(key) {
      waiting.get_or_insert(key, []).push(at)
    }
  }

  for at, context in now {
    invariant fits(unplaced, was) and fits(placed, now)
    invariant holds_only(waiting, unplaced, was, likeness, 0)
    invariant holds_all(waiting, unplaced, was, likeness, 0)

    // A line is only left empty once nothing like it is waiting.
    invariant every i in 0..at {
      if placed[i] is none
          and now[i].key(likeness) is some(key)
          and waiting.get(key) is some(alike) {
        alike.size == 0
      }
    }

    if placed[at] is not none { continue }
    key = context.key(likeness) else continue
    edit alike = waiting.get(key) else continue
    if alike.pop() is some(from) { placed[at] = unplaced[from].take() }
  }
}

// Whether what waits under each key is unplaced, has that key, and comes from `first` on, once.
spec fn holds_only(
  waiting: Map<Context, List<Size>>,
  unplaced: [Sentence?],
  was: [Context],
  likeness: Likeness,
  first: Int,
) -> Bool {
  unplaced.size == was.size and every key, alike in waiting {
    every i, from in alike {
      first <= from < was.size
        and unplaced[from] is not none
        and was[from].key(likeness) == key
        and every j in 0..i { alike[j] > from }
    }
  }
}

// Whether each unplaced sentence from `first` on is waiting under its key.
spec fn holds_all(
  waiting: Map<Context, List<Size>>,
  unplaced: [Sentence?],
  was: [Context],
  likeness: Likeness,
  first: Int,
) -> Bool {
  unplaced.size == was.size and every from, left in unplaced {
    if from >= first and left is not none and was[from].key(likeness) is some(key) {
      waiting.get(key) is some(alike) and alike.has(from)
    }
  }
}

// How many of the sentences have this line and this work.
pub spec fn copies(sentences: [Sentence], work: Sentence) -> Int {
  sentences.count(sentence => same_work(sentence, work))
}

pub spec fn copies_among(places: [Sentence?], work: Sentence) -> Int {
  places.count(place => place is some(sentence) and same_work(sentence, work))
}

// Whether each sentence is in the place of its own line.
spec fn fits(places: [Sentence?], contexts: [Context]) -> Bool {
  places.size == contexts.size and every at, place in places {
    if place is some(sentence) { sentence.line == contexts[at].line }
  }
}
