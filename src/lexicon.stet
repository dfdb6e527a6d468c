// The lexicon, which is a tally of the confirmed morphemes. It has no other source, so it can't
// disagree with the texts, and a guess has no way into it.
import ./entry { Entry }
import ./sentence { Morph, Sentence, Word }
import ./spelling

// How often each pair has been seen. A pair whose count falls to 0 is removed.
type Tally<A: Key, B: Key> { counts: Map<A, Map<B, Int>> = Map() }

fn Tally.add<A: Key + Copy + Owned, B: Key + Copy + Owned>(edit self, a: A, b: B, step: Int) {
  edit inner = @counts.get_or_insert(a, Map())
  inner.get_or_insert(b, 0) += step
  if inner[b] == 0 { inner.swap_remove(b) }
  if inner.is_empty() { @counts.swap_remove(a) }
}

// Returns what has been seen with `a`, and how often, in no particular order.
fn Tally.seen_with<A: Key, B: Key + Copy + Owned>(self, a: A) -> List<(B, Int)> {
  if @counts.get(a) is some(inner) { inner.map((b, count) => (b, count)) } else { [] }
}

fn Tally.count<A: Key, B: Key>(self, a: A, b: B) -> Int {
  if @counts.get(a) is some(inner) { inner.get(b) else 0 } else { 0 }
}

fn Tally.total<A: Key, B: Key>(self, a: A) -> Int {
  if @counts.get(a) is some(inner) { inner.values().sum() } else { 0 }
}

// Every spelling in here is a `spelling.key`.
pub type Lexicon {
  forms: Tally<Entry, Text> = Tally {},
  entries: Tally<Text, Entry> = Tally {},
  forms_by_size: Tally<Int, Text> = Tally {},
  analyses: Tally<Text, List<Morph>> = Tally {},
  neighbors: Tally<Entry?, Entry?> = Tally {},  // none is the start or the end of a word.
  pub readonly word_count: Int = 0,
  pub readonly morph_count: Int = 0,
}

pub fn Lexicon.of(sentences: [Sentence]) -> Lexicon {
  var lexicon = Lexicon {}
  for sentence in sentences {
    for word in sentence.words { lexicon.count(word, 1) }
  }

  lexicon
}

// Follows a change from one version of a sentence to another.
pub fn Lexicon.update(edit self, before: Sentence, after: Sentence) {
  for word in after.words { @count(word, 1) }
  for word in before.words { @count(word, -1) }
}

fn Lexicon.count(edit self, word: Word, step: Int) {
  if not word.is_confirmed() { return }

  morphs = word.morphs.map(morph => Morph { form: spelling.key(morph.form), entry: morph.entry })
  var previous: Entry? = none
  for morph in morphs {
    @forms.add(morph.entry, morph.form, step)
    @entries.add(morph.form, morph.entry, step)
    @forms_by_size.add(morph.form.size, morph.form, step)
    @neighbors.add(previous, morph.entry, step)
    previous = morph.entry
  }

  @neighbors.add(previous, none, step)
  @analyses.add(spelling.key(word.text), morphs, step)
  @word_count += step
  @morph_count += step * morphs.size
}

pub fn Lexicon.all_entries(self) -> List<Entry> {
  @forms.counts.keys().sorted_by(entry => entry.order())
}

pub fn Lexicon.uses(self, entry: Entry) -> Int { @forms.total(entry) }

// Returns each of an entry's variant forms with its number of uses, the commonest first.
pub fn Lexicon.variants(self, entry: Entry) -> List<(Text, Int)> {
  @forms.seen_with(entry).sorted_by(pair => (-pair.1, pair.0[..]))
}

// Returns each entry that has had this form, and how often. The commonest is first.
pub fn Lexicon.entries_spelled(self, form: Str) -> List<(Entry, Int)> {
  @entries.seen_with(spelling.key(form)).sorted_by(pair => (-pair.1, pair.0.order()))
}

// Returns each analysis that was confirmed for this whole word, and how often. The commonest is
// first.
pub fn Lexicon.analyses_of(self, word: Str) -> List<(List<Morph>, Int)> {
  @analyses.seen_with(spelling.key(word)).sorted_by(pair => {
    (-pair.1, pair.0.map(morph => (morph.form[..], morph.entry.order())))
  })
}

// How often `next` came right after `previous` in a word, where none is the word's edge.
pub fn Lexicon.times_adjacent(self, previous: Entry?, next: Entry?) -> Int {
  @neighbors.count(previous, next)
}

pub fn Lexicon.longest_form_size(self) -> Int { @forms_by_size.counts.keys().max() else 0 }

// As in "-ka ×3, -ga ×1".
pub fn Lexicon.describe_variants(self, entry: Entry) -> Text {
  @variants(entry).map(((form, count)) => "{entry.kind.hyphenate(form)} ×{count}").join(", ")
}
