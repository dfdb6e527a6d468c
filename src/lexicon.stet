// The lexicon, which is a tally of the confirmed morphemes. It has no other source, so it can't
// disagree with the texts, and a guess has no way into it.
part evidence

import ./entry { Entry }
import ./sentence { Morph, Sentence, Word }
import ./spelling

// How often each pair has been seen. A pair whose count falls to 0 is removed.
type Tally<A: Key, B: Key> { counts: Map<A, Map<B, Int>> = Map() }
  claim every _, inner in @counts {
    inner.size > 0 and every _, count in inner { count != 0 }
  }

fn Tally.add<A: Key + Copy + Owned, B: Key + Copy + Owned>(edit self, a: A, b: B, step: Int) {
  claim every x: A, y: B {
    @times(x, y) == (old self).times(x, y) + if x == a and y == b { step } else { 0 }
  }

  claim every x: A {
    @times_any(x) == (old self).times_any(x) + if x == a { step } else { 0 }
  }

  edit inner = @counts.get_or_insert(a, Map())
  spec total = inner.values().sum()
  prove total == (old self).times_any(a)
  inner.get_or_insert(b, 0) += step
  prove inner.values().sum() == total + step
  if inner[b] == 0 { inner.swap_remove(b) }
  prove inner.values().sum() == total + step
  if inner.is_empty() { @counts.swap_remove(a) }
}

// Returns what has been seen with `a`, and how often, in no particular order.
fn Tally.seen_with<A: Key, B: Key + Copy + Owned>(self, a: A) -> List<(B, Int)> {
  if @counts.get(a) is some(inner) { inner.map((b, count) => (b, count)) } else { [] }
}

fn Tally.count<A: Key, B: Key>(self, a: A, b: B) -> Int {
  if @counts.get(a) is some(inner) { inner.get(b) else 0 } else { 0 }
}

fn Tally.total<A: Key, B: Key>(self, a: A) -> Int {
  if @counts.get(a) is some(inner) { inner.values().sum() } else { 0 }
}

// Whether a word is being added or taken away.
pub type Sign = Int where it == 1 or it == -1

// Every spelling in here is a `spelling.key`.
pub type Lexicon {
  forms: Tally<Entry, Text> = Tally {},
  entries: Tally<Text, Entry> = Tally {},
  forms_by_size: Tally<Int, Text> = Tally {},
  analyses: Tally<Text, List<Morph>> = Tally {},
  neighbors: Tally<Entry?, Entry?> = Tally {},  // none is the start or the end of a word.
  pub readonly word_count: Int = 0,
  pub readonly morph_count: Int = 0,
}

pub fn Lexicon.of(sentences: [Sentence]) -> Lexicon {
  claim result.is_tally_of(sentences)

  var lexicon = Lexicon {}
  for done, sentence in sentences {
    invariant lexicon.is_tally_of(sentences[..done])

    lexicon.count_all(sentence, 1)
  }

  lexicon
}

// Follows a change from one version of a sentence to another.
pub fn Lexicon.update(edit self, before: Sentence, after: Sentence) {
  claim every fact: Fact {
    @times(fact) == (old self).times(fact) + in_sentence(after, fact) - in_sentence(before, fact)
  }

  @count_all(after, 1)
  @count_all(before, -1)
}

// Adds a sentence's confirmed words, or takes them away.
pub fn Lexicon.count_all(edit self, sentence: Sentence, step: Sign) {
  claim every fact: Fact {
    @times(fact) == (old self).times(fact) + step * in_sentence(sentence, fact)
  }

  for done, word in sentence.words {
    invariant every fact: Fact {
      @times(fact)
        == (old self).times(fact) + step * sentence.words[..done].sum(one => in_word(one, fact))
    }

    @count(word, step)
  }
}

fn Lexicon.count(edit self, word: Word, step: Sign) {
  claim every fact: Fact {
    @times(fact) == (old self).times(fact) + step * in_word(word, fact)
  }

  if not word.is_confirmed() { return }

  morphs = word.morphs.map(morph => Morph { form: spelling.key(morph.form), entry: morph.entry })
  var previous: Entry? = none
  prove is_keyed(word.morphs, morphs)
  for done, morph in morphs {
    invariant previous == entry_at(word.morphs, done - 1)
    invariant every entry: Entry {
      @forms.times_any(entry)
        == (old @forms).times_any(entry)
          + step * word.morphs[..done].count(one => one.entry == entry)
    }

    invariant every entry: Entry, form: Text {
      added = step * count_form(word.morphs[..done], entry, form)
      @forms.times(entry, form) == (old @forms).times(entry, form) + added
        and @entries.times(form, entry) == (old @entries).times(form, entry) + added
    }

    invariant every size: Int, form: Text {
      added = step * count_size(word.morphs[..done], size, form)
      @forms_by_size.times(size, form) == (old @forms_by_size).times(size, form) + added
    }

    invariant every a: Entry?, b: Entry? {
      added = step * count_neighbors(word.morphs, done, a, b)
      @neighbors.times(a, b) == (old @neighbors).times(a, b) + added
    }

    @forms.add(morph.entry, morph.form, step)
    @entries.add(morph.form, morph.entry, step)
    @forms_by_size.add(morph.form.size, morph.form, step)
    @neighbors.add(previous, morph.entry, step)
    previous = morph.entry
  }

  @neighbors.add(previous, none, step)
  @analyses.add(spelling.key(word.text), morphs, step)
  @word_count += step
  @morph_count += step * morphs.size
}

pub fn Lexicon.all_entries(self) -> List<Entry> {
  @forms.counts.keys().sorted_by(entry => entry.order())
}

pub fn Lexicon.uses(self, entry: Entry) -> Int {
  claim result == @times(:use(entry))

  @forms.total(entry)
}

// Returns each of an entry's variant forms with its number of uses, the commonest first.
pub fn Lexicon.variants(self, entry: Entry) -> List<(Text, Int)> {
  @forms.seen_with(entry).sorted_by(pair => (-pair.1, pair.0[..]))
}

// Returns each entry that has had this form, and how often. The commonest is first.
pub fn Lexicon.entries_spelled(self, form: Str) -> List<(Entry, Int)> {
  @entries.seen_with(spelling.key(form)).sorted_by(pair => (-pair.1, pair.0.order()))
}

// Returns each analysis that was confirmed for this whole word, and how often. The commonest is
// first.
pub fn Lexicon.analyses_of(self, word: Str) -> List<(List<Morph>, Int)> {
  @analyses.seen_with(spelling.key(word)).sorted_by(pair => {
    (-pair.1, pair.0.map(morph => (morph.form[..], morph.entry.order())))
  })
}

// How often `next` came right after `previous` in a word, where none is the word's edge.
pub fn Lexicon.times_adjacent(self, previous: Entry?, next: Entry?) -> Int {
  claim result == @times(:neighbors(previous, next))

  @neighbors.count(previous, next)
}

pub fn Lexicon.longest_form_size(self) -> Int { @forms_by_size.counts.keys().max() else 0 }

// As in "-ka ×3, -ga ×1".
pub fn Lexicon.describe_variants(self, entry: Entry) -> Text {
  @variants(entry).map(((form, count)) => "{entry.kind.hyphenate(form)} ×{count}").join(", ")
}
