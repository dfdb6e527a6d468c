// What the lexicon should hold, worked out from the texts alone. Only claims use this.
part of lexicon

// Everything that the lexicon counts.
pub type Fact =
  | use(Entry)
  | form(Entry, Text)
  | spelling(Text, Entry)
  | size(Int, Text)
  | analysis(Text, List<Morph>)
  | neighbors(Entry?, Entry?)
  | word
  | morph

pub spec fn Lexicon.is_tally_of(self, sentences: [Sentence]) -> Bool {
  every fact: Fact {
    @times(fact) == sentences.sum(sentence => in_sentence(sentence, fact))
  }
}

// The lexicon's own count.
pub spec fn Lexicon.times(self, fact: Fact) -> Int {
  match fact {
    :use(entry) => @forms.times_any(entry)
    :form(entry, form) => @forms.times(entry, form)
    :spelling(form, entry) => @entries.times(form, entry)
    :size(size, form) => @forms_by_size.times(size, form)
    :analysis(text, morphs) => @analyses.times(text, morphs)
    :neighbors(previous, next) => @neighbors.times(previous, next)
    :word => @word_count
    :morph => @morph_count
  }
}

spec fn Tally.times<A: Key, B: Key>(self, a: A, b: B) -> Int {
  if @counts.get(a) is some(inner) { inner.get(b) else 0 } else { 0 }
}

spec fn Tally.times_any<A: Key, B: Key>(self, a: A) -> Int {
  if @counts.get(a) is some(inner) { inner.values().sum() } else { 0 }
}

pub spec fn in_sentence(sentence: Sentence, fact: Fact) -> Int {
  sentence.words.sum(word => in_word(word, fact))
}

// How often a word bears out a fact. One that's unconfirmed counts for nothing.
spec fn in_word(word: Word, fact: Fact) -> Int {
  morphs = word.morphs
  if morphs.size == 0 { return 0 }

  match fact {
    :use(entry) => morphs.count(morph => morph.entry == entry)
    :form(entry, form) | :spelling(form, entry) => count_form(morphs, entry, form)
    :size(size, form) => count_size(morphs, size, form)
    :analysis(text, keyed) => Int(key_of(word.text) == text and is_keyed(morphs, keyed))
    :neighbors(previous, next) => count_neighbors(morphs, morphs.size + 1, previous, next)
    :word => 1
    :morph => morphs.size
  }
}

spec fn count_form(morphs: [Morph], entry: Entry, form: Text) -> Int {
  morphs.count(morph => morph.entry == entry and key_of(morph.form) == form)
}

spec fn count_size(morphs: [Morph], size: Int, form: Text) -> Int {
  morphs.count(morph => form.size == size and key_of(morph.form) == form)
}

// Looks at a word's first `gaps` boundaries, of which the first and the last are its edges.
spec fn count_neighbors(morphs: [Morph], gaps: Int, previous: Entry?, next: Entry?) -> Int {
  range_list(0, gaps)
    .count(at => entry_at(morphs, at - 1) == previous and entry_at(morphs, at) == next)
}

spec fn entry_at(morphs: [Morph], at: Int) -> Entry? {
  if 0 <= at < morphs.size { morphs[at].entry } else { none }
}

spec fn is_keyed(morphs: [Morph], keyed: [Morph]) -> Bool {
  keyed.size == morphs.size and every at, morph in morphs {
    keyed[at].entry == morph.entry and key_of(morph.form) == keyed[at].form
  }
}

// It's optional so that a count can use it: to a proof, it's none if the call doesn't return.
fn key_of(text: Str) -> Text? { spelling.key(text) }

// The lexicon lists just the entries that have a confirmed use.
pub proof fn lists_what_is_used(lexicon: Lexicon, sentences: [Sentence], entry: Entry) {
  require lexicon.is_tally_of(sentences)
  claim lexicon.all_entries().has(entry)
    == any sentence in sentences { is_used_in(sentence, entry) }

  prove every sentence in sentences {
    in_sentence(sentence, :use(entry)) >= 0
      and (in_sentence(sentence, :use(entry)) > 0) == is_used_in(sentence, entry)
  }

  prove lexicon.times(:use(entry)) == sentences.sum(sentence => in_sentence(sentence, :use(entry)))

  if lexicon.forms.counts.get(entry) is some(inner) {
    prove every form, count in inner { count > 0 } by {
      prove lexicon.times(:form(entry, form)) >= 0
    }
  }
}

spec fn is_used_in(sentence: Sentence, entry: Entry) -> Bool {
  any word in sentence.words {
    any morph in word.morphs { morph.entry == entry }
  }
}

// The texts decide the whole lexicon, so nothing that was cleared or undone leaves a trace in it.
pub proof fn has_no_history(a: Lexicon, b: Lexicon, sentences: [Sentence]) {
  require a.is_tally_of(sentences), b.is_tally_of(sentences)
  claim a == b

  prove every x: Entry, y: Text { a.times(:form(x, y)) == b.times(:form(x, y)) }

  same_counts(a.forms, b.forms)
  prove every x: Text, y: Entry { a.times(:spelling(x, y)) == b.times(:spelling(x, y)) }
  same_counts(a.entries, b.entries)
  prove every x: Int, y: Text { a.times(:size(x, y)) == b.times(:size(x, y)) }
  same_counts(a.forms_by_size, b.forms_by_size)
  prove every x: Text, y: List<Morph> { a.times(:analysis(x, y)) == b.times(:analysis(x, y)) }
  same_counts(a.analyses, b.analyses)
  prove every x: Entry?, y: Entry? { a.times(:neighbors(x, y)) == b.times(:neighbors(x, y)) }
  same_counts(a.neighbors, b.neighbors)
  prove a.times(:word) == b.times(:word) and a.times(:morph) == b.times(:morph)
}

proof fn same_counts<A: Key, B: Key>(a: Tally<A, B>, b: Tally<A, B>) {
  require every x: A, y: B { a.times(x, y) == b.times(x, y) }
  claim a == b

  prove every x, inner in a.counts {
    every y, count in inner { b.times(x, y) == count }
  }

  prove every x, inner in b.counts {
    every y, count in inner { a.times(x, y) == count }
  }
}
