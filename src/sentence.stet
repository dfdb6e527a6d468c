// A transcribed sentence, and the analyses that the linguist has confirmed for its words.
part words

import json { Json }
import unicode
import ./entry { Entry }
import ./sentence_specs {
  is_corrected, is_translated, is_worked_on, same_entries, same_form, same_transcription, same_work,
}
import ./spelling

// A confirmed use of an entry. `form` is its part of the word, as that was transcribed, without
// the hyphen of a boundary on either side.
pub data Morph { form: Text, entry: Entry }

// `before` and `after` are the punctuation around the word, which is shown and never glossed.
pub type Word {
  pub readonly before: Text = "",
  pub readonly text: Text,
  pub readonly after: Text = "",
  pub readonly morphs: List<Morph> = [],  // Empty until confirmed. A guess is never stored.
}
  // A word's morphemes, with the hyphens that were transcribed between them, spell it.
  claim @morphs.is_empty() or spelling.spells(@morphs.map(morph => morph.form), @text)

pub fn Word.is_confirmed(self) -> Bool { not @morphs.is_empty() }

pub fn Word.with_punctuation(self) -> Text { "{@before}{@text}{@after}" }

// Returns this word's boundaries and entries, in another word's spelling. There are none to give
// unless this one is confirmed, and the two are the same form.
pub fn Word.morphs_spelled_as(self, other: Str) -> List<Morph>? {
  claim if result is some(morphs) { same_entries(morphs, @morphs) and same_form(@text, other) }

  if not @is_confirmed() or spelling.key(@text) != spelling.key(other) { return none }

  forms = try spelling.respell(@morphs.map(morph => morph.form), @text, other)
  List.filled_by(@morphs.size, at => Morph { form: forms[at], entry: @morphs[at].entry })
}

pub type Sentence {
  pub readonly source: Text = "",  // The name of the file that it came from.
  // Its place in that file, from 1, or none if it's no longer there.
  pub readonly number: Size? = none,
  // The edition of the file in which it came in, or for an old line, in which it left. Earlier
  // releases didn't count editions, so all that they saved is in the first.
  pub readonly since: Size = 0,
  pub readonly line: Text,  // As it was transcribed, without the spaces at its ends.
  pub readonly words: List<Word>,
  pub readonly given_translation: Text = "",   // From the file.
  pub readonly own_translation: Text? = none,  // Typed at the desk.
}
  claim @words.size > 0

pub Word is Json
pub Sentence is Json

// Returns none for a blank line.
pub fn Sentence.parse(line: Str) -> Sentence? {
  claim if result is some(sentence) { sentence.line == line and not is_worked_on(sentence) }

  words = split_words(line)
  if words.is_empty() { return none }
  Sentence { line, words }
}

pub fn Sentence.moved_to(
  take self,
  source: Str,
  number: Size?,
  given_translation: Str,
) -> Sentence {
  claim same_work(result, old self)

  Sentence { ..self, source, number, given_translation }
}

pub fn Sentence.dated(take self, since: Size) -> Sentence { Sentence { ..self, since } }

pub fn Sentence.trim_line(edit self) { @line = unicode.trim(@line) }

// Whether it's no longer in its file.
pub fn Sentence.is_old(self) -> Bool { @number is none }

pub fn Sentence.translation(self) -> Str {
  if @own_translation is some(own) { own } else { @given_translation }
}

pub fn Sentence.label(self) -> Text {
  if @number is some(number) { "{@source} {number}" } else { "{@source} (no longer in the file)" }
}

pub fn Sentence.has_work(self) -> Bool {
  claim result == is_worked_on(self)

  @own_translation is not none or @words.any(word => word.is_confirmed())
}

// With no morphemes, this makes the word unconfirmed again.
pub fn Sentence.set_morphs(edit self, word: Size, take morphs: List<Morph>) {
  require word < @words.size
  require morphs.is_empty() or spelling.spells(morphs.map(morph => morph.form), @words[word].text)
  claim same_transcription(self, old self) and @own_translation == old @own_translation
  claim every at, was in old @words {
    @words[at].morphs == if at == word { old morphs } else { was.morphs }
  }

  @words[word].morphs = morphs
}

// Leaves the word as it is unless these morphemes spell it.
pub fn Sentence.set_morphs_if_spelled(edit self, word: Size, take morphs: List<Morph>) {
  if spelling.spells(morphs.map(morph => morph.form), @words[word].text) {
    @words[word].morphs = morphs
  }
}

pub fn Sentence.set_translation(edit self, translation: Str) {
  claim is_translated(old self, self, translation)

  @own_translation = if translation == @given_translation { none } else { copy translation }
}

pub fn Sentence.uses(self, entry: Entry) -> Bool {
  claim result == any word in @words {
    any morph in word.morphs { morph.entry == entry }
  }

  @words.any(word => word.morphs.any(morph => morph.entry == entry))
}

pub fn Sentence.corrected(self, from: Entry, to: Entry) -> Sentence {
  claim is_corrected(self, result, from, to)

  Sentence { ..self, words: @words.map(word => word.corrected(from, to)) }
}

fn Word.corrected(self, from: Entry, to: Entry) -> Word {
  morphs =
    @morphs.map(morph => if morph.entry == from { Morph { ..morph, entry: to } } else { morph })
  prove morphs.map(morph => morph.form) == @morphs.map(morph => morph.form)
  Word { ..self, morphs }
}
