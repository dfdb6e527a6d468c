// Finds the uses of an entry, or of some text.
import unicode
import ./desk { Place }
import ./entry { Entry }
import ./sentence { Sentence, Word }
import ./spelling

// `morph` is none if the whole word was found.
pub data Hit { place: Place, morph: Size? = none }

// Returns the confirmed uses of an entry in any of its forms, in the order of the texts.
pub fn uses_of(entry: Entry, sentences: [Sentence]) -> List<Hit> {
  // It has nothing but the entry's confirmed uses, and misses none of them.
  claim every hit in result {
    hit.morph is some(morph) and is_use(entry, sentences, hit.place.sentence, hit.place.word, morph)
  }

  claim every at, sentence in sentences {
    every word, found in sentence.words {
      every morph, use in found.morphs {
        if use.entry == entry { has_hit(result, at, word, morph) }
      }
    }
  }

  var hits = List<Hit>()
  for at, sentence in sentences {
    for word, found in sentence.words {
      for morph, use in found.morphs {
        if use.entry == entry {
          hits.push(Hit { place: Place { sentence: at, word }, morph })
        }
      }
    }
  }

  hits
}

spec fn is_use(entry: Entry, sentences: [Sentence], at: Int, word: Int, morph: Int) -> Bool {
  sentences.get(at) is some(sentence)
    and sentence.words.get(word) is some(found)
    and found.morphs.get(morph)?.entry == entry
}

spec fn has_hit(hits: [Hit], at: Int, word: Int, morph: Int) -> Bool {
  any hit in hits {
    hit.place.sentence == at
      and hit.place.word == word
      and hit.morph is some(found)
      and found == morph
  }
}

// Returns the words whose spelling or confirmed gloss contains the query, ignoring case and
// accents. A sentence that only has it across words or in its translation is found at its first
// word.
pub fn matches(query: Str, sentences: [Sentence]) -> List<Hit> {
  wanted = spelling.loose_key(query)
  var hits = List<Hit>()
  for at, sentence in sentences {
    earlier = hits.size
    for word, found in sentence.words {
      if word_has(found, wanted) { hits.push(Hit { place: Place { sentence: at, word } }) }
    }

    if hits.size > earlier { continue }

    // The screen doesn't show how the line was spaced.
    if has(unicode.words(sentence.line).join(" "), wanted) or has(sentence.translation(), wanted) {
      hits.push(Hit { place: Place { sentence: at } })
    }
  }

  hits
}

pub fn has(text: Str, wanted: Str) -> Bool { spelling.loose_key(text).contains(wanted) }

fn word_has(word: Word, wanted: Str) -> Bool {
  has(word.text, wanted) or word.morphs.any(morph => has(morph.entry.gloss, wanted))
}
