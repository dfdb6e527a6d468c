// Works out where the work on old lines would go.
import ./desk { Place }
import ./matching { Pair }
import ./sentence { Sentence }

// A confirmed word of an old line, and the word that gets its analysis.
pub data Move { word: Size, to: Place }

// What becomes of one old line's work. Whatever this doesn't move is dropped. Each line is named by
// its position on the desk.
pub data Carry {
  line: Size,
  partners: List<Size> = [],  // The lines that it's paired with, in order.
  moves: List<Move> = [],
  translation_to: Size? = none,
}

pub fn Carry.moves_work(self) -> Bool { not @moves.is_empty() or @translation_to is not none }

// Says for each word of the old line whether its gloss is dropped.
pub fn Carry.drops_words(self, sentences: [Sentence]) -> List<Bool> {
  var dropped = sentences[@line].words.map(word => word.is_confirmed())
  for move in @moves { dropped[move.word] = false }
  dropped
}

pub fn Carry.drops_translation(self, sentences: [Sentence]) -> Bool {
  sentences[@line].own_translation is not none and @translation_to is none
}

pub fn Carry.words_dropped(self, sentences: [Sentence]) -> Int {
  @drops_words(sentences).count(is_dropped => is_dropped)
}

// Returns how many confirmed words these carry, and how many they drop.
pub fn count_words(sentences: [Sentence], carries: [Carry]) -> (Int, Int) {
  (carries.sum(carry => carry.moves.size), carries.sum(carry => carry.words_dropped(sentences)))
}

// Returns a Carry for each old line, in the desk's order.
pub fn plan(sentences: [Sentence]) -> List<Carry> {
  pairs = pairs_by_old_line(sentences)
  var carries = List<Carry>()
  for at, sentence in sentences {
    if sentence.is_old() {
      carries.push(carry_from(at, pairs.get(at) else [], sentences))
    }
  }

  carries
}

// Each text is paired by itself, so work never goes to another.
fn pairs_by_old_line(sentences: [Sentence]) -> Map<Size, List<Pair>> {
  var found = Map<Size, List<Pair>>(), start = 0
  for text in sentences.chunks_by(sentence => sentence.source[..]) {
    if text.any(sentence => sentence.is_old()) {
      for pair in take matching.pairs(text) {
        (from, to) = (start + pair.from, start + pair.to)
        found.get_or_insert(from, []).push(Pair { ..pair, from, to })
      }
    }

    start += text.size
  }

  found
}

fn carry_from(line: Size, pairs: [Pair], sentences: [Sentence]) -> Carry {
  was = sentences[line]
  var carry = Carry { line, partners: pairs.map(pair => pair.to).sorted() }
  for pair in pairs {
    for one in pair.matches {
      target = sentences[pair.to].words[one.to]
      if not target.is_confirmed() and was.words[one.from].morphs_for(target.text) is not none {
        carry.moves.push(Move { word: one.from, to: Place { sentence: pair.to, word: one.to } })
      }
    }
  }

  if was.own_translation is not none
      and carry.partners.first() is some(first)
      and sentences[first].own_translation is none {
    carry.translation_to = first
  }

  carry
}

// Returns each line that gets work from these old lines, as it would be.
pub fn versions(sentences: [Sentence], carries: [Carry]) -> Map<Size, Sentence> {
  var changed = Map<Size, Sentence>(), arriving = Map<Size, List<Text>>()
  for carry in carries {
    was = sentences[carry.line]
    for move in carry.moves {
      edit version = changed.get_or_insert_by(move.to.sentence, () => sentences[move.to.sentence])
      target = version.words[move.to.word]
      if target.is_confirmed() { panic("a word is matched in just one pair") }
      morphs = was.words[move.word].morphs_for(target.text) else panic("the words match")

      // allow(slow-guard): it checks that the morphemes spell one word.
      version.set_morphs(move.to.word, morphs)
    }

    if carry.translation_to is some(to) and was.own_translation is some(typed) {
      arriving.get_or_insert(to, []).push(typed)
    }
  }

  for to, typed in arriving {
    edit version = changed.get_or_insert_by(to, () => sentences[to])
    version.set_translation(typed.filter(one => not one.is_empty()).join(" "))
  }

  changed
}
