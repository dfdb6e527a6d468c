// Works out where the work on old lines would go.
import ./desk { Place }
import ./pairing { Pair }
import ./sentence { Sentence, Word }
import ./sentence_specs { same_entries, same_form, same_transcription }

// A confirmed word of an old line, and the word that gets its analysis.
pub data Move { word: Size, to: Place }

// What becomes of one old line's work. Whatever this doesn't move is dropped. Each line is named by
// its position on the desk.
pub data Carry {
  line: Size,
  partners: List<Size> = [],  // The lines that it's paired with, in order.
  moves: List<Move> = [],
  translation_to: Size? = none,
}

// Whether it's from an old line to lines in the file, and spares a translation that's typed there.
pub fn Carry.fits(self, sentences: [Sentence]) -> Bool {
  @line < sentences.size
    and sentences[@line].is_old()
    and @moves.all(move => sentences.get(move.to.sentence) is some(to) and not to.is_old())
    and (@translation_to is not some(at)
      or sentences.get(at) is some(to) and not to.is_old() and to.own_translation is none)
}

pub fn Carry.moves_work(self) -> Bool { not @moves.is_empty() or @translation_to is not none }

// Says for each word of the old line whether its gloss is dropped.
pub fn Carry.drops_words(self, sentences: [Sentence]) -> List<Bool> {
  claim result.size == sentences[@line].words.size and every at, word in sentences[@line].words {
    result[at] == (word.morphs.size > 0 and every move in @moves { move.word != at })
  }

  var dropped = sentences[@line].words.map(word => word.is_confirmed())
  for move in @moves { dropped[move.word] = false }
  dropped
}

pub fn Carry.drops_translation(self, sentences: [Sentence]) -> Bool {
  sentences[@line].own_translation is not none and @translation_to is none
}

pub fn Carry.words_dropped(self, sentences: [Sentence]) -> Int {
  @drops_words(sentences).count(is_dropped => is_dropped)
}

// Returns how many confirmed words these carry, and how many they drop.
pub fn count_words(sentences: [Sentence], carries: [Carry]) -> (Int, Int) {
  (carries.sum(carry => carry.moves.size), carries.sum(carry => carry.words_dropped(sentences)))
}

// Returns a Carry for each old line, in the desk's order.
pub fn plan(sentences: [Sentence]) -> List<Carry> {
  claim every at, sentence in sentences {
    (sentence.number is none) == any carry in result { carry.line == at }
  }

  claim every carry in result { moves_match(carry.moves, carry.line, sentences) }

  pairs = pairs_by_old_line(sentences)
  var carries = List<Carry>()
  for at, sentence in sentences {
    if sentence.is_old() {
      carries.push(carry_from(at, pairs.get(at) else [], sentences))
    }
  }

  carries
}

// Each text is paired by itself, so work never goes to another.
fn pairs_by_old_line(sentences: [Sentence]) -> Map<Size, List<Pair>> {
  var found = Map<Size, List<Pair>>(), start = 0
  for text in sentences.chunks_by(sentence => sentence.source[..]) {
    if text.any(sentence => sentence.is_old()) {
      for pair in take pairing.pairs(text) {
        (from, to) = (start + pair.from, start + pair.to)
        found.get_or_insert(from, []).push(Pair { ..pair, from, to })
      }
    }

    start += text.size
  }

  found
}

fn carry_from(line: Size, pairs: [Pair], sentences: [Sentence]) -> Carry {
  claim result.line == line and moves_match(result.moves, line, sentences)

  was = sentences[line]
  var carry = Carry { line, partners: pairs.map(pair => pair.to).sorted() }
  for pair in pairs {
    for one in pair.matches {
      target = sentences[pair.to].words[one.to]
      if not target.is_confirmed()
          and was.words[one.from].morphs_spelled_as(target.text) is not none {
        carry.moves.push(Move { word: one.from, to: Place { sentence: pair.to, word: one.to } })
      }
    }
  }

  if was.own_translation is not none
      and carry.partners.first() is some(first)
      and sentences[first].own_translation is none {
    carry.translation_to = first
  }

  carry
}

// Whether `after` is `before` without these old lines, and with their work where they send it.
pub spec fn is_carried(before: [Sentence], after: [Sentence], carries: [Carry]) -> Bool {
  after.size == before.size - carries.size and every at, was in before {
    if any carry in carries { carry.line == at } {
      was.number is none and not gets_work(at, carries)
    } else {
      after.get(at - carries.map(carry => carry.line).count(line => line < at)) is some(now)
        and has_received(now, at, before, carries)
    }
  }
}

// Whether each move is between two words of the same form.
pub spec fn moves_match(moves: [Move], line: Size, sentences: [Sentence]) -> Bool {
  every move in moves {
    sentences.get(line) is some(was)
      and was.words.get(move.word) is some(from)
      and sentences.get(move.to.sentence) is some(now)
      and now.words.get(move.to.word) is some(to)
      and same_form(from.text, to.text)
  }
}

spec fn gets_work(at: Int, carries: [Carry]) -> Bool {
  any carry in carries {
    carry.translation_to == at or any move in carry.moves { move.to.sentence == at }
  }
}

// Whether `now` is the sentence at this position with the work that's sent to it, and no other
// difference. None of that takes the place of work that it had.
pub spec fn has_received(now: Sentence, at: Size, before: [Sentence], carries: [Carry]) -> Bool {
  was = before[at]
  only_gains_words(was, now, at, carries)
    and every carry in carries {
      every move in carry.moves {
        move.to.sentence != at or has_word(now, move, carry.line, before)
      }
    }
    and (now.own_translation == was.own_translation
      or (was.own_translation is none and any carry in carries { carry.translation_to == at }))
}

spec fn only_gains_words(was: Sentence, now: Sentence, at: Size, carries: [Carry]) -> Bool {
  same_transcription(now, was) and every w, word in was.words {
    now.words[w].morphs == word.morphs or (word.morphs.size == 0 and gets_word(at, w, carries))
  }
}

spec fn gets_word(at: Int, word: Int, carries: [Carry]) -> Bool {
  any carry in carries {
    any move in carry.moves { move.to.sentence == at and move.to.word == word }
  }
}

// Whether the word that the move leads to has the entries of the confirmed word that it comes from.
spec fn has_word(now: Sentence, move: Move, line: Size, before: [Sentence]) -> Bool {
  before.get(line) is some(old_line)
    and old_line.words.get(move.word) is some(from)
    and now.words.get(move.to.word) is some(to)
    and same_entries(to.morphs, from.morphs)
}

// Returns each line that gets work from these old lines, as it would be.
pub fn versions(sentences: [Sentence], carries: [Carry]) -> Map<Size, Sentence> {
  require carries.all(carry => carry.fits(sentences))
  claim every at, version in result {
    at < sentences.size and same_transcription(version, sentences[at])
  }

  claim every at, was in sentences {
    has_received(result.get(at) else was, at, sentences, carries)
  }

  var changed = with_words(sentences, carries)
  spec glossed = changed
  for to, typed in arriving_translations(sentences, carries) {
    invariant every at, version in changed {
      at < sentences.size and same_transcription(version, sentences[at])
    }

    invariant every at, was in sentences {
      now = changed.get(at) else was
      now.words == (glossed.get(at) else was).words
        and (now.own_translation == was.own_translation
          or any carry in carries { carry.translation_to == at })
    }

    edit version = changed.get_or_insert_by(to, () => sentences[to])
    version.set_translation(typed.filter(one => not one.is_empty()).join(" "))
  }

  changed
}

fn with_words(sentences: [Sentence], carries: [Carry]) -> Map<Size, Sentence> {
  claim only_words_differ(result, sentences, carries)
  claim every carry in carries { has_words(result, carry.moves, carry.line, sentences) }

  var changed = Map<Size, Sentence>()
  for done, carry in carries {
    invariant only_words_differ(changed, sentences, carries)
    invariant every one in carries[..done] { has_words(changed, one.moves, one.line, sentences) }

    for made, move in carry.moves {
      invariant only_words_differ(changed, sentences, carries)
      invariant every one in carries[..done] { has_words(changed, one.moves, one.line, sentences) }
      invariant has_words(changed, carry.moves[..made], carry.line, sentences)

      edit version = changed.get_or_insert_by(move.to.sentence, () => sentences[move.to.sentence])
      give(sentences[carry.line].words[move.word], edit version, move.to.word)
    }
  }

  changed
}

spec fn only_words_differ(
  changed: Map<Size, Sentence>,
  before: [Sentence],
  carries: [Carry],
) -> Bool {
  every at, now in changed {
    at < before.size
      and only_gains_words(before[at], now, at, carries)
      and now.own_translation == before[at].own_translation
  }
}

spec fn has_words(
  changed: Map<Size, Sentence>,
  moves: [Move],
  line: Size,
  before: [Sentence],
) -> Bool {
  every move in moves {
    changed.get(move.to.sentence) is some(now) and has_word(now, move, line, before)
  }
}

fn give(from: Word, edit sentence: Sentence, word: Size) {
  target = sentence.words[word]
  if target.is_confirmed() { panic("a word is matched in just one pair") }
  morphs = from.morphs_spelled_as(target.text) else panic("the words match")

  // allow(slow-guard): it checks that the morphemes spell one word.
  sentence.set_morphs(word, morphs)
}

fn arriving_translations(sentences: [Sentence], carries: [Carry]) -> Map<Size, List<Text>> {
  claim every at, _ in result {
    any carry in carries { carry.translation_to == at }
  }

  var arriving = Map<Size, List<Text>>()
  for carry in carries {
    if carry.translation_to is some(to) and sentences[carry.line].own_translation is some(typed) {
      arriving.get_or_insert(to, []).push(typed)
    }
  }

  arriving
}
