// The linguist's work, and every way to change it.
import ./carry { Carry, is_carried }
import ./change { Change, Edit, all_fit, can_make, keeps_transcription, leads }
import ./entry { Entry }
import ./lexicon { Lexicon }
import ./sentence { Morph, Sentence, Word }
import ./sentence_specs { is_analyzed, is_corrected, is_translated, same_files, same_transcription }

pub data Place { sentence: Size = 0, word: Size = 0 }

pub type Desk {
  pub readonly sentences: List<Sentence>,
  pub readonly lexicon: Lexicon,
  pub readonly revision: Int = 0,  // Goes up at each change, undo and redo.
  undos: List<Change> = [],
  redos: List<Change> = [],
}
  claim can_make(@undos, @sentences) and can_make(@redos, @sentences)

  // The lexicon is a tally of the confirmed words, and of nothing else.
  claim @lexicon.is_tally_of(@sentences)

  // Nothing that's done at the desk changes the transcription. Only old lines come and go, and only
  // as their work is carried over, or that's undone or redone.
  claim every method { same_files(@sentences, old @sentences) }
  claim every method except [carry, make, undo, redo] {
    @sentences.size == old @sentences.size and every at in 0..@sentences.size {
      same_transcription(@sentences[at], (old @sentences)[at])
    }
  }

  // Each change is one step to undo, including any kind of change that's added later.
  claim every method except [undo, redo] { identical(self, old self) or @is_step_after(old self) }

  // The revision is how the app knows that a save is due.
  claim every method { identical(self, old self) or @revision > old @revision }

// Whether the next undo brings back these sentences.
spec fn Desk.undoes_to(self, sentences: [Sentence]) -> Bool {
  @undos.last() is some(change) and leads(change, @sentences, sentences)
}

spec fn Desk.redoes_to(self, sentences: [Sentence]) -> Bool {
  @redos.last() is some(change) and leads(change, @sentences, sentences)
}

// Whether one undo brings back the earlier desk's sentences, and leaves all that it could undo.
pub spec fn Desk.is_step_after(self, earlier: Desk) -> Bool {
  @undoes_to(earlier.sentences) and is_popped(@undos, earlier.undos) and @redos.size == 0
}

// Whether `rest` is all of the changes but the last.
spec fn is_popped(changes: [Change], rest: [Change]) -> Bool {
  changes.size > 0 and identical(changes[..changes.size - 1], rest)
}

// Whether every sentence but this one is as it was.
pub spec fn differs_only_at(sentence: Size, before: [Sentence], after: [Sentence]) -> Bool {
  after.size == before.size and every at, was in before { at == sentence or after[at] == was }
}

pub fn Desk.new(take sentences: List<Sentence>) -> Desk {
  claim result.sentences == sentences

  Desk { lexicon: Lexicon.of(sentences), sentences }
}

pub fn Desk.word(self, place: Place) -> read Word { @sentences[place.sentence].words[place.word] }

pub fn Desk.word_after(self, place: Place) -> Place? {
  if place.word + 1 < @sentences[place.sentence].words.size {
    return Place { ..place, word: place.word + 1 }
  }

  if place.sentence + 1 < @sentences.size { Place { sentence: place.sentence + 1 } } else { none }
}

pub fn Desk.word_before(self, place: Place) -> Place? {
  if place.word > 0 { return Place { ..place, word: place.word - 1 } }

  sentence = try Size.of(place.sentence - 1)
  Place { sentence, word: @sentences[sentence].words.size - 1 }
}

// From the last word, the search goes on at the first.
pub fn Desk.unconfirmed_after(self, start: Place) -> Place? {
  var place = start
  loop {
    place = @word_after(place) else Place {}
    if not @word(place).is_confirmed() { return place }
    if place == start { return none }
  }
}

// Confirms analyses for words of one sentence, as one change. An empty one clears its word.
pub fn Desk.analyze(edit self, name: Str, place: Place, analyses: [(Size, List<Morph>)]) {
  require place.sentence < @sentences.size
  claim is_analyzed(old @sentences[place.sentence], @sentences[place.sentence], analyses)
  claim differs_only_at(place.sentence, old @sentences, @sentences)

  var version = @sentences[place.sentence]
  for done, (word, morphs) in analyses {
    invariant is_analyzed(@sentences[place.sentence], version, analyses[..done])

    // allow(slow-guard): it checks that the morphemes spell one word.
    version.set_morphs(word, morphs)
  }

  @revise(name, place, version)
}

pub fn Desk.translate(edit self, place: Place, translation: Str) {
  require place.sentence < @sentences.size
  claim is_translated(old @sentences[place.sentence], @sentences[place.sentence], translation)
  claim differs_only_at(place.sentence, old @sentences, @sentences)

  var version = @sentences[place.sentence]
  version.set_translation(translation)
  @revise("translation", place, version)
}

// Puts `to` in place of `from` in the ticked sentences. The others keep `from`, which stays in the
// lexicon for as long as any of them uses it.
pub fn Desk.correct(edit self, place: Place, from: Entry, to: Entry, ticked: [Size]) {
  require ticked.all(at => at < @sentences.size)
  claim every at, before in old @sentences {
    if ticked.has(at) {
      is_corrected(before, @sentences[at], from, to)
    } else {
      @sentences[at] == before
    }
  }

  // Whatever was ticked, no other entry is touched, even one that's spelled the same.
  claim every at, before in old @sentences {
    every w, word in before.words {
      every m, morph in word.morphs {
        if morph.entry != from { @sentences[at].words[w].morphs.get(m) == morph }
      }
    }
  }

  claim @is_step_after(old self)

  var versions = Map<Size, Sentence>()
  for done, at in ticked {
    invariant every i in ticked[..done] { versions.has(i) }
    invariant every i, version in versions {
      ticked.has(i) and i < @sentences.size and is_corrected(@sentences[i], version, from, to)
    }

    versions[at] = @sentences[at].corrected(from, to)
  }

  @swap("correction of {from.label()}", place, versions)
}

// Removes old lines and carries their work over, as one change. Returns where the cursor goes.
pub fn Desk.carry(edit self, cursor: Place, carries: [Carry]) -> Place {
  require every at in 1..carries.size { carries[at - 1].line < carries[at].line }
  require carries.all(one => one.fits(@sentences))
  claim is_carried(old @sentences, @sentences, carries)

  versions = carry.versions(@sentences, carries)
  removed = carries.map(one => one.line)
  place = @place_without(removed, first_unconfirmed(versions) else cursor)

  var edits: List<Edit> = removed.map(at => :remove(at))
  spec swapped = Edit.swap(versions).applied_to(@sentences)
  proof change.removes_in_turn(edits, removed, swapped)
  spec removals = edits
  edits.push(:swap(versions))
  prove edits[..removed.size] == removals
  @make(Change { name: "review of old lines", from: cursor, to: place, edits })
  place
}

fn first_unconfirmed(versions: Map<Size, Sentence>) -> Place? {
  places = versions.filter_map((sentence, version) => {
    Place { sentence, word: try version.words.find_where(word => not word.is_confirmed()) }
  })

  places.min_by(place => place.sentence)
}

// Where a place will be once these lines are removed. If its own is, that's the next in its text,
// or that text's last.
fn Desk.place_without(self, removed: [Size], place: Place) -> Place {
  sentence = place.sentence - removed.count(at => at < place.sentence)
  if not removed.has(place.sentence) { return Place { ..place, sentence } }

  source = @sentences[place.sentence].source
  end = place.sentence + @sentences[place.sentence..].count(one => one.source == source)
  Place { sentence: min(sentence, end - removed.count(at => at < end) - 1) }
}

// Returns the name and place of the change that was undone, or none if there wasn't one.
pub fn Desk.undo(edit self) -> (Text, Place)? {
  claim if old @undos.last() is some(change) {
    leads(change, old @sentences, @sentences)
      and @redoes_to(old @sentences)
      and is_popped(old @undos, @undos)
      and is_popped(@redos, old @redos)
  } else {
    identical(self, old self)
  }

  claim (result is none) == old @undos.is_empty()

  change = try @undos.pop()
  @redos.push(change.make(edit @sentences, edit @lexicon))
  @revision += 1
  (change.name, change.to)
}

pub fn Desk.redo(edit self) -> (Text, Place)? {
  claim if old @redos.last() is some(change) {
    leads(change, old @sentences, @sentences)
      and @undoes_to(old @sentences)
      and is_popped(old @redos, @redos)
      and is_popped(@undos, old @undos)
  } else {
    identical(self, old self)
  }

  claim (result is none) == old @redos.is_empty()

  change = try @redos.pop()
  @undos.push(change.make(edit @sentences, edit @lexicon))
  @revision += 1
  (change.name, change.to)
}

fn Desk.revise(edit self, name: Str, place: Place, take version: Sentence) {
  require place.sentence < @sentences.size
  proved require same_transcription(version, @sentences[place.sentence])
  claim @sentences[place.sentence] == version
  claim differs_only_at(place.sentence, old @sentences, @sentences)
  claim if @sentences == old @sentences { identical(self, old self) }

  if version == @sentences[place.sentence] { return }

  var versions = Map<Size, Sentence>()
  versions[place.sentence] = version
  @swap(name, place, versions)
}

fn Desk.swap(edit self, name: Str, place: Place, take versions: Map<Size, Sentence>) {
  proved require keeps_transcription(versions, @sentences)
  claim @sentences.size == old @sentences.size
    and every at, was in old @sentences { @sentences[at] == ((old versions).get(at) else was) }
  claim @is_step_after(old self)

  @make(Change { name, from: place, to: place, edits: [:swap(versions)] })
}

fn Desk.make(edit self, change: Change) {
  proved require all_fit(change.edits, @sentences)
  claim leads(change, old @sentences, @sentences) and @undoes_to(old @sentences)

  @redos.clear()
  @undos.push(change.make(edit @sentences, edit @lexicon))
  @revision += 1
}
