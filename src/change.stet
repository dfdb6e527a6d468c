// A change to the desk's sentences, which can be made and taken back.
import ./desk { Place }
import ./lexicon { Lexicon }
import ./sentence { Sentence }
import ./sentence_specs { same_files, same_transcription, work_leaves_files }

pub type Edit =
  | swap(Map<Size, Sentence>)  // Other versions of some sentences, by their positions.
  | remove(Size)               // Only an old line is removed or inserted.
  | insert(Size, Sentence)

// The edits are made from the last to the first, and take the cursor from one place to the other.
pub data Change { name: Text, from: Place, to: Place, edits: List<Edit> }

pub spec fn keeps_transcription(versions: Map<Size, Sentence>, sentences: [Sentence]) -> Bool {
  every at, version in versions {
    at < sentences.size and same_transcription(version, sentences[at])
  }
}

pub spec fn Edit.fits(self, sentences: [Sentence]) -> Bool {
  match self {
    :swap(versions) => keeps_transcription(versions, sentences)
    :remove(at) => at < sentences.size and sentences[at].number is none
    :insert(at, sentence) => at <= sentences.size and sentence.number is none
  }
}

pub spec fn Edit.applied_to(self, sentences: [Sentence]) -> [Sentence] {
  match self {
    :swap(versions) => range_list(0, sentences.size).map(at => versions.get(at) else sentences[at])
    :remove(at) if at < sentences.size => sentences[..at] + sentences[at + 1..]
    :insert(at, sentence) if at <= sentences.size => sentences[..at] + [sentence] + sentences[at..]
    else => sentences
  }
}

pub spec fn all_fit(edits: [Edit], sentences: [Sentence]) -> Bool {
  last = edits.last() else return true
  last.fits(sentences) and all_fit(edits[..edits.size - 1], last.applied_to(sentences))
}

pub spec fn edited(edits: [Edit], sentences: [Sentence]) -> [Sentence] {
  last = edits.last() else return sentences
  edited(edits[..edits.size - 1], last.applied_to(sentences))
}

// Whether making the change turns `from` into `to`.
pub spec fn leads(change: Change, from: [Sentence], to: [Sentence]) -> Bool {
  edited(change.edits, from) == to
}

// Whether each of the changes fits when its turn comes, from the last to the first.
pub spec fn can_make(changes: [Change], sentences: [Sentence]) -> Bool {
  last = changes.last() else return true
  all_fit(last.edits, sentences)
    and can_make(changes[..changes.size - 1], edited(last.edits, sentences))
}

// Old lines that are removed from the last to the first keep their positions until their turn.
pub proof fn removes_in_turn(edits: [Edit], lines: [Size], sentences: [Sentence]) {
  require edits.size == lines.size,
    every i, line in lines {
      edits[i] == :remove(line)
        and line < sentences.size
        and sentences[line].number is none
        and every earlier in lines[..i] { earlier < line }
    }

  claim all_fit(edits, sentences)
  claim edited(edits, sentences).size == sentences.size - lines.size
  claim every at, was in sentences {
    lines.has(at) or edited(edits, sentences).get(at - lines.count(line => line < at)) == was
  }

  last = lines.last() else return
  (rest, shorter) = (lines[..lines.size - 1], sentences[..last] + sentences[last + 1..])
  removes_in_turn(edits[..rest.size], rest, shorter)
  prove edited(edits, sentences) == edited(edits[..rest.size], shorter)
  prove every at in 0..last {
    shorter[at] == sentences[at] and lines.count(line => line < at) == rest.count(line => line < at)
  }

  prove every at in last + 1..sentences.size {
    shorter[at - 1] == sentences[at]
      and not rest.has(at - 1)
      and lines.count(line => line < at) == lines.size
      and rest.count(line => line < at - 1) == rest.size
  }
}

// Makes the change, and returns the one that takes it back.
pub fn Change.make(self, edit sentences: List<Sentence>, edit lexicon: Lexicon) -> Change {
  proved require all_fit(@edits, sentences), lexicon.is_tally_of(sentences)
  claim lexicon.is_tally_of(sentences)
  claim leads(self, old sentences, sentences) and leads(result, sentences, old sentences)
  claim all_fit(result.edits, sentences)
  claim same_files(sentences, old sentences)

  var back = List<Edit>()
  for left, one in reverse @edits {
    invariant all_fit(@edits[..left], sentences) and all_fit(back, sentences)
    invariant edited(@edits[..left], sentences) == edited(@edits, old sentences)

    // At each step, the edits that have been collected lead back to the start.
    invariant edited(back, sentences) == old sentences

    back.push(one.make(edit sentences, edit lexicon))
  }

  Change { name: @name, from: @to, to: @from, edits: back }
}

fn Edit.make(self, edit sentences: List<Sentence>, edit lexicon: Lexicon) -> Edit {
  proved require @fits(sentences), lexicon.is_tally_of(sentences)
  claim lexicon.is_tally_of(sentences)
  claim sentences == @applied_to(old sentences) and result.applied_to(sentences) == old sentences
  claim result.fits(sentences)
  claim same_files(sentences, old sentences)

  match self {
    :swap(versions) => {
      replaced = swap_in(edit sentences, edit lexicon, versions)
      proof work_leaves_files(sentences, old sentences)
      :swap(replaced)
    }
    :remove(at) => {
      lexicon.count_all(sentences[at], -1)
      :insert(at, sentences.remove(at))
    }
    :insert(at, sentence) => {
      lexicon.count_all(sentence, 1)
      sentences.insert(at, sentence)
      :remove(at)
    }
  }
}

// Returns the versions that were replaced.
fn swap_in(
  edit sentences: List<Sentence>,
  edit lexicon: Lexicon,
  versions: Map<Size, Sentence>,
) -> Map<Size, Sentence> {
  proved require keeps_transcription(versions, sentences), lexicon.is_tally_of(sentences)
  claim lexicon.is_tally_of(sentences)
  claim sentences.size == old sentences.size and every at, was in old sentences {
    sentences[at] == (versions.get(at) else was) and was == (result.get(at) else sentences[at])
  }

  claim keeps_transcription(result, sentences)
  claim every at in 0..sentences.size { same_transcription(sentences[at], (old sentences)[at]) }

  var replaced = Map<Size, Sentence>()
  for at, version in versions {
    invariant every done, was in replaced { done < sentences.size and was == (old sentences)[done] }
    invariant every i in 0..sentences.size {
      if versions.has(i) and not _rest.has(i) {
        replaced.has(i) and sentences[i] == versions[i]
      } else {
        sentences[i] == (old sentences)[i]
      }
    }

    lexicon.update(sentences[at], version)
    replaced[at] = replace(edit sentences[at], version)
  }

  replaced
}
