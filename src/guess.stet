// Proposes analyses for a word, from the pieces in the lexicon.
import ./entry { Entry, Kind }
import ./lexicon { Lexicon }
import ./sentence { Morph }
import ./spelling { Cut }

pub const max_guesses = 5

// How many imagined uses pull a pair of neighbors toward how common the second one is by itself.
const smoothing = 2.0

// The logarithm of the odds for each letter of a stem that isn't in the lexicon.
const unknown_letter_score = -2.5

// A proposed morpheme. It has no entry if the lexicon has nothing for it.
pub data Piece { form: Text, entry: Entry? = none }

// `times_chosen` is how often this analysis was confirmed for the same word.
pub data Guess { pieces: List<Piece>, times_chosen: Int = 0 }

// Returns the morphemes to confirm, or none if a piece has no entry.
pub fn as_morphs(pieces: [Piece]) -> List<Morph>? {
  var morphs = List<Morph>()
  for piece in pieces {
    morphs.push(Morph { form: piece.form, entry: try piece.entry })
  }

  morphs
}

// Returns the best first: what was chosen for this word before, then new ways to build it from
// known pieces, and then known affixes around an unknown stem. The last is always all unknown, and
// cut just where the transcription has a boundary.
pub fn guesses(lexicon: Lexicon, word: Str) -> List<Guess> {
  claim 1 <= result.size <= max_guesses

  points = spelling.cut_points(word)
  var found = lexicon.analyses_of(word).filter_map(((morphs, times_chosen)) => {
    Guess { pieces: try cut_by_keys(morphs, word, points), times_chosen }
  })

  for pieces in search(lexicon, word, points) {
    is_new = not found.any(guess => guess.pieces == pieces)
    if is_new and pieces.any(piece => piece.entry is not none) { found.push(Guess { pieces }) }
  }

  found.truncate(max_guesses - 1)
  found.push(Guess { pieces: spelling.parts(word).map(form => Piece { form }) })
  found
}

// Cuts a word into an analysis from the lexicon. `spelling.respell` can't, since it counts letters
// in the word that was confirmed, and the lexicon keeps only each form's key. This also cuts only
// where a user could, so a hyphen that an earlier desk has as a morpheme isn't guessed again.
fn cut_by_keys(morphs: [Morph], word: Str, points: [Cut]) -> List<Piece>? {
  var pieces = List<Piece>(), start = 0
  for morph in morphs {
    cut = try points.first_where(point => {
      point.end > start and spelling.key(word[start..point.end]) == morph.form
    })

    pieces.push(Piece { form: word[start..cut.end], entry: morph.entry })
    start = cut.start
  }

  if start == word.size { pieces } else { none }
}

// A word is any prefixes, then some known stems or one unknown stem, and then any suffixes. After
// a hyphen it may start over, as a compound does.
type Stage = prefixes | stems | suffixes | unknown_stem | unknown_with_suffixes

table advance(stage: Stage, kind: Kind) -> Stage? {
  :prefixes                               | :prefix => :prefixes
  :prefixes or :stems                     | :stem   => :stems
  :stems or :suffixes                     | :suffix => :suffixes
  :unknown_stem or :unknown_with_suffixes | :suffix => :unknown_with_suffixes
  _                                       | _       => none
}

// The last step of a path through the word. It's a known piece, or one letter of an unknown stem.
type Step {
  before: Size?,  // The position of the step before it.
  cut: Cut,       // Where it ends.
  entry: Entry?,
  stage: Stage,
  score: F64,
  unknown_stems: Int,  // In the whole path. Fewer are better, whatever the score.
}

fn Step.stage_after(self, kind: Kind) -> Stage? {
  advance(@stage, kind) else if @cut.has_hyphen() { advance(:prefixes, kind) } else { none }
}

// Whether an unknown letter after this step belongs to the same piece.
fn Step.is_open(self) -> Bool { @stage == :unknown_stem and not @cut.has_hyphen() }

// A beam search from left to right, whose time grows in step with the word's length.
fn search(lexicon: Lexicon, word: Str, points: [Cut]) -> List<List<Piece>> {
  var steps: List<Step> = [
    Step {
      before: none,
      cut: points[0],
      entry: none,
      stage: :prefixes,
      score: 0.0,
      unknown_stems: 0,
    },
  ]
  var reaching = List.filled(points.size, List<Size>())
  reaching[0].push(0)

  longest = lexicon.longest_form_size()
  for from in 0..points.size - 1 {
    paths = best_of_each_stage(steps, reaching[from])
    for to in from + 1..min(from + 1 + longest, points.size) {
      for (entry, count) in lexicon.entries_spelled(word[points[from].start..points[to].end]) {
        form_score = (F64(count) / F64(lexicon.uses(entry))).ln()
        for path in paths {
          stage = steps[path].stage_after(entry.kind) else continue
          score = steps[path].score + form_score + next_score(lexicon, steps[path], entry)
          reaching[to].push(steps.size)
          steps.push(Step {
            before: path,
            cut: points[to],
            entry,
            stage,
            score,
            unknown_stems: steps[path].unknown_stems,
          })
        }
      }
    }

    for path in paths {
      if steps[path].stage is not :prefixes | :unknown_stem and not points[from].has_hyphen() {
        continue
      }

      score = steps[path].score + unknown_letter_score
      reaching[from + 1].push(steps.size)
      steps.push(Step {
        before: path,
        cut: points[from + 1],
        entry: none,
        stage: :unknown_stem,
        score,
        unknown_stems: steps[path].unknown_stems + Int(not steps[path].is_open()),
      })
    }
  }

  var finished = reaching[points.size - 1].filter(path => steps[path].stage != :prefixes)
  finished.sort_by(path => {
    (steps[path].unknown_stems, -steps[path].score - next_score(lexicon, steps[path], none))
  })

  finished.first_items(max_guesses).map(path => pieces_of(steps, path, word))
}

// Paths in different stages can end differently, so they don't compete.
fn best_of_each_stage(steps: [Step], paths: [Size]) -> List<Size> {
  var kept = List<Size>()
  for path in paths.sorted_by(at => (steps[at].unknown_stems, -steps[at].score)) {
    if kept.count(other => steps[other].stage == steps[path].stage) < max_guesses {
      kept.push(path)
    }
  }

  kept
}

// The logarithm of the odds that `next` follows this step, where none is the end of the word.
fn next_score(lexicon: Lexicon, step: Step, next: Entry?) -> F64 {
  overall = F64(occurrences(lexicon, next) + 1) / F64(lexicon.morph_count + lexicon.word_count + 1)
  if step.stage == :unknown_stem { return overall.ln() }

  together = F64(lexicon.times_adjacent(step.entry, next))
  ((together + smoothing * overall) / (F64(occurrences(lexicon, step.entry)) + smoothing)).ln()
}

fn occurrences(lexicon: Lexicon, entry: Entry?) -> Int {
  if entry is some(known) { lexicon.uses(known) } else { lexicon.word_count }
}

fn pieces_of(steps: [Step], last: Size, word: Str) -> List<Piece> {
  var pieces = List<Piece>(), at = last, end = word.size
  while steps[at].before is some(before) {
    // The letters of an unknown stem make one piece.
    if steps[at].stage != :unknown_stem or not steps[before].is_open() {
      pieces.push(Piece { form: word[steps[before].cut.start..end], entry: steps[at].entry })
      end = steps[before].cut.end
    }

    at = before
  }

  pieces.reverse()
  pieces
}
