// Pairs the old lines of a text with the lines that they were revised into.
import ./runs { Forms, Match }
import ./sentence { Sentence }
import ./spelling

// An old line and a new one, by their positions in the text, and the words that match.
pub data Pair { from: Size, to: Size, matches: List<Match> }

data Line { forms: Forms, since: Size, translation: Text, is_paired: Bool = false }

// Two lines that could be a pair, and how many of their free words would match.
data Candidate { from: Size, to: Size, matched: Int, words: Int, is_retranslated: Bool }

fn Candidate.rank(self) -> (Int, Int, Bool, Size, Size) {
  (-@matched, @words, @is_retranslated, @from, @to)
}

fn is_better(a: Candidate, b: Candidate) -> Bool { a.rank() < b.rank() }

fn can_pair(was: Line, now: Line, matched: Int) -> Bool {
  shorter = min(was.forms.size, now.forms.size)
  now.since >= was.since
    and if was.is_paired or now.is_paired { matched == shorter } else { 2 * matched >= shorter }
}

// For each form, `holders` has the lines in the file where it's still free, and how often.
type Pairer { lines: List<Line> = [], holders: List<Map<Size, Int>> = [] }

// Returns the pairs in the order that they were taken, which is the best first.
pub fn pairs(text: [Sentence]) -> List<Pair> {
  var pairer = Pairer.new(text), waiting = Heap<Candidate>(), taken = List<Pair>()
  for from, sentence in text {
    if sentence.is_old() and pairer.best_for(from) is some(best) { waiting.push(best, is_better) }
  }

  // Each old line waits with the best candidate that it had. Taking a pair never makes another
  // better, so if the first in line still has that candidate, it's the best of all.
  while waiting.pop(is_better) is some(first) {
    var best = pairer.best_for(first.from)
    if best == first {
      taken.push(pairer.pair(first.from, first.to))
      best = pairer.best_for(first.from)
    }

    if best is some(next) { waiting.push(next, is_better) }
  }

  taken
}

fn Pairer.new(text: [Sentence]) -> Pairer {
  var pairer = Pairer {}, numbers = Map<Text, Size>()
  for at, sentence in text {
    var forms: Forms = []
    for word in sentence.words {
      form = numbers.get_or_insert(spelling.key(word.text), pairer.holders.size)
      pairer.holders.grow_to(form + 1, Map())
      if not sentence.is_old() { pairer.holders[form].increment(at) }
      forms.push(form)
    }

    pairer.lines.push(Line {
      forms,
      since: sentence.since,
      translation: sentence.given_translation,
    })
  }

  pairer
}

fn Pairer.best_for(self, from: Size) -> Candidate? {
  was = @lines[from]
  var counts = Map<Size, Int>()
  for free in was.forms {
    if free is some(form) { counts.increment(form) }
  }

  // However the runs fall, each form matches as often as both lines have it.
  var in_common = List.filled(@lines.size, 0)
  for form, count in counts {
    for to, held in @holders[form] { in_common[to] += min(count, held) }
  }

  var best: Candidate? = none
  for to, matched in in_common {
    now = @lines[to]
    if matched == 0 or not can_pair(was, now, matched) { continue }

    words = was.forms.size + now.forms.size
    is_retranslated = was.translation != now.translation
    candidate = Candidate { from, to, matched, words, is_retranslated }
    if best is not some(earlier) or is_better(candidate, earlier) { best = candidate }
  }

  best
}

fn Pairer.pair(edit self, from: Size, to: Size) -> Pair {
  forms = copy @lines[to].forms
  var matches = List<Match>()
  @lines.edit_two(from, to, (was, now) => {
    matches = runs.match_words(edit was.forms, edit now.forms)
    (was.is_paired, now.is_paired) = (true, true)
  })

  for one in matches {
    edit held = @holders[forms[one.to] else panic("only a free word is matched")]
    held[to] -= 1
    if held[to] == 0 { held.swap_remove(to) }
  }

  Pair { from, to, matches }
}
