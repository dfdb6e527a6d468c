// Matches the words of an old line with those of a new one.

// Each word is a number that stands for its form, or none once it has been matched.
pub type Forms = List<Size?>

// The positions of two words, in the old line and in the new.
pub data Match { from: Size, to: Size }

// Words that match one after another, starting with these two.
data Run { from: Size, to: Size, size: Size }

fn is_better(a: Run, b: Run) -> Bool { (-a.size, a.from, a.to) < (-b.size, b.from, b.to) }

// Matches the longest run first, then the longest among those left, and so on. That goes on until
// the lines have no form left in common.
pub fn match_words(edit was: Forms, edit now: Forms) -> List<Match> {
  var runs = Heap<Run>(), matches = List<Match>()
  for shift in 1 - now.size..was.size {
    (from, to) = (max(shift, 0), max(-shift, 0))
    add_runs(edit runs, Run { from, to, size: min(was.size - from, now.size - to) }, was, now)
  }

  while runs.pop(is_better) is some(run) {
    // A better run may have taken some of its words, and then what's left of it has to wait.
    if was[run.from..run.from + run.size].has(none) or now[run.to..run.to + run.size].has(none) {
      add_runs(edit runs, run, was, now)
      continue
    }

    for step in 0..run.size {
      matches.push(Match { from: run.from + step, to: run.to + step })
      was[run.from + step] = none
      now[run.to + step] = none
    }
  }

  matches
}

// Adds each run that's inside this stretch of the two lines.
fn add_runs(edit runs: Heap<Run>, stretch: Run, was: [Size?], now: [Size?]) {
  var size = 0
  for step in 0..=stretch.size {
    (from, to) = (stretch.from + step, stretch.to + step)
    if step < stretch.size and was[from] is not none and was[from] == now[to] {
      size += 1
    } else if size > 0 {
      runs.push(Run { from: from - size, to: to - size, size }, is_better)
      size = 0
    }
  }
}
