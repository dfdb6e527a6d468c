import ./transcription

// Returns the pairs for a file that was revised, as "old line>new line", counting from 1.
fn paired(before: Str, after: Str) -> Text {
  old_lines =
    transcription.parse("a", before).map(one => { one.moved_to("a", none, one.given_translation) })

  pairs(old_lines + transcription.parse("a", after))
    .map(pair => "{pair.from + 1}>{pair.to - old_lines.size + 1}")
    .join(" ")
}

test "case, punctuation and how an accent was typed don't stop a match, but a tone does" {
  expect paired("«M\u{e9}ka!»", "me\u{301}ka") == "1>1" and paired("bɛ́", "bɛ̀") == ""
}

test "the best pair is taken first" {
  expect paired("a b c", "a b\na b c d e") == "1>2"
  expect paired("a b", "a b c d\na b c") == "1>2"
  expect paired("a b\tOne.", "a b.\tTwo.\na b.\tOne.") == "1>2"
  expect paired("a b\na b", "a b.\na b.") == "1>1 2>2"
}

test "a pair needs half of its shorter line, or all of it if either is in a pair" {
  expect paired("a b", "a x y") == "1>1" and paired("a b c", "a x y z") == ""
  expect paired("a b c d e", "a b\nc d e") == "1>2 1>1"
  expect paired("a b c d e", "a x\nc d e") == "1>2"
  expect paired("a b\nc d", "a b c d") == "1>1 2>1" and paired("a b\nc x", "a b c d") == "1>1"
  expect paired("a b\nb c", "a b c") == "1>1"
}

type Letter = a | b | c | d
type Letters = List<Letter> where 1 <= it.size <= 5
type Edition = Int where 0 <= it <= 2
data Drawn { words: Letters, is_old: Bool, is_capital: Bool, is_translated: Bool, since: Edition }

// Follows "Pairs and the review" in NOTES.md, and tries every two lines before it takes each pair.
fn slow_pairs(lines: [Drawn]) -> List<Pair> {
  var free: List<Forms> = lines.map(line => line.words.map(word => Size.of(Int(word))))
  var taken = List<Pair>()
  loop {
    var ranks = List<(Int, Int, Int, Size, Size)>()
    for from, was in lines {
      for to, now in lines {
        if not was.is_old or now.is_old or now.since < was.since { continue }

        var left = copy free[from], right = copy free[to]
        matched = runs.match_words(edit left, edit right).size
        shorter = min(was.words.size, now.words.size)
        is_first = taken.all(pair => pair.from != from and pair.to != to)
        if matched < if is_first { shorter.ceil_div(2) } else { shorter } { continue }

        translation = if was.is_translated == now.is_translated { 0 } else { 1 }
        ranks.push((-matched, was.words.size + now.words.size, translation, from, to))
      }
    }

    (_, _, _, from, to) = ranks.min() else return taken
    free.edit_two(from, to, (left, right) => {
      taken.push(Pair { from, to, matches: runs.match_words(edit left, edit right) })
    })
  }
}

test "the pairs are those of a slow model" (drawn: List<Drawn>, is_all_at_once: Bool) {
  lines =
    drawn.first_items(10).map(one => if is_all_at_once { Drawn { ..one, since: 0 } } else { one })
  text = List.filled_by(lines.size, at => {
    one = lines[at]
    line = one.words.map(word => word.name).join(" ")
    sentence = Sentence.parse(if one.is_capital { line.upper_ascii() } else { line })
      else panic("it has words")
    number = if one.is_old { none } else { Size.of(at + 1) }
    sentence.moved_to("a", number, if one.is_translated { "Yes." } else { "" }).dated(one.since)
  })

  expect pairs(text) == slow_pairs(lines)
}
