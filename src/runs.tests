// Each letter is a word, and _ is one that's matched already.
fn forms(line: Str) -> Forms {
  line.bytes.map(letter => if letter == '_' { none } else { Size.of(letter) })
}

// Returns the new line, with each word that was matched replaced by its position in the old.
fn matched(old_line: Str, new_line: Str) -> Text {
  var was = forms(old_line), now = forms(new_line), shown = new_line.chars.map(word => "{word}")
  for one in match_words(edit was, edit now) { shown[one.to] = "{one.from}" }
  shown.join("")
}

test matched {
  "abc", "axc"     => "0x2"
  "abcde", "deabc" => "34012"
  "abacd", "acd"   => "234"
  "aba", "a"       => "0"
  "a", "aba"       => "0ba"
  "abbc", "abc"    => "013"
  "a_ab", "_ab"    => "_23"
  "a_b", "bab"     => "20b"
}

type Form = Int where 0 <= it <= 2
type Words = List<Form?> where 1 <= it.size <= 9

test "words are matched as by trying every run, each time" (first: Words, second: Words) {
  var was: Forms = first.map(word => Size.of(try word))
  var now: Forms = second.map(word => Size.of(try word))
  var left = copy was, right = copy now, expected = List<Match>()
  for size in reverse 1..=was.size {
    for from in 0..=was.size - size {
      for to in 0..=now.size - size {
        if left[from..from + size] != right[to..to + size] { continue }
        if left[from..from + size].has(none) { continue }
        for step in 0..size {
          expected.push(Match { from: from + step, to: to + step })
          (left[from + step], right[to + step]) = (none, none)
        }
      }
    }
  }

  expect match_words(edit was, edit now) == expected
  expect was == left and now == right
}
