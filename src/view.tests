import ./driver
import ./notice { Notice }

test "keys move between words and sentences, and stop at the ends" {
  (keys, selected) = each(
    ("h", "ami"),
    ("l", "su."),
    ("ll", "nisu"),
    ("llllll", "bɛ́"),
    ("jh", "su."),
    ("jjk", "ami"),
    ("G", "nisu"),
    ("nn", "bɛ́"),
    ("nnn", "su."),
  )
  var user = driver.start("ami:mother su.\nni<1SG-su:drink bɛ́")
  expect user.selection(keys) == selected
}

test "PgDn and PgUp move ten sentences, and Home and End go to the ends" {
  (page_down, page_up, home, end) = ("\x1b[6~", "\x1b[5~", "\x1b[H", "\x1b[F")
  var user = driver.start(List.filled_by(25, at => "w{at + 1}").join("\n"))
  expect user.selection(page_down) == "w11" and user.selection(page_down) == "w21"
  expect user.selection(page_down) == "w25" and user.selection(page_up) == "w15"
  expect user.selection(home) == "w1" and user.selection(end) == "w25"
}

test "words are stacked over morphemes and glosses, and wrap together" {
  var user = driver.start("tɔ̃́:river-ga>LOC ni<1SG-bɛ́:eat sila")
  user.size = (25, 20)
  user.app.desk.translate(user.app.reader.place, "I eat fish at the river.")
  expected = """
     tɔ̃́ga        nibɛ́
     tɔ̃́   -ga    ni -bɛ́
     river-LOC   1SG-eat

     sila
     sila
     ???
     ‘I eat fish at the
     river.’
    """
  expect user.screen().contains(expected)
}

test "the cursor's word stays in view in a sentence that's taller than the screen" {
  var user = driver.start(List.filled_by(60, at => "word{at}").join(" "))
  user.size = (20, 14)
  for at in 1..60 { expect user.selection("l") == "word{at}" }
}

test "the title names the kept files on every screen, and beside a failed save" {
  var user = driver.start("ami:{"mother".repeat(20)}")
  user.app.kept = ["work.kept-1.json", "work.kept-2.json"]
  names = "  Other work is in work.kept-1.json, work.kept-2.json"
  expect user.screen(each("", "c", "L", "?", "rs\r")).lines()[0].ends_with(names)

  user.app.save_problem = "the disk is full ".repeat(9)
  user.size = (30, 24)
  expect user.screen().lines()[0] == " Not saved:……work.kept-2.json"
}

table Said | text: Str {
  word     | "renamed."
  accented | "tɔ̃́ga"
  wide     | "山山山山山山山山山山山山"
  path     | "day1/2026-07-14_speaker-MK_river-story_session-03_take-2.txt"
}

type Phrase = List<Said> where 1 <= it.size <= 6
type Phrases = List<Phrase> where 1 <= it.size <= 12

fn squeezed(text: Str) -> Text { text.replace("─", "").words().list().join("") }

test "on any screen, a notice is whole or shows its cut, and the cursor's word is in view" (
  phrases: Phrases,
  columns: u8,
  rows: u8,
) {
  var user = driver.start("ami:mother\n".repeat(9) + "{"su ".repeat(40)}sila:fish")
  (width, height) = (20 + Int(columns) % 90, 12 + Int(rows) % 30)
  user.size = (width, height)
  (keys, word, gloss) = each(("", "ami", "mother"), ("G" + "l".repeat(40), "sila", "fish"))
  user.press(keys)

  said = phrases.map(phrase => phrase.map(one => one.text).join(" "))
  user.app.notice = Notice { phrases: said }
  (shown, whole) = (user.screen(), said.join(" "))
  expect user.selection() == word and shown.cut_text("─").0.contains(gloss)

  notice = squeezed(shown.lines().filter(line => line.starts_with("─")).join(""))
  if notice != squeezed(whole) {
    expect notice.strip_suffix("…") is some(start) and squeezed(whole).starts_with(start)

    // All that's left is the title, the cursor's line, a row of the panel and the keys.
    expect shown.lines().count(line => line.starts_with("─")) == height - 6
  }
}
