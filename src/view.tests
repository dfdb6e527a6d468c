import ./driver

test "keys move between words and sentences, and stop at the ends" {
  (keys, selected) = each(
    ("h", "ami"),
    ("l", "su."),
    ("ll", "nisu"),
    ("llllll", "bɛ́"),
    ("jh", "su."),
    ("jjk", "ami"),
    ("G", "nisu"),
    ("nn", "bɛ́"),
    ("nnn", "su."),
  )
  var user = driver.start("ami:mother su.\nni<1SG-su:drink bɛ́")
  expect user.selection(keys) == selected
}

test "words are stacked over morphemes and glosses, and wrap together" {
  var user = driver.start("tɔ̃́:river-ga>LOC ni<1SG-bɛ́:eat sila")
  user.size = (25, 20)
  user.app.desk.translate(user.app.reader.place, "I eat fish at the river.")
  expected = """
     tɔ̃́ga        nibɛ́
     tɔ̃́   -ga    ni -bɛ́
     river-LOC   1SG-eat

     sila
     sila
     ???
     ‘I eat fish at the
     river.’
    """
  expect user.screen().contains(expected)
}

test "the cursor's word stays in view in a sentence that's taller than the screen" {
  var user = driver.start(List.filled_by(60, at => "word{at}").join(" "))
  user.size = (20, 14)
  for at in 1..60 { expect user.selection("l") == "word{at}" }
}

test "the title names the kept files on every screen, and beside a failed save" {
  var user = driver.start("ami:{"mother".repeat(20)}")
  user.app.kept = ["work.kept-1.json", "work.kept-2.json"]
  names = "  Other work is in work.kept-1.json, work.kept-2.json"
  expect user.screen(each("", "c", "L", "?", "rs\r")).lines()[0].ends_with(names)

  user.app.save_problem = "the disk is full ".repeat(9)
  user.size = (30, 24)
  expect user.screen().lines()[0] == " Not saved:……work.kept-2.json"
}
