import ./fixtures { desk_with, glossed, morphs, place }

test "changes are undone and redone one at a time" {
  var desk = desk_with("ami nisu")
  desk.analyze("gloss", place(0, 1), [(0, morphs("ami:mother")), (1, morphs("ni<1SG-su:drink"))])
  desk.translate(place(0), "Mother, I drink.")
  finished = desk.sentences

  expect desk.undo() is some((name, _)) and name == "translation"
  expect desk.sentences == glossed("ami:mother ni<1SG-su:drink")
  expect desk.undo() is some((_, undone_at)) and undone_at == place(0, 1)
  expect desk.sentences == glossed("ami nisu") and desk.undo() is none
  expect desk.redo() is not none and desk.redo() is not none and desk.redo() is none
  expect desk.sentences == finished
}

test "a new change drops what could be redone, and one that changes nothing isn't a step" {
  var desk = desk_with("ami:mother")
  desk.analyze("clear", place(0), [(0, [])])
  _ = desk.undo()
  desk.translate(place(0), "")
  expect desk.redos.size == 1 and desk.undos.is_empty()
  desk.translate(place(0), "Mother!")
  expect desk.redo() is none
}

test "the lexicon follows each change and each undo" {
  var desk = desk_with("ami:mother ami")
  desk.analyze("gloss", place(0), [(0, morphs("a<3SG-mi:see"))])
  expect desk.lexicon == Lexicon.of(glossed("a<3SG-mi:see"))
  _ = desk.undo()
  expect desk.lexicon == Lexicon.of(glossed("ami:mother"))
}
