import ./fixtures { desk_with, glossed, morph, morphs, place }

test "changes are undone and redone one at a time" {
  var desk = desk_with("ami nisu")
  desk.analyze("gloss", place(0, 1), [(0, morphs("ami:mother")), (1, morphs("ni<1SG-su:drink"))])
  desk.translate(place(0), "Mother, I drink.")
  finished = desk.sentences

  expect desk.undo() is some((name, _)) and name == "translation"
  expect desk.sentences == glossed("ami:mother ni<1SG-su:drink")
  expect desk.undo() is some((_, undone_at)) and undone_at == place(0, 1)
  expect desk.sentences == glossed("ami nisu") and desk.undo() is none
  expect desk.redo() is not none and desk.redo() is not none and desk.redo() is none
  expect desk.sentences == finished
}

test "a new change drops what could be redone, and one that changes nothing isn't a step" {
  var desk = desk_with("ami:mother")
  desk.analyze("clear", place(0), [(0, [])])
  _ = desk.undo()
  desk.translate(place(0), "")
  expect desk.redos.size == 1 and desk.undos.is_empty()
  desk.translate(place(0), "Mother!")
  expect desk.redo() is none
}

test "the lexicon follows each change and each undo" {
  var desk = desk_with("ami:mother ami")
  desk.analyze("gloss", place(0), [(0, morphs("a<3SG-mi:see"))])
  expect desk.lexicon == Lexicon.of(glossed("a<3SG-mi:see"))
  _ = desk.undo()
  expect desk.lexicon == Lexicon.of(glossed("ami:mother"))
}

const mixed = "a:x-ka>PST b:y-ka>LOC\nka:PST c:z-ga/ka>PST d:w-ka>PST\ne:v-ka>PST aka"

test "a correction reaches its entry's variants in the picked sentences, and undoes in one step" {
  var desk = desk_with(mixed)
  desk.correct(place(0), morph("ka>PST").entry, morph("ka>PFV").entry, [0, 1])
  expect desk.sentences
    == glossed("a:x-ka>PFV b:y-ka>LOC\nka:PST c:z-ga/ka>PFV d:w-ka>PFV\ne:v-ka>PST aka")
  expect desk.lexicon.describe_variants(morph("ka>PFV").entry) == "-ka ×2, -ga ×1"
  expect desk.lexicon.describe_variants(morph("ka>PST").entry) == "-ka ×1"

  _ = desk.undo()
  expect desk.sentences == glossed(mixed) and desk.lexicon == Lexicon.of(glossed(mixed))
}

test "a correction into an existing entry merges them, and undo parts them again" {
  var desk = desk_with(mixed)
  desk.correct(place(0), morph("ka>PST").entry, morph("ka>LOC").entry, [0, 1, 2])
  expect desk.lexicon.uses(morph("ka>LOC").entry) == 5
  expect not desk.lexicon.all_entries().has(morph("ka>PST").entry)
  _ = desk.undo()
  expect desk.sentences == glossed(mixed)
}
