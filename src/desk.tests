import ./fixtures {
  Corpus, Token, described, desk_with, glossed, morph, morphs, place, revised, written,
}
import ./guess

test "changes are undone and redone one at a time" {
  var desk = desk_with("ami nisu")
  desk.analyze("gloss", place(0, 1), [(0, morphs("ami:mother")), (1, morphs("ni<1SG-su:drink"))])
  desk.translate(place(0), "Mother, I drink.")
  finished = desk.sentences

  expect desk.undo() is some((name, _)) and name == "translation"
  expect desk.sentences == glossed("ami:mother ni<1SG-su:drink")
  expect desk.undo() is some((_, undone_at)) and undone_at == place(0, 1)
  expect desk.sentences == glossed("ami nisu") and desk.undo() is none
  expect desk.redo() is not none and desk.redo() is not none and desk.redo() is none
  expect desk.sentences == finished
}

test "a new change drops what could be redone, and one that changes nothing isn't a step" {
  var desk = desk_with("ami:mother")
  desk.analyze("clear", place(0), [(0, [])])
  _ = desk.undo()
  desk.translate(place(0), "")
  expect desk.redos.size == 1 and desk.undos.is_empty()
  desk.translate(place(0), "Mother!")
  expect desk.redo() is none
}

test "the lexicon follows each change and each undo" {
  var desk = desk_with("ami:mother ami")
  desk.analyze("gloss", place(0), [(0, morphs("a<3SG-mi:see"))])
  expect desk.lexicon == Lexicon.of(glossed("a<3SG-mi:see"))
  _ = desk.undo()
  expect desk.lexicon == Lexicon.of(glossed("ami:mother"))
}

const mixed = "a:x-ka>PST b:y-ka>LOC\nka:PST c:z-ga/ka>PST d:w-ka>PST\ne:v-ka>PST aka"

test "a correction reaches its entry's variants in the ticked sentences, and undoes in one step" {
  var desk = desk_with(mixed)
  desk.correct(place(0), morph("ka>PST").entry, morph("ka>PFV").entry, [0, 1])
  expect desk.sentences
    == glossed("a:x-ka>PFV b:y-ka>LOC\nka:PST c:z-ga/ka>PFV d:w-ka>PFV\ne:v-ka>PST aka")
  expect desk.lexicon.describe_variants(morph("ka>PFV").entry) == "-ka ×2, -ga ×1"
  expect desk.lexicon.describe_variants(morph("ka>PST").entry) == "-ka ×1"

  _ = desk.undo()
  expect desk.sentences == glossed(mixed) and desk.lexicon == Lexicon.of(glossed(mixed))
}

test "a correction into an existing entry merges them, and undo parts them again" {
  var desk = desk_with(mixed)
  desk.correct(place(0), morph("ka>PST").entry, morph("ka>LOC").entry, [0, 1, 2])
  expect desk.lexicon.uses(morph("ka>LOC").entry) == 5
  expect not desk.lexicon.all_entries().has(morph("ka>PST").entry)
  _ = desk.undo()
  expect desk.sentences == glossed(mixed)
}

// Two texts, each with a line that was revised and one that was deleted.
fn revised_desk() -> Desk {
  other = glossed("hɔ:and\nsu:drink nisu:bird\tTyped.")
    .map(one => { one.moved_to("other", one.number, "") })

  first = revised(glossed("ami:mother pele:go\nsila:fish ɛ́") + other, "ami pele!")
  Desk.new(revised(first, "su nisu wasu", "other"))
}

test "carrying removes its old lines, and one undo brings them back" {
  var desk = revised_desk()
  before = copy desk
  carries = carry.plan(desk.sentences)
  landing = desk.carry(place(2, 1), [carries[0], carries[1], carries[3]])
  after = copy desk
  expect desk.sentences.map(one => described(one))
    == ["ami:mother pele:go!", "su:drink nisu:bird wasu\tTyped.", "old: hɔ:and"]
  expect landing == place(1, 2) and desk.lexicon == Lexicon.of(desk.sentences)

  expect desk.undo() == ("review of old lines", place(2, 1))
  expect desk.sentences == before.sentences and desk.lexicon == before.lexicon
  expect desk.redo() == ("review of old lines", landing)
  expect desk.sentences == after.sentences and desk.lexicon == after.lexicon
}

test "with no unconfirmed word to go to, the cursor stays on its word, or nearby in its text" {
  (cursor, ticked, expected) = each(
    (place(0, 1), 0, place(0, 1)),
    (place(3, 2), 0, place(2, 2)),
    (place(1, 1), 0, place(1)),
    (place(2, 1), 1, place(1)),
    (place(4), 2, place(4)),
  )
  var desk = revised_desk()
  expect desk.carry(cursor, [carry.plan(desk.sentences)[ticked]]) == expected
  expect desk.carry(place(4, 1), [Carry { line: 4 }]) == place(3)
}

type Step = accept(u8, u8) | clear(u8) | translate(u8) | correct(u8) | carry(u8) | undo | redo
type Steps = List<Step> where it.size <= 12

// Takes any step but an undo or a redo.
fn Desk.work(edit self, step: Step) {
  places = List
    .filled_by(@sentences.size, at => {
      List.filled_by(@sentences[at].words.size, word => place(at, word))
    })
    .flat_map(row => row)

  :accept(choice, _) | :clear(choice) | :translate(choice) | :correct(choice) | :carry(choice) =
    step else return
  at = places[Int(choice) % places.size]
  match step {
    :accept(_, rank) => {
      found = guess.guesses(@lexicon, @word(at).text)
      chosen = guess.as_morphs(found[Int(rank) % found.size].pieces) else return
      @analyze("gloss", at, [(at.word, chosen)])
    }
    :clear(_) => @analyze("clear", at, [(at.word, [])])
    :translate(_) => @translate(at, "{choice % 3}")
    :carry(_) => {
      ticked = carry.plan(@sentences).filter(one => (choice >> (one.line % 8)) % 2 == 0)
      if not ticked.is_empty() { _ = @carry(at, ticked) }
    }
    else => if @word(at).morphs.last() is some(last) {
      from = copy last.entry
      @correct(at, from, Entry { ..from, gloss: "{from.gloss}2" }, [at.sentence])
    }
  }
}

// A lexicon that has never seen an unconfirmed word or a change, and met the words in another
// order.
fn from_confirmed_words(sentences: [Sentence]) -> Lexicon {
  confirmed = sentences.flat_map(one => one.words.filter(word => word.is_confirmed()))
  Lexicon.of(confirmed.reversed().map(word => {
    var alone = Sentence.parse(word.text) else panic("a word isn't blank")
    alone.set_morphs(0, word.morphs)
    alone
  }))
}

test "undo and redo walk through snapshots, and guesses depend only on what's confirmed now" (
  corpus: Corpus,
  revision: Corpus?,
  steps: Steps,
) {
  var sentences = glossed(written(corpus))
  if revision is some(lines) {
    sentences = revised(sentences, glossed(written(lines)).map(one => one.line).join("\n"))
  }

  var desk = Desk.new(sentences), snapshots: List<List<Sentence>> = [sentences], now = 0
  for step in steps {
    match step {
      :undo => {
        expect (desk.undo() is not none) == (now > 0)
        now = max(now - 1, 0)
      }
      :redo => {
        expect (desk.redo() is not none) == (now + 1 < snapshots.size)
        now = min(now + 1, snapshots.size - 1)
      }
      else => {
        desk.work(step)
        if desk.sentences != snapshots[now] {
          now += 1
          snapshots.truncate(now)
          snapshots.push(desk.sentences)
        }
      }
    }

    expect desk.sentences == snapshots[now]
  }

  plain = from_confirmed_words(desk.sentences)
  for word in ["nisu", "suka", "Tɔ̃́ga", "nikɔ̃́ka", "tu山pɛ̀ga", "ka"] {
    expect guess.guesses(desk.lexicon, word) == guess.guesses(plain, word)
  }
}
