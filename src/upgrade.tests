import ./driver
import ./fixtures
import ./lexicon { Lexicon }

// As `fixtures.glossed`, for one word. Here _ stands for a hyphen that's in a form or a headword.
fn earlier(written: Str) -> Sentence {
  morphs = fixtures.morphs(written).map(one => Morph {
    form: one.form.replace("_", "-"),
    entry: Entry { ..one.entry, headword: one.entry.headword.replace("_", "-") },
  })

  var sentence = Sentence.parse(morphs.map(one => one.form).join("")) else panic("it isn't blank")
  sentence.set_morphs(0, morphs)
  sentence
}

fn lexicon_after(words: Str) -> List<Text> {
  lexicon = Lexicon.of(without_boundary_hyphens(words.words().map(word => earlier(word))))
  lexicon.all_entries().map(entry => "{entry.label()} {lexicon.describe_variants(entry)}")
}

test "a boundary's hyphen leaves the form and the headword, on whichever side it was" {
  expect lexicon_after(
    each(
      "ami:mother-_ka>LOC ami:mother-ka>LOC",
      "ami:mother-_ka/ka>LOC ami:mother-ka>LOC",
      "ami:mother-_ka>LOC ami:mother-ka/_ka>LOC",
      "ami_:mother-ka>LOC ami/ami_:mother-_ka>LOC",
    )
  ) == ["ami ‘mother’ ami ×2", "-ka ‘LOC’ -ka ×2"]
}

test "any other hyphen stays" {
  expect lexicon_after("pele_pele:wander ni_:I a_:x-_b:y")
    == ["-b ‘y’ -b ×1", "a- ‘x’ a- ×1", "ni- ‘I’ ni- ×1", "pele-pele ‘wander’ pele-pele ×1"]
}

test "a hyphen that was glossed by itself keeps its gloss, and isn't guessed again" {
  fresh = Sentence.parse("ami-ka") else panic("it isn't blank")
  sentences = without_boundary_hyphens([earlier("ami:mother-_>LNK-ka>LOC"), fresh])
  var user = driver.open(sentences)
  expect user.screen().contains(" mother-LNK-LOC\n") and user.screen().contains(" ?mother-?LOC\n")
  expect user.screen("b\r\r\r").contains(" ami   -ka\n mother-LOC\n")
}

type Letters = List<Bool> where 1 <= it.size <= 3
type Forms = List<Letters> where 1 <= it.size <= 5

test "however a word was cut, it keeps each gloss and loses just the hyphens of its boundaries" (
  forms: Forms,
) {
  before = earlier(
    List
      .filled_by(forms.size, at => {
        "{forms[at].map(is_hyphen => if is_hyphen { "_" } else { "a" }).join("")}:g{at}"
      })
      .join("-")
  )
  (was, now) = (before.words[0], without_boundary_hyphens([before])[0].words[0])
  expect now.text == was.text and now.morphs.size == was.morphs.size

  var start = 0
  for at, morph in was.morphs {
    end = start + morph.form.size
    first = start + Int(spelling.is_boundary(was.text, start))
    last = end - Int(spelling.is_boundary(was.text, end - 1))
    form = if morph.form == "-" { "-" } else { was.text[first..last] }
    expect now.morphs[at] == Morph { form, entry: Entry { ..morph.entry, headword: form } }
    start = end
  }
}
