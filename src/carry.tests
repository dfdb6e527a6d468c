import ./fixtures { described, glossed, morphs, revised }

// Returns the lines that would get work, as they would be.
fn carried(sentences: [Sentence]) -> List<Text> {
  changed = versions(sentences, plan(sentences))
  changed.keys().sorted().map(at => described(changed[at]))
}

test "a word that's respelled, added or unconfirmed gets nothing" {
  sentences = revised(glossed("Ami:mother bɛ́:eat-ka>PST nisu su:drink"), "su ami hɔ bɛ̀ka nisu")
  expect carried(sentences) == ["su:drink ami:mother hɔ bɛ̀ka nisu"]

  carry = plan(sentences)[0]
  expect carry.words_dropped(sentences) == 1
  expect carry.drops_words(sentences) == [false, true, false, false]
}

test "work that's on the new line already stays, even if it's the same" {
  var sentences = revised(glossed("nisu:bird pele:go\tIt goes."), "nisu pele.")
  sentences[0].set_morphs(0, morphs(each("ni<1SG-su:drink", "nisu:bird")))
  sentences[0].set_translation("Mine.")
  expect carried(sentences) == ["{described(sentences[0]).cut(' ').0} pele:go.\tMine."]

  carry = plan(sentences)[0]
  expect carry.drops_words(sentences) == [true, false] and carry.drops_translation(sentences)
}

test "a translation goes to the earliest paired line, and not to the best" {
  expect carried(revised(glossed("a b c d e\tTyped."), "a b\tGiven.\nc d e")) == ["a b\tTyped."]

  var sentences = revised(glossed("a b c d e\tTyped."), "a b\nc d e")
  sentences[0].set_translation("Mine.")
  expect carried(sentences).is_empty()
}

test "translations are joined in the list's order, and a blank one adds no space" {
  var sentences = revised([], "a\nb\tGiven.\nc d")
  for at, typed in ["One.", "", "Three."] { sentences[at].set_translation(typed) }
  expect carried(revised(sentences, "c d b a")) == ["c d b a\tOne. Three."]
  expect carried(revised(sentences, "a\nb!\tGiven.\nc d")) == ["b!\t"]
}

test "work stays in its own text" {
  sentences = revised(glossed("ami:mother"), "su")
    + glossed("ami:aunt\nnisu").map(one => { one.moved_to("other", one.number, "") })

  later = revised(sentences, "nisu\nAmi.", "other")
  expect plan(later).map(carry => (carry.line, carry.partners)) == [(1, []), (4, [3])]
  expect carried(later) == ["Ami:aunt."]
}
