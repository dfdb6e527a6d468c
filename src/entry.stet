// An entry of the lexicon.
import unicode
import ./spelling

pub type Kind = prefix | stem | suffix

// An entry is known by all three of these, so -ka 'PST' and -ka 'LOC' are different entries.
pub data Entry { headword: Text, gloss: Text, kind: Kind }

// A key for sorting entries, so that a tie doesn't depend on which was entered first.
pub fn Entry.order(self) -> (Str, Str, Int) { (@headword, @gloss, Int(@kind)) }

pub fn Kind.next(self) -> Kind { Kind.all[(Int(self) + 1) % Kind.all.size] }

pub fn Kind.hyphenate(self, form: Str) -> Text {
  match self {
    :prefix => "{form}-"
    :stem => form
    :suffix => "-{spelling.visible(form)}"
  }
}

pub fn Entry.label(self) -> Text { "{@kind.hyphenate(@headword)} ‘{@gloss}’" }

pub table Problem | message: Str {
  no_headword     | "A headword can't be blank."
  no_gloss        | "A gloss can't be blank."
  like_a_guess    | "A gloss can't begin with ?, which marks a guess."
}

// Makes an entry from what the user typed. As in the Leipzig rules, the words of a gloss are joined
// by dots, since a space would separate words and a hyphen morphemes.
pub fn Entry.from_typed(headword: Str, gloss: Str, kind: Kind) -> Entry {
  words = unicode.words(headword)
  if words.is_empty() { fail Problem.no_headword }

  parts = unicode.split_where(gloss, char => {
    char == '-' or char.is_space() or char.is_unsafe_to_print()
  })

  // Characters that don't show mustn't hide a blank gloss or a ?.
  visible = parts.map(part => unicode.split_prefix_where(part, is_invisible_alone).1)
  dotted = visible.filter(text => not text.is_empty()).join(".")
  if dotted.is_empty() { fail Problem.no_gloss }
  if dotted.starts_with("?") { fail Problem.like_a_guess }

  Entry { headword: spelling.key(words.join(" ")), gloss: unicode.nfc(dotted), kind }
}

fn is_invisible_alone(char: Char) -> Bool {
  unicode.is_default_ignorable(char) or unicode.char_width(char) == 0
}

expect Entry.from_typed("Ka", " -go  out\n", :suffix).label() == "-ka ‘go.out’"
expect Entry.from_typed("ka", " - ", :stem) fails Problem.no_gloss
expect Entry.from_typed(" ", "go", :stem) fails Problem.no_headword
expect Entry.from_typed("ka", " ?go", :stem) fails Problem.like_a_guess
expect Entry.from_typed("ka", each("\u{200b}", "\u{2060} \u{ad}"), :stem) fails Problem.no_gloss
expect Entry.from_typed("ka", "\u{feff}?go", :stem) fails Problem.like_a_guess

// Persian needs this joiner inside a word.
expect Entry.from_typed("ka", "می\u{200c}رود", :stem).gloss == "می\u{200c}رود"
