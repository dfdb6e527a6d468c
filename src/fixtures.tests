// Short ways to write glossed text in tests.
import ./desk { Desk, Place }
import ./entry { Entry, Kind }
import ./guess
import ./lexicon { Lexicon }
import ./sentence { Morph, Sentence }
import ./spelling
import ./transcription

// Reads "su:drink", "ni<1SG" for a prefix or "ka>PST" for a suffix. "ga/ka>PST" is a variant
// of -ka.
pub fn morph(written: Str) -> Morph {
  at = written.bytes.find_where(byte => byte is '<' | ':' | '>') else panic("it has no gloss")
  kind: Kind = match written[at] {
    '<' => :prefix
    '>' => :suffix
    else => :stem
  }

  (form, headword) = written[..at].cut('/')
  gloss = written[at + 1..]
  Morph { form, entry: Entry { headword: spelling.key(headword else form), gloss, kind } }
}

pub fn morphs(written: Str) -> List<Morph> { written.split('-').map(one => morph(one)) }

// Reads lines of words such as "ni<1SG-su:drink". A word with no gloss is left unconfirmed. What
// follows a tab is a translation that was typed.
pub fn glossed(lines: Str) -> List<Sentence> {
  var sentences = List<Sentence>()
  for row in lines.lines() {
    (line, typed) = row.cut('\t')
    words = line.words().list()
    plain = words.map(word => {
      if word.has(':') { morphs(word).map(one => one.form).join("") } else { copy word }
    })

    var sentence = Sentence.parse(plain.join(" ")) else continue
    for at, word in words {
      if word.has(':') { sentence.set_morphs(at, morphs(word)) }
    }

    sentence.set_translation(typed else "")
    sentences.push(sentence.moved_to("text", sentences.size + 1, ""))
  }

  sentences
}

// Writes a sentence as `glossed` reads it, but with its punctuation, and "old: " if it's that.
pub fn described(sentence: Sentence) -> Text {
  words = sentence.words.map(word => {
    analysis = word.morphs.map(one => {
      "{one.form}{["<", ":", ">"][Int(one.entry.kind)]}{one.entry.gloss}"
    })

    "{word.before}{if word.is_confirmed() { analysis.join("-") } else { word.text }}{word.after}"
  })

  typed = if sentence.own_translation is some(own) { "\t{own}" } else { "" }
  "{if sentence.is_old() { "old: " } else { "" }}{words.join(" ")}{typed}"
}

// Returns the sentences once their text's file has been edited to read like this.
pub fn revised(take sentences: List<Sentence>, file: Str, name: Str = "text") -> List<Sentence> {
  _ = transcription.merge_all(edit sentences, [transcription.parse(name, file)])
  sentences
}

// Returns the guesses at a word, best first, each as in "tupa:? ka:LOC".
pub fn ranked(evidence: [Sentence], word: Str) -> List<Text> {
  guess.guesses(Lexicon.of(evidence), word).map(found => {
    found.pieces.map(piece => "{piece.form}:{piece.entry?.gloss else "?"}").join(" ")
  })
}

pub fn desk_with(lines: Str) -> Desk { Desk.new(glossed(lines)) }

pub fn place(sentence: Size, word: Size = 0) -> Place { Place { sentence, word } }

// Words for drawn texts. They have variants, look-alikes, accents, wide letters and long parts, and
// the unconfirmed ones can be guessed from the others.
pub table Token | written: Str {
  drank         | "su:drink-ka>PST"
  sang          | "a<3SG-kɔ̃́:sing-ga/ka>PST"
  at_river      | "Tɔ̃́:river-ga/ka>LOC"
  at_hill       | "山:hill-ka>LOC"
  past          | "ka:PST"
  bird          | "nisu:bird"
  i_drink       | "ni<1SG-su:drink"
  ate           | "be\u{301}:mange\u{301}-ka>PST"
  long          | "ŋɔ́riŋɔ́riŋɔ́ri:youngest.grandchild-ka>PST"
  ambiguous     | "nisu"
  built         | "«nikɔ̃́ka»,"
  half          | "tu山pɛ̀ga"
  unknown       | "ɛ́"
}

pub type Tokens = List<Token> where 1 <= it.size <= 6
pub type Corpus = List<Tokens> where 1 <= it.size <= 5

// Returns the text for `glossed`.
pub fn written(corpus: [List<Token>]) -> Text {
  corpus.map(tokens => tokens.map(token => token.written).join(" ")).join("\n")
}
