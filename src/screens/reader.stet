// The main screen: the glossed text, with a cursor on one morpheme of one word.
import extra/tui { Key, Style }
import /src/desk { Desk, Place }
import /src/guess { Guess, Piece }
import /src/interlinear { Focus, Part }
import /src/page { Block, Page, Room, Row, Span, span }
import /src/sentence { Morph, Word }
import /src/spelling

// `choice` is the rank of the guess that's shown for the cursor's word. Other words show their
// best.
pub data Reader { place: Place = Place {}, morph: Size = 0, choice: Size = 0 }

// Returns false if this isn't a key that moves the cursor.
pub fn Reader.move(edit self, key: Key, desk: Desk) -> Bool {
  match key {
    :left | :char('h') => @go_to(desk.word_before(@place) else @place)
    :right | :char('l') => @go_to(desk.word_after(@place) else @place)
    :char('n') => @go_to(desk.unconfirmed_after(@place) else @place)
    :char(',') => @morph = (@morph - 1).floor_mod(@pieces(desk).size)
    :char('.') => @morph = (@morph + 1) % @pieces(desk).size
    :tab => @turn_guesses(1, desk)
    else => {
      sentence = page.move_in_list(key, @place.sentence, desk.sentences.size) else return false
      @go_to(Place { sentence })
    }
  }

  true
}

pub fn Reader.go_to(edit self, place: Place) { self = Reader { place } }

pub fn Reader.turn_guesses(edit self, step: Int, desk: Desk) {
  if desk.word(@place).is_confirmed() { return }
  self = Reader { place: @place, choice: (@choice + step).floor_mod(@guesses(desk).size) }
}

pub fn Reader.guesses(self, desk: Desk) -> List<Guess> {
  guess.guesses(desk.lexicon, desk.word(@place).text)
}

// Returns the morphemes that are shown for the cursor's word.
pub fn Reader.pieces(self, desk: Desk) -> List<Piece> {
  word = desk.word(@place)
  if not word.is_confirmed() { return @guesses(desk)[@choice].pieces }
  word.morphs.map(morph => Piece { form: morph.form, entry: morph.entry })
}

// Returns the guesses on show in the cursor's sentence that have no unknown piece, by word.
pub fn Reader.complete_guesses(self, desk: Desk) -> List<(Size, List<Morph>)> {
  var complete = List<(Size, List<Morph>)>()
  for at, word in desk.sentences[@place.sentence].words {
    if word.is_confirmed() { continue }
    shown = guess.guesses(desk.lexicon, word.text)[@choice_at(Place { ..@place, word: at })]
    if guess.as_morphs(shown.pieces) is some(morphs) { complete.push((at, morphs)) }
  }

  complete
}

fn Reader.choice_at(self, place: Place) -> Size {
  if place == @place { @choice } else { 0 }
}

pub fn Reader.page(self, desk: Desk, room: Room) -> Page {
  total = desk.sentences.sum(sentence => sentence.words.size)
  Page {
    title: "{desk.lexicon.word_count} of {total} words confirmed",
    body: page.window(desk.sentences.size, @place.sentence, room.height, at => {
      @block(desk, at, room.width)
    }),
    panel: @panel(desk),
    keys: if desk.word(@place).is_confirmed() {
      ", . morpheme  c uses  r correct  b split  x clear  u undo  ? keys  q quit"
    } else {
      "Enter accept  Tab next guess  b split  t translate  u undo  ? keys  q quit"
    },
  }
}

fn Reader.block(self, desk: Desk, at: Size, width: Size) -> Block {
  sentence = desk.sentences[at]
  stacks = List.filled_by(sentence.words.size, word => {
    interlinear.stack(sentence.words[word], desk.lexicon, @choice_at(Place { sentence: at, word }))
  })

  heading = span(sentence.label(), page.muted)
  focus = if at == @place.sentence { Focus { word: @place.word, morph: @morph } } else { none }
  interlinear.block(heading, sentence, stacks, focus, width, (word, part) => {
    @style(sentence.words[word], Place { sentence: at, word }, part)
  })
}

fn Reader.style(self, word: Word, place: Place, part: Part) -> Style {
  usual = interlinear.usual_style(word, part)
  if place != @place { return usual }

  match part {
    :word => Style { ..usual, reverse: true }
    :form(morph) | :gloss(morph) => Style { ..usual, underline: morph == @morph }
  }
}

fn Reader.panel(self, desk: Desk) -> List<Row> {
  word = desk.word(@place)
  if not word.is_confirmed() {
    heading = page.row([span(word.text, page.bold), span(" isn't confirmed. Guesses:")])
    found = @guesses(desk)
    return [heading] + page.columns(List.filled_by(found.size, at => @guess_cells(found[at], at)))
  }

  heading = page.row([span(word.text, page.bold), span(" is confirmed. In the lexicon:")])
  entries = page.columns(List.filled_by(word.morphs.size, at => {
    entry = word.morphs[at].entry
    [
      page.pointer(at == @morph),
      span(entry.label()),
      span(desk.lexicon.describe_variants(entry), page.muted),
    ]
  }))

  [heading] + page.list(entries, @morph, page.panel_height - 1)
}

fn Reader.guess_cells(self, shown: Guess, rank: Size) -> List<Span> {
  reason = if shown.times_chosen > 0 {
    "chosen {shown.times_chosen.with_noun("time", "times")}"
  } else if shown.pieces.all(piece => piece.entry is not none) {
    "from known pieces"
  } else {
    "needs a gloss"
  }

  [
    page.pointer(rank == @choice),
    span("{rank + 1}", page.bold),
    span(
      shown.pieces.map(piece => spelling.visible(piece.form)).join("-"),
      interlinear.guess_style,
    ),
    span(
      shown.pieces.map(piece => piece.entry?.gloss else "???").join("-"),
      interlinear.guess_style,
    ),
    span(reason, page.muted),
  ]
}
