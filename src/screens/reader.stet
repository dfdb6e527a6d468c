// The main screen: the glossed text, with a cursor on one morpheme of one word.
import extra/tui { Key, Style }
import /src/desk { Desk, Place }
import /src/interlinear { Part }
import /src/layout
import /src/page { Block, Page, Room, Row, span }
import /src/sentence { Word }

const sentences_per_page = 5

pub data Reader { place: Place = Place {}, morph: Size = 0 }

// Returns false if this isn't a key that moves the cursor.
pub fn Reader.move(edit self, key: Key, desk: Desk) -> Bool {
  match key {
    :left | :char('h') => @go_to(desk.word_before(@place) else @place)
    :right | :char('l') => @go_to(desk.word_after(@place) else @place)
    :up | :char('k') => @go_to_sentence(@place.sentence - 1, desk)
    :down | :char('j') => @go_to_sentence(@place.sentence + 1, desk)
    :page_up => @go_to_sentence(@place.sentence - sentences_per_page, desk)
    :page_down => @go_to_sentence(@place.sentence + sentences_per_page, desk)
    :home | :char('g') => @go_to_sentence(0, desk)
    :end | :char('G') => @go_to_sentence(desk.sentences.size - 1, desk)
    :char('n') => @go_to(desk.unconfirmed_after(@place) else @place)
    :char(',') => @morph = (@morph - 1).floor_mod(@morph_count(desk))
    :char('.') => @morph = (@morph + 1) % @morph_count(desk)
    else => return false
  }

  true
}

pub fn Reader.go_to(edit self, place: Place) { self = Reader { place } }

fn Reader.go_to_sentence(edit self, at: Int, desk: Desk) {
  @go_to(Place { sentence: at.clamp(0, desk.sentences.size - 1) })
}

fn Reader.morph_count(self, desk: Desk) -> Size { interlinear.stack(desk.word(@place)).pairs.size }

pub fn Reader.page(self, desk: Desk, room: Room) -> Page {
  confirmed = desk.sentences.sum(sentence => sentence.words.count(word => word.is_confirmed()))
  total = desk.sentences.sum(sentence => sentence.words.size)
  Page {
    title: "{confirmed} of {total} words confirmed",
    body: page.window(desk.sentences.size, @place.sentence, room.height, at => {
      @block(desk, at, room.width)
    }),
    keys: "←→ word  ↑↓ sentence  , . morpheme  q quit",
  }
}

fn Reader.block(self, desk: Desk, at: Size, width: Size) -> Block {
  sentence = desk.sentences[at]
  lines = layout.lay_out(sentence.words.map(word => interlinear.stack(word)), width)

  var rows: List<Row> = [page.row([span("({at + 1})", page.muted)])]
  rows.append(interlinear.rows(sentence, lines, width, (word, part) => {
    @style(sentence.words[word], Place { sentence: at, word }, part)
  }))

  rows.push([])

  line = lines.find_where(one => {
    one.cells.any(cell => cell.word == @place.word and cell.morph == @morph)
  })

  Block { rows, focus: if line is some(found) { 2 + found * interlinear.rows_per_line } else { 0 } }
}

fn Reader.style(self, word: Word, place: Place, part: Part) -> Style {
  usual = interlinear.usual_style(word, part)
  if place != @place { return usual }

  match part {
    :word => Style { ..usual, reverse: true }
    :form(morph) | :gloss(morph) => Style { ..usual, underline: morph == @morph }
  }
}
