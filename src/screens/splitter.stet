// Places the boundaries in one word.
import extra/tui { Event, Style }
import /src/guess { Piece }
import /src/page { Page, Room, Span, span }
import /src/spelling
import ./glosser { Glosser }
import ./screen { Outcome, Screen }

pub type Splitter {
  word: Text,
  points: List<Size>,               // Where each letter starts, and then where the word ends.
  is_cut: List<Bool>,               // For each of the points.
  caret: Size = 1,                  // One of the points inside the word.
  hints: Map<(Size, Size), Piece>,  // The pieces that it opened with, by their start and end.
}

// Starts from the boundaries that are on show. A word of one letter has none to place.
pub fn open(shown: [Piece]) -> Screen {
  word = shown.map(piece => piece.form).join("")
  points = spelling.cut_points(word)
  if points.size <= 2 { return :glosser(Glosser.for_all(shown)) }

  var hints = Map<(Size, Size), Piece>(), ends = Set<Size>(), start = 0
  for piece in shown {
    hints[(start, start + piece.form.size)] = piece
    start += piece.form.size
    ends.add(start)
  }

  :splitter(Splitter { is_cut: points.map(point => ends.has(point)), word, points, hints })
}

pub fn Splitter.handle(edit self, event: Event) -> Outcome {
  :key(key, :plain) = event else return :stay
  match key {
    :left | :char('h') => @caret = max(@caret - 1, 1)
    :right | :char('l') => @caret = min(@caret + 1, @points.size - 2)
    :char(' ' | '-') => @is_cut[@caret] = not @is_cut[@caret]
    :char('x') => for at in 1..@points.size - 1 { @is_cut[at] = false }
    :enter => return :open(:glosser(Glosser.for_all(@pieces())))
    else => {}
  }

  :stay
}

// A piece whose boundaries haven't moved keeps its entry, as the first one to be offered.
fn Splitter.pieces(self) -> List<Piece> {
  var pieces = List<Piece>(), start = 0
  for at, end in @points {
    if not @is_cut[at] { continue }
    pieces.push(@hints.get((start, end)) else Piece { form: @word[start..end] })
    start = end
  }

  pieces
}

pub fn Splitter.page(self, take text: Page, room: Room) -> Page {
  // A letter and the gap after it take up to three columns.
  letters_in_view = max(room.width / 3, 2)
  first = max(@caret + 1 - letters_in_view, 0)

  var spaced = List<Span>()
  for at in first..min(first + room.width, @points.size - 1) {
    if at > first {
      spaced.push(span(if @is_cut[at] { "-" } else { " " }, Style { reverse: at == @caret }))
    }

    spaced.push(span(@word[@points[at]..@points[at + 1]], page.bold))
  }

  Page {
    ..text,
    panel: [
      [span("Place the boundaries.")],
      [],
      page.row(spaced),
      [],
      [span(@pieces().map(piece => piece.form).join("-"), page.muted)],
    ],
    keys: "←→ move  Space boundary  x remove all  Enter gloss  Esc cancel",
  }
}
