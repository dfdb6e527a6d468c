// Places the boundaries in one word.
import extra/tui { Event, Style }
import /src/guess { Piece }
import /src/page { Page, Room, Span, span }
import /src/spelling { Cut }
import ./glosser { Glosser }
import ./screen { Outcome, Screen }

pub type Splitter {
  word: Text,
  points: List<Cut>,                // Before each letter, and then at the word's end.
  is_cut: List<Bool>,               // For each of the points.
  caret: Size = 1,                  // One of the points inside the word.
  hints: Map<(Size, Size), Piece>,  // The pieces that it opened with, by their start and end.
}

// Starts from the boundaries that are on show. A word of one letter has none to place.
pub fn open(word: Str, shown: [Piece]) -> Screen {
  points = spelling.cut_points(word)
  if points.size <= 2 { return :glosser(Glosser.for_all(shown)) }

  var hints = Map<(Size, Size), Piece>(), ends = Set<Size>()
  for at, (start, end) in spelling.extents(shown.map(piece => piece.form), word) {
    hints[(start, end)] = shown[at]
    ends.add(end)
  }

  :splitter(Splitter { is_cut: points.map(point => ends.has(point.end)), word, points, hints })
}

pub fn Splitter.handle(edit self, event: Event) -> Outcome {
  :key(key, :plain) = event else return :stay
  match key {
    :left | :char('h') => @caret = max(@caret - 1, 1)
    :right | :char('l') => @caret = min(@caret + 1, @points.size - 2)
    :char(' ' | '-') => @is_cut[@caret] = not @is_cut[@caret]
    :char('x') => for at in 1..@points.size - 1 { @is_cut[at] = false }
    :enter => return :open(:glosser(Glosser.for_all(@pieces())))
    else => {}
  }

  :stay
}

// A piece whose boundaries haven't moved keeps its entry, as the first one to be offered.
fn Splitter.pieces(self) -> List<Piece> {
  var pieces = List<Piece>(), start = 0
  for at, point in @points {
    if not @is_cut[at] { continue }
    pieces.push(@hints.get((start, point.end)) else Piece { form: @word[start..point.end] })
    start = point.start
  }

  pieces
}

// A hyphen that stays inside a morpheme is spaced as its letters are.
fn Splitter.gap(self, at: Size) -> Str {
  if @is_cut[at] { "-" } else if @points[at].has_hyphen() { " - " } else { " " }
}

pub fn Splitter.page(self, take text: Page, room: Room) -> Page {
  // A letter and the gap after it take up to three columns, or five with a hyphen in the gap.
  widest = if @points.any(point => point.has_hyphen()) { 5 } else { 3 }
  letters_in_view = max(room.width / widest, 2)
  first = max(@caret + 1 - letters_in_view, 0)

  var spaced = List<Span>()
  for at in first..min(first + room.width, @points.size - 1) {
    if at > first { spaced.push(span(@gap(at), Style { reverse: at == @caret })) }

    spaced.push(span(@word[@points[at].start..@points[at + 1].end], page.bold))
  }

  Page {
    ..text,
    panel: [
      [span("Place the boundaries.")],
      [],
      page.row(spaced),
      [],
      [span(@pieces().map(piece => spelling.visible(piece.form)).join("-"), page.muted)],
    ],
    keys: "←→ move  Space boundary  x remove all  Enter gloss  Esc cancel",
  }
}
