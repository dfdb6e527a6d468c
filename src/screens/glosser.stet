// Asks for the entry of each piece of a word in turn. Nothing is confirmed until the last.
import unicode
import extra/tui { Editor, Event, Style }
import /src/entry { Entry, Kind }
import /src/guess { Piece }
import /src/lexicon { Lexicon }
import /src/page { Page, Room, Row, Span, span }
import /src/spelling
import ./screen { Outcome }

pub type Glosser {
  pieces: List<Piece>,
  waiting: List<Size>,  // The pieces that are still to be asked about.
  typed: Editor = Editor.new([]),
  kind: Kind? = none,  // Set if the user has overruled the likely kind.
  selected: Size = 0,
}

pub fn Glosser.for_all(pieces: [Piece]) -> Glosser {
  Glosser { pieces, waiting: List.filled_by(pieces.size, at => at) }
}

pub fn Glosser.for_unknown(pieces: [Piece]) -> Glosser {
  var glosser = Glosser.for_all(pieces)
  glosser.waiting.retain(at => pieces[at].entry is none)
  glosser
}

pub fn Glosser.handle(edit self, event: Event, lexicon: Lexicon) -> Outcome {
  match event {
    :key(:enter, :plain) => return @choose(lexicon)
    :key(:up, :plain) => @selected = max(@selected - 1, 0)
    :key(:down, :plain) => if @selected + 1 < @offers(lexicon).size { @selected += 1 }
    :key(:tab, :plain) => (@kind, @selected) = (@new_kind().next(), 0)
    else => if @typed.handle_event(event) { @selected = 0 }
  }

  :stay
}

fn Glosser.choose(edit self, lexicon: Lexicon) -> Outcome {
  chosen = (@offers(lexicon).get(@selected) else @new_entry()) catch problem {
    return :refuse(problem.message)
  }

  @pieces[@waiting[0]].entry = chosen
  if @waiting.size == 1 {
    return :confirm(guess.as_morphs(@pieces) else panic("each piece has been given an entry"))
  }

  self = Glosser { pieces: @pieces, waiting: copy @waiting[1..] }
  :stay
}

fn Glosser.piece(self) -> read Piece { @pieces[@waiting[0]] }

fn Glosser.new_entry(self) -> Entry { Entry.from_typed(@piece().form, @typed.text(), @new_kind()) }

// By convention, a grammatical gloss such as PST or 3sg is in capitals or starts with a digit.
fn Glosser.new_kind(self) -> Kind {
  if @kind is some(chosen) { return chosen }

  gloss = @typed.text()
  is_capitals = gloss == unicode.upper(gloss) and gloss != unicode.lower(gloss)
  is_grammatical = is_capitals or gloss.get(0) is some('0'..='9')
  if is_grammatical and @affix_place() is some(affix) { affix } else { :stem }
}

// Returns the kind of affix whose place the piece is in, or none if it's the whole word.
fn Glosser.affix_place(self) -> Kind? {
  if @pieces.size == 1 { return none }

  at = @waiting[0]
  follows_stem = @pieces[..at].any(piece => piece.entry?.kind != :prefix)
  if follows_stem or at == @pieces.size - 1 { :suffix } else { :prefix }
}

// Whether it's the kind that the user chose, or else one that suits the piece's place.
fn Glosser.fits(self, kind: Kind) -> Bool {
  if @kind is some(chosen) { return kind == chosen }
  kind == :stem or @affix_place() is not some(affix) or kind == affix
}

// Until a gloss is typed, these are the entries that have had this form. Then they're the entries
// with that gloss that fit, a new entry, and the others whose glosses start that way.
fn Glosser.offers(self, lexicon: Lexicon) -> List<Entry> {
  // Typing a gloss and pressing Enter puts no affix in the wrong place, unless Tab chose its kind.
  claim if not @typed.text().is_blank() and result.first() is some(first) {
    first.kind == @kind or not is_out_of_place(first.kind, @pieces, @waiting[0])
  }

  alike = lexicon.entries_spelled(@piece().form).map(pair => pair.0)
  var offers = List<Entry>()
  fresh = @new_entry() catch _ {
    if not @typed.text().is_blank() { return [] }
    if @piece().entry is some(shown) { offers.push(shown) }
    for entry in alike { offers.push_unique(entry) }
    return offers
  }

  start = spelling.key(fresh.gloss)
  similar = lexicon.all_entries().filter(entry => spelling.key(entry.gloss).starts_with(start))
  for entry in alike {
    if entry.gloss == fresh.gloss and @fits(entry.kind) { offers.push(entry) }
  }

  for entry in similar {
    if entry.gloss == fresh.gloss and entry.kind == fresh.kind { offers.push_unique(entry) }
  }

  offers.push_unique(fresh)
  offers + similar.filter(entry => not offers.has(entry))
}

spec fn is_out_of_place(kind: Kind, pieces: [Piece], at: Int) -> Bool {
  is_for_suffix = at == pieces.size - 1
    or any i, piece in pieces { i < at and piece.entry?.kind != :prefix }
  pieces.size > 1 and if is_for_suffix { kind == :prefix } else { kind == :suffix }
}

pub fn Glosser.page(self, take text: Page, lexicon: Lexicon, room: Room) -> Page {
  offers = @offers(lexicon)
  rows = page.columns(List.filled_by(offers.size, at => {
    [
      page.pointer(at == @selected),
      span(offers[at].label()),
      span(@describe(offers[at], lexicon), page.muted),
    ]
  }))

  var panel: List<Row> = [
    page.field("Gloss for {@piece().form}: ", @typed, room.width),
    @progress(),
  ]
  panel.append(page.list(rows, @selected, page.panel_height - 2))
  Page {
    ..text,
    panel,
    keys: "Type a gloss  ↑↓ entry  Tab prefix/stem/suffix  Enter choose  Esc back",
  }
}

fn Glosser.progress(self) -> Row {
  var spans = List<Span>()
  for at, piece in @pieces {
    spans.push(span(piece.form, Style { reverse: at == @waiting[0] }))
    spans.push(
      span(
        if piece.entry is some(entry) and not @waiting.has(at) {
          " ‘{entry.gloss}’  "
        } else {
          "  "
        }
      )
    )
  }

  page.row(spans)
}

fn Glosser.describe(self, entry: Entry, lexicon: Lexicon) -> Text {
  variants = lexicon.variants(entry)
  if variants.is_empty() { return "a new {entry.kind.name}" }

  form = spelling.key(@piece().form)
  known = lexicon.describe_variants(entry)
  if variants.any(pair => pair.0 == form) { known } else { "a new variant, beside {known}" }
}
