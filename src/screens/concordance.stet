// Lists the uses of an entry, or what a search found, each in the middle of its sentence.
import unicode
import extra/tui { Event, Style, display_width }
import /src/desk { Desk }
import /src/entry { Entry }
import /src/interlinear
import /src/layout
import /src/page { Block, Page, Room, Row, Span, span }
import /src/search { Hit }
import ./corrector { Corrector }
import ./screen { Outcome }

const found_style = Style { color: :magenta, bold: true, underline: true }

pub type Concordance { title: Text, entry: Entry? = none, hits: List<Hit>, selected: Size = 0 }

pub fn Concordance.of_entry(entry: Entry, desk: Desk) -> Concordance {
  hits = search.uses_of(entry, desk.sentences)
  uses = hits.size.with_noun("confirmed use", "confirmed uses")
  Concordance {
    title: "{entry.label()}: {uses}, as {desk.lexicon.describe_variants(entry)}",
    entry,
    hits,
  }
}

pub fn Concordance.of_query(query: Str, desk: Desk) -> Concordance {
  hits = search.matches(query, desk.sentences)
  Concordance { title: "Search for “{query}”: {hits.size.with_noun("match", "matches")}", hits }
}

pub fn Concordance.handle(edit self, event: Event) -> Outcome {
  :key(key, :plain) = event else return :stay
  if key == :enter and @hits.get(@selected) is some(hit) { return :jump(hit) }
  if key == :char('r') and @entry is some(entry) { return :open(:corrector(Corrector.new(entry))) }

  @selected = page.move_in_list(key, @selected, @hits.size) else @selected
  :stay
}

pub fn Concordance.page(self, desk: Desk, room: Room) -> Page {
  Page {
    title: @title,
    body: page.window(@hits.size, @selected, room.height, at => {
      Block { rows: [in_context(@hits[at], at == @selected, desk, room.width)] }
    }),
    panel: if @hits.get(@selected) is some(hit) { glossed_line(hit, desk, room.width) } else { [] },
    keys: "↑↓ move  Enter go there  {if @entry is none { "" } else { "r correct the entry  " }}Esc back",
  }
}

// Each row's word starts in the same column, with the words before it to the left.
fn in_context(hit: Hit, is_selected: Bool, desk: Desk, width: Size) -> Row {
  sentence = desk.sentences[hit.place.sentence]
  words = sentence.words.map(word => word.with_punctuation())
  label = unicode.truncate_start(sentence.label(), width / 5)
  middle = width / 2
  before = unicode.truncate_start(words[..hit.place.word].join(" "), max(middle - width / 5 - 4, 0))

  word = desk.word(hit.place)
  var spans: List<Span> = [span(word.before)]
  if not word.is_confirmed() { spans.push(span(word.text, found_style)) }
  for at, morph in word.morphs {
    if at > 0 { spans.push(span("-")) }
    spans.push(span(morph.form, if (hit.morph else at) == at { found_style } else { page.bold }))
  }

  spans.push(span("{word.after} {words[hit.place.word + 1..].join(" ")}"))

  var row: Row = [
    page.pointer(is_selected),
    Span { column: 2, text: label, style: Style { dim: not is_selected, reverse: is_selected } },
    Span { ..span(before), column: max(middle - 1 - display_width(before), 0) },
  ]
  row.append(page.row(spans).map(one => Span { ..one, column: middle + one.column }))
  row
}

// Returns the line of the interlinear text that has the hit, and the sentence's translation.
fn glossed_line(hit: Hit, desk: Desk, width: Size) -> List<Row> {
  sentence = desk.sentences[hit.place.sentence]
  lines = layout.lay_out(sentence.words.map(word => interlinear.stack(word, desk.lexicon)), width)
  line = layout.line_of(lines, hit.place.word, hit.morph else 0) else panic("each word is laid out")
  interlinear.rows(sentence, lines[line..=line], width, (word, part) => {
    is_found = word == hit.place.word and match part {
      :word => hit.morph is none
      :form(morph) | :gloss(morph) => hit.morph == morph
    }

    if is_found { found_style } else { interlinear.usual_style(sentence.words[word], part) }
  })
}
