// Lists the old lines, and previews where their work would go, for the user to tick those to carry.
import unicode
import extra/tui { Event, Style }
import /src/carry { Carry, moves_match }
import /src/desk { Desk, Place }
import /src/interlinear { Focus, Part }
import /src/layout { Stack }
import /src/lexicon { Lexicon }
import /src/page { Block, Page, Room, Row, span }
import /src/sentence { Sentence, Word }
import ./checklist { Checklist, Item }
import ./screen { Outcome }

const carried_style = Style { color: :magenta, bold: true }
const dropped_style = Style { color: :red, bold: true }

// This is in the text itself, so it shows without colors. A gloss has no spaces, so can't be it.
const dropped_mark = " [dropped]"

data OldLine { planned: Carry, is_set_aside: Bool = false }

// All that's shown of an old line comes from this, and so does what Enter does with it.
fn OldLine.carry(self) -> Carry {
  if @is_set_aside { Carry { line: @planned.line } } else { @planned }
}

// `focus` is the word to keep in view, if the preview is taller than the screen. It counts through
// the selected old line, and then the lines that it's paired with.
pub type Review { list: Checklist<OldLine>, focus: Size = 0 }

// What each ticked line would carry.
pub spec fn Review.ticked(self) -> [Carry] {
  @list.items.filter(item => item.is_ticked).map(item => {
    if item.value.is_set_aside {
      Carry { line: item.value.planned.line }
    } else {
      item.value.planned
    }
  })
}

// Returns none if the desk has no old lines.
pub fn Review.open(desk: Desk) -> Review? {
  // The review has every old line, and no other.
  claim every at, sentence in desk.sentences {
    (sentence.number is none)
      == (result is some(review)
        and any item in review.list.items { item.value.planned.line == at })
  }

  // It only offers to move a word's analysis to a word of the same form.
  claim if result is some(review) {
    every item in review.list.items {
      moves_match(item.value.planned.moves, item.value.planned.line, desk.sentences)
    }
  }

  items = carry.plan(desk.sentences).map(planned => {
    Item { is_ticked: planned.moves_work(), value: OldLine { planned } }
  })

  if items.is_empty() { none } else { Review { list: Checklist { items } } }
}

pub fn Review.handle(edit self, event: Event, desk: Desk) -> Outcome {
  // Only Space, a and n change a tick. Only x sets pairs aside, and just the selected line's.
  claim @list.items.size == old @list.items.size and every at, was in old @list.items {
    now = @list.items[at]
    is_switched = event is :key(:char('x'), :plain) and at == old @list.selected
    now.value.planned == was.value.planned
      and now.value.is_set_aside == (was.value.is_set_aside != is_switched)
      and now.is_ticked == (old @list).is_ticked_after(event, at)
  }

  // Enter asks for just the ticked lines to be carried, if there are any.
  claim if event is :key(:enter, :plain) and (old self).ticked().size > 0 {
    result is :carry(carries) and carries == (old self).ticked()
  } else {
    result is :stay | :refuse(_)
  }

  :key(key, :plain) = event else return :stay
  match key {
    :char('x') => {
      edit line = @list.items[@list.selected].value
      line.is_set_aside = not line.is_set_aside
      @focus = 0
    }
    :enter if @carries().is_empty() => return :refuse("No old line is ticked.")
    :enter => return :carry(@carries())
    :left | :char('h') => @focus = max(@focus - 1, 0)
    :right | :char('l') => if @focus + 1 < @words_shown(desk).size { @focus += 1 }
    else => if @list.move(key) { @focus = 0 } else { @list.tick(key) }
  }

  :stay
}

fn Review.carries(self) -> List<Carry> { @list.ticked().map(line => line.carry()) }

// Returns the selected old line, and then those that it's paired with.
fn Review.lines_shown(self) -> List<Size> {
  selected = @list.current().value.carry()
  [selected.line] + selected.partners
}

// Here a place's sentence is its position among the lines that are shown.
fn Review.words_shown(self, desk: Desk) -> List<Place> {
  var places = List<Place>()
  for sentence, at in @lines_shown() {
    places.append(List.filled_by(desk.sentences[at].words.size, word => Place { sentence, word }))
  }

  places
}

pub fn Review.page(self, desk: Desk, room: Room) -> Page {
  (carries, shown, focus) = (@carries(), @lines_shown(), @words_shown(desk)[@focus])
  (carried, dropped) = carry.count_words(desk.sentences, carries)
  ticked =
    "{carries.size.with_commas()} of {@list.items.size.with_noun("old line", "old lines")} ticked"
  Page {
    title: "{ticked}: {describe_counts(carried, dropped)}",
    body: page.window(shown.size, focus.sentence, room.height, at => {
      word = if at == focus.sentence { Focus { word: focus.word } } else { none }
      if at == 0 {
        old_block(@list.current(), word, desk, room.width)
      } else {
        new_block(shown[at], carries, word, desk, room.width)
      }
    }),
    panel: @list.window(page.panel_height, at => {
      Block { rows: [list_row(@list.items[at], at == @list.selected, desk, room.width)] }
    }),
    keys: "↑↓ line  ←→ word  Space tick  a all  n none  x pairs  Enter apply  Esc back",
  }
}

pub fn describe_counts(carried: Int, dropped: Int) -> Text {
  "{carried.with_noun("word", "words")} carried, {dropped.with_commas()} dropped"
}

fn list_row(item: Item<OldLine>, is_selected: Bool, desk: Desk, width: Size) -> Row {
  (one, sentence) = (item.value.carry(), desk.sentences[item.value.planned.line])
  var summary = "{item.box()} "
  summary.add(describe_counts(one.moves.size, one.words_dropped(desk.sentences)))
  if one.translation_to is not none { summary.add(", translation carried") }
  if one.drops_translation(desk.sentences) { summary.add(", translation dropped") }

  page.row([
    span(summary, Style { bold: true, reverse: is_selected }),
    span("  {unicode.truncate_start(sentence.source, width / 5)}  ", page.muted),
    span(tui.truncate(sentence.words.map(word => word.with_punctuation()).join(" "), width)),
  ])
}

// The old line, with a mark on whatever would be dropped.
fn old_block(item: Item<OldLine>, focus: Focus?, desk: Desk, width: Size) -> Block {
  one = item.value.carry()
  var sentence = desk.sentences[one.line], label = sentence.label()
  if one.partners.is_empty() {
    has_pairs = not item.value.planned.partners.is_empty()
    label.add(if has_pairs { ", pairs set aside" } else { ", no pair" })
  }

  if not item.is_ticked { label.add(", stays unless ticked") }

  var below = List<Row>()
  if one.drops_translation(desk.sentences) {
    below = page.paragraph("‘{sentence.translation()}’{dropped_mark}", dropped_style, width)
    sentence.set_translation("")
  }

  dropped = one.drops_words(desk.sentences)
  stacks = List.filled_by(sentence.words.size, word => {
    marked_stack(sentence.words[word], dropped[word], desk.lexicon)
  })

  heading = span(label, page.muted)
  interlinear.block(heading, sentence, stacks, focus, width, below, (word, part) => {
    for_gloss = if dropped[word] { dropped_style } else { none }
    style(sentence.words[word], part, word == focus?.word, for_gloss)
  })
}

fn marked_stack(word: Word, is_dropped: Bool, lexicon: Lexicon) -> Stack {
  claim word.is_confirmed() or every shown in result.morphs { shown.gloss.starts_with("?") }
  claim if word.is_confirmed() {
    result.morphs.size == word.morphs.size and every at, morph in word.morphs {
      is_marked = is_dropped and at == word.morphs.size - 1
      result.morphs[at].form == morph.form
        and result.morphs[at].gloss
          == if is_marked { morph.entry.gloss + dropped_mark } else { morph.entry.gloss }
    }
  }

  var stack = interlinear.stack(word, lexicon)
  if is_dropped { stack.morphs[stack.morphs.size - 1].gloss.add(dropped_mark) }
  stack
}

// A paired line as Enter would leave it, with the work of every old line that's ticked.
fn new_block(at: Size, carries: [Carry], focus: Focus?, desk: Desk, width: Size) -> Block {
  was = desk.sentences[at]
  versions = carry.versions(desk.sentences, carries.filter(one => one.partners.has(at)))
  sentence = versions.get(at) else was
  stacks = sentence.words.map(word => interlinear.stack(word, desk.lexicon))
  heading = span("→ {sentence.label()}", page.muted)
  interlinear.block(heading, sentence, stacks, focus, width, (word, part) => {
    for_gloss = if sentence.words[word] != was.words[word] { carried_style } else { none }
    style(sentence.words[word], part, word == focus?.word, for_gloss)
  })
}

// `for_gloss` is none if the word's glosses have their usual style.
fn style(word: Word, part: Part, is_in_focus: Bool, for_gloss: Style?) -> Style {
  usual = interlinear.usual_style(word, part)
  match part {
    :word => Style { ..usual, underline: is_in_focus }
    :form(_) => usual
    :gloss(_) => for_gloss else usual
  }
}
