// Previews a correction in every sentence that it affects, for the user to tick those to change.
// The screen calls that picking.
import extra/tui { Event, Style }
import /src/desk { Desk }
import /src/entry { Entry }
import /src/interlinear { Focus }
import /src/layout { Stack }
import /src/lexicon { Lexicon }
import /src/page { Block, Page, Room, span }
import /src/search { Hit }
import /src/sentence { Sentence, Word }
import /src/sentence_specs { is_corrected }
import ./checklist { Checklist, Item }
import ./screen { Outcome }

const changing_style = Style { color: :magenta, bold: true, underline: true }
const staying_style = Style { underline: true }

// `list` has the sentences' positions on the desk. `use` is the one to keep in view, if the
// selected sentence is taller than the screen.
pub type Preview { from: Entry, to: Entry, list: Checklist<Size>, use: Size = 0 }
  // Each sentence has one box.
  claim every at, item in @list.items {
    every earlier in @list.items[..at] { earlier.value < item.value }
  }

pub spec fn Preview.is_ticked(self, sentence: Int) -> Bool {
  any item in @list.items { item.value == sentence and item.is_ticked }
}

// Whether `after` is `before` with the correction made in just the ticked sentences.
pub spec fn Preview.is_applied(self, before: [Sentence], after: [Sentence]) -> Bool {
  after.size == before.size and every at, was in before {
    if @is_ticked(at) { is_corrected(was, after[at], @from, @to) } else { after[at] == was }
  }
}

pub fn Preview.new(from: Entry, to: Entry, desk: Desk) -> Preview {
  // The preview has every sentence that uses the entry, and no other.
  claim every at, sentence in desk.sentences {
    sentence.uses(from) == any item in result.list.items { item.value == at }
  }

  claim result.from == from
    and result.to == to
    and every item in result.list.items { item.is_ticked }

  var items = List<Item<Size>>()
  for at, sentence in desk.sentences {
    if sentence.uses(from) { items.push(Item { value: at, is_ticked: true }) }
  }

  Preview { from, to, list: Checklist { items } }
}

pub fn Preview.handle(edit self, event: Event, desk: Desk) -> Outcome {
  claim @from == old @from and @to == old @to and @list.items.size == old @list.items.size

  // Only Space, a and n change a tick.
  claim every at, was in old @list.items {
    @list.items[at].value == was.value
      and @list.items[at].is_ticked == (old @list).is_ticked_after(event, at)
  }

  // Enter asks for just the ticked sentences to be corrected, if there are any.
  claim if event is :key(:enter, :plain) and any item in @list.items { item.is_ticked } {
    result is :correct(from, to, ticked)
      and from == @from
      and to == @to
      and every at: Size { ticked.has(at) == (old self).is_ticked(at) }
  } else {
    result is :stay | :refuse(_)
  }

  :key(key, :plain) = event else return :stay
  match key {
    :enter if @list.ticked().is_empty() => return :refuse("No sentence is picked.")
    :enter => return :correct(@from, @to, @list.ticked())
    :left | :char('h') => @use = max(@use - 1, 0)
    :right | :char('l') => if @use + 1 < @uses(desk).size { @use += 1 }
    else => if @list.move(key) { @use = 0 } else { @list.tick(key) }
  }

  :stay
}

pub fn Preview.page(self, desk: Desk, room: Room) -> Page {
  ticked = @list.ticked().size
  var summary =
    "{ticked.with_commas()} of {@list.items.size.with_noun("sentence", "sentences")} will change."
  if ticked < @list.items.size {
    summary.add(" The rest keep {@from.label()}, as an entry of its own.")
  }

  if desk.lexicon.uses(@to) > 0 {
    summary.add(" {@to.label()} is already in the lexicon, so these uses will join it.")
  }

  position = "{heading(@list.current(), desk)}, use {@use + 1} of {@uses(desk).size}"
  Page {
    title: "Correct {@from.label()} to {@to.label()}",
    body: @list.window(room.height, at => @block(at, desk, room.width)),
    panel: page.paragraph(position, page.bold, room.width)
      + page.paragraph(summary, Style {}, room.width),
    keys: "↑↓ sentence  ←→ use  Space pick  a all  n none  Enter apply  Esc back",
  }
}

fn Preview.block(self, at: Size, desk: Desk, width: Size) -> Block {
  item = @list.items[at]
  sentence = desk.sentences[item.value]

  stacks = sentence.words.map(word => @stack(word, item.is_ticked, desk.lexicon))
  top = span(heading(item, desk), Style { bold: true, reverse: at == @list.selected })
  focus = if at == @list.selected { @focus(desk) } else { none }
  interlinear.block(top, sentence, stacks, focus, width, (word, part) => {
    if part is :form(morph) | :gloss(morph) and @affects(sentence, word, morph) {
      return if item.is_ticked { changing_style } else { staying_style }
    }

    interlinear.usual_style(sentence.words[word], part)
  })
}

fn Preview.focus(self, desk: Desk) -> Focus {
  use = @uses(desk)[@use]
  Focus { word: use.place.word, morph: use.morph else 0 }
}

fn Preview.stack(self, word: Word, is_ticked: Bool, lexicon: Lexicon) -> Stack {
  // A guess stays marked, even if it's a guess at the entry that's being corrected.
  claim word.is_confirmed() or every shown in result.morphs { shown.gloss.starts_with("?") }

  // The change is shown under just the morphemes that it will reach.
  claim if word.is_confirmed() {
    result.morphs.size == word.morphs.size and every at, morph in word.morphs {
      will_change = is_ticked and morph.entry == @from
      result.morphs[at].form == morph.form
        and result.morphs[at].gloss
          == if will_change { @describe_change() } else { morph.entry.gloss }
    }
  }

  var stack = interlinear.stack(word, lexicon)
  for at, morph in word.morphs {
    if is_ticked and morph.entry == @from { stack.morphs[at].gloss = @describe_change() }
  }

  stack
}

fn heading(item: Item<Size>, desk: Desk) -> Text {
  "{item.box()} {desk.sentences[item.value].label()}"
}

// Returns the entry's uses in the selected sentence.
fn Preview.uses(self, desk: Desk) -> List<Hit> {
  at = @list.current().value
  search.uses_of(@from, desk.sentences[at..=at])
}

fn Preview.affects(self, sentence: Sentence, word: Size, morph: Size) -> Bool {
  sentence.words[word].morphs.get(morph)?.entry == @from
}

fn Preview.describe_change(self) -> Text {
  if @from.gloss == @to.gloss { "{@from.gloss}→{@to.label()}" } else { "{@from.gloss}→{@to.gloss}" }
}
