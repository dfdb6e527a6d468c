// Lists the lexicon. Typing narrows the list.
import extra/tui { Editor, Event }
import /src/desk { Desk }
import /src/entry { Entry }
import /src/interlinear
import /src/lexicon { Lexicon }
import /src/page { Page, Room, span }
import /src/search
import /src/spelling
import ./concordance { Concordance }
import ./screen { Outcome }

pub type Browser { filter: Editor = Editor.new([]), entries: List<Entry>, selected: Size = 0 }

pub fn Browser.new(lexicon: Lexicon) -> Browser { Browser { entries: lexicon.all_entries() } }

pub fn Browser.handle(edit self, event: Event, desk: Desk) -> Outcome {
  match event {
    :key(:enter, :plain) => if @entries.get(@selected) is some(entry) {
      return :open(:concordance(Concordance.of_entry(entry, desk)))
    }
    :key(key, :plain) if key is :up | :down | :page_up | :page_down => {
      @selected = page.move_in_list(key, @selected, @entries.size) else @selected
    }
    else => if @filter.handle_event(event) { @narrow(desk.lexicon) }
  }

  :stay
}

fn Browser.narrow(edit self, lexicon: Lexicon) {
  wanted = spelling.loose_key(@filter.text())
  @selected = 0
  @entries = lexicon.all_entries().filter(entry => {
    search.has(entry.label(), wanted)
      or lexicon.variants(entry).any(pair => search.has(pair.0, wanted))
  })
}

pub fn Browser.page(self, lexicon: Lexicon, room: Room) -> Page {
  rows = page.columns(List.filled_by(@entries.size, at => {
    entry = @entries[at]
    [
      page.pointer(at == @selected),
      span(tui.truncate(entry.kind.hyphenate(entry.headword), room.width / 4), page.bold),
      span(tui.truncate(entry.gloss, room.width / 4), interlinear.gloss_style),
      span(entry.kind.name, page.muted),
      span(lexicon.describe_variants(entry)),
    ]
  }))

  Page {
    title: "Lexicon: {@entries.size.with_noun("entry", "entries")}",
    body: page.list(rows, @selected, room.height),
    panel: [page.field("Find a form or a gloss: ", @filter, room.width)],
    keys: "↑↓ move  Enter show its uses  Esc back",
  }
}
