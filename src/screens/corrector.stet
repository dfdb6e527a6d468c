// Edits an entry. Nothing changes until the preview that follows.
import extra/tui { Editor, Event, Style }
import /src/desk { Desk }
import /src/entry { Entry, Kind }
import /src/page { Page, Room, Row, span }
import ./preview { Preview }
import ./screen { Outcome }

type Field = gloss | headword | kind

pub type Corrector {
  from: Entry,
  gloss: Editor,
  headword: Editor,
  kind: Kind,
  focus: Field = :gloss,
}

pub fn Corrector.new(from: Entry) -> Corrector {
  Corrector {
    gloss: Editor.with_text(from.gloss, []),
    headword: Editor.with_text(from.headword, []),
    kind: from.kind,
    from,
  }
}

pub fn Corrector.handle(edit self, event: Event, desk: Desk) -> Outcome {
  match event {
    :key(:enter, :plain) => return @submit(desk)
    :key(:tab | :down, :plain) => @move_focus(1)
    :key(:up, :plain) | :key(:tab, :shift) => @move_focus(-1)
    else => match @focus {
      :gloss => _ = @gloss.handle_event(event)
      :headword => _ = @headword.handle_event(event)
      :kind => if event is :key(:char(' ') | :left | :right, :plain) { @kind = @kind.next() }
    }
  }

  :stay
}

fn Corrector.move_focus(edit self, step: Int) {
  @focus = Field.all[(Int(@focus) + step).floor_mod(Field.all.size)]
}

fn Corrector.submit(self, desk: Desk) -> Outcome {
  to = Entry.from_typed(@headword.text(), @gloss.text(), @kind) catch problem {
    return :refuse(problem.message)
  }

  if to == @from { return :refuse("Nothing has been changed yet.") }
  :open(:preview(Preview.new(@from, to, desk)))
}

pub fn Corrector.page(self, take behind: Page, room: Room) -> Page {
  kinds = Kind.all.map(kind => {
    span(" {kind.name} ", Style { dim: kind != @kind, reverse: kind == @kind and @focus == :kind })
  })

  Page {
    ..behind,
    panel: [
      [span("Correct {@from.label()}")],
      [],
      @text_field(:gloss, "Gloss:     ", @gloss, room),
      @text_field(:headword, "Headword:  ", @headword, room),
      page.row([span("Kind:     ", page.bold)] + kinds),
    ],
    keys: "Tab next field  Ctrl-U erase  Space change kind  Enter preview  Esc back",
  }
}

fn Corrector.text_field(self, field: Field, label: Str, typed: Editor, room: Room) -> Row {
  page.field(label, typed, room.width).filter(one => field == @focus or not one.has_cursor)
}
