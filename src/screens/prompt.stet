// Asks for one line of text.
import unicode
import extra/tui { Editor, Event }
import /src/desk { Desk }
import /src/page { Page, Room }
import ./concordance { Concordance }
import ./screen { Outcome }

pub table Question | label: Str {
  translation      | "Free translation: "
  search           | "Search words, glosses and translations: "
}

pub type Prompt { pub readonly question: Question, typed: Editor }

pub fn Prompt.new(question: Question, text: Str = "") -> Prompt {
  Prompt { question, typed: Editor.with_text(text, []) }
}

pub fn Prompt.handle(edit self, event: Event, desk: Desk) -> Outcome {
  if event is not :key(:enter, :plain) {
    _ = @typed.handle_event(event)
    return :stay
  }

  // A paste may have brought line breaks.
  answer = unicode.words(@typed.text()).join(" ")
  match @question {
    :translation => :translate(answer)
    :search => :open(:concordance(Concordance.of_query(answer, desk)))
  }
}

pub fn Prompt.page(self, take text: Page, room: Room) -> Page {
  Page {
    ..text,
    panel: [page.field(@question.label, @typed, room.width)],
    keys: "Enter done  Esc cancel",
  }
}
