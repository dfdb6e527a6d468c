// The screens that open over the reader, and what they can ask of the app. None of them can change
// the desk itself.
import extra/tui { Event }
import /src/desk { Desk }
import /src/page { Page, Room }
import /src/search { Hit }
import /src/sentence { Morph }
import ./browser { Browser }
import ./concordance { Concordance }
import ./glosser { Glosser }
import ./prompt { Prompt }
import ./reader { Reader }
import ./splitter { Splitter }

pub type Screen =
  | splitter(Splitter)
  | glosser(Glosser)
  | prompt(Prompt)
  | concordance(Concordance)
  | browser(Browser)

pub type Outcome =
  | stay
  | refuse(Text)
  | open(Screen)
  | confirm(List<Morph>)
  | translate(Text)
  | jump(Hit)

pub fn Screen.handle(edit self, event: Event, desk: Desk) -> Outcome {
  match edit self {
    :splitter(state) => state.handle(event)
    :glosser(state) => state.handle(event, desk.lexicon)
    :prompt(state) => state.handle(event, desk)
    :concordance(state) => state.handle(event)
    :browser(state) => state.handle(event, desk)
  }
}

// A screen that only needs the panel leaves the text in view above it.
pub fn Screen.page(self, reader: Reader, desk: Desk, room: Room) -> Page {
  match self {
    :splitter(state) => state.page(reader.page(desk, room), room)
    :glosser(state) => state.page(reader.page(desk, room), desk.lexicon, room)
    :prompt(state) => state.page(reader.page(desk, room), room)
    :concordance(state) => state.page(desk, room)
    :browser(state) => state.page(desk.lexicon, room)
  }
}
