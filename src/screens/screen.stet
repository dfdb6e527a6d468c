// The screens that open over the reader, and what they can ask of the app. None of them can change
// the desk itself.
import extra/tui { Event }
import /src/carry { Carry }
import /src/desk { Desk }
import /src/entry { Entry }
import /src/page { Page, Room }
import /src/search { Hit }
import /src/sentence { Morph }
import ./browser { Browser }
import ./concordance { Concordance }
import ./corrector { Corrector }
import ./glosser { Glosser }
import ./help { Help }
import ./preview { Preview }
import ./prompt { Prompt }
import ./reader { Reader }
import ./review { Review }
import ./splitter { Splitter }

pub type Screen =
  | splitter(Splitter)
  | glosser(Glosser)
  | prompt(Prompt)
  | concordance(Concordance)
  | browser(Browser)
  | corrector(Corrector)
  | preview(Preview)
  | review(Review)
  | help(Help)

pub type Outcome =
  | stay
  | refuse(Text)
  | open(Screen)
  | confirm(List<Morph>)
  | translate(Text)
  | jump(Hit)
  | correct(from: Entry, to: Entry, ticked: List<Size>)
  | carry(List<Carry>)

pub fn Screen.handle(edit self, event: Event, desk: Desk) -> Outcome {
  match edit self {
    :splitter(state) => state.handle(event)
    :glosser(state) => state.handle(event, desk.lexicon)
    :prompt(state) => state.handle(event, desk)
    :concordance(state) => state.handle(event)
    :browser(state) => state.handle(event, desk)
    :corrector(state) => state.handle(event, desk)
    :preview(state) => state.handle(event, desk)
    :review(state) => state.handle(event, desk)
    :help(state) => state.handle(event)
  }
}

// Returns the page for a stack of screens. One that only needs the panel leaves what's behind it in
// view.
pub fn page_of(screens: [Screen], reader: Reader, desk: Desk, room: Room) -> Page {
  front = screens.last() else return reader.page(desk, room)
  behind = screens[..screens.size - 1]
  match front {
    :splitter(state) => state.page(page_of(behind, reader, desk, room), room)
    :glosser(state) => state.page(page_of(behind, reader, desk, room), desk.lexicon, room)
    :prompt(state) => state.page(page_of(behind, reader, desk, room), room)
    :corrector(state) => state.page(page_of(behind, reader, desk, room), room)
    :concordance(state) => state.page(desk, room)
    :browser(state) => state.page(desk.lexicon, room)
    :preview(state) => state.page(desk, room)
    :review(state) => state.page(desk, room)
    :help(state) => state.page(room)
  }
}
