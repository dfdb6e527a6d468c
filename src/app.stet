// The state of the interface, and what each key does. There are no ports here.
import extra/tui { Event, Key }
import ./desk { Desk }
import ./page { Page, Room }
import ./screens/reader { Reader }

pub data App { desk: Desk, reader: Reader = Reader {}, wants_to_quit: Bool = false }

pub fn App.handle(edit self, event: Event) {
  if event is :key(key, :plain) and not @reader.move(key, @desk) { @command(key) }
}

fn App.command(edit self, key: Key) {
  match key {
    :char('q') => @wants_to_quit = true
    else => {}
  }
}

pub fn App.page(self, room: Room) -> Page { @reader.page(@desk, room) }
