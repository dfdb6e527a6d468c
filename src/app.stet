// The state of the interface, and what each key does. There are no ports here.
import extra/tui { Event, Key }
import ./desk { Desk, Place }
import ./guess
import ./page { Page, Room }
import ./screens/reader { Reader }
import ./sentence { Morph }

pub data App {
  desk: Desk,
  reader: Reader = Reader {},
  notice: Text = "",  // Shown until the next key.
  wants_to_quit: Bool = false,
}

pub fn App.handle(edit self, event: Event) {
  @notice.clear()
  match event {
    :key(:tab, :shift) => @reader.turn_guesses(-1, @desk)
    :key(key, :plain) => if not @reader.move(key, @desk) { @command(key) }
    else => {}
  }
}

fn App.command(edit self, key: Key) {
  match key {
    :enter | :char(' ') => @accept(@reader.choice)
    :char(digit) if digit.to_digit(10) is some(rank) and rank > 0 => @accept(rank - 1)
    :char('A') => @accept_sentence()
    :char('x') => @analyze("clearing", [(@reader.place.word, [])])
    :char('u') => @show_step("Undid", "undo", @desk.undo())
    :char('U') => @show_step("Redid", "redo", @desk.redo())
    :char('q') => @wants_to_quit = true
    else => {}
  }
}

fn App.accept(edit self, rank: Size) {
  if @desk.word(@reader.place).is_confirmed() { return @next_word() }

  chosen = @reader.guesses(@desk).get(rank) else return
  @confirm(guess.as_morphs(chosen.pieces) else return)
}

fn App.accept_sentence(edit self) {
  complete = @reader.complete_guesses(@desk)
  @analyze("glossing of a sentence", complete)
  @notice = "Confirmed {complete.size.with_noun("word", "words")}."
}

fn App.confirm(edit self, take morphs: List<Morph>) {
  @analyze("glossing", [(@reader.place.word, morphs)])
  @next_word()
}

fn App.next_word(edit self) {
  @reader.go_to(@desk.word_after(@reader.place) else @reader.place)
}

// The guesses may be different afterward, so the reader starts again from the best.
fn App.analyze(edit self, name: Str, analyses: [(Size, List<Morph>)]) {
  @desk.analyze(name, @reader.place, analyses)
  @reader.go_to(@reader.place)
}

fn App.show_step(edit self, done: Str, verb: Str, step: (Text, Place)?) {
  (name, place) = step else return @notice.add("There's nothing to {verb}.")
  @reader.go_to(place)
  @notice = "{done} the {name}."
}

pub fn App.page(self, room: Room) -> Page { @reader.page(@desk, room) }
