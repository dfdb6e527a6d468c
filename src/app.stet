// The state of the interface, and what each key does. There are no ports here.
import extra/tui { Event }
import ./desk { Desk, Place }

pub data App { desk: Desk, cursor: Place = Place {}, wants_to_quit: Bool = false }

pub fn App.handle(edit self, event: Event) {
  :key(key, :plain) = event else return
  match key {
    :left | :char('h') => @previous_word()
    :right | :char('l') => @next_word()
    :up | :char('k') => @go_to_sentence(@cursor.sentence - 1)
    :down | :char('j') => @go_to_sentence(@cursor.sentence + 1)
    :char('q') => @wants_to_quit = true
    else => {}
  }
}

fn App.go_to_sentence(edit self, at: Int) {
  @cursor = Place { sentence: at.clamp(0, @desk.sentences.size - 1) }
}

fn App.next_word(edit self) {
  if @cursor.word + 1 < @desk.sentences[@cursor.sentence].words.size {
    @cursor.word += 1
  } else if @cursor.sentence + 1 < @desk.sentences.size {
    @go_to_sentence(@cursor.sentence + 1)
  }
}

fn App.previous_word(edit self) {
  if @cursor.word > 0 {
    @cursor.word -= 1
  } else if @cursor.sentence > 0 {
    above = @cursor.sentence - 1
    @cursor = Place { sentence: above, word: @desk.sentences[above].words.size - 1 }
  }
}
