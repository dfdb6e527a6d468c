// The state of the interface, and what each key does. There are no ports here.
import extra/tui { Event, Key }
import ./carry { Carry, is_carried }
import ./desk { Desk, Place }
import ./guess
import ./notice { Notice }
import ./page { Page, Room }
import ./screens/browser { Browser }
import ./screens/concordance { Concordance }
import ./screens/corrector { Corrector }
import ./screens/glosser { Glosser }
import ./screens/help { Help }
import ./screens/prompt { Prompt }
import ./screens/reader { Reader }
import ./screens/review { Review, describe_counts }
import ./screens/screen { Outcome, Screen }
import ./screens/splitter
import ./sentence { Morph }
import ./sentence_specs { same_files, same_transcription }

// Something that only main can do.
pub type Request = export_desk | export_text(source: Text) | quit

pub data App {
  desk: Desk,
  reader: Reader = Reader {},
  screens: List<Screen> = [],  // Opened over the reader. The last is in front.
  notice: Notice = Notice {},
  request: Request? = none,
  saved_revision: Int? = 0,  // The desk's revision that's saved, if any is.
  save_problem: Text? = none,
  kept: List<Text> = [],  // The files that hold other work, which a save has replaced.
}

// Starts at the first unconfirmed word from `start` on.
pub fn App.new(take desk: Desk, start: Place) -> App {
  place = if desk.word(start).is_confirmed() {
    desk.unconfirmed_after(start) else start
  } else {
    start
  }

  App {
    desk,
    reader: Reader { place: if place.sentence < start.sentence { start } else { place } },
  }
}

pub fn App.is_saved(self) -> Bool { @saved_revision == @desk.revision }

pub fn App.mark_saved(edit self) { @saved_revision = @desk.revision }

// Makes a save due, though nothing has been changed at the desk.
pub fn App.mark_unsaved(edit self) { @saved_revision = none }

pub fn App.handle(edit self, event: Event) {
  // Enter in a preview corrects the sentences that are ticked, and no others.
  claim if old @screens.last() is some(:preview(preview)) and event is :key(:enter, :plain) {
    preview.is_applied(old @desk.sentences, @desk.sentences)
  }

  // Enter in the review of old lines removes those that are ticked, and carries just their work.
  claim if old @screens.last() is some(:review(review)) and event is :key(:enter, :plain) {
    is_carried(old @desk.sentences, @desk.sentences, review.ticked())
  }

  // Looking at guesses, moving, searching and previewing change nothing.
  claim may_change_work(event, old @screens) or identical(@desk, old @desk)

  // W asks for the cursor's text, and leaves the work, its undo and the cursor as they were.
  claim if old @screens.is_empty() and event is :key(:char('W'), :plain) {
    @request == Request.export_text(@desk.sentences[@reader.place.sentence].source)
      and identical(@desk, old @desk)
      and @reader == old @reader
  }

  // Whatever one key changes, one undo takes back.
  claim identical(@desk, old @desk)
    or @desk.is_step_after(old @desk)
    or event is :key(:char('u' | 'U'), :plain)

  // No key changes the transcription, or makes a change that won't be saved.
  claim same_files(@desk.sentences, old @desk.sentences)
  claim if not may_move_old_lines(event, old @screens) {
    @desk.sentences.size == old @desk.sentences.size
      and every at, was in old @desk.sentences { same_transcription(@desk.sentences[at], was) }
  }

  claim @saved_revision == old @saved_revision
    and (identical(@desk, old @desk) or @desk.revision > old @desk.revision)

  @notice = Notice {}
  if not @screens.is_empty() {
    if event is :key(:escape, _) { return @screens.truncate(@screens.size - 1) }
    return @carry_out(@screens[@screens.size - 1].handle(event, @desk))
  }

  match event {
    :key(:tab, :shift) => @reader.turn_guesses(-1, @desk)
    :key(key, :plain) => if not @reader.move(key, @desk) { @command(key) }
    else => {}
  }
}

spec fn may_change_work(event: Event, screens: [Screen]) -> Bool {
  match screens.last() {
    none => event is :key(:enter | :char(' ' | '1'..='9' | 'A' | 'x' | 'u' | 'U'), :plain)
    some(:glosser(_) | :preview(_) | :review(_)) => event is :key(:enter, :plain)
    some(:prompt(prompt)) => event is :key(:enter, :plain) and prompt.question == :translation
    else => false
  }
}

spec fn may_move_old_lines(event: Event, screens: [Screen]) -> Bool {
  match screens.last() {
    none => event is :key(:char('u' | 'U'), :plain)
    some(:review(_)) => event is :key(:enter, :plain)
    else => false
  }
}

fn App.carry_out(edit self, take outcome: Outcome) {
  match take outcome {
    :stay => {}
    :refuse(reason) => @say(reason)
    :open(next) => @screens.push(next)
    :confirm(morphs) => @confirm(morphs)
    :jump(hit) => {
      @return_to(hit.place)
      @reader.morph = hit.morph else 0
    }
    :correct(from, to, ticked) => {
      @desk.correct(@reader.place, from, to, ticked)
      @return_to(@reader.place)
      @say("Corrected {ticked.size.with_noun("sentence", "sentences")}. Press u to undo.")
    }
    :carry(carries) => @carry_over(carries)
    :translate(translation) => {
      @desk.translate(@reader.place, translation)
      @screens.clear()
    }
  }
}

fn App.command(edit self, key: Key) {
  match key {
    :enter | :char(' ') => @accept(@reader.choice)
    :char(digit) if digit.to_digit(10) is some(rank) and rank > 0 => @accept(rank - 1)
    :char('A') => @accept_sentence()
    :char('b') =>
      @screens.push(splitter.open(@desk.word(@reader.place).text, @reader.pieces(@desk)))
    :char('x') => @analyze("clearing", [(@reader.place.word, [])])
    :char('t') => @ask_translation()
    :char('c') => @open_concordance()
    :char('r') => @open_corrector()
    :char('R') => @open_review()
    :char('/') => @screens.push(:prompt(Prompt.new(:search)))
    :char('L') => @screens.push(:browser(Browser.new(@desk.lexicon)))
    :char('u') => @show_step("Undid", "undo", @desk.undo())
    :char('U') => @show_step("Redid", "redo", @desk.redo())
    :char('w') => @request = :export_desk
    :char('W') => @request = :export_text(@desk.sentences[@reader.place.sentence].source)
    :char('?') => @screens.push(:help(Help.new()))
    :char('q') => @request = :quit
    else => {}
  }
}

fn App.accept(edit self, rank: Size) {
  if @desk.word(@reader.place).is_confirmed() { return @next_word() }

  chosen = @reader.guesses(@desk).get(rank) else return
  match guess.as_morphs(chosen.pieces) {
    some(morphs) => @confirm(morphs)
    none => @screens.push(:glosser(Glosser.for_unknown(chosen.pieces)))
  }
}

fn App.accept_sentence(edit self) {
  complete = @reader.complete_guesses(@desk)
  @analyze("glossing of a sentence", complete)
  @say("Confirmed {complete.size.with_noun("word", "words")}.")
}

fn App.confirm(edit self, take morphs: List<Morph>) {
  @analyze("glossing", [(@reader.place.word, morphs)])
  @next_word()
}

fn App.ask_translation(edit self) {
  current = @desk.sentences[@reader.place.sentence].translation()
  @screens.push(:prompt(Prompt.new(:translation, current)))
}

// A piece with no entry has no uses yet, so the nearest thing is a search for its spelling.
fn App.open_concordance(edit self) {
  piece = @reader.pieces(@desk)[@reader.morph]
  @screens.push(:concordance(match piece.entry {
    some(entry) => Concordance.of_entry(entry, @desk)
    none => Concordance.of_query(piece.form, @desk)
  }))
}

fn App.open_corrector(edit self) {
  morph = @desk.word(@reader.place).morphs.get(@reader.morph)
    else return @say("This is only a guess. Press b to gloss it differently.")

  @screens.push(:corrector(Corrector.new(morph.entry)))
}

fn App.open_review(edit self) {
  review = Review.open(@desk) else return @say("There are no old lines.")
  @screens.push(:review(review))
}

fn App.carry_over(edit self, carries: [Carry]) {
  (carried, dropped) = carry.count_words(@desk.sentences, carries)

  // allow(slow-guard): it checks each ticked line once.
  @return_to(@desk.carry(@reader.place, carries))
  @say("{describe_counts(carried, dropped)}. Press u to undo.")
}

fn App.say(edit self, text: Str) { @notice = Notice(text) }

fn App.next_word(edit self) {
  @reader.go_to(@desk.word_after(@reader.place) else @reader.place)
}

// The guesses may be different afterward, so the reader starts again from the best.
fn App.analyze(edit self, name: Str, analyses: [(Size, List<Morph>)]) {
  @desk.analyze(name, @reader.place, analyses)
  @return_to(@reader.place)
}

fn App.return_to(edit self, place: Place) {
  @screens.clear()
  @reader.go_to(place)
}

fn App.show_step(edit self, done: Str, verb: Str, step: (Text, Place)?) {
  (name, place) = step else return @say("There's nothing to {verb}.")
  @reader.go_to(place)
  @say("{done} the {name}.")
}

pub fn App.page(self, room: Room) -> Page { screen.page_of(@screens, @reader, @desk, room) }
