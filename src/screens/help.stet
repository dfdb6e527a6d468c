// Lists the reader's keys.
import extra/tui { Event }
import /src/page { Page, Room, span }
import ./screen { Outcome }

const keys: List<(Text, Text)> = [
  ("← → h l", "previous or next word"),
  ("↑ ↓ k j", "previous or next sentence (also PgUp, PgDn, Home, End)"),
  ("n", "next word that isn't confirmed"),
  (", .", "previous or next morpheme of the word"),
  ("Tab", "show the next guess (Shift-Tab: the previous one)"),
  ("Enter Space", "accept the guess on show"),
  ("1 to 5", "accept that guess"),
  ("A", "accept each complete guess in the sentence"),
  ("b", "place boundaries, and then gloss the pieces"),
  ("x", "make the word unconfirmed again"),
  ("t", "type the free translation"),
  ("c", "concordance of the morpheme"),
  ("r", "correct the morpheme's entry, with a preview"),
  ("R", "review old lines, and carry their work over"),
  ("L", "lexicon"),
  ("/", "search words, glosses and translations"),
  ("u U", "undo, redo"),
  ("w", "export as aligned text"),
  ("W", "export just the text that the cursor is in"),
  ("q", "quit"),
]

const legend = "A gloss that begins with ? is only a guess, and ??? is unknown. Work is saved as you go: a * in the title means that a save is due."

pub type Help { selected: Size = 0 }

pub fn Help.new() -> Help { Help {} }

pub fn Help.handle(edit self, event: Event) -> Outcome {
  if event is :key(key, :plain) {
    @selected = page.move_in_list(key, @selected, keys.size) else @selected
  }

  :stay
}

pub fn Help.page(self, room: Room) -> Page {
  rows = page.columns(List.filled_by(keys.size, at => {
    [page.pointer(at == @selected), span(keys[at].0, page.bold), span(keys[at].1)]
  }))

  Page {
    title: "Keys",
    body: page.list(rows, @selected, room.height),
    panel: page.paragraph(legend, page.muted, room.width),
    keys: "↑↓ scroll  Esc back",
  }
}
