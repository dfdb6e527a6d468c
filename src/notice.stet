// What the screen says until the next key.
import extra/tui
import ./layout

pub data Notice {
  phrases: List<Text> = [],
  if_cut: Text? = none,  // Another wording, which starts with what matters most.
}

pub fn Notice.new(text: Str) -> Notice { Notice { phrases: [text] } }

// Returns at most `height` rows. Where there's room, no phrase is broken that fits in a row. If the
// notice has to be cut, it ends in an ellipsis.
pub fn Notice.rows(self, width: Size, height: Size) -> List<Text> {
  require height > 0

  by_phrase = layout.fill(@phrases.flat_map(phrase => layout.wrap(phrase, width)), width)
  if by_phrase.size <= height { return by_phrase }

  whole = @phrases.join(" ")
  by_word = layout.wrap(whole, width)
  if by_word.size <= height { return by_word }

  var rows = layout.wrap(@if_cut else whole, width)
  rest = rows.split_off(min(rows.size, height) - 1)
  rows.push(tui.truncate("{rest.join(" ")}…", width))
  rows
}
