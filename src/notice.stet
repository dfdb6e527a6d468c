// What the screen says until the next key.
import io
import extra/tui
import ./disk/exports { Refusal }
import ./layout
import ./transcription { Rename }

pub data Notice {
  phrases: List<Text> = [],
  if_cut: Text? = none,  // Another wording, which starts with what matters most.
}

pub fn Notice.new(text: Str) -> Notice { Notice { phrases: [text] } }

// A copy can't be told from a rename, so the user has to know of each.
pub fn Notice.at_opening(renames: [Rename], old_lines: Size) -> Notice {
  var phrases = renames.map(one => "{one.to} was taken for {one.from}, renamed.")
  var counts = List<Text>()
  if not renames.is_empty() { counts.push(renames.size.with_noun("rename", "renames")) }
  if old_lines > 0 {
    counts.push(old_lines.with_noun("old line", "old lines"))
    phrases.push(describe_old_lines(old_lines))
  }

  Notice { if_cut: "{counts.join(", ")}. {phrases.join(" ")}", phrases }
}

fn describe_old_lines(count: Size) -> Text {
  if count == 1 {
    return "There's 1 old line, no longer in its file. R reviews it."
  }

  "There are {count.with_commas()} old lines, no longer in their files. R reviews them."
}

pub fn Notice.exported(file: Str) -> Notice { Notice("Exported to {file}") }

pub fn Notice.export_refused(refusal: Refusal) -> Notice {
  file = "{quoted_line(refusal.file)}"
  Notice {
    phrases: ["Not exported:", file, "{refusal.reason}"],
    if_cut: "Not exported: the file {refusal.reason}: {file}",
  }
}

pub fn Notice.export_failed(error: io.Error) -> Notice {
  Notice {
    phrases: ["Not exported:", "{error}"],
    if_cut: "Not exported: {error.reason}: {quoted_line(error.path)}",
  }
}

pub fn Notice.quit_refused() -> Notice { Notice("Your work isn't saved. Ctrl-C quits anyway.") }

// Returns at most `height` rows. Where there's room, no phrase is broken that fits in a row. If the
// notice has to be cut, it ends in an ellipsis.
pub fn Notice.rows(self, width: Size, height: Size) -> List<Text> {
  require height > 0

  by_phrase = layout.fill(@phrases.flat_map(phrase => layout.wrap(phrase, width)), width)
  if by_phrase.size <= height { return by_phrase }

  whole = @phrases.join(" ")
  by_word = layout.wrap(whole, width)
  if by_word.size <= height { return by_word }

  var rows = layout.wrap(@if_cut else whole, width)
  rest = rows.split_off(min(rows.size, height) - 1)
  rows.push(tui.truncate("{rest.join(" ")}…", width))
  rows
}
