import extra/tui { Frame, Style }

// Returns what a screen shows of a gloss, which is none if it's refused.
fn drawn(typed: Str) -> Text? {
  entry = Entry.from_typed("ka", typed, :stem) catch _ { return none }
  var frame = Frame.new((20, 1))
  frame.put(0, 0, entry.gloss, Style {})
  frame.text()
}

test "whatever character it starts with, a gloss shows, and doesn't look like a guess" {
  for code in 0..=0x1ffff {
    first = Char.of(u32(code)) else continue
    for typed in ["{first}", "{first}?go"] {
      if drawn(typed) is some(shown) { expect not shown.is_blank() and not shown.starts_with("?") }
    }
  }
}
