fn shown(width: Size, height: Size) -> Text {
  notice = Notice { phrases: ["No:", "a/b-c is", "in use"], if_cut: "It is in use: a/b-c" }
  notice.rows(width, height).join("|")
}

test shown {
  19, 1 => "No: a/b-c is in use"
  18, 2 => "No: a/b-c is|in use"
  9, 3  => "No:|a/b-c is|in use"
  9, 2  => "No: a/b-c|is in use"
  4, 5  => "No:|a/b-|c is|in|use"
  17, 1 => "It is in use: a/…"
  1, 1  => "…"
}
