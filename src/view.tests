// A Session runs the view with no terminal.
import ./desk { Desk }
import ./transcription

fn selection_after(keys: Str) -> Text {
  var app = App { desk: Desk.new(transcription.parse("ami su.\nnisu bɛ́")) }
  var session = ui.Session.new((40, 10))
  session.send_keys(keys)
  frame = session.render((edit provider) => with ui.View = edit provider { show(edit app) })
  ui.highlighted_text(frame).trim()
}

test "keys move between words and sentences, and stop at the ends" {
  expect selection_after("h") == "ami" and selection_after("l") == "su."
  expect selection_after("ll") == "nisu" and selection_after("llllll") == "bɛ́"
  expect selection_after("jh") == "su." and selection_after("jjk") == "ami"
}
