// Types at the real main on a simulated machine, and reads its screen and its files. The tests in
// this folder start that machine by main.tests's `with_files`, `with_story` or `with_sample`.
import json { Json }
import extra/tui
import server/scenarios { HostProcess, becomes_true, main_host, read_file, start_command }
import /src/fixtures
import /src/sentence { Sentence }

pub const work = "glossing/work.json"

pub data Saved is Json { stet_version: Int, sentences: List<Sentence> }

pub fn screen(process: HostProcess) -> Text {
  var pane = tui.Pane.new(80, 24, 0)
  _ = pane.push(process.terminal_output().bytes)
  pane.frame(0).text()
}

// Types the keys, and waits for the screen to show the text.
pub fn press(process: HostProcess, keys: Str, expected: Str) {
  process.type_text(keys)
  expect becomes_true(2s, () => screen(process).contains(expected))
}

// Starts the program, and waits for its first screen to be drawn down to the row of keys.
pub fn open(arguments: Str) -> HostProcess {
  process = start_command(arguments, has_terminal: true)
  press(process, "", "q quit")
  process
}

pub fn finish(process: HostProcess) {
  process.type_text("q")
  expect process.wait_for_exit(2s) == 0
}

pub fn export_and_finish(process: HostProcess) -> Text {
  press(process, "w", "Exported")
  finish(process)
  read_file("glossing/interlinear.txt") else ""
}

// Leaves a desk that has `ami` confirmed as ‘mother’.
pub fn gloss_first_word_of_story() {
  process = open("story.txt")
  press(process, "\rmother\r", "1 of 4")
  finish(process)
}

// Presses W, and returns what it wrote.
pub fn text_export(process: HostProcess, file: Str) -> Text {
  press(process, "W", " Exported to {file} ")
  read_file(file) else panic("the notice named it")
}

// Returns work.json's sentences, as `fixtures.described` writes them.
pub fn saved_lines() -> List<Text> {
  json.decode<Saved>(read_file(work) else "").sentences.map(one => fixtures.described(one))
}

pub fn notice_rows(process: HostProcess) -> List<Text> {
  shown = screen(process)
  shown.lines().filter(row => row.starts_with("─")).map(row => copy row.replace("─", "").trim())
}

pub fn fill_disk() { main_host().edit_disk(disk => disk.free_bytes = 0) }

pub fn make_room() { main_host().edit_disk(disk => disk.free_bytes = 1 << 20) }
