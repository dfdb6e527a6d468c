// These tests run the real main on a simulated machine.
import extra/tui
import server/scenarios { HostProcess, becomes_true, run_command, start_command }

const story = "ami su.\tMother drinks.\nnisu bɛ́.\n"

fn with_story(scene: fn()) {
  scenarios.run(main, autostart: false, files: [("story.txt", story), ("empty.txt", "\n")], scene)
}

fn screen(process: HostProcess) -> Text {
  var pane = tui.Pane.new(80, 24, 0)
  _ = pane.push(process.terminal_output().bytes)
  pane.frame(0).text()
}

// Types the keys, and waits for the screen to show the text.
fn press(process: HostProcess, keys: Str, expected: Str) {
  process.type_text(keys)
  expect becomes_true(2s, () => screen(process).contains(expected))
}

fn open(arguments: Str) -> HostProcess {
  process = start_command(arguments, has_terminal: true)
  press(process, "", "su.")
  process
}

test "q quits, and Ctrl-C isn't a success" with scenarios {
  with_story(() => {
    (keys, code) = each(("q", 0), ("\x03", 130))
    process = open("story.txt")
    process.type_text(keys)
    expect process.wait_for_exit(1s) == code
  })
}

test "it says why it can't start" with scenarios {
  with_story(() => {
    (arguments, reason) = each(
      ("story.txt", "can't use the terminal"),
      ("missing.txt", "no such file"),
      ("empty.txt", "no sentences"),
    )
    outcome = run_command(arguments)
    expect outcome.exit_code == 1 and outcome.stderr.contains(reason)
  })
}
