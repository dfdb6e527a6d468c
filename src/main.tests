// These tests run the real main on a simulated machine. Those in sessions/ do too, by subject.
import io
import server/scenarios { read_file, run_command, write_file }
import ./sessions/session {
  export_and_finish, finish, gloss_first_word_of_story, open, press, screen, work,
}

pub const story = "ami su.\tMother drinks.\nnisu bɛ́.\n"

pub const sample_work: [u8] = embed "../sample/glossing/work.json"
const sample_river: [u8] = embed "../sample/river.txt"
const sample_evening: [u8] = embed "../sample/evening.txt"

pub fn with_files(files: [(Str, [u8])], scene: fn()) {
  scenarios.run(main, autostart: false, files: files, scene)
}

pub fn with_story(scene: fn()) {
  with_files([("story.txt", story), ("empty.txt", "\n")], scene)
}

pub fn with_sample(scene: fn()) {
  with_files(
    [(work, sample_work), ("river.txt", sample_river), ("evening.txt", sample_evening)],
    scene,
  )
}

test "q quits, and Ctrl-C isn't a success" with scenarios {
  with_story(() => {
    (keys, code) = each(("q", 0), ("\x03", 130))
    process = open("story.txt")
    expect screen(process).contains("su.")
    process.type_text(keys)
    expect process.wait_for_exit(1s) == code
  })
}

test "it says why it can't start" with scenarios {
  with_story(() => {
    (arguments, reason) = each(
      ("story.txt", "can't use the terminal"),
      ("missing.txt", "no such file"),
      ("empty.txt", "has no sentences"),
      ("", "name a TEXT"),
    )
    outcome = run_command(arguments)
    expect outcome.exit_code == 1 and outcome.stderr.contains(reason)
  })
}

test "a missing text doesn't leave an empty desk behind" with scenarios {
  with_story(() => {
    expect run_command(each("", "missing.txt")).exit_code == 1
    expect run_command("").stderr.contains("there's no desk here yet")
  })
}

test "a width that's out of range is refused before a desk is made" with scenarios {
  with_story(() => {
    outcome = run_command("--width {each(1, 65536)} story.txt")
    expect outcome.exit_code == 2 and outcome.stderr.contains("must be from 2 to 65535")
    expect not io.exists("glossing") and io.exists("story.txt")
  })
}

test "a text that isn't UTF-8 is refused, and the work is left as it was" with scenarios {
  with_story(() => {
    gloss_first_word_of_story()
    saved = read_file(work) else panic("it was saved")
    write_file("b.txt", ['m', 0xe9, 'k', 'a'])
    outcome = run_command("b.txt")
    expect outcome.exit_code == 1 and outcome.stderr.contains(`"b.txt": it isn't UTF-8 text`)
    expect read_file(work) == saved
  })
}

test "texts on one desk share its lexicon" with scenarios {
  with_story(() => {
    first = open("--desk field story.txt")
    press(first, "\rmother\r", "1 of 4")
    finish(first)

    write_file("song.txt", "su. Ami")
    press(open("--desk field song.txt"), "", "?mother")
  })
}

test "the README's first text" with scenarios {
  with_files([("story.txt", "amika\tTo Mother.\nnisu\tA bird.\nnisuka\tAt the bird.\n")], () => {
    process = open("story.txt")
    press(process, "b\x1b[C\x1b[C ", "ami-ka")
    press(process, "\rmother\rLOC\r", "nisu isn't confirmed")
    press(process, "\rbird\r", "?bird-?LOC")
    press(process, "\r", "3 of 3")
    expected = """
      (story.txt 1)
      amika
      ami   -ka
      mother-LOC
      ‘To Mother.’

      (story.txt 2)
      nisu
      nisu
      bird
      ‘A bird.’

      (story.txt 3)
      nisuka
      nisu-ka
      bird-LOC
      ‘At the bird.’

      Lexicon
      ami   mother  ami ×1
      -ka   LOC     -ka ×2
      nisu  bird    nisu ×2
      """
    expect export_and_finish(process) == expected + "\n\n"
  })
}

test "the README's tour of the sample" with scenarios {
  with_sample(() => {
    process = open("evening.txt river.txt")
    press(process, "", "Nisulu isn't confirmed")
    press(process, "A", "Confirmed 4 words.")
    press(process, "jl", "?3SG-?see-?PST")
    press(process, "\t\t", "?mother-?LOC")
    press(process, "\r", "25 of 58")
    press(process, "gjl.c", "-sə̀ ‘COM’: 2 confirmed uses")
    press(process, "r\x15INS\r ", "1 of 2 sentences will change.")
    press(process, "\r", "Corrected 1 sentence.")
    press(process, "w", "Exported")
    expect read_file("glossing/interlinear.txt") is some(text)
      and text.contains("mother-COM")
      and text.contains("spear-INS")
    press(process, "u", "Undid the correction")
    finish(process)
  })
}
