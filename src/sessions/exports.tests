// What w and W write, and the files that they leave alone.
import server/scenarios { main_host, read_file, run_command, write_file }
import /src/main { story, with_sample, with_story }
import ./session {
  export_and_finish, fill_disk, finish, make_room, notice_rows, open, press, screen, text_export,
}

const guess_note = "A gloss that begins with ? is an unconfirmed guess, and ??? is unknown.\n\n"

const long_name = "2026-07-14_speaker-MK_river-story_session-03_take-2.txt"

fn labels_in(exported: Str) -> List<Text> {
  exported.lines().filter(line => line.starts_with("(")).map(line => copy line)
}

fn labels_of(source: Str, count: Size) -> List<Text> {
  List.filled_by(count, at => "({source} {at + 1})")
}

// Returns each entry's forms and counts.
fn entries_in(exported: Str) -> List<Text> {
  lexicon = exported.cut_text("\nLexicon\n").1 else panic("an export has a lexicon")
  lexicon.trim().lines().filter_map(row => copy (try row.split_text("  ").last()).trim())
}

fn all_files() -> Map<Text, List<u8>> { main_host().edit_disk(disk => disk.files) }

test "w exports the desk, and an export can't be opened as a transcription" with scenarios {
  with_story(() => {
    process = open("--width 10 story.txt")
    press(process, "\rmother\rw", "Exported to")
    expect read_file("glossing/interlinear.txt") is some(text)
      and text.contains("(story.txt 1)\nami\nami\nmother\n\nsu.\nsu\n???\n‘Mother\ndrinks.’\n")
    finish(process)

    outcome = run_command("glossing/interlinear.txt")
    expect outcome.exit_code == 1 and outcome.stderr.contains("the desk's own files")
  })
}

test "an export that fails says so" with scenarios {
  with_story(() => {
    process = open("story.txt")
    fill_disk()
    press(process, "w", "Not exported")
  })
}

test "an export doesn't replace a transcription that has its name" with scenarios {
  with_story(() => {
    write_file("interlinear.txt", story)
    process = open("--desk . story.txt")
    press(process, "w", "xported")
    expect read_file("interlinear.txt") == story
    expect screen(process).contains("Not exported")
  })
}

test "W exports just the cursor's text of the sample, and leaves w and undo alone" with scenarios {
  with_sample(() => {
    process = open("evening.txt river.txt")
    press(process, "", "Nisulu isn't confirmed")
    river = text_export(process, "glossing/river.txt")
    expect river.starts_with(guess_note) and labels_in(river) == labels_of("river.txt", 10)
    expect entries_in(river).size == 22 and entries_in(river).has("ami ×4")
    expect not river.contains("evening") and read_file("glossing/interlinear.txt") is none

    press(process, "GA", "Confirmed 2 words.")
    evening = text_export(process, "glossing/evening.txt")
    expect labels_in(evening) == labels_of("evening.txt", 5)
    expect entries_in(evening) == ["ami ×1", "kɔ̃ ×1", "-mɛ́ ×1", "ni- ×1", "-sə̀ ×1"]
    expect evening.cut_text("(evening.txt 4)\n").1 is some(rest)
      and rest.lines()[2].starts_with("?bird ")

    press(process, "w", "Exported to glossing/interlinear.txt")
    whole = read_file("glossing/interlinear.txt") else ""
    expect labels_in(whole).size == 15 and entries_in(whole).has("ami ×5")

    press(process, "u", "Undid the glossing of a sentence.")
    expect text_export(process, "glossing/evening.txt").ends_with("\n\nLexicon\n\n")
    press(process, "u", "There's nothing to undo.")
    expect read_file("glossing/interlinear.txt") == whole
  })
}

test "W replaces its text's export in a later session, and leaves out old lines" with scenarios {
  with_story(() => {
    write_file("a.txt", "ami su\tMother drinks.\n")
    write_file("b.txt", "ami pele hɔ\n")
    confirmed = """
      (a.txt 1)
      ami      su
      ami      su
      mother   drink
      ‘Mother drinks.’

      Lexicon
      ami  mother  ami ×1
      su   drink   su ×1
      """
      + "\n\n"

    (texts, to_a, to_b) = each(("a.txt b.txt", "g", "G"), ("b.txt a.txt", "G", "g"))
    first = open(texts)
    press(first, "", "0 of 5")
    press(first, "{to_a}\rmother\r\rdrink\r{to_b}\r\rgo\r{to_a}", "4 of 5")
    expect text_export(first, "glossing/a.txt") == confirmed
    press(first, "{to_b}n", "hɔ isn't confirmed")
    expect text_export(first, "glossing/b.txt").starts_with("{guess_note}(b.txt 1)\n")
    expect read_file("glossing/a.txt") == confirmed
    finish(first)

    write_file("a.txt", "ami su.\tMother drinks.\n")
    guessed = """
      (a.txt 1)
      ami       su.
      ami       su
      ?mother   ?drink
      ‘Mother drinks.’

      Lexicon
      """

    second = open("a.txt")
    press(second, "j", "ami is confirmed")  // That's the old line.
    expect text_export(second, "glossing/a.txt") == "{guess_note}{guessed}\n\n"
    press(second, "R\r", "2 words carried")
    expect text_export(second, "glossing/a.txt") == confirmed.replace("su\nami", "su.\nami")
  })
}

test "texts whose files have the same name share an export, in any desk's folder" with scenarios {
  with_story(() => {
    write_file("july/story.txt", "hɔ wasuka")
    write_file("june/story.txt", "ami nisu amika apeleka")
    arguments = "--desk notes --width 20 july/story.txt june/story.txt"
    process = open(arguments)
    press(process, "", "0 of 6")
    june = text_export(process, "notes/story.txt")
    expect labels_in(june) == ["(june/story.txt 1)"]
    expect june.contains("\nami   nisu   amika\n") and june.contains("\n\napeleka\n")

    press(process, "k", "hɔ isn't confirmed")
    expect labels_in(text_export(process, "notes/story.txt")) == ["(july/story.txt 1)"]
    finish(process)
    expect read_file("notes/work.json") is none
  })
}

test "each W exports the text as it was then, however fast the next keys come" with scenarios {
  with_story(() => {
    write_file("song.txt", "su. Ami")
    process = open("song.txt story.txt")
    process.type_text("\rmother\rWugWq")
    expect process.wait_for_exit(2s) == 0
    expect read_file("glossing/story.txt").map(text => entries_in(text)) == ["ami ×1"]
    expect read_file("glossing/song.txt") is some(song) and not song.contains("mother")
  })
}

test "W on a full disk keeps the last export, and works once there's room" with scenarios {
  with_story(() => {
    process = open("story.txt")
    earlier = text_export(process, "glossing/story.txt")
    fill_disk()
    press(process, "\rmother\rW", "Not exported: ")
    expect read_file("glossing/story.txt") == earlier
    make_room()
    expect entries_in(text_export(process, "glossing/story.txt")) == ["ami ×1"]
  })
}

test "W says why it can't export, and the session goes on" with scenarios {
  with_story(() => {
    (arguments, file, reason) = each(
      ("--desk . story.txt", "story.txt", "is a transcription"),
      ("story.txt", "glossing/story.txt", "is in the way, and isn't an export"),
      ("interlinear.txt", "interlinear.txt", "is one of the desk's own files"),
      ("work.json", "work.json", "is one of the desk's own files"),
    )
    write_file(file, story)
    process = open(arguments)
    press(process, "W", `Not exported: "`)
    expect screen(process).contains("{file}\" {reason}")
    press(process, "\rmother\r", "1 of 4")
    press(process, "w", "Exported to")
    finish(process)
    expect read_file(file) == story
    press(open(arguments), "", "1 of 4")
  })
}

test "a refused export shows a long name whole, and its reason" with scenarios {
  with_story(() => {
    write_file(long_name, story)
    process = open(long_name)
    file = "glossing/{long_name}"
    write_file(file, text_export(process, file) + "Check with MK.\n")
    press(process, "W", "Not exported:")
    expect screen(process).contains(file)
    expect screen(process).contains("is in the way, and isn't an export")
  })
}

test "where a refusal doesn't fit, the notice starts with its reason" with scenarios {
  with_story(() => {
    write_file(long_name, story)
    process = open(long_name)
    reason = if each(true, false) {
      write_file("glossing/{long_name}", "My notes")
      "the file is in the way, and isn't an export"
    } else {
      fill_disk()
      "the disk is full"
    }

    process.resize(70, 4)
    press(process, "W", "Not exported: {reason}: ")
    expect notice_rows(process)[0].ends_with("…")
    process.resize(80, 24)
    press(process, "", "glossing/{long_name}")
  })
}

test "W's export doesn't open as a transcription, though one beside it does" with scenarios {
  with_story(() => {
    write_file("day1/a.txt", "ami su")
    first = open("day1/a.txt")
    press(first, "\rmother\r", "1 of 2")
    exported = text_export(first, "glossing/a.txt")
    finish(first)

    before = all_files()
    outcome = run_command("day1/a.txt glossing/a.txt")
    expect outcome.stderr.contains("glossing/a.txt") and outcome.exit_code == 1
    expect all_files() == before

    second = open("day1/a.txt")
    expect text_export(second, "glossing/a.txt") == exported
    finish(second)

    write_file("glossing/b.txt", story)
    finish(open("glossing/b.txt"))
  })
}

test "an export that's already a text on the desk opens, and W doesn't replace it" with scenarios {
  with_story(() => {
    write_file("glossing/story.txt", story)
    first = open("glossing/story.txt")
    press(first, "\rmother\r", "1 of 4")
    exported = export_and_finish(first)

    write_file("glossing/story.txt", exported)
    path = each("glossing/story.txt", "./glossing/../glossing/story.txt")
    second = open(path)
    press(second, "W", "is a transcription")
    finish(second)
    expect read_file("glossing/story.txt") == exported
  })
}
