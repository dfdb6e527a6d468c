// Work is there next time, however a session ends and whatever goes wrong with the disk.
import file_details
import io
import json
import server/scenarios { becomes_true, read_file, run_command, write_file }
import /src/fixtures { glossed }
import /src/main { story, with_story }
import ./session {
  Saved, export_and_finish, fill_disk, finish, gloss_first_word_of_story, make_room, open, press,
  screen, work,
}

test "work is there next time, however the session ended" with scenarios {
  with_story(() => {
    first = open("story.txt")
    press(first, "\rmother\r", "1 of 4")
    match each("q", "Ctrl-C", "hangup", "kill") {
      "q" => first.type_text("q")
      "Ctrl-C" => first.type_text("\x03")
      "hangup" => first.signal(:hup)
      else => {
        scenarios.wait(1500ms)
        first.signal(:kill)
      }
    }

    expect first.wait_for_exit(10s) is not none
    press(open(each("", "./story.txt")), "", "su isn't confirmed")
    expect read_file("story.txt") == story
  })
}

test "every kind of work comes back, and follows an edit to its file" with scenarios {
  with_story(() => {
    write_file("story.txt", "amika su.\tTo Mother.\ntɔ̃ga\tAt the river.\nnisu\n")
    first = open("story.txt")
    press(first, "bll \rmother\rLOC\r", "1 of 4")
    press(first, "t\x15\rjbxl \rriver\rLOC\r", "2 of 4")
    press(first, "bxl \r1SG\rdrink\rtI drink.\r", "‘I drink.’")
    exported = export_and_finish(first)
    expect export_and_finish(open("")) == exported

    write_file("story.txt", "nisu\tA bird.\namika su.\tTo Mother.\nɛ́\n")
    second = open("story.txt")
    press(second, "Gk\rand\r", "4 of 5")
    edited = export_and_finish(second)
    expect export_and_finish(open(each("", "story.txt"))) == edited

    var expected = glossed("ni<1SG-su:drink\nami:mother-ka>LOC su.\nɛ́:and\ntɔ̃:river-ga/ka>LOC")
    places: List<(Size?, Text, Size)> = [
      (1, "A bird.", 0),
      (2, "To Mother.", 0),
      (3, "", 1),
      (none, "At the river.", 1),
    ]
    for at, (number, given, since) in places {
      expected[at] = expected[at].moved_to("story.txt", number, given).dated(since)
    }

    expected[0].set_translation("I drink.")
    expected[1].set_translation("")
    expect json.decode<Saved>(read_file(work) else "").sentences == expected
  })
}

test "an undo is saved too, and a session that changes nothing saves nothing" with scenarios {
  with_story(() => {
    looking = open("story.txt")
    press(looking, "l\tjx/su\r", "2 matches")
    press(looking, "\r", "0 of 4")
    finish(looking)
    expect read_file(work) is none

    process = open("story.txt")
    press(process, "\rmother\r", "1 of 4")
    expect becomes_true(2s, () => read_file(work) is not none)
    press(process, "u", "0 of 4")
    finish(process)
    press(open(""), "", "0 of 4")
  })
}

test "a second session is kept out while the first goes on" with scenarios {
  with_story(() => {
    first = open("story.txt")
    second = run_command("story.txt", has_terminal: true)
    expect second.exit_code == 1 and (second.stdout + second.stderr).contains("another session")
    press(first, "\rmother\r", "1 of 4")
    finish(first)
    press(open(""), "", "1 of 4")
  })
}

test "damaged work is reported and left alone" with scenarios {
  with_story(() => {
    gloss_first_word_of_story()
    saved = read_file(work) else ""
    damaged = each(
      saved[..20],
      saved.replace(`"form":"ami"`, `"form":"amu"`),
      saved.replace("gloss", "new"),
    )
    write_file(work, damaged)
    outcome = run_command("story.txt")
    expect outcome.exit_code == 1 and outcome.stderr.contains("damaged")
    expect read_file(work) == damaged
  })
}

test "on a full disk q doesn't quit, and the work is saved once there's room" with scenarios {
  with_story(() => {
    process = open("story.txt")
    fill_disk()
    press(process, "\rmother\r", "Not saved")
    press(process, "q", "Your work isn't saved")
    make_room()
    press(process, "", "1 of 4")
    expect read_file(work) is some(saved) and saved.contains("mother")
  })
}

test "Ctrl-C on a full disk says that the latest changes weren't saved" with scenarios {
  with_story(() => {
    process = open("story.txt")
    fill_disk()
    press(process, "\rmother\r", "Not saved")
    process.type_text("\x03")
    expect process.wait_for_exit(2s) == 1
    expect process.terminal_output().contains("the latest changes weren't saved")
  })
}

test "whatever fails during a save, earlier work survives" with scenarios {
  with_story(() => {
    gloss_first_word_of_story()
    second = open("story.txt")
    simulate(() => {
      second.type_text("\rdrink\rq")
      _ = second.wait_for_exit(5s)
    })

    is_acknowledged = second.exit_code() == 0
    second.signal(:kill)
    _ = second.wait_for_exit(5s)
    shown = screen(open(""))
    expect shown.contains("2 of 4") or (shown.contains("1 of 4") and not is_acknowledged)
  })
}

fn mode_of(file: Path) -> Int? { file_details.metadata(file, follow: false)?.mode }

test "a new work.json or export has the usual mode, and a later one keeps its own" with scenarios {
  with_story(() => {
    files: List<Path> = ["glossing/work.json", "glossing/interlinear.txt", "glossing/story.txt"]
    for (gloss, mode) in [("mother", 0o644), ("drink", 0o600)] {
      process = open("story.txt")
      press(process, "\r{gloss}\rwW", "Exported to glossing/story.txt")
      finish(process)
      for file in files {
        expect io.read_text(file).contains(gloss) and mode_of(file) == mode
        file_details.chmod(file, 0o600)
      }
    }
  })
}
