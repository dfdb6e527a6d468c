// A text's file is edited between sessions.
import server/scenarios { read_file, write_file }
import /src/main { story, with_files, with_story }
import ./session {
  export_and_finish, finish, gloss_first_word_of_story, open, press, saved_lines, screen,
}

test "opening a revised file moves no gloss, and says that R reviews its old lines" with scenarios {
  with_story(() => {
    first = open("story.txt")
    expect not screen(first).contains("old line")
    press(first, "\rmother\rj\rbird\r", "2 of 4")
    finish(first)

    write_file("story.txt", "«Ami su.»\nnisu bɛ́.")
    second = open("story.txt")
    expect screen(second).contains("There's 1 old line, no longer in its file. R reviews it.")
    finish(second)
    expect saved_lines() == ["«Ami su.»", "nisu:bird bɛ́.", "old: ami:mother su."]

    write_file("story.txt", "«Ami su.»\nnisu bɛ́!")
    finish(open("story.txt"))
    write_file("a_much_longer_name.txt", "«Ami su.»\nnisu bɛ́!")
    third = open("a_much_longer_name.txt")
    expect screen(third).contains("a_much_longer_name.txt was taken for story.txt, renamed.")
    expect screen(third)
      .contains("There are 2 old lines, no longer in their files. R reviews them.")
    press(third, "R\r", "2 words carried, 0 dropped.")
    finish(third)
    expect saved_lines() == ["«Ami:mother su.»", "nisu:bird bɛ́!"]
  })
}

test "a later session still knows which lines were in the file all along" with scenarios {
  with_story(() => {
    write_file("story.txt", "ami su.\nami su. pele")
    first = open("story.txt")
    press(first, "\rmother\r\rdrink\r", "2 of 5")
    finish(first)
    for line in ["ami sila", "ami sila."] {
      write_file("story.txt", "{line}\nami su. pele")
      finish(open("story.txt"))
    }

    last = open(each("", "story.txt"))
    press(last, "R\r", "1 word carried, 1 dropped.")
    finish(last)
    expect saved_lines() == ["ami:mother sila.", "ami su. pele"]
  })
}

test "an old line can be found and corrected, and its correction is carried" with scenarios {
  with_files([("a.txt", "ami su")], () => {
    first = open("a.txt")
    press(first, "\rmother\r", "1 of 2")
    finish(first)

    write_file("a.txt", "ami su.")
    second = open("a.txt")
    press(second, "c", "ami ‘mother’: 1 confirmed use")
    press(second, "\r", "ami is confirmed")
    press(second, "r.in.law\r", "[x] a.txt (no longer in the file)")
    press(second, "\rR\r", "1 word carried, 0 dropped.")
    finish(second)
    expect saved_lines() == ["ami:mother.in.law su."]
  })
}

test "a word keeps its gloss and its spelling when its i becomes İ" with scenarios {
  with_files([("a.txt", "inek geldi")], () => {
    first = open("a.txt")
    press(first, "\rcow\r\rcame\r", "2 of 2")
    finish(first)

    write_file("a.txt", "İnek geldi.")
    second = open("a.txt")
    press(second, "", "?cow")
    press(second, "R", "2 words carried, 0 dropped")
    press(second, "\r", "inek ×1")
    finish(second)
    expect saved_lines() == ["İnek:cow geldi:came."] and read_file("a.txt") == "İnek geldi."
  })
}

test "a line that ended in a space keeps its work when it gets a translation" with scenarios {
  with_files([("a.txt", "ami su ")], () => {
    first = open("a.txt")
    press(first, "\rmother\r\rdrink\r", "2 of 2")
    finish(first)

    write_file("a.txt", "ami su \tMother drinks.")
    second = open("a.txt")
    press(second, "", "‘Mother drinks.’")
    expect screen(second).contains("2 of 2") and not screen(second).contains("old line")
  })
}

type Revision = renamed | line_added | line_dropped | line_reworded | translated

test "whatever a session showed of an earlier text, the next shows too" (revisions: List<Revision>)
    with scenarios {
  set_time_limit(120s)
  with_story(() => {
    gloss_first_word_of_story()
    var name = "story.txt", lines: List<Text> = story.lines().map(line => copy line)
    for at, revision in revisions.first_items(3) {
      match revision {
        :renamed => name = "day{at}.txt"
        :line_added => lines.push("sila{at} su.")
        :line_dropped => lines.truncate(max(lines.size - 1, 1))
        :line_reworded => lines[0] = "ami{at} su."
        :translated => lines[0] = "{lines[0].cut('\t').0}\tTake {at}."
      }

      write_file(name, lines.join("\n"))
      shown = export_and_finish(open(name))
      expect export_and_finish(open("")) == shown
    }
  })
}
