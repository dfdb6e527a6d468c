// A text is opened under another name, or beside a copy.
import server/scenarios { HostProcess, write_file }
import /src/main { story, with_story }
import ./session {
  export_and_finish, finish, gloss_first_word_of_story, notice_rows, open, press, screen,
}

// Returns the first gloss of each sentence in the export, after its label.
fn first_glosses(process: HostProcess) -> List<Text> {
  exported = export_and_finish(process)
  exported.split_text("\n\n").filter(block => block.starts_with("(")).map(block => {
    rows = block.lines()
    "{rows[0]} {rows[3].cut(' ').0}"
  })
}

// Glosses a word in the last of these texts, and then opens them all from another folder.
fn open_moved(names: [Text]) -> HostProcess {
  for at, name in names {
    write_file(name, "ami{at} su.")
    write_file("day1/{name}", "ami{at} su.")
  }

  first = open(names.join(" "))
  press(first, "\rmother\r", "1 of ")
  finish(first)
  open(names.map(name => "day1/{name}").join(" "))
}

test "a file with the same sentences and other translations is another text" with scenarios {
  with_story(() => {
    gloss_first_word_of_story()
    write_file("other.txt", story.replace("Mother drinks.", "She saw it drink."))
    expect first_glosses(open("other.txt"))
      == ["(story.txt 1) mother", "(story.txt 2) ???", "(other.txt 1) ?mother", "(other.txt 2) ???"]
  })
}

test "a copy that's named with its original doesn't take its place" with scenarios {
  with_story(() => {
    gloss_first_word_of_story()
    write_file("copy.txt", story)
    expect first_glosses(open(each("story.txt copy.txt", "copy.txt story.txt")))
      == ["(story.txt 1) mother", "(story.txt 2) ???", "(copy.txt 1) ?mother", "(copy.txt 2) ???"]
  })
}

test "a renamed text keeps its work when a new file has its old name" with scenarios {
  with_story(() => {
    gloss_first_word_of_story()
    write_file("day1.txt", story)
    write_file("story.txt", "hɔ su.")
    expect first_glosses(open(each("day1.txt story.txt", "story.txt day1.txt")))
      == ["(day1.txt 1) mother", "(day1.txt 2) ???", "(story.txt 1) ???"]
  })
}

test "a rename that was seen is remembered, though nothing was glossed" with scenarios {
  with_story(() => {
    gloss_first_word_of_story()
    write_file("day1.txt", story)
    looking = open("day1.txt")
    press(looking, "", "day1.txt was taken for story.txt, renamed.")
    finish(looking)
    write_file("day1.txt", "{story}sila")
    expect first_glosses(open("day1.txt"))
      == ["(day1.txt 1) mother", "(day1.txt 2) ???", "(day1.txt 3) ???"]
  })
}

test "the first screen shows every rename whole" with scenarios {
  with_story(() => {
    names: List<Text> = ["river.txt", "evening.txt", "hunt.txt"]
    shown = screen(open_moved(names))
    for name in names {
      expect shown.contains("day1/{name} was taken for {name}, renamed.")
    }
  })
}

test "where the renames don't all fit, the notice starts with its counts" with scenarios {
  with_story(() => {
    gloss_first_word_of_story()
    write_file("story.txt", "Ami su.")
    finish(open("story.txt"))

    process = open_moved(List.filled_by(40, at => "story{at}.txt"))
    rows = notice_rows(process)
    expect rows[0].starts_with("40 renames, 1 old line. day1/story0.txt was taken for story0.txt")
    expect rows[rows.size - 1].ends_with("…") and screen(process).contains(" ami39    su.")
    press(process, "h", "ami39 is confirmed")
    expect notice_rows(process) == [""]
  })
}
