// These tests run the real main on a simulated machine.
import json
import server/scenarios { HostProcess, read_file, run_command, write_file }
import ./fixtures { glossed }
import ./sessions/session {
  Saved, export_and_finish, finish, gloss_first_word_of_story, notice_rows, open, press,
  saved_lines, screen, work,
}

pub const story = "ami su.\tMother drinks.\nnisu bɛ́.\n"

pub const sample_work: [u8] = embed "../sample/glossing/work.json"
const sample_river: [u8] = embed "../sample/river.txt"
const sample_evening: [u8] = embed "../sample/evening.txt"

pub fn with_files(files: [(Str, [u8])], scene: fn()) {
  scenarios.run(main, autostart: false, files: files, scene)
}

pub fn with_story(scene: fn()) {
  with_files([("story.txt", story), ("empty.txt", "\n")], scene)
}

pub fn with_sample(scene: fn()) {
  with_files(
    [(work, sample_work), ("river.txt", sample_river), ("evening.txt", sample_evening)],
    scene,
  )
}

test "q quits, and Ctrl-C isn't a success" with scenarios {
  with_story(() => {
    (keys, code) = each(("q", 0), ("\x03", 130))
    process = open("story.txt")
    expect screen(process).contains("su.")
    process.type_text(keys)
    expect process.wait_for_exit(1s) == code
  })
}

test "it says why it can't start" with scenarios {
  with_story(() => {
    (arguments, reason) = each(
      ("story.txt", "can't use the terminal"),
      ("missing.txt", "no such file"),
      ("empty.txt", "has no sentences"),
      ("", "name a TEXT"),
    )
    outcome = run_command(arguments)
    expect outcome.exit_code == 1 and outcome.stderr.contains(reason)
  })
}

test "texts on one desk share its lexicon" with scenarios {
  with_story(() => {
    first = open("--desk field story.txt")
    press(first, "\rmother\r", "1 of 4")
    finish(first)

    write_file("song.txt", "su. Ami")
    press(open("--desk field song.txt"), "", "?mother")
  })
}

test "the README's tour of the sample" with scenarios {
  with_sample(() => {
    process = open("evening.txt river.txt")
    press(process, "", "Nisulu isn't confirmed")
    press(process, "A", "Confirmed 4 words.")
    press(process, "jl", "?3SG-?see-?PST")
    press(process, "\t\t", "?mother-?LOC")
    press(process, "\r", "25 of 58")
    press(process, "gjl.c", "-sə̀ ‘COM’: 2 confirmed uses")
    press(process, "r\x15INS\r ", "1 of 2 sentences will change.")
    press(process, "\r", "Corrected 1 sentence.")
    press(process, "w", "Exported")
    expect read_file("glossing/interlinear.txt") is some(text)
      and text.contains("mother-COM")
      and text.contains("spear-INS")
    press(process, "u", "Undid the correction")
    finish(process)
  })
}

test "a missing text doesn't leave an empty desk behind" with scenarios {
  with_story(() => {
    expect run_command(each("", "missing.txt")).exit_code == 1
    expect run_command("").stderr.contains("there's no desk here yet")
  })
}

// Returns the first gloss of each sentence in the export, after its label.
fn first_glosses(process: HostProcess) -> List<Text> {
  exported = export_and_finish(process)
  exported.split_text("\n\n").filter(block => block.starts_with("(")).map(block => {
    rows = block.lines()
    "{rows[0]} {rows[3].cut(' ').0}"
  })
}

test "a file with the same sentences and other translations is another text" with scenarios {
  with_story(() => {
    gloss_first_word_of_story()
    write_file("other.txt", story.replace("Mother drinks.", "She saw it drink."))
    expect first_glosses(open("other.txt"))
      == ["(story.txt 1) mother", "(story.txt 2) ???", "(other.txt 1) ?mother", "(other.txt 2) ???"]
  })
}

test "a copy that's named with its original doesn't take its place" with scenarios {
  with_story(() => {
    gloss_first_word_of_story()
    write_file("copy.txt", story)
    expect first_glosses(open(each("story.txt copy.txt", "copy.txt story.txt")))
      == ["(story.txt 1) mother", "(story.txt 2) ???", "(copy.txt 1) ?mother", "(copy.txt 2) ???"]
  })
}

test "a renamed text keeps its work when a new file has its old name" with scenarios {
  with_story(() => {
    gloss_first_word_of_story()
    write_file("day1.txt", story)
    write_file("story.txt", "hɔ su.")
    expect first_glosses(open(each("day1.txt story.txt", "story.txt day1.txt")))
      == ["(day1.txt 1) mother", "(day1.txt 2) ???", "(story.txt 1) ???"]
  })
}

test "a rename that was seen is remembered, though nothing was glossed" with scenarios {
  with_story(() => {
    gloss_first_word_of_story()
    write_file("day1.txt", story)
    looking = open("day1.txt")
    press(looking, "", "day1.txt was taken for story.txt, renamed.")
    finish(looking)
    write_file("day1.txt", "{story}sila")
    expect first_glosses(open("day1.txt"))
      == ["(day1.txt 1) mother", "(day1.txt 2) ???", "(day1.txt 3) ???"]
  })
}

type Revision = renamed | line_added | line_dropped | line_reworded | translated

test "whatever a session showed of an earlier text, the next shows too" (revisions: List<Revision>)
    with scenarios {
  set_time_limit(120s)
  with_story(() => {
    gloss_first_word_of_story()
    var name = "story.txt", lines: List<Text> = story.lines().map(line => copy line)
    for at, revision in revisions.first_items(3) {
      match revision {
        :renamed => name = "day{at}.txt"
        :line_added => lines.push("sila{at} su.")
        :line_dropped => lines.truncate(max(lines.size - 1, 1))
        :line_reworded => lines[0] = "ami{at} su."
        :translated => lines[0] = "{lines[0].cut('\t').0}\tTake {at}."
      }

      write_file(name, lines.join("\n"))
      shown = export_and_finish(open(name))
      expect export_and_finish(open("")) == shown
    }
  })
}

// An earlier release saved this for the line below, before hyphens and clicks were read as now.
const earlier_work = `{"sentences":[{"source":"story.txt","number":1,"line":"ami-ka !xoo su.","words":[{"before":"","text":"ami-ka","after":"","morphs":[{"form":"ami","entry":{"headword":"ami","gloss":"mother","kind":"stem"}},{"form":"-ka","entry":{"headword":"-ka","gloss":"LOC","kind":"suffix"}}]},{"before":"!","text":"xoo","after":"","morphs":[{"form":"xoo","entry":{"headword":"xoo","gloss":"die","kind":"stem"}}]},{"before":"","text":"su","after":".","morphs":[]}],"given_translation":""}]}`
const earlier_line = "ami-ka !xoo su."

test "a line on an earlier desk keeps its words and their glosses" with scenarios {
  with_story(() => {
    write_file(work, earlier_work)
    write_file("story.txt", "{earlier_line}\n!xoo")
    process = open("story.txt")
    expect screen(process).contains("2 of 4") and not screen(process).contains("?die")
    exported = export_and_finish(process)
    expect exported.contains("mother-LOC   die") and exported.contains("xoo ×1")
    expect exported.contains("-ka ×1") and not exported.contains("--")
    expect export_and_finish(open("")) == exported
  })
}

test "opening a revised file moves no gloss, and says that R reviews its old lines" with scenarios {
  with_story(() => {
    first = open("story.txt")
    expect not screen(first).contains("old line")
    press(first, "\rmother\rj\rbird\r", "2 of 4")
    finish(first)

    write_file("story.txt", "«Ami su.»\nnisu bɛ́.")
    second = open("story.txt")
    expect screen(second).contains("There's 1 old line, no longer in its file. R reviews it.")
    finish(second)
    expect saved_lines() == ["«Ami su.»", "nisu:bird bɛ́.", "old: ami:mother su."]

    write_file("story.txt", "«Ami su.»\nnisu bɛ́!")
    finish(open("story.txt"))
    write_file("a_much_longer_name.txt", "«Ami su.»\nnisu bɛ́!")
    third = open("a_much_longer_name.txt")
    expect screen(third).contains("a_much_longer_name.txt was taken for story.txt, renamed.")
    expect screen(third)
      .contains("There are 2 old lines, no longer in their files. R reviews them.")
    press(third, "R\r", "2 words carried, 0 dropped.")
    finish(third)
    expect saved_lines() == ["«Ami:mother su.»", "nisu:bird bɛ́!"]
  })
}

test "a later session still knows which lines were in the file all along" with scenarios {
  with_story(() => {
    write_file("story.txt", "ami su.\nami su. pele")
    first = open("story.txt")
    press(first, "\rmother\r\rdrink\r", "2 of 5")
    finish(first)
    for line in ["ami sila", "ami sila."] {
      write_file("story.txt", "{line}\nami su. pele")
      finish(open("story.txt"))
    }

    last = open(each("", "story.txt"))
    press(last, "R\r", "1 word carried, 1 dropped.")
    finish(last)
    expect saved_lines() == ["ami:mother sila.", "ami su. pele"]
  })
}

// The release before editions saved this, after a full stop was added to a line that was glossed.
const undated_work = `{"stet_version":2,"sentences":[{"source":"story.txt","number":1,"line":"ami su.","words":[{"before":"","text":"ami","after":"","morphs":[]},{"before":"","text":"su","after":".","morphs":[]}],"given_translation":""},{"source":"story.txt","line":"ami su","words":[{"before":"","text":"ami","after":"","morphs":[{"form":"ami","entry":{"headword":"ami","gloss":"mother","kind":"stem"}}]},{"before":"","text":"su","after":"","morphs":[{"form":"su","entry":{"headword":"su","gloss":"drink","kind":"stem"}}]}],"given_translation":""}]}`

test "an old line that an earlier release saved pairs with any line in its file" with scenarios {
  with_story(() => {
    write_file(work, undated_work)
    write_file("story.txt", "ami su.\n")
    first = open("")
    expect screen(first).contains("There's 1 old line")
    press(first, "R\r", "2 words carried, 0 dropped.")
    finish(first)
    expect saved_lines() == ["ami:mother su:drink."]

    second = open(each("", "story.txt"))
    expect not screen(second).contains("old line")
    press(second, "R", "There are no old lines.")
    expect read_file("story.txt") == "ami su.\n"
  })
}

test "a word keeps its gloss and its spelling when its i becomes İ" with scenarios {
  with_files([("a.txt", "inek geldi")], () => {
    first = open("a.txt")
    press(first, "\rcow\r\rcame\r", "2 of 2")
    finish(first)

    write_file("a.txt", "İnek geldi.")
    second = open("a.txt")
    press(second, "", "?cow")
    press(second, "R", "2 words carried, 0 dropped")
    press(second, "\r", "inek ×1")
    finish(second)
    expect saved_lines() == ["İnek:cow geldi:came."] and read_file("a.txt") == "İnek geldi."
  })
}

// An earlier release saved this with each word as a new stem.
const dotted_work = `{"stet_version":2,"sentences":[{"source":"a.txt","number":1,"since":0,"line":"İki iki","words":[{"before":"","text":"İki","after":"","morphs":[{"form":"İki","entry":{"headword":"i\u0307ki","gloss":"two","kind":"stem"}}]},{"before":"","text":"iki","after":"","morphs":[{"form":"iki","entry":{"headword":"iki","gloss":"two","kind":"stem"}}]}],"given_translation":""}]}`

test "a saved headword loses its extra dot, and its entry merges with the plain one"
    with scenarios {
  with_story(() => {
    write_file(work, dotted_work)
    write_file("a.txt", "İki iki")
    process = open(each("", "a.txt"))
    press(process, "", "2 of 2")
    exported = export_and_finish(process)
    expect exported == "(a.txt 1)\nİki   iki\nİki   iki\ntwo   two\n\nLexicon\niki  two  iki ×2\n\n"
  })
}

test "a line that ended in a space keeps its work when it gets a translation" with scenarios {
  with_files([("a.txt", "ami su ")], () => {
    first = open("a.txt")
    press(first, "\rmother\r\rdrink\r", "2 of 2")
    finish(first)

    write_file("a.txt", "ami su \tMother drinks.")
    second = open("a.txt")
    press(second, "", "‘Mother drinks.’")
    expect screen(second).contains("2 of 2") and not screen(second).contains("old line")
  })
}

// An earlier release saved this line with the space before its tab.
const spaced_work = `{"stet_version":2,"sentences":[{"source":"a.txt","number":1,"since":0,"line":"ami su ","words":[{"before":"","text":"ami","after":"","morphs":[{"form":"ami","entry":{"headword":"ami","gloss":"mother","kind":"stem"}}]},{"before":"","text":"su","after":"","morphs":[{"form":"su","entry":{"headword":"su","gloss":"drink","kind":"stem"}}]}],"given_translation":"Mother drinks."}]}`

test "a line that was saved with a space keeps its work, with or without that" with scenarios {
  with_story(() => {
    write_file(work, spaced_work)
    file = each("ami su \tMother drinks.", "ami su\tMother drinks.", "ami su ")
    write_file("a.txt", file)
    process = open("a.txt")
    press(process, "", "mother   drink")
    expect screen(process).contains("2 of 2") and not screen(process).contains("old line")
    finish(process)
    expect read_file("a.txt") == file
  })
}

test "an old line that a space made keeps its work until it's reviewed" with scenarios {
  with_story(() => {
    spaced = Sentence.parse("ami su ") else panic("it isn't blank")
    sentences: List<Sentence> = [
      spaced.moved_to("a.txt", 1, "Mother drinks.").dated(1),
      glossed("ami:mother su:drink")[0].moved_to("a.txt", none, "").dated(1),
    ]
    write_file(work, json.encode(Saved { stet_version: 2, sentences }))
    write_file("a.txt", "ami su \tMother drinks.")
    process = open(each("", "a.txt"))
    press(process, "", "There's 1 old line")
    press(process, "R\r", "2 words carried, 0 dropped.")
    finish(process)
    expect saved_lines() == ["ami:mother su:drink"]
  })
}

// Glosses a word in the last of these texts, and then opens them all from another folder.
fn open_moved(names: [Text]) -> HostProcess {
  for at, name in names {
    write_file(name, "ami{at} su.")
    write_file("day1/{name}", "ami{at} su.")
  }

  first = open(names.join(" "))
  press(first, "\rmother\r", "1 of ")
  finish(first)
  open(names.map(name => "day1/{name}").join(" "))
}

test "the first screen shows every rename whole" with scenarios {
  with_story(() => {
    names: List<Text> = ["river.txt", "evening.txt", "hunt.txt"]
    shown = screen(open_moved(names))
    for name in names {
      expect shown.contains("day1/{name} was taken for {name}, renamed.")
    }
  })
}

test "where the renames don't all fit, the notice starts with its counts" with scenarios {
  with_story(() => {
    gloss_first_word_of_story()
    write_file("story.txt", "Ami su.")
    finish(open("story.txt"))

    process = open_moved(List.filled_by(40, at => "story{at}.txt"))
    rows = notice_rows(process)
    expect rows[0].starts_with("40 renames, 1 old line. day1/story0.txt was taken for story0.txt")
    expect rows[rows.size - 1].ends_with("…") and screen(process).contains(" ami39    su.")
    press(process, "h", "ami39 is confirmed")
    expect notice_rows(process) == [""]
  })
}
