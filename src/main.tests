// These tests run the real main on a simulated machine.
import json
import server/scenarios { HostProcess, main_host, read_file, run_command, write_file }
import ./fixtures { glossed }
import ./sessions/session {
  Saved, export_and_finish, fill_disk, finish, gloss_first_word_of_story, make_room, notice_rows,
  open, press, saved_lines, screen, text_export, work,
}

pub const story = "ami su.\tMother drinks.\nnisu bɛ́.\n"

pub const sample_work: [u8] = embed "../sample/glossing/work.json"
const sample_river: [u8] = embed "../sample/river.txt"
const sample_evening: [u8] = embed "../sample/evening.txt"

pub fn with_files(files: [(Str, [u8])], scene: fn()) {
  scenarios.run(main, autostart: false, files: files, scene)
}

pub fn with_story(scene: fn()) {
  with_files([("story.txt", story), ("empty.txt", "\n")], scene)
}

pub fn with_sample(scene: fn()) {
  with_files(
    [(work, sample_work), ("river.txt", sample_river), ("evening.txt", sample_evening)],
    scene,
  )
}

test "q quits, and Ctrl-C isn't a success" with scenarios {
  with_story(() => {
    (keys, code) = each(("q", 0), ("\x03", 130))
    process = open("story.txt")
    expect screen(process).contains("su.")
    process.type_text(keys)
    expect process.wait_for_exit(1s) == code
  })
}

test "it says why it can't start" with scenarios {
  with_story(() => {
    (arguments, reason) = each(
      ("story.txt", "can't use the terminal"),
      ("missing.txt", "no such file"),
      ("empty.txt", "has no sentences"),
      ("", "name a TEXT"),
    )
    outcome = run_command(arguments)
    expect outcome.exit_code == 1 and outcome.stderr.contains(reason)
  })
}

test "texts on one desk share its lexicon" with scenarios {
  with_story(() => {
    first = open("--desk field story.txt")
    press(first, "\rmother\r", "1 of 4")
    finish(first)

    write_file("song.txt", "su. Ami")
    press(open("--desk field song.txt"), "", "?mother")
  })
}

test "w exports the desk, and an export can't be opened as a transcription" with scenarios {
  with_story(() => {
    process = open("--width 10 story.txt")
    press(process, "\rmother\rw", "Exported to")
    expect read_file("glossing/interlinear.txt") is some(text)
      and text.contains("(story.txt 1)\nami\nami\nmother\n\nsu.\nsu\n???\n‘Mother\ndrinks.’\n")
    finish(process)

    outcome = run_command("glossing/interlinear.txt")
    expect outcome.exit_code == 1 and outcome.stderr.contains("the desk's own files")
  })
}

test "an export that fails says so" with scenarios {
  with_story(() => {
    process = open("story.txt")
    fill_disk()
    press(process, "w", "Not exported")
  })
}

test "the README's tour of the sample" with scenarios {
  with_sample(() => {
    process = open("evening.txt river.txt")
    press(process, "", "Nisulu isn't confirmed")
    press(process, "A", "Confirmed 4 words.")
    press(process, "jl", "?3SG-?see-?PST")
    press(process, "\t\t", "?mother-?LOC")
    press(process, "\r", "25 of 58")
    press(process, "gjl.c", "-sə̀ ‘COM’: 2 confirmed uses")
    press(process, "r\x15INS\r ", "1 of 2 sentences will change.")
    press(process, "\r", "Corrected 1 sentence.")
    press(process, "w", "Exported")
    expect read_file("glossing/interlinear.txt") is some(text)
      and text.contains("mother-COM")
      and text.contains("spear-INS")
    press(process, "u", "Undid the correction")
    finish(process)
  })
}

test "a missing text doesn't leave an empty desk behind" with scenarios {
  with_story(() => {
    expect run_command(each("", "missing.txt")).exit_code == 1
    expect run_command("").stderr.contains("there's no desk here yet")
  })
}

// Returns the first gloss of each sentence in the export, after its label.
fn first_glosses(process: HostProcess) -> List<Text> {
  exported = export_and_finish(process)
  exported.split_text("\n\n").filter(block => block.starts_with("(")).map(block => {
    rows = block.lines()
    "{rows[0]} {rows[3].cut(' ').0}"
  })
}

test "a file with the same sentences and other translations is another text" with scenarios {
  with_story(() => {
    gloss_first_word_of_story()
    write_file("other.txt", story.replace("Mother drinks.", "She saw it drink."))
    expect first_glosses(open("other.txt"))
      == ["(story.txt 1) mother", "(story.txt 2) ???", "(other.txt 1) ?mother", "(other.txt 2) ???"]
  })
}

test "a copy that's named with its original doesn't take its place" with scenarios {
  with_story(() => {
    gloss_first_word_of_story()
    write_file("copy.txt", story)
    expect first_glosses(open(each("story.txt copy.txt", "copy.txt story.txt")))
      == ["(story.txt 1) mother", "(story.txt 2) ???", "(copy.txt 1) ?mother", "(copy.txt 2) ???"]
  })
}

test "a renamed text keeps its work when a new file has its old name" with scenarios {
  with_story(() => {
    gloss_first_word_of_story()
    write_file("day1.txt", story)
    write_file("story.txt", "hɔ su.")
    expect first_glosses(open(each("day1.txt story.txt", "story.txt day1.txt")))
      == ["(day1.txt 1) mother", "(day1.txt 2) ???", "(story.txt 1) ???"]
  })
}

test "a rename that was seen is remembered, though nothing was glossed" with scenarios {
  with_story(() => {
    gloss_first_word_of_story()
    write_file("day1.txt", story)
    looking = open("day1.txt")
    press(looking, "", "day1.txt was taken for story.txt, renamed.")
    finish(looking)
    write_file("day1.txt", "{story}sila")
    expect first_glosses(open("day1.txt"))
      == ["(day1.txt 1) mother", "(day1.txt 2) ???", "(day1.txt 3) ???"]
  })
}

type Revision = renamed | line_added | line_dropped | line_reworded | translated

test "whatever a session showed of an earlier text, the next shows too" (revisions: List<Revision>)
    with scenarios {
  set_time_limit(120s)
  with_story(() => {
    gloss_first_word_of_story()
    var name = "story.txt", lines: List<Text> = story.lines().map(line => copy line)
    for at, revision in revisions.first_items(3) {
      match revision {
        :renamed => name = "day{at}.txt"
        :line_added => lines.push("sila{at} su.")
        :line_dropped => lines.truncate(max(lines.size - 1, 1))
        :line_reworded => lines[0] = "ami{at} su."
        :translated => lines[0] = "{lines[0].cut('\t').0}\tTake {at}."
      }

      write_file(name, lines.join("\n"))
      shown = export_and_finish(open(name))
      expect export_and_finish(open("")) == shown
    }
  })
}

test "an export doesn't replace a transcription that has its name" with scenarios {
  with_story(() => {
    write_file("interlinear.txt", story)
    process = open("--desk . story.txt")
    press(process, "w", "xported")
    expect read_file("interlinear.txt") == story
    expect screen(process).contains("Not exported")
  })
}

// An earlier release saved this for the line below, before hyphens and clicks were read as now.
const earlier_work = `{"sentences":[{"source":"story.txt","number":1,"line":"ami-ka !xoo su.","words":[{"before":"","text":"ami-ka","after":"","morphs":[{"form":"ami","entry":{"headword":"ami","gloss":"mother","kind":"stem"}},{"form":"-ka","entry":{"headword":"-ka","gloss":"LOC","kind":"suffix"}}]},{"before":"!","text":"xoo","after":"","morphs":[{"form":"xoo","entry":{"headword":"xoo","gloss":"die","kind":"stem"}}]},{"before":"","text":"su","after":".","morphs":[]}],"given_translation":""}]}`
const earlier_line = "ami-ka !xoo su."

test "a line on an earlier desk keeps its words and their glosses" with scenarios {
  with_story(() => {
    write_file(work, earlier_work)
    write_file("story.txt", "{earlier_line}\n!xoo")
    process = open("story.txt")
    expect screen(process).contains("2 of 4") and not screen(process).contains("?die")
    exported = export_and_finish(process)
    expect exported.contains("mother-LOC   die") and exported.contains("xoo ×1")
    expect exported.contains("-ka ×1") and not exported.contains("--")
    expect export_and_finish(open("")) == exported
  })
}

test "opening a revised file moves no gloss, and says that R reviews its old lines" with scenarios {
  with_story(() => {
    first = open("story.txt")
    expect not screen(first).contains("old line")
    press(first, "\rmother\rj\rbird\r", "2 of 4")
    finish(first)

    write_file("story.txt", "«Ami su.»\nnisu bɛ́.")
    second = open("story.txt")
    expect screen(second).contains("There's 1 old line, no longer in its file. R reviews it.")
    finish(second)
    expect saved_lines() == ["«Ami su.»", "nisu:bird bɛ́.", "old: ami:mother su."]

    write_file("story.txt", "«Ami su.»\nnisu bɛ́!")
    finish(open("story.txt"))
    write_file("a_much_longer_name.txt", "«Ami su.»\nnisu bɛ́!")
    third = open("a_much_longer_name.txt")
    expect screen(third).contains("a_much_longer_name.txt was taken for story.txt, renamed.")
    expect screen(third)
      .contains("There are 2 old lines, no longer in their files. R reviews them.")
    press(third, "R\r", "2 words carried, 0 dropped.")
    finish(third)
    expect saved_lines() == ["«Ami:mother su.»", "nisu:bird bɛ́!"]
  })
}

test "a later session still knows which lines were in the file all along" with scenarios {
  with_story(() => {
    write_file("story.txt", "ami su.\nami su. pele")
    first = open("story.txt")
    press(first, "\rmother\r\rdrink\r", "2 of 5")
    finish(first)
    for line in ["ami sila", "ami sila."] {
      write_file("story.txt", "{line}\nami su. pele")
      finish(open("story.txt"))
    }

    last = open(each("", "story.txt"))
    press(last, "R\r", "1 word carried, 1 dropped.")
    finish(last)
    expect saved_lines() == ["ami:mother sila.", "ami su. pele"]
  })
}

// The release before editions saved this, after a full stop was added to a line that was glossed.
const undated_work = `{"stet_version":2,"sentences":[{"source":"story.txt","number":1,"line":"ami su.","words":[{"before":"","text":"ami","after":"","morphs":[]},{"before":"","text":"su","after":".","morphs":[]}],"given_translation":""},{"source":"story.txt","line":"ami su","words":[{"before":"","text":"ami","after":"","morphs":[{"form":"ami","entry":{"headword":"ami","gloss":"mother","kind":"stem"}}]},{"before":"","text":"su","after":"","morphs":[{"form":"su","entry":{"headword":"su","gloss":"drink","kind":"stem"}}]}],"given_translation":""}]}`

test "an old line that an earlier release saved pairs with any line in its file" with scenarios {
  with_story(() => {
    write_file(work, undated_work)
    write_file("story.txt", "ami su.\n")
    first = open("")
    expect screen(first).contains("There's 1 old line")
    press(first, "R\r", "2 words carried, 0 dropped.")
    finish(first)
    expect saved_lines() == ["ami:mother su:drink."]

    second = open(each("", "story.txt"))
    expect not screen(second).contains("old line")
    press(second, "R", "There are no old lines.")
    expect read_file("story.txt") == "ami su.\n"
  })
}

const guess_note = "A gloss that begins with ? is an unconfirmed guess, and ??? is unknown.\n\n"

fn labels_in(exported: Str) -> List<Text> {
  exported.lines().filter(line => line.starts_with("(")).map(line => copy line)
}

fn labels_of(source: Str, count: Size) -> List<Text> {
  List.filled_by(count, at => "({source} {at + 1})")
}

// Returns each entry's forms and counts.
fn entries_in(exported: Str) -> List<Text> {
  lexicon = exported.cut_text("\nLexicon\n").1 else panic("an export has a lexicon")
  lexicon.trim().lines().filter_map(row => copy (try row.split_text("  ").last()).trim())
}

test "W exports just the cursor's text of the sample, and leaves w and undo alone" with scenarios {
  with_sample(() => {
    process = open("evening.txt river.txt")
    press(process, "", "Nisulu isn't confirmed")
    river = text_export(process, "glossing/river.txt")
    expect river.starts_with(guess_note) and labels_in(river) == labels_of("river.txt", 10)
    expect entries_in(river).size == 22 and entries_in(river).has("ami ×4")
    expect not river.contains("evening") and read_file("glossing/interlinear.txt") is none

    press(process, "GA", "Confirmed 2 words.")
    evening = text_export(process, "glossing/evening.txt")
    expect labels_in(evening) == labels_of("evening.txt", 5)
    expect entries_in(evening) == ["ami ×1", "kɔ̃ ×1", "-mɛ́ ×1", "ni- ×1", "-sə̀ ×1"]
    expect evening.cut_text("(evening.txt 4)\n").1 is some(rest)
      and rest.lines()[2].starts_with("?bird ")

    press(process, "w", "Exported to glossing/interlinear.txt")
    whole = read_file("glossing/interlinear.txt") else ""
    expect labels_in(whole).size == 15 and entries_in(whole).has("ami ×5")

    press(process, "u", "Undid the glossing of a sentence.")
    expect text_export(process, "glossing/evening.txt").ends_with("\n\nLexicon\n\n")
    press(process, "u", "There's nothing to undo.")
    expect read_file("glossing/interlinear.txt") == whole
  })
}

test "W replaces its text's export in a later session, and leaves out old lines" with scenarios {
  with_story(() => {
    write_file("a.txt", "ami su\tMother drinks.\n")
    write_file("b.txt", "ami pele hɔ\n")
    confirmed = """
      (a.txt 1)
      ami      su
      ami      su
      mother   drink
      ‘Mother drinks.’

      Lexicon
      ami  mother  ami ×1
      su   drink   su ×1
      """
      + "\n\n"

    (texts, to_a, to_b) = each(("a.txt b.txt", "g", "G"), ("b.txt a.txt", "G", "g"))
    first = open(texts)
    press(first, "", "0 of 5")
    press(first, "{to_a}\rmother\r\rdrink\r{to_b}\r\rgo\r{to_a}", "4 of 5")
    expect text_export(first, "glossing/a.txt") == confirmed
    press(first, "{to_b}n", "hɔ isn't confirmed")
    expect text_export(first, "glossing/b.txt").starts_with("{guess_note}(b.txt 1)\n")
    expect read_file("glossing/a.txt") == confirmed
    finish(first)

    write_file("a.txt", "ami su.\tMother drinks.\n")
    guessed = """
      (a.txt 1)
      ami       su.
      ami       su
      ?mother   ?drink
      ‘Mother drinks.’

      Lexicon
      """

    second = open("a.txt")
    press(second, "j", "ami is confirmed")  // That's the old line.
    expect text_export(second, "glossing/a.txt") == "{guess_note}{guessed}\n\n"
    press(second, "R\r", "2 words carried")
    expect text_export(second, "glossing/a.txt") == confirmed.replace("su\nami", "su.\nami")
  })
}

test "texts whose files have the same name share an export, in any desk's folder" with scenarios {
  with_story(() => {
    write_file("july/story.txt", "hɔ wasuka")
    write_file("june/story.txt", "ami nisu amika apeleka")
    arguments = "--desk notes --width 20 july/story.txt june/story.txt"
    process = open(arguments)
    press(process, "", "0 of 6")
    june = text_export(process, "notes/story.txt")
    expect labels_in(june) == ["(june/story.txt 1)"]
    expect june.contains("\nami   nisu   amika\n") and june.contains("\n\napeleka\n")

    press(process, "k", "hɔ isn't confirmed")
    expect labels_in(text_export(process, "notes/story.txt")) == ["(july/story.txt 1)"]
    finish(process)
    expect read_file("notes/work.json") is none
  })
}

test "each W exports the text as it was then, however fast the next keys come" with scenarios {
  with_story(() => {
    write_file("song.txt", "su. Ami")
    process = open("song.txt story.txt")
    process.type_text("\rmother\rWugWq")
    expect process.wait_for_exit(2s) == 0
    expect read_file("glossing/story.txt").map(text => entries_in(text)) == ["ami ×1"]
    expect read_file("glossing/song.txt") is some(song) and not song.contains("mother")
  })
}

test "W says why it can't export, and the session goes on" with scenarios {
  with_story(() => {
    (arguments, file, reason) = each(
      ("--desk . story.txt", "story.txt", "is a transcription"),
      ("story.txt", "glossing/story.txt", "is in the way, and isn't an export"),
      ("interlinear.txt", "interlinear.txt", "is one of the desk's own files"),
      ("work.json", "work.json", "is one of the desk's own files"),
    )
    write_file(file, story)
    process = open(arguments)
    press(process, "W", `Not exported: "`)
    expect screen(process).contains("{file}\" {reason}")
    press(process, "\rmother\r", "1 of 4")
    press(process, "w", "Exported to")
    finish(process)
    expect read_file(file) == story
    press(open(arguments), "", "1 of 4")
  })
}

test "W on a full disk keeps the last export, and works once there's room" with scenarios {
  with_story(() => {
    process = open("story.txt")
    earlier = text_export(process, "glossing/story.txt")
    fill_disk()
    press(process, "\rmother\rW", "Not exported: ")
    expect read_file("glossing/story.txt") == earlier
    make_room()
    expect entries_in(text_export(process, "glossing/story.txt")) == ["ami ×1"]
  })
}

fn all_files() -> Map<Text, List<u8>> {
  var files = Map<Text, List<u8>>()
  main_host().edit_disk(disk => files = disk.files)
  files
}

test "W's export doesn't open as a transcription, though one beside it does" with scenarios {
  with_story(() => {
    write_file("day1/a.txt", "ami su")
    first = open("day1/a.txt")
    press(first, "\rmother\r", "1 of 2")
    exported = text_export(first, "glossing/a.txt")
    finish(first)

    before = all_files()
    outcome = run_command("day1/a.txt glossing/a.txt")
    expect outcome.stderr.contains("glossing/a.txt") and outcome.exit_code == 1
    expect all_files() == before

    second = open("day1/a.txt")
    expect text_export(second, "glossing/a.txt") == exported
    finish(second)

    write_file("glossing/b.txt", story)
    finish(open("glossing/b.txt"))
  })
}

test "an export that's already a text on the desk opens, and W doesn't replace it" with scenarios {
  with_story(() => {
    write_file("glossing/story.txt", story)
    first = open("glossing/story.txt")
    press(first, "\rmother\r", "1 of 4")
    exported = export_and_finish(first)

    write_file("glossing/story.txt", exported)
    path = each("glossing/story.txt", "./glossing/../glossing/story.txt")
    second = open(path)
    press(second, "W", "is a transcription")
    finish(second)
    expect read_file("glossing/story.txt") == exported
  })
}

test "a word keeps its gloss and its spelling when its i becomes İ" with scenarios {
  with_files([("a.txt", "inek geldi")], () => {
    first = open("a.txt")
    press(first, "\rcow\r\rcame\r", "2 of 2")
    finish(first)

    write_file("a.txt", "İnek geldi.")
    second = open("a.txt")
    press(second, "", "?cow")
    press(second, "R", "2 words carried, 0 dropped")
    press(second, "\r", "inek ×1")
    finish(second)
    expect saved_lines() == ["İnek:cow geldi:came."] and read_file("a.txt") == "İnek geldi."
  })
}

// An earlier release saved this with each word as a new stem.
const dotted_work = `{"stet_version":2,"sentences":[{"source":"a.txt","number":1,"since":0,"line":"İki iki","words":[{"before":"","text":"İki","after":"","morphs":[{"form":"İki","entry":{"headword":"i\u0307ki","gloss":"two","kind":"stem"}}]},{"before":"","text":"iki","after":"","morphs":[{"form":"iki","entry":{"headword":"iki","gloss":"two","kind":"stem"}}]}],"given_translation":""}]}`

test "a saved headword loses its extra dot, and its entry merges with the plain one"
    with scenarios {
  with_story(() => {
    write_file(work, dotted_work)
    write_file("a.txt", "İki iki")
    process = open(each("", "a.txt"))
    press(process, "", "2 of 2")
    exported = export_and_finish(process)
    expect exported == "(a.txt 1)\nİki   iki\nİki   iki\ntwo   two\n\nLexicon\niki  two  iki ×2\n\n"
  })
}

test "a line that ended in a space keeps its work when it gets a translation" with scenarios {
  with_files([("a.txt", "ami su ")], () => {
    first = open("a.txt")
    press(first, "\rmother\r\rdrink\r", "2 of 2")
    finish(first)

    write_file("a.txt", "ami su \tMother drinks.")
    second = open("a.txt")
    press(second, "", "‘Mother drinks.’")
    expect screen(second).contains("2 of 2") and not screen(second).contains("old line")
  })
}

// An earlier release saved this line with the space before its tab.
const spaced_work = `{"stet_version":2,"sentences":[{"source":"a.txt","number":1,"since":0,"line":"ami su ","words":[{"before":"","text":"ami","after":"","morphs":[{"form":"ami","entry":{"headword":"ami","gloss":"mother","kind":"stem"}}]},{"before":"","text":"su","after":"","morphs":[{"form":"su","entry":{"headword":"su","gloss":"drink","kind":"stem"}}]}],"given_translation":"Mother drinks."}]}`

test "a line that was saved with a space keeps its work, with or without that" with scenarios {
  with_story(() => {
    write_file(work, spaced_work)
    file = each("ami su \tMother drinks.", "ami su\tMother drinks.", "ami su ")
    write_file("a.txt", file)
    process = open("a.txt")
    press(process, "", "mother   drink")
    expect screen(process).contains("2 of 2") and not screen(process).contains("old line")
    finish(process)
    expect read_file("a.txt") == file
  })
}

test "an old line that a space made keeps its work until it's reviewed" with scenarios {
  with_story(() => {
    spaced = Sentence.parse("ami su ") else panic("it isn't blank")
    sentences: List<Sentence> = [
      spaced.moved_to("a.txt", 1, "Mother drinks.").dated(1),
      glossed("ami:mother su:drink")[0].moved_to("a.txt", none, "").dated(1),
    ]
    write_file(work, json.encode(Saved { stet_version: 2, sentences }))
    write_file("a.txt", "ami su \tMother drinks.")
    process = open(each("", "a.txt"))
    press(process, "", "There's 1 old line")
    press(process, "R\r", "2 words carried, 0 dropped.")
    finish(process)
    expect saved_lines() == ["ami:mother su:drink"]
  })
}

// Glosses a word in the last of these texts, and then opens them all from another folder.
fn open_moved(names: [Text]) -> HostProcess {
  for at, name in names {
    write_file(name, "ami{at} su.")
    write_file("day1/{name}", "ami{at} su.")
  }

  first = open(names.join(" "))
  press(first, "\rmother\r", "1 of ")
  finish(first)
  open(names.map(name => "day1/{name}").join(" "))
}

test "the first screen shows every rename whole" with scenarios {
  with_story(() => {
    names: List<Text> = ["river.txt", "evening.txt", "hunt.txt"]
    shown = screen(open_moved(names))
    for name in names {
      expect shown.contains("day1/{name} was taken for {name}, renamed.")
    }
  })
}

const long_name = "2026-07-14_speaker-MK_river-story_session-03_take-2.txt"

test "a refused export shows a long name whole, and its reason" with scenarios {
  with_story(() => {
    write_file(long_name, story)
    process = open(long_name)
    file = "glossing/{long_name}"
    write_file(file, text_export(process, file) + "Check with MK.\n")
    press(process, "W", "Not exported:")
    expect screen(process).contains(file)
    expect screen(process).contains("is in the way, and isn't an export")
  })
}

test "where the renames don't all fit, the notice starts with its counts" with scenarios {
  with_story(() => {
    gloss_first_word_of_story()
    write_file("story.txt", "Ami su.")
    finish(open("story.txt"))

    process = open_moved(List.filled_by(40, at => "story{at}.txt"))
    rows = notice_rows(process)
    expect rows[0].starts_with("40 renames, 1 old line. day1/story0.txt was taken for story0.txt")
    expect rows[rows.size - 1].ends_with("…") and screen(process).contains(" ami39    su.")
    press(process, "h", "ami39 is confirmed")
    expect notice_rows(process) == [""]
  })
}

test "where a refusal doesn't fit, the notice starts with its reason" with scenarios {
  with_story(() => {
    write_file(long_name, story)
    process = open(long_name)
    reason = if each(true, false) {
      write_file("glossing/{long_name}", "My notes")
      "the file is in the way, and isn't an export"
    } else {
      fill_disk()
      "the disk is full"
    }

    process.resize(70, 4)
    press(process, "W", "Not exported: {reason}: ")
    expect notice_rows(process)[0].ends_with("…")
    process.resize(80, 24)
    press(process, "", "glossing/{long_name}")
  })
}
