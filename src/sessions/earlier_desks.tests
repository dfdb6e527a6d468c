// A desk that an earlier release saved is opened.
import json
import server/scenarios { read_file, write_file }
import /src/fixtures { glossed }
import /src/main { with_files, with_story }
import /src/sentence { Sentence }
import ./session { Saved, export_and_finish, finish, open, press, saved_lines, screen, work }

// An earlier release saved this for the line below, before hyphens and clicks were read as now.
const earlier_work = `{"sentences":[{"source":"story.txt","number":1,"line":"ami-ka !xoo su.","words":[{"before":"","text":"ami-ka","after":"","morphs":[{"form":"ami","entry":{"headword":"ami","gloss":"mother","kind":"stem"}},{"form":"-ka","entry":{"headword":"-ka","gloss":"LOC","kind":"suffix"}}]},{"before":"!","text":"xoo","after":"","morphs":[{"form":"xoo","entry":{"headword":"xoo","gloss":"die","kind":"stem"}}]},{"before":"","text":"su","after":".","morphs":[]}],"given_translation":""}]}`
const earlier_line = "ami-ka !xoo su."

test "a line on an earlier desk keeps its words and their glosses" with scenarios {
  with_story(() => {
    write_file(work, earlier_work)
    write_file("story.txt", "{earlier_line}\n!xoo")
    process = open("story.txt")
    expect screen(process).contains("2 of 4") and not screen(process).contains("?die")
    exported = export_and_finish(process)
    expect exported.contains("mother-LOC   die") and exported.contains("xoo ×1")
    expect exported.contains("-ka ×1") and not exported.contains("--")
    expect export_and_finish(open("")) == exported
  })
}

// The release before editions saved this, after a full stop was added to a line that was glossed.
const undated_work = `{"stet_version":2,"sentences":[{"source":"story.txt","number":1,"line":"ami su.","words":[{"before":"","text":"ami","after":"","morphs":[]},{"before":"","text":"su","after":".","morphs":[]}],"given_translation":""},{"source":"story.txt","line":"ami su","words":[{"before":"","text":"ami","after":"","morphs":[{"form":"ami","entry":{"headword":"ami","gloss":"mother","kind":"stem"}}]},{"before":"","text":"su","after":"","morphs":[{"form":"su","entry":{"headword":"su","gloss":"drink","kind":"stem"}}]}],"given_translation":""}]}`

test "an old line that an earlier release saved pairs with any line in its file" with scenarios {
  with_story(() => {
    write_file(work, undated_work)
    write_file("story.txt", "ami su.\n")
    first = open("")
    expect screen(first).contains("There's 1 old line")
    press(first, "R\r", "2 words carried, 0 dropped.")
    finish(first)
    expect saved_lines() == ["ami:mother su:drink."]

    second = open(each("", "story.txt"))
    expect not screen(second).contains("old line")
    press(second, "R", "There are no old lines.")
    expect read_file("story.txt") == "ami su.\n"
  })
}

// An earlier release saved this with each word as a new stem.
const dotted_work = `{"stet_version":2,"sentences":[{"source":"a.txt","number":1,"since":0,"line":"İki iki","words":[{"before":"","text":"İki","after":"","morphs":[{"form":"İki","entry":{"headword":"i\u0307ki","gloss":"two","kind":"stem"}}]},{"before":"","text":"iki","after":"","morphs":[{"form":"iki","entry":{"headword":"iki","gloss":"two","kind":"stem"}}]}],"given_translation":""}]}`

test "a saved headword loses its extra dot, and its entry merges with the plain one"
    with scenarios {
  with_story(() => {
    write_file(work, dotted_work)
    write_file("a.txt", "İki iki")
    process = open(each("", "a.txt"))
    press(process, "", "2 of 2")
    exported = export_and_finish(process)
    expect exported == "(a.txt 1)\nİki   iki\nİki   iki\ntwo   two\n\nLexicon\niki  two  iki ×2\n\n"
  })
}

// An earlier release saved this line with the space before its tab.
const spaced_work = `{"stet_version":2,"sentences":[{"source":"a.txt","number":1,"since":0,"line":"ami su ","words":[{"before":"","text":"ami","after":"","morphs":[{"form":"ami","entry":{"headword":"ami","gloss":"mother","kind":"stem"}}]},{"before":"","text":"su","after":"","morphs":[{"form":"su","entry":{"headword":"su","gloss":"drink","kind":"stem"}}]}],"given_translation":"Mother drinks."}]}`

test "a line that was saved with a space keeps its work, with or without that" with scenarios {
  with_story(() => {
    write_file(work, spaced_work)
    file = each("ami su \tMother drinks.", "ami su\tMother drinks.", "ami su ")
    write_file("a.txt", file)
    process = open("a.txt")
    press(process, "", "mother   drink")
    expect screen(process).contains("2 of 2") and not screen(process).contains("old line")
    finish(process)
    expect read_file("a.txt") == file
  })
}

test "an old line that a space made keeps its work until it's reviewed" with scenarios {
  with_story(() => {
    spaced = Sentence.parse("ami su ") else panic("it isn't blank")
    sentences: List<Sentence> = [
      spaced.moved_to("a.txt", 1, "Mother drinks.").dated(1),
      glossed("ami:mother su:drink")[0].moved_to("a.txt", none, "").dated(1),
    ]
    write_file(work, json.encode(Saved { stet_version: 2, sentences }))
    write_file("a.txt", "ami su \tMother drinks.")
    process = open(each("", "a.txt"))
    press(process, "", "There's 1 old line")
    press(process, "R\r", "2 words carried, 0 dropped.")
    finish(process)
    expect saved_lines() == ["ami:mother su:drink"]
  })
}

// The first release saved this, with a hyphen, a dot and a space that later ones leave out.
const first_work = `{"sentences":[{"source":"a.txt","number":1,"line":"İki-ka su ","words":[{"before":"","text":"İki-ka","after":"","morphs":[{"form":"İki","entry":{"headword":"i\u0307ki","gloss":"two","kind":"stem"}},{"form":"-ka","entry":{"headword":"-ka","gloss":"LOC","kind":"suffix"}}]},{"before":"","text":"su","after":"","morphs":[]}],"given_translation":""}]}`

test "the first release's desk goes through every upgrade" with scenarios {
  with_files([(work, first_work), ("a.txt", "İki-ka su \tTwo.")], () => {
    process = open("a.txt")
    expect screen(process).contains("1 of 2 words confirmed")
    expect not screen(process).contains("old line")
    expect export_and_finish(process).ends_with("Lexicon\niki  two  iki ×1\n-ka  LOC  -ka ×1\n\n")
  })
}
