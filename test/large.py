#!/usr/bin/env python3
"""Works on a corpus of 100,000 words in the built program, $PROGRAM, on a pseudo-terminal."""
import json
import os
import random
import unicodedata

from terminal import Session

SENTENCES, GLOSSED, WORDS = 10_000, 9_000, 10
random.seed(1)
os.umask(0o022)
syllables = [c + v for c in "ptkmnŋsl" for v in ["a", "i", "u", "ɛ́", "ɔ̃", "ə̀"]]


def morph(form, gloss, kind):
    return {"form": form, "entry": {"headword": form, "gloss": gloss, "kind": kind}}


stems = [morph("".join(random.choices(syllables, k=3)), f"stem{i}", "stem") for i in range(4000)]
prefixes = [morph(form, f"P{i}", "prefix") for i, form in enumerate(syllables[:12])]
suffixes = [morph("ka", "PST", "suffix"), morph("ka", "LOC", "suffix"), morph("lu", "PL", "suffix")]
# The desk is an earlier release's, which kept a transcribed hyphen in the morpheme.
suffixes += [morph("-ka", "PST", "suffix"), morph("-lu", "PL", "suffix")]


def sentence(number):
    analyses = [[random.choice(kind) for kind in (prefixes, stems, suffixes)] for _ in range(WORDS)]
    words = [
        {"text": "".join(m["form"] for m in morphs), "morphs": morphs if number <= GLOSSED else []}
        for morphs in analyses
    ]
    line = " ".join(word["text"] for word in words)
    return {"source": "corpus.txt", "number": number, "line": line, "words": words}


def glosses(sentences):
    return [m["entry"]["gloss"] for s in sentences for w in s["words"] for m in w["morphs"]]


def read(name):
    with open(name, encoding="utf-8") as file:
        return file.read()


corpus = [sentence(number) for number in range(1, SENTENCES + 1)]
transcription = "".join(s["line"] + "\n" for s in corpus)
with open("corpus.txt", "w", encoding="utf-8") as file:
    file.write(transcription)
os.mkdir("glossing")
with open("glossing/work.json", "w", encoding="utf-8") as file:
    json.dump({"sentences": corpus}, file)

with Session("corpus.txt") as session:
    press = session.press
    press("start", "", "90000 of 100000")
    with open("glossing/work.json", "a", encoding="utf-8") as file:
        file.write("\n")
    os.chmod("glossing/work.json", 0o600)
    arrived = read("glossing/work.json")
    press("accept a word", "\r", "90001 of 100000")
    press("undo it", "u", "Undid the glossing")
    press("move 20 times", "j" * 20, "corpus.txt 9021")
    press("search", "/stem3999\r", "Search for")
    press("lexicon", "\rLpst", "1 entry")
    press("concordance", "\r", "confirmed uses")
    press("preview", "r\x15PFV\r", "will change")
    press("correct", "\r", "Corrected")
    press("undo it", "u", "Undid the correction")
    press("redo it", "U", "Redid the correction")
    press("export", "w", "Exported")
    press("export the text", "W", "Exported to glossing/corpus.txt")
    press("move", "g", "corpus.txt 2")
    press("replace that export", "W", "Exported to glossing/corpus.txt")
    session.quit()

saved = json.loads(read("glossing/work.json"))["sentences"]
assert glosses(saved) == ["PFV" if gloss == "PST" else gloss for gloss in glosses(corpus)]
assert read("corpus.txt") == transcription
assert read("glossing/work.kept-1.json") == arrived and not os.path.exists("glossing/work.kept-2.json")
assert os.stat("glossing/work.kept-1.json").st_mode & 0o777 == 0o600


def hyphen_columns(row):
    spacing = [char for char in row if not unicodedata.combining(char)]
    return [column for column, char in enumerate(spacing) if char == "-"]


# In the export, every morpheme's hyphen is above its gloss's.
exported = read("glossing/interlinear.txt")
assert read("glossing/corpus.txt") == exported  # It's the desk's only text.
assert "--" not in exported
lines = [block.split("\n")[-2:] for block in exported.split("\n\nLexicon")[0].split("\n\n")[1:]]
assert len(lines) > SENTENCES
for forms, glossed in lines:
    assert hyphen_columns(forms) == hyphen_columns(glossed), (forms, glossed)
