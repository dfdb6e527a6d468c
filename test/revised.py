#!/usr/bin/env python3
"""Revises every line of a long text, and carries its work over in the built program."""
import json
import os
import random

from terminal import Session

LINES = 2_000
MAX_SECONDS = 5
random.seed(1)


def gloss(number):
    """A line's glosses aren't those of the lines near it, so they can be followed."""
    return f"g{number % 7}"


def glossed(number, words):
    def morph(word):
        return {"form": word, "entry": {"headword": word, "gloss": gloss(number), "kind": "stem"}}

    return {
        "source": "text.txt",
        "number": number,
        "line": " ".join(words),
        "words": [{"text": word, "morphs": [morph(word)]} for word in words],
    }


def review(name, before, after):
    """Returns the glosses of each line on the desk, once every old line has been carried over."""
    print(name)
    os.mkdir(name)
    with open(f"{name}/work.json", "w", encoding="utf-8") as file:
        json.dump({"sentences": [glossed(at + 1, words) for at, words in enumerate(before)]}, file)
    with open("text.txt", "w", encoding="utf-8") as file:
        file.writelines(" ".join(words) + ".\n" for words in after)

    with Session("--desk", name, "text.txt") as session:
        session.press("  start", "", "R reviews")
        assert session.press("  review", "R", "ticked") < MAX_SECONDS
        session.press("  move 20 times and carry", "jl" * 10 + "a\r", "Press u to undo")
        session.press("  undo it", "u", "Undid")
        session.press("  redo it", "U", "Redid")
        session.quit()

    with open(f"{name}/work.json", encoding="utf-8") as file:
        saved = json.load(file)["sentences"]
    assert len(saved) == len(after)
    return [[m["entry"]["gloss"] for word in line["words"] for m in word["morphs"]] for line in saved]


def drawn(vocabulary, shortest, longest):
    """As in a real text, a few words are very common."""
    words = [f"ŋɔ{at}" for at in range(vocabulary)]
    weights = [1 / (at + 1) for at in range(vocabulary)]
    return [random.choices(words, weights, k=random.randint(shortest, longest)) for _ in range(LINES)]


def own_glosses(lines):
    return [[gloss(at + 1)] * len(words) for at, words in enumerate(lines)]


text = drawn(4000, 6, 30)
assert review("full-stops", text, text) == own_glosses(text)

# In these two, any old line could pair with any new one.
refrain = [["ami", "su"] * 10] * LINES
assert review("all-alike", refrain, refrain) == own_glosses(refrain)
assert sum(map(len, review("rewritten", drawn(8, 1, 40), drawn(8, 1, 40)))) > 30_000

text = drawn(4000, 10, 10)[:500]
whole = [[word for words in text for word in words]]
assert review("split", whole, text) == [[gloss(1)] * 10] * len(text)
assert len(review("joined", text, whole)[0]) == 10 * len(text)
