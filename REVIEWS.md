# Reviews

## 2027-01-06, at 61f579a
I read the code, and ran the built program on a terminal, 80 columns by 24 for the bugs below.

- `W` on the sample, twice, with old lines, odd file names and links, and over an edited export.
- A work.json that was cut short, replaced, restored or linked, a desk's folder that was removed or
  replaced in use, a second session, a hangup and SIGTERM.
- Texts that were renamed, swapped or revised, repeated lines, and several scripts.
- Random keys, screen sizes and revisions on 90 desks, for four sessions each. Nothing panicked, and
  `W` always agreed with `w`'s sentences and with the counts in work.json.
- 100,000 confirmed words with all 12,500 lines revised, and a line of 5,000 words. Nothing took over
  3 s. Opening that many words in 500 files that had all moved took 9 s.

### Bugs, worst first
1. **`İ` and `i` aren't the same form, so a review drops the gloss.** a.txt is `inek geldi`, glossed
   ‘cow’ and ‘came’. Quit, revise it to `İnek geldi.`, open it, and press `R` and Enter.
   - Right: both words are carried. `İ` (U+0130) is the capital of `i` in Turkish and Azerbaijani.
     NOTES.md compares forms "without regard to case", and README.md says that a match "may differ in
     case".
   - Seen: the line starts ticked with `1 word carried, 1 dropped`, and Enter takes ‘cow’ out of the
     text and the lexicon. With `inek` confirmed, `İnek` is guessed as `???`. Confirming `İki` makes
     the headword `i̇ki`, with an extra dot (U+0307) that's exported too, and `iki` stays `???`.
2. **The first screen doesn't show every rename.** Open river.txt, evening.txt and hunt.txt, and gloss
   a word in hunt.txt. Quit, move the first two to day1/, copy hunt.txt there, and open
   `day1/river.txt day1/evening.txt day1/hunt.txt`.
   - Right: the screen says that each was taken for a rename (NOTES.md: "The first screen says so").
     That's the only warning that a copy has taken its original's place and work.
   - Seen: one line, `day1/river.txt was taken for river.txt, renamed. day1/evening.txt was taken fo`.
     hunt.txt's work goes to the copy and is saved there, with no word of it on the screen.
3. **A long name pushes the reason for a refused export off the screen.** Open
   `2026-07-14_speaker-MK_river-story_session-03_take-2.txt`, press `W`, add a line to the end of the
   export, and press `W` again.
   - Right: "the notice says why", as the ticket and README.md have it.
   - Seen: just `Not exported: "glossing/2026-07-14_speaker-MK_river-story_session-03_take-2.tx`. A
     `--desk` path of 57 characters does the same to river.txt, and cuts the name in `Exported to` too.

### For the owner to decide
I saw each of these. They follow the written rules or look deliberate, but could hurt a user.

- **Notes in an export are lost without warning.** A line that's added at its top or between its
  sentences, as when checking with a speaker, is gone after the next `W`. One at its end stops `W`.
- **Saved work can be lost to a sync.** If an older work.json arrives after the session's last save,
  `q` says nothing and keeps nothing, and the next session has none of that work.
- **A repeated line's gloss can go to the wrong copy.** Take the lines `hɔ`, `nisu`, `ami`, `sila`,
  `nisu`, `pele`, gloss just line 5, and add a full stop to each `nisu`. The review offers line 5's
  gloss to line 2, ticked, and doesn't say where the old line stood. And if `hɔ`, `nisu` ‘bird’, `nisu`
  ‘drink’ become `hɔ.`, `nisu,`, `nisu`, the untouched line 3 gets ‘bird’, which no review shows.
- **With no file named, `W` exports a revised text's earlier wording,** and doesn't say so.
- **A typed translation hides one that's added to the file later,** in exports too, with no notice.
- **Two files that swap names lose touch with their work.** It all becomes old lines with no pair.
- **A text that's opened through a link goes by its target's name.** With river.txt linked to v1.txt,
  `W` writes glossing/v1.txt. Once the link leads to v2.txt, that's a second text, with no work.
- **A `W` export can be opened as a text,** as by `*/*.txt`. After any change it's on the desk for
  good, and `W` refuses to export the original, even once the export's file is deleted.
- **Some punctuation ends up in a morpheme.** `‘ami su.’` has the words `‘ami` and `su.’`, while
  `ami(ka)` has `ami(ka`, and `ami—su` is one word.
- **A corrected headword loses its capitals,** so `lAr` becomes `lar`. A suffix's that's typed as
  `-lar` is exported as `--lar`.

## 2027-01-06, again, at 362fa88
I read the code, and ran the built program in tmux, 80 columns by 24 for the bugs below. I looked
where the review above didn't.

- Glossing, variants and look-alikes, merging and splitting entries, search, and pasted text.
- An export's columns for 29,500 letters and marks, against the C library's widths. Only 14 rare
  signs, such as U+0600, were a column out.
- UTF-16, Latin-1, control characters and extra tabs in a file, a pipe, and a linked desk's folder.
- Saving while typing, and Ctrl-Z followed by `fg`, `exit`, `kill` or a closed terminal. No work was
  lost.
- 300,000 words from 30,000 stems, where no step took over 5 s. With 50,000 words whose lines were
  split or joined, the review opened in 6 s at worst, and carried them all. The slowest case was
  contrived: with an unspaced line of 500 Chinese characters confirmed as one morpheme, exporting 50
  such lines took 20 s.

### Bugs, worst first
1. **Typing a suffix's gloss files it under a prefix with the same spelling and gloss.** a.txt has the
   lines `apele`, `sue` and `mia`. With `b`, cut them as `a-pele`, `su-e` and `mi-a`. Type `3SG` and
   `go`, `drink` and `3SG`, and `see` and `3SG`, with Enter after each.
   - Right: the last `a` is a suffix, and the first offer is the suffix `-e` ‘3SG’. NOTES.md: "Typing
     the gloss of an existing entry of the same kind offers first to make the piece its variant."
   - Seen: the first offer is the prefix `a-`, for a piece that follows the stem and ends the word.
     After Enter the text looks right, but the lexicon has `a- ×2` and no `-a`. Correcting the prefix to
     `3SG.SBJ` changes `mi-a` too, and `sua` is guessed as `???`. Even with `-a` ‘3SG’ in the lexicon
     and on show as the guess, typing `3SG` picks the prefix if that has more uses.
2. **Adding a translation takes the work off a line that ended in a space.** a.txt is `ami su` and a
   space, glossed ‘mother’ and ‘drink’. Quit, add a tab and `Mother drinks.` at the end of that line,
   and open it again.
   - Right: it keeps its work, as it does without the space, since the sentence wasn't touched.
     NOTES.md says that a line that only "gets another translation" doesn't come in anew.
   - Seen: it's `?mother ?drink`, in `W`'s export too, and the work is on an old line that reads the
     same. The first screen says that there's an old line, and `R` and Enter bring the work back.

### For the owner to decide
I saw each of these. They follow the written rules or look deliberate, but could hurt a user.

- **A file that's renamed and edited at once is on the desk twice, for good.** Rename a.txt to b.txt,
  add one full stop, open it and press `A`. There's no notice, and `R` has nothing to carry. `w` exports
  both, and each word that's glossed again counts twice.
- **Writing boundaries into the file cuts a line off from its work.** Revise a glossed
  `amika apeleka su` to `ami-ka a-pele-ka su`, with the same cuts. The review says `no pair`, and would
  drop all three words.
- **A correction can't always part two entries that were merged.** In the sample, correct `-ka` ‘LOC’ to
  `PST` and quit, which ends undo. Correcting sentence 1 back also makes `apeleka` `3SG-go-LOC`.
- **A suffix that starts with a vowel sign can't be cut off in Devanagari.** `किताबें` is ‘book’ and a
  plural, but `b` offers only `कि ता बें`, so the stem's last consonant has to go with the suffix.
- **Search misses what a user sees or typed.** In the sample, `/` finds nothing for `pele-ka`, `-ka` or
  `go-PST`. Neither `/` nor `L` finds `go out`, once that gloss has become `go.out`. In `L`, a space
  after `mother` empties the list.
- **A pasted line break hides what's in a field.** In `t`, paste `Mother drinks.` with its line's end.
  The field looks empty, and Ctrl-U doesn't erase it. Typing `Mother drank.` then saves both.
- **A clitic's `=` ends up in a morpheme.** `ami=ka`, cut in two, is exported as `ami-=ka`, with the
  headword `-=ka`.
- **A gloss loses its minus sign,** so `-PST` for non-past becomes `PST`.
- **A word processor's line break (U+2028 or a vertical tab) doesn't end a sentence.** After a tab, the
  next sentence becomes part of the translation.
