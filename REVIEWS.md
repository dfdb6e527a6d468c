# Reviews

## 2027-01-06, at 61f579a
I read the code, and ran the built program on a terminal, 80 columns by 24 for the bugs below.

- `W` on the sample, twice, with old lines, odd file names and links, and over an edited export.
- A work.json that was cut short, replaced, restored or linked, a desk's folder that was removed or
  replaced in use, a second session, a hangup and SIGTERM.
- Texts that were renamed, swapped or revised, repeated lines, and several scripts.
- Random keys, screen sizes and revisions on 90 desks, for four sessions each. Nothing panicked, and
  `W` always agreed with `w`'s sentences and with the counts in work.json.
- 100,000 confirmed words with all 12,500 lines revised, and a line of 5,000 words. Nothing took over
  3 s. Opening that many words in 500 files that had all moved took 9 s.

### Bugs, worst first
1. **`İ` and `i` aren't the same form, so a review drops the gloss.** a.txt is `inek geldi`, glossed
   ‘cow’ and ‘came’. Quit, revise it to `İnek geldi.`, open it, and press `R` and Enter.
   - Right: both words are carried. `İ` (U+0130) is the capital of `i` in Turkish and Azerbaijani.
     NOTES.md compares forms "without regard to case", and README.md says that a match "may differ in
     case".
   - Seen: the line starts ticked with `1 word carried, 1 dropped`, and Enter takes ‘cow’ out of the
     text and the lexicon. With `inek` confirmed, `İnek` is guessed as `???`. Confirming `İki` makes
     the headword `i̇ki`, with an extra dot (U+0307) that's exported too, and `iki` stays `???`.
2. **The first screen doesn't show every rename.** Open river.txt, evening.txt and hunt.txt, and gloss
   a word in hunt.txt. Quit, move the first two to day1/, copy hunt.txt there, and open
   `day1/river.txt day1/evening.txt day1/hunt.txt`.
   - Right: the screen says that each was taken for a rename (NOTES.md: "The first screen says so").
     That's the only warning that a copy has taken its original's place and work.
   - Seen: one line, `day1/river.txt was taken for river.txt, renamed. day1/evening.txt was taken fo`.
     hunt.txt's work goes to the copy and is saved there, with no word of it on the screen.
3. **A long name pushes the reason for a refused export off the screen.** Open
   `2026-07-14_speaker-MK_river-story_session-03_take-2.txt`, press `W`, add a line to the end of the
   export, and press `W` again.
   - Right: "the notice says why", as the ticket and README.md have it.
   - Seen: just `Not exported: "glossing/2026-07-14_speaker-MK_river-story_session-03_take-2.tx`. A
     `--desk` path of 57 characters does the same to river.txt, and cuts the name in `Exported to` too.

### For the owner to decide
I saw each of these. They follow the written rules or look deliberate, but could hurt a user.

- **Notes in an export are lost without warning.** A line that's added at its top or between its
  sentences, as when checking with a speaker, is gone after the next `W`. One at its end stops `W`.
- **Saved work can be lost to a sync.** If an older work.json arrives after the session's last save,
  `q` says nothing and keeps nothing, and the next session has none of that work.
- **A repeated line's gloss can go to the wrong copy.** Take the lines `hɔ`, `nisu`, `ami`, `sila`,
  `nisu`, `pele`, gloss just line 5, and add a full stop to each `nisu`. The review offers line 5's
  gloss to line 2, ticked, and doesn't say where the old line stood. And if `hɔ`, `nisu` ‘bird’, `nisu`
  ‘drink’ become `hɔ.`, `nisu,`, `nisu`, the untouched line 3 gets ‘bird’, which no review shows.
- **With no file named, `W` exports a revised text's earlier wording,** and doesn't say so.
- **A typed translation hides one that's added to the file later,** in exports too, with no notice.
- **Two files that swap names lose touch with their work.** It all becomes old lines with no pair.
- **A text that's opened through a link goes by its target's name.** With river.txt linked to v1.txt,
  `W` writes glossing/v1.txt. Once the link leads to v2.txt, that's a second text, with no work.
- **A `W` export can be opened as a text,** as by `*/*.txt`. After any change it's on the desk for
  good, and `W` refuses to export the original, even once the export's file is deleted.
- **Some punctuation ends up in a morpheme.** `‘ami su.’` has the words `‘ami` and `su.’`, while
  `ami(ka)` has `ami(ka`, and `ami—su` is one word.
- **A corrected headword loses its capitals,** so `lAr` becomes `lar`. A suffix's that's typed as
  `-lar` is exported as `--lar`.
