# Notes

## Open questions about the spec
None.

## Rules that must always hold
1. My transcription is never changed, in its file or on the desk, which only an old line can leave.
   A word's morphemes, with the hyphens that I transcribed between them, spell it exactly.
2. A correction changes every use of that entry in the sentences that I picked, and nothing else:
   not another sentence, and not a morpheme that only has the same spelling.
3. One undo takes back a whole correction, a whole review with its old lines, or any other change,
   exactly.
4. A guess looks like a guess, on the screen and in an export, until I confirm it. Until then it
   counts for nothing in the lexicon or in other guesses. Carrying work never confirms one.
5. Each gloss starts in the same column as its morpheme, whatever the accents and the width.
6. Work that I've done is there next time, on the line that had it, even if an earlier release saved
   it. Opening a desk moves no gloss to a line that reads differently.
7. A file that can't be read is never written over, and a save never destroys a work.json that this
   session didn't read or write. The copy that's kept has a mode that lets in no new reader.
8. Enter in the review of old lines does just what the review showed. Each confirmed word of a
   ticked old line moves to one matching word, or was shown as dropped, and no other work changes.
9. Each sentence in `W`'s export reads exactly as it would in `w`'s at that moment, guesses included.
   `W` changes no work, no step to undo and nothing in `w`'s export.
10. Typing a gloss and pressing Enter never puts a prefix in a suffix's place, or the reverse, unless
    I chose that.

## Other rules
These are the ones that neither SPEC.md nor README.md gives.

### Words and forms
- A tab at the start of a line is only an indent, so a translation with no sentence before it is
  read as a sentence.
- Punctuation at a word's edges isn't glossed, in any script. An apostrophe or single quote, a colon
  and a hyphen are part of the word, and so are any `!` and `?` directly before the rest of it. A
  line that's already on the desk keeps the words that it has, even if it isn't glossed.
- Forms are compared without regard to case, or to how an accent was typed, but an invisible
  character counts. A dot on an `i` doesn't count even if an accent below the letter was typed before
  it. After another accent above the letter, it does.
- A boundary can't separate a letter from its accents, and a morpheme can't be empty. A transcribed
  hyphen is one place to cut, and is spaced like a letter once its boundary is removed. A word
  processor's hyphens (U+2010 and U+2011) mark no boundary.
- An accent with no letter, such as a floating tone, is shown and exported on a dotted circle. A
  hyphen before it still marks a boundary.

### Glosses and entries
- An entry is its headword, gloss and kind together, so two homonyms need different glosses.
- Spaces and hyphens in a gloss become dots. A gloss can't be blank or begin with `?`, and invisible
  characters and stray accents at the start of its words are dropped.
- In a word of several pieces, a new gloss that's in capitals or starts with a digit makes an affix,
  and any other makes a stem, unless Tab overrules that. A piece is in a suffix's place if it ends
  the word, or if any piece before it is a stem or a suffix. Otherwise it's in a prefix's place.
- Typing the gloss of an existing entry of the same kind offers first to make the piece its variant.
  An affix that's out of place is offered only after the new entry, unless Tab chose its kind.
- A correction can't be started from a guess. Sentences that aren't picked keep the old entry, which
  splits it in two. Correcting one entry to match another merges them, and the preview says so.
- Search ignores case, accents and extra spaces, and doesn't look at guesses. The concordance of an
  unknown piece is a search for its spelling.

### The session
- Only one session can have a desk open. It starts at the first unconfirmed word from the last text
  named.
- A change is saved within about a second, and on the way out. Following a file's edit or rename is
  a change. Opening a new text isn't, so opening just the wrong file leaves no trace of it. While
  Ctrl-Z has suspended the program, a save that's due waits.
- If a save fails, the title says so and it's tried again. `q` then refuses to quit, and Ctrl-C tries
  once more and quits.
- If a session keeps several files, the title and the parting line name them all. Where the title is
  too narrow for that, it shows the latest. The parting line goes to standard error.
- A notice takes as many rows as it needs, first from the text, down to the three of the cursor's
  word, and then from the panel, down to its first. If that's too few, it ends in `…`, and starts
  with the reason for a refusal, or with how many renames and old lines there are.
- On a desk from an earlier release, a boundary's hyphen is taken out of the form beside it, and out
  of that entry's headword, which may merge two entries. A hyphen that was glossed by itself stays a
  morpheme until the word is glossed again. Lines lose the spaces, of any kind, at their ends.
- A release refuses a desk that was saved in a later format, and leaves it as it is.

### Texts and their files
- A text is known by its path from the folder that the desk is in, and can't be taken off the desk.
- A new file is taken for a text that was renamed if just one text has exactly its lines and
  translations, and the first screen says so. That leaves out a text whose own file is named too,
  and still has at least half of its lines. So a copy that's opened by itself takes the original's
  place and work. Opening the original by itself takes them back, and naming both keeps them apart.
- When a file is edited, a repeated line is told from its other copies by its translation, and then
  by a line above or below it that no other copy has, unless those two disagree. If one of the copies
  that are still alike was added or deleted, the two lines around them decide. Otherwise their order
  does.
- Only a line with work on it is kept as an old line. It stays until a review removes it, or its work
  is cleared and the file is named again.

### Pairs and the review
- An old line can pair with the lines that came into its file when it left, or later. A line that
  comes back comes in anew, and one that only moves or gets another translation doesn't.
- Two words match if they're the same form, confirmed or not. Within a pair, the longest run of
  matching words is matched first, then the longest among those left, in whatever order they stand.
  A tie goes to the earliest in the old line, then in the new. A word is matched in just one pair.
- Pairs that are within README.md's limits are taken one at a time: most matched words first, then
  fewest words in the two lines, then the same translation in the file (or none in both), then the
  earliest old line on the desk, then the earliest new one.
- An old line starts ticked if any of its work would be carried, and its counts and marks say what
  ticking it would do. Its paired lines are shown with the ticks as they are, and with guesses from
  the lexicon as it is now. Enter needs a tick.
- A word that's carried keeps its match's own spelling. If its match is confirmed already, it counts
  as dropped, even with the same analysis. So a line that I've glossed again by hand starts unticked.
- Several translations that go to one line are joined by spaces, in the list's order. One that was
  typed as blank is carried too, and adds no space.
- After the review's Enter, the cursor goes to the first unconfirmed word in the lines that got
  work. If there's none it stays, or if its line was removed, goes to the next in that text or else
  to that text's last.

### Exports
- `w`, like `W`, replaces the last export of its name, but not a file that doesn't end as an export
  does. An export's labels and lexicon aren't wrapped.
- `W` refuses where a text on the desk has its file, even if that's missing or empty. It refuses the
  names of the desk's own files in any case of letters, and never tries another name.
- The desk's work.json and interlinear.txt can't be opened as transcriptions, whatever they hold.
