# Notes

## Open questions about the spec
None.

## Rules that must always hold
1. My transcription is never changed, in its file or on the desk, which only an old line can leave.
   A word's morphemes, with the hyphens that I transcribed between them, spell it exactly.
2. A correction changes every use of that entry in the sentences that I picked, and nothing else:
   not another sentence, and not a morpheme that only has the same spelling.
3. One undo takes back a whole correction, a whole review with its old lines, or any other change,
   exactly.
4. A guess looks like a guess, on the screen and in an export, until I confirm it. Until then it
   counts for nothing in the lexicon or in other guesses. Carrying work never confirms one.
5. Each gloss starts in the same column as its morpheme, whatever the accents and the width.
6. Work that I've done is there next time, and a file that can't be read is never written over.
7. A save never destroys a work.json that this session didn't read or write.
8. A desk that an earlier release saved opens with every gloss that I confirmed, on the line that
   had it.
9. Opening a desk moves no gloss to a line that reads differently.
10. Enter in the review of old lines does just what the review showed. Each confirmed word of a
    ticked old line moves to one matching word, or was shown as dropped, and no other work changes.
11. Each sentence in `W`'s export reads exactly as it would in `w`'s at that moment, guesses included.
12. `W` changes no work, adds no step to undo, and leaves `w`'s export as it is.
13. Typing a gloss and pressing Enter never puts a prefix in a suffix's place, or the reverse, unless
    I chose that.
14. A kept file's mode lets nobody else read it whom the original's didn't.

## Other rules
- A transcription is UTF-8 with a sentence on each line, and perhaps a tab and a free translation
  after it. A tab at the start of a line is only an indent, so a translation with no sentence before
  it is read as a sentence.
- Spaces of any kind at either end of a sentence never make it another line, even one that was saved
  with them. An old line that they made in an earlier release keeps its work until it's reviewed.
- An entry is its headword, gloss and kind together, so two homonyms need different glosses.
  Correcting one entry to match another merges them, and the preview says so.
- The lexicon holds just the entries that have a confirmed use. Clearing the last use removes one.
- Forms are compared without regard to case, or to how an accent was typed. An invisible character
  does count. Search also ignores accents and extra spaces, and doesn't look at guesses.
- The dot of `İ`, or a U+0307 after `I` or `i`, doesn't count even if an accent below the letter was
  typed between them. After another accent above the letter, it does.
- Punctuation at a word's edges isn't glossed, in any script. An apostrophe or single quote, a colon
  and a hyphen are part of the word, and so are any `!` and `?` directly before the rest of it. A
  line that's already on the desk keeps the words that it has, even if it isn't glossed.
- Only `-` marks a boundary. A word processor's hyphens (U+2010 and U+2011) don't.
- A boundary can't separate a letter from its accents, and a morpheme can't be empty.
- When placing boundaries, a transcribed hyphen is one place to cut. With its boundary removed, it's
  spaced like a letter.
- On a desk from an earlier release, a boundary's hyphen is taken out of the form beside it, and out
  of that entry's headword, which may merge two entries. A hyphen that was glossed by itself stays a
  morpheme until the word is glossed again.
- Once this release has saved a desk, any earlier release refuses it, and leaves it as it is.
- An accent with no letter, such as a floating tone, is shown and exported on a dotted circle. A
  hyphen before it still marks a boundary.
- Spaces and hyphens in a gloss become dots. A gloss can't be blank or begin with `?`, and invisible
  characters and stray accents at the start of its words are dropped.
- In a word of several pieces, a new gloss that's in capitals or starts with a digit makes an affix,
  and any other makes a stem. Tab overrules that.
- Typing the gloss of an existing entry of the same kind offers first to make the piece its variant.
- In a word of several pieces, a piece is in a suffix's place if it ends the word, or if any piece
  before it is a stem or a suffix. Otherwise it's in a prefix's place. Once a gloss is typed, an affix
  that doesn't fit that place is offered only after the new entry, unless Tab chose its kind.
- A correction starts with all of its sentences picked, and changes every use in a picked sentence.
  It can't be started from a guess. The other sentences keep the old entry, so correcting only some
  of them splits it in two.
- Undo ends with the session.
- A concordance lists confirmed uses only. For an unknown piece, it's a search for the spelling.
- The editor starts at the first unconfirmed word from the last text named.
- A change is saved within about a second, and on the way out. Following a file's edit or rename is
  a change. Opening a new text isn't, so opening just the wrong file leaves no trace of it. While
  Ctrl-Z has suspended the program, a save that's due waits.
- If a save fails, the title says so and it's tried again. `q` then refuses to quit, and Ctrl-C tries
  once more and quits.
- A notice takes as many rows as it needs, first from the text, down to the three of the cursor's
  word, and then from the panel, down to its first. If that's too few, it ends in `…`, and starts
  with the reason for a refusal, or with how many renames and old lines there are.
- If a session keeps several files, the title and the parting line name them all. Where the title is
  too narrow for that, it shows the latest. The parting line goes to standard error.
- Only one session can have a desk open.
- A text can't be taken off the desk.
- A text is known by its path from the folder that the desk is in. A new file is taken for a text
  that was renamed if just one text has exactly its lines and translations. That leaves out a text
  whose own file is named too, and still has at least half of its lines. The first screen says so.
- The program reads no transcription that isn't named. So a copy that's opened by itself passes for
  a rename, with its notice, and takes the original's place and work. Opening the original by itself
  takes them back, and naming both keeps them apart.
- Work follows its line: when a text is named again after its file was edited, unchanged lines keep
  their work. A line that has gone with work on it is kept as an old line, marked "no longer in the
  file", until a review removes it, or its work is cleared and the file is named again. A
  translation typed at the desk overrides the file's.
- For a line that's repeated, that's the best match. It's told from its other copies by its
  translation, and then by a line above or below it that no other copy has, unless those two
  disagree. If one of the copies that are still alike was added or deleted, the two lines around
  them decide. Otherwise their order does.
- An old line can pair with the lines that came into its text's file when it left, or later. If an
  earlier release saved it, any line in that file will do. A line that comes back comes in anew, and
  one that only moves or gets another translation doesn't.
- Two words match if they're the same form, confirmed or not. Within a pair, the longest run of
  matching words is matched first, then the longest among those left, in whatever order they stand.
  A tie goes to the earliest in the old line, then in the new.
- Pairs are taken one at a time: most matched words first, then fewest words in the two lines, then
  the same translation in the file (or none in both), then the earliest old line on the desk, then
  the earliest new one. A word is matched in just one pair. A pair needs at least half of its
  shorter line's words to match, or all of them if either line is already in a pair.
- In the review, an old line starts ticked if any of its work would be carried. Its counts and marks
  say what ticking it would do, and its paired lines are shown as Enter would leave them with the
  ticks as they are. Their guesses come from the lexicon as it is now. Enter needs a tick.
- `x` in the review changes no tick, so Enter then drops all of a ticked line's work.
- An old word counts as dropped even if its match has the same analysis. So a line that I've glossed
  again by hand starts unticked.
- A confirmed word gives its boundaries and entries to its match, in that word's own spelling,
  unless that's confirmed already. A typed translation goes to the earliest paired line, unless one
  was typed there. Several are joined by spaces, in the list's order. One that was typed as blank is
  carried too, and adds no space. The rest is dropped.
- After the review's Enter, the cursor goes to the first unconfirmed word in the lines that got
  work. If there's none it stays, or if its line was removed, goes to the next in that text or else
  to that text's last.
- `w`'s export has every text and the lexicon, with guesses marked. Either kind of export replaces
  the last one of its name, but not a file that doesn't end as an export does. The desk's work.json
  and interlinear.txt can't be opened as transcriptions. An export's labels and lexicon aren't wrapped.
- `W` never writes where a text on the desk has its file, even if that's missing, empty or reads like
  an export. Nor does it write work.json, work.kept-*.json or interlinear.txt, in any case of letters.
  Where its name is taken, it refuses and says why, and tries no other name.
