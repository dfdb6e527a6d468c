# Notes

## Open questions about the spec
- The spec gives no format for the transcription. It's taken to be UTF-8 with a sentence on each
  line, and perhaps a tab and a free translation after it.
- "The linguist picks which ones change" doesn't say what becomes of the others. They keep the old
  entry, so a correction to some of an entry's sentences splits it in two.
- The spec doesn't say whether undo outlasts a session. It doesn't.

## Rules that must always hold
1. My transcription is never changed, in its file or on the desk, and a word's morphemes spell it.
2. A correction changes every use of that entry in the sentences that I picked, and nothing else:
   not another sentence, and not a morpheme that only has the same spelling.
3. One undo takes back a whole correction, or any other change, exactly.
4. A guess looks like a guess, on the screen and in an export, until I confirm it. Until then it
   counts for nothing in the lexicon or in other guesses.
5. Each gloss starts in the same column as its morpheme, whatever the accents and the width.
6. Work that I've done is there next time, and a file that can't be read is never written over.
