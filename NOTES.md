# Notes

## Open questions about the spec

- **What do the scanner's records and the printed form look like?** The spec gives neither, so both
  are made up here, and legacy/omr.h describes them.
- **How far out of place can a form be printed?** One that's out by over 0.8 mm is sent to a person,
  except in two cases that give the same record as a good form: it's a whole centimetre too high,
  which looks reversed, or it's out by whole rows and the rows that would show that are also lost.
- **Should the command score the sheets?** The spec names only answers and a review queue as output,
  so it doesn't, and it has no way to be given an answer key.
- **How faint is an erasure?** The limits between a mark, a doubtful mark and an erasure haven't been
  tried on real scans. The board should check them against sheets that people have read.

## Rules that must always hold

1. The darkness that is read for a bubble is exactly what the old reader reads.
2. No answer changes from the old reader's unless a person is asked to look at it.
3. The answer key never influences how a mark is read. Nor does anybody else's sheet.
4. A missing row never shifts later answers onto other questions.
5. A doubtful answer goes to a person. An erasure is never taken over a darker mark.
6. No sheet or question is dropped silently: each is answered, or is in the review queue.
