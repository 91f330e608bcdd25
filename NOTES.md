# Notes

## Open questions about the spec

- **What do the scanner's records and the printed form look like?** The spec gives neither, so both
  are made up here, and legacy/omr.h describes them.
- **Can a form be printed a centimetre too high?** Any other that's out by over 0.8 mm is sent to a
  person, but that one gives the same record as a good form fed the other way. If it's also fed
  reversed, both readers read it backward and its wrong answers are accepted. Only a change to the
  form, such as an extra timing mark at its top, would show it.
- **Should the command score the sheets?** The spec names only answers and a review queue as output,
  so it doesn't, and it has no way to be given an answer key.
- **How faint is an erasure?** The limits between a mark, a doubtful mark and an erasure haven't
  been tried on real scans. The board should check them against sheets that people have read.
- **Is one blot worth a whole sheet's review?** A light pencil with a blot looks just like a sheet
  of erasures with one real mark, so both go to a person. Ignoring the darkest row would shorten the
  queue, but accept those erasures. A sheet with dark erasures and no mark at all looks like any
  light pencil's, so they're accepted wherever the old reader takes them for marks too.
- **Should a serial number that appears twice go to a person?** It's read twice with no warning,
  even if the accepted answers differ, and only the record number tells them apart.
- **Does the board count its sheets?** A file has no count of its records, so one that's empty, or
  cut exactly between two, looks complete and exits with 0. `read` could be told how many to expect.

## Rules that must always hold

1. The darkness that is read for a bubble is exactly what the old reader reads.
2. No answer changes from the old reader's unless a person is asked to look at it.
3. The answer key never influences how a mark is read. Nor does anybody else's sheet.
4. A missing row never shifts later answers onto other questions.
5. A doubtful answer goes to a person. An erasure is never taken over a darker mark.
6. No sheet or question is dropped silently: each is answered, or is in the review queue.

## Other rules

- A sheet's paper is the lower quartile of its bubbles. Its pencil's strength is how far above that
  the upper quartile of its rows' darkest bubbles is, leaving out rows with nothing visible.
- A bubble is visible from 6 above the paper. It's then an erasure below 40% of the pencil's
  strength, a mark from 65%, and unclear in between. One that's 6 or more below the paper sends its
  row to review.
- With a strength under 15, or fewer than three rows with anything visible, every question goes to
  review. So does a wholly blank sheet, which may have been filled in with ink that doesn't scan.
- A sheet whose strength is under 65% of its darkest bubble's, above the paper, goes to review
  whole.
- A sheet whose length is off by over 0.8 mm, or that has one timing mark out of place or doubled,
  goes to review whole, since it may have slipped by a row.
- A reversed sheet, or one with missing rows, keeps the answers on which both readers agree. But
  one without its first or last row goes to review whole.
- Questions and records are numbered from 1. A run of damaged bytes takes one record number, however
  many sheets it held, and reading goes on at the next undamaged record.
- Rows are placed by their positions, even if a record has them out of order.
- `read` refuses a folder that exists, so that it never replaces a queue that someone is working on.
- `pack` prints nothing unless the whole listing is valid. src/listing.stet gives its format.
  Its lines end in LF or CR LF. A lone CR doesn't end a comment, so sheets after one are skipped.
