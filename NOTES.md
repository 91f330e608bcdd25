# Notes

## Open questions about the spec

None.

## Rules that must always hold

1. The darkness that is read for a bubble is exactly what the old reader reads.
2. No answer changes from the old reader's unless a person is asked to look at it.
3. The answer key never influences how a mark is read. Another sheet can send an answer to review,
   but never changes how its marks are read.
4. A missing row never shifts later answers onto other questions.
5. A doubtful answer goes to a person. An erasure is never taken over a darker mark.
6. No sheet or question is dropped silently: each is answered, or is in the review queue.
7. No answer is accepted from a record whose serial is on another record in the file.
8. With `--expect N`, exit 0 means that exactly N sheets were read, all with different serials.

## Other rules

- A sheet's paper is the lower quartile of its bubbles. Its pencil's strength is how far above that
  the upper quartile of its rows' darkest bubbles is, leaving out rows with nothing visible.
- A bubble is visible from 6 above the paper. It's then an erasure below 40% of the pencil's
  strength, a mark from 65%, and unclear in between. One that's 6 or more below the paper sends its
  row to review.
- With a strength under 15, or fewer than three rows with anything visible, every question goes to
  review. So does a wholly blank sheet, which may have been filled in with ink that doesn't scan.
- A sheet whose strength is under 65% of its darkest bubble's, above the paper, goes to review
  whole.
- A sheet whose length is off by over 0.8 mm, or that has one timing mark out of place or doubled,
  goes to review whole, since it may have slipped by a row.
- A reversed sheet, or one with missing rows, keeps the answers on which both readers agree. But
  one without its first or last row goes to review whole.
- Questions and records are numbered from 1. A run of damaged bytes takes one record number, however
  many sheets it held, and reading goes on at the next undamaged record.
- Rows are placed by their positions, even if a record has them out of order.
- `read` refuses a folder that exists, so that it never replaces a queue that someone is working on.
- `--expect` is refused if it's given twice, or with a number of 2^63 or more.
- `pack` prints nothing unless the whole listing is valid. src/listing.stet gives its format.
  LF, CR LF and a lone CR each end one line, in any mix, also for the line numbers in messages.
