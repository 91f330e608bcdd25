# Notes

## Open questions about the spec

None.

## Rules that must always hold

1. The darkness that is read for a bubble is exactly what the old reader reads.
2. No answer changes from the old reader's unless a person is asked to look at it.
3. The answer key never influences how a mark is read. Another sheet can send an answer to review,
   but never changes how its marks are read.
4. A missing row never shifts later answers onto other questions.
5. A doubtful answer goes to a person. An erasure is never taken over a darker mark.
6. No sheet or question is dropped silently: each is answered, is in the review queue, or is in a
   record that a named reviewer dropped.
7. No answer is accepted from a record whose serial, after any corrections, is on another undropped
   record in the file.
8. With `--expect N`, exit 0 means that exactly N sheets were read, or for `settle` are final, all
   with different serials.
9. Every final answer is either both readers' undoubted answer, or one that a named reviewer gave
   for that very record and question, and that no decision contradicts.
10. Each record is in exactly one of `settle`'s final.csv, review.csv and dropped.csv, and no serial
    is final twice. Half a sheet is never final.
11. Reordering or repeating decisions, within or between files, never changes the results.
12. A sheet is final under a serial other than its scanned one only if a named reviewer gave that
    serial for that very record.
13. A correction never changes how any marks are read.
14. No answer is accepted from a sheet that's read as reversed and has a row missing.
15. No choice that's visible in every row read, of five or more, is accepted without a person.
16. Every question that `settle` leaves in review is one for which it takes an answer.

## Other rules

- A sheet's paper is the lower quartile of its bubbles. Its pencil's strength is how far above that
  the upper quartile of its rows' darkest bubbles is, leaving out rows with nothing visible.
- A bubble is visible from 6 above the paper. It's then an erasure below 40% of the pencil's
  strength, a mark from 65%, and unclear in between. One that's 6 or more below the paper sends its
  row to review.
- With a strength under 15, or fewer than three rows with anything visible, every question goes to
  review. So does a wholly blank sheet, which may have been filled in with ink that doesn't scan.
- A sheet whose strength is under 65% of its darkest bubble's, above the paper, goes to review
  whole.
- A sheet whose length is off by over 0.8 mm, or that has one timing mark out of place or doubled,
  goes to review whole, since it may have slipped by a row.
- A reversed sheet, or one with missing rows, keeps the answers on which both readers agree. But
  one that's both, or is without its first or last row, goes to review whole.
- Questions and records are numbered from 1. A run of damaged bytes takes one record number, however
  many sheets it held, and reading goes on at the next undamaged record.
- Rows are placed by their positions, even if a record has them out of order.
- `read` and `settle` refuse a folder that exists, so that they never replace a queue that someone
  is working on.
- `--expect` is refused if it's given twice, or with a number of 2^63 or more.
- `pack` prints nothing unless the whole listing is valid. src/listing.stet gives its format.
  LF, CR LF and a lone CR each end one line, in any mix, also for the line numbers in messages.
- A file of decisions has commas between its cells, and its header's names are in lower case. One
  with only a header is allowed. An empty file, a stray or unclosed quote and a lone CR are refused.
- A line's missing cells count as empty. Any line with text beyond the header's last column is
  refused, since an unquoted comma may have moved its decision. Empty extra cells are allowed.
- `record`, `sheet` and `question` are plain digits, and `007` is 7. A reviewer's name has to be
  UTF-8, and names that differ in case are different reviewers. Any white space counts as a space.
- An answer or a correction for a dropped record is checked like any other, before it's set aside.
- A correction may give a record its own scanned serial. The record then keeps that serial, and
  still shares it with any other that does. It has a line in serials.csv.
- A refusal names one bad line, which may not be the first. `line N` is the line of the file on which
  that row starts, counting the header, blank lines and line breaks inside quotes.
- A question can be `disputed` while its serial is still repeated, and by one reviewer alone. The
  dispute lasts until one of the differing decisions is taken out of the files.
