# Notes

## Rules that must always hold

1. The darkness that is read for a bubble is exactly what the old reader reads.
2. No answer changes from the old reader's unless a person is asked to look at it.
3. Neither the answer key, another sheet nor a correction ever influences how a mark is read.
   Another sheet can only send an answer to review.
4. A missing row never shifts later answers onto other questions. So no answer is accepted from a
   sheet that's read as reversed and has a row missing.
5. A doubtful answer goes to a person, and so does any choice that's visible in every row read, of
   five or more. An erasure is never taken over a darker mark.
6. No sheet or question is dropped silently. `read` answers or queues each question, and `settle`
   puts each record in exactly one of final.csv, review.csv and dropped.csv. Only a named reviewer
   can drop a record, and half a sheet is never final.
7. No answer is accepted from a record whose serial, after any corrections, is on another undropped
   record in the file. So no serial is final twice.
8. With `--expect N`, exit 0 means that exactly N sheets were read, or for `settle` are final, all
   with different serials.
9. Every final answer is either both readers' undoubted answer, or one that a named reviewer gave
   for that very record and question, and that no decision contradicts.
10. A sheet is final under a serial other than its scanned one only if a named reviewer gave that
    serial for that very record.
11. Reordering or repeating decisions, within or between files, never changes the results.
12. Every question that `settle` leaves in review is one for which it takes an answer.

## Other rules

- A sheet's paper is the lower quartile of its bubbles. Its pencil's strength is how far above that
  the upper quartile of its rows' darkest bubbles is, leaving out rows with nothing visible.
- A bubble is visible from 6 above the paper. It's then an erasure below 40% of the pencil's
  strength, a mark from 65%, and unclear in between. One that's 6 or more below the paper sends its
  row to review.
- A sheet goes to review whole if its strength is under 15, or under 65% of its darkest bubble's,
  above the paper. So does one with fewer than three rows that have anything visible, even a wholly
  blank one, which may have been filled in with ink that doesn't scan.
- A sheet whose length is off by over 0.8 mm, or that has one timing mark out of place or doubled,
  goes to review whole, since it may have slipped by a row.
- Questions and records are numbered from 1. A run of damaged bytes takes one record number, however
  many sheets it held, and reading goes on at the next undamaged record.
- Rows are placed by their positions, even if a record has them out of order.
- `--expect` is refused if it's given twice, or with a number of 2^63 or more.
- `pack` prints nothing unless the whole listing is valid. src/listing.stet gives its format.
  LF, CR LF and a lone CR each end one line, in any mix, also for the line numbers in messages.
- A file of decisions has commas between its cells, and its header's names are in lower case. One
  with only a header is allowed. An empty file, a stray or unclosed quote and a lone CR are refused.
- A line's missing cells count as empty, and empty cells beyond the header's last column are
  allowed.
- `record`, `sheet` and `question` are plain digits, and `007` is 7. A reviewer's name has to be
  UTF-8, and names that differ in case are different reviewers. Any white space counts as a space.
- An answer or a correction for a dropped record is checked like any other, before it's set aside.
- A correction may give a record its own scanned serial. The record then keeps that serial, and
  still shares it with any other that does. It has a line in serials.csv.
- A refusal names one bad line, which may not be the first. `line N` is the line of the file on
  which that row starts, counting the header, blank lines and line breaks inside quotes.
- A question can be `disputed` while its serial is still repeated, and by one reviewer alone. The
  dispute lasts until one of the differing decisions is taken out of the files.
