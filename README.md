# sheetscan

Reads an exam board's packed answer sheet scans, in place of the old fixed-threshold C reader. It
notices reversed sheets and missing rows, and tells marks from erasures by each sheet's own pencil
strength. The old reader, in legacy/, runs on every record too. An answer that's doubtful, or isn't
the old reader's, goes to a review queue, and `settle` turns the reviewers' decisions into final
answers.

## Running it

Building needs a C compiler. Keep the folder sheetscan.foreign beside the program.

    stet build -o tmp/sheetscan
    tmp/sheetscan pack demo/batch.txt > tmp/scans.omr
    tmp/sheetscan read tmp/scans.omr tmp/results --expect 4

`pack` turns a text listing into records with the old C packer. `read` makes a new folder, whole or
not at all, and prints totals. It refuses a folder that exists, so that it never replaces a queue
that someone is working on. 100,000 sheets of 100 questions take about 10 seconds and 200 MB, or
500 MB if they all go to review.

A file has no count of its records, so one that's cut exactly between two looks complete. To catch
that, add `--expect N`, where N is how many sheets were fed, from 1 up. It never changes the saved
files.

| Exit code | Means |
|-|-|
| 0 | The results are saved, and the batch has none of the faults below. |
| 1 | The results are saved, but some bytes were damaged, the readers' raw values differ, a serial is repeated, or the number of sheets read isn't the one expected. |
| 2 | It couldn't run, or the file of scans is empty. |
| 101 | The C code's process died, or the results were saved but the totals couldn't be printed. |

| File | Has a line for | With |
|-|-|-|
| answers.csv | each question | the `answer` (A to H, `blank` or `review`), what each reader made of it, the bubbles' `darkness` from A on, and which were `erased` |
| review.csv | each question in review, and each run of damaged bytes | the same, with `reasons` in place of the answer |
| sheets.csv | each record | where it is in the file, which way up it was or why it was refused, whether the raw values matched, and its paper and pencil |

The demo's review.csv:

    record,sheet,question,reasons,new_reader,old_reader,darkness,erased
    1,1001,4,unclear_mark,D,D,3 24 2 45,
    2,1002,3,changed,D,blank,2 3 3 24,
    3,1003,3,missing_row,,D,,
    3,1003,4,changed,D,C,3 2 2 51,
    3,1003,5,changed,C,blank,2 3 49 3,
    4,1004,3,changed,D,A,2 3 3 44,

| Reason | Means |
|-|-|
| `changed` | The two readers' answers differ. |
| `unclear_mark` | A bubble is too dark for an erasure, and too light for a mark. |
| `multiple_marks` | More than one bubble is marked. |
| `lone_erasure` | There's an erasure and no mark, so it may be a very light answer. |
| `uneven_paper` | A bubble is visibly lighter than the sheet's paper, so a light mark in its row could be overlooked. |
| `unknown_pencil` | The sheet's marks are too few or too faint to judge by, or one is so much darker that the rest may be erasures. |
| `may_be_streak` | Five or more rows were read, and the chosen bubble is visible in them all, so it may be a scanner's streak. |
| `missing_row` | The scanner saw no timing mark for this question. |
| `may_be_shifted` | The sheet's first or last row is missing, or it's read as reversed and any row is. So nothing shows that its form was printed in place. Check on the paper which row was lost. |
| `wrong_length`, `no_timing_marks`, `stray_timing_mark` | The sheet doesn't fit its form, so none of it is read. |
| `raw_values_differ` | The readers unpacked the record differently, so neither is trusted. |
| `repeated_serial` | Another record in the file has this serial, so every question of each is in review. It may be a second scan, or two candidates with one serial. Damaged bytes have no serial. |
| `damaged_record` | These bytes aren't a record. Look for the sheets that are absent, and scan them again. |

## Settling

Reviewers add the columns `decision` and `reviewer` to a copy of review.csv, and save it as CSV.
`settle` reads the scans again, applies the decisions and makes a new folder, as `read` does. Give
each run all the decisions so far. Its review.csv is the next round's queue.

    tmp/sheetscan settle tmp/scans.omr tmp/round1 demo/decisions.csv --expect 4

A file's header must name `record`, `sheet`, `question`, `decision` and `reviewer` once each, in any
order. Other columns, spaces around a cell and lines with no decision are ignored. But any line is
refused if it has text beyond the header's last column, or has all five names again, as it does
where two files were joined.

| Decision, in either case | Is for |
|-|-|
| A letter on the form, `blank` or `multiple` | A question that `read` sends to review. |
| `drop` | A record whose scanned serial is repeated, or a run of damage. It sets the whole record aside, with any correction. |
| `serial N`, with one space and N from 0 to 4294967295 | A record that `read` marks `repeated_serial`. It corrects the serial to N, and its `question` is ignored. |

Decisions that agree settle a question. If two differ it stays open, with `disputed` as its last
reason. Every question stays open while two undropped records share a serial. So to mend a bad scan,
append a fresh one, which keeps the other records' numbers, and drop the first. A sheet is final only
when none of its questions is open.

If two candidates used one serial, correct the mistaken one, and both sheets can become final.
final.csv gives the new serial as `sheet`, while decisions and the other tables keep the scanned one.
An undropped record can't be given a serial that another record was scanned with, unless it's its
own too. Two that are corrected to one new serial both stay open with `repeated_serial`, and
serials.csv shows which corrections did that.

| File | Has a line for | With |
|-|-|-|
| final.csv | each question of each final sheet | the `answer`, the `old_reader`'s, and who it was `decided_by`, if anyone |
| review.csv | each open question, and each undropped run of damage | `read`'s columns |
| dropped.csv | each dropped record | who it was `decided_by` |
| serials.csv | each undropped record that's corrected | its `new_serial`, and who that was `decided_by` |

`decided_by` has each reviewer once, in byte order, joined by `;`. The tables are opened in
spreadsheets, so a name that contains `;`, or starts with `=`, `+`, `-` or `@`, is refused.

| Exit code | Means |
|-|-|
| 0 | No line is left to review, a sheet is final and, with `--expect N`, exactly N are. |
| 1 | The results are saved, but a line is left, no sheet is final, or the number of final sheets isn't the one expected. |
| 2 | As for `read`, or a decision was refused, a record was given two different serials or another record's, or no undropped record keeps a scanned serial. No folder is made, and the message names the file and line, the record or the sheet. |
| 101 | As for `read`. |

It takes up to twice as long as `read`, and about 200 bytes more memory for each decision.

## Limits

- The record and the printed form are made up, and legacy/omr.h describes them. The darkness limits
  in NOTES.md stand until there are real scans to check them against.
- One blot can send a whole sheet to review, since a light pencil with a blot looks just like a
  sheet of erasures with one real mark. A lost first or last row always does, and so does any
  lost row of a reversed sheet.
- A form that's printed a centimetre too high and also fed reversed gives the same record as a good
  one. Both readers read it backward, and its wrong answers are accepted. Fed upright, it's taken
  for a reversed sheet, so the new reader proposes its answers backward.
- Dark erasures on a sheet with no real mark look like a light pencil, so they're accepted wherever
  the old reader takes them for marks too.
- A false timing mark on a misprinted form, a streak down part of a sheet, and rows from a stopped
  sensor can pass for answers or blanks.
- A decision in the wrong column, or inside another line's quotes, isn't seen.
- Decisions aren't tied to one file of scans, and a correction is trusted even for an exact copy.
- A listing or a file of decisions that's cut inside its last number reads as whole.
- A drop covers damage that later joins its run, and overrides a correction. Only `--expect` notices
  the lost sheet.
- Neither `read` nor `settle` scores, or takes an answer key.

## How sure it is

**Proved,** for any input and whatever the old reader returns. `stet prove --list-claims` has the
exact words.
- **Records.** Each darkness, position and header field is the number in the bits that legacy/omr.h
  gives it. Bytes are taken for a record exactly when it's whole, of a known form and has the right
  checksum, and a run of damage ends at the next such record.
- **Rows.** A question is read only from the row whose timing mark is within 0.8 mm of its own,
  upright or reversed. If a sheet that fits the form loses a row, every other row stays on its
  question. A sheet is refused only if its length or its timing marks don't fit the form.
- **No shifted answers.** Whichever rows are lost, an accepted answer comes from its own question's
  row. That holds even on a form that's printed out of place, unless it's 8.4 to 11.6 mm too high
  and either is fed reversed (see Limits) or loses no row. It assumes that the scanner measures each
  timing mark to within 0.8 mm, and sees none that isn't there.
- **Paper and pencil.** They're the quartiles that NOTES.md gives, of that sheet's own rows, and
  every row is judged by them.
- **Marks.** Each answer and doubt follows from exactly the limits in NOTES.md. A choice, even one
  that's only proposed, is the darkest bubble in its row. An accepted choice is over one and a half
  times as dark, above the paper, as any other in its row, and at least 40% as dark as any on its
  sheet. An accepted blank has no bubble 6 or more above the paper, or over 10 above another.
- **Review.** An answer is accepted exactly when all of these hold:
  - It isn't in doubt, and it isn't a choice that's visible in every row read, of five or more.
  - It's the old reader's too, and the readers have the same raw values for that record.
  - The sheet has its first and last rows, or all of them if it's read as reversed.
  - No other record in the file has its serial.
- **Serials.** No line of `read`'s answers accepts one for a serial that's on two or more records. A
  repeat changes neither how a sheet is read nor either reader's answers, and only adds a last
  reason.
- **Reasons.** `read` gives a question the reasons that are true of it, and no others.
  - Of `wrong_length`, `no_timing_marks` and `stray_timing_mark`, it gives just the first.
  - Of `unknown_pencil`, `multiple_marks`, `unclear_mark`, `lone_erasure`, `uneven_paper` and
    `may_be_streak`, it gives just the first.
  - It gives `may_be_shifted` only if the question's own row was read.
  - It gives `changed` exactly when both readers have an answer and they differ. Where raw values
    differ, the old reader counts as having none.
- **Tables** of `read`. Each record has one line in sheets.csv. Each of its questions has one in
  answers.csv, in order, with its verdict and both readers' answers. The questions in review.csv are
  just those in review, with their reasons. If any bytes are damaged, both sheets.csv and review.csv
  say so. That each separate run of damage gets its own line is only tested.
- **Totals** of `read`. The sheets read are the file's records, and the answers accepted and to
  review add up to their questions. The sheets with a repeated serial are all the records that share
  one.
- **Exit code.** A `read` that saves its results chooses 0 exactly when every byte is in a record,
  the totals count no sheet whose raw values differ, the records' serials all differ and, with
  `--expect N`, there are N records. It never chooses 0 for a file with no record.
- **Final answers.** Each is both readers' undoubted answer, or one that a named reviewer gave for
  that record and question, and no decision contradicts it. A sheet is in final.csv whole or not at
  all, and only if none of its questions is open. A question is open exactly when its serial is
  still repeated, two decisions differ, or it has a reason for review and no decision.
- **Settled records.** Each record is in exactly one of final.csv, review.csv and dropped.csv, and no
  serial, scanned or corrected, is final in two records. None is dropped without a decision to drop
  it, and each scanned serial is kept by an undropped record that was scanned with it.
- **Corrections.** A sheet is final under the serial that a named reviewer gave that record, or else
  under its scanned one. Nothing is settled if a record is given two, or an undropped one is given a
  serial that only others were scanned with. A correction never changes how marks are read, or any
  reason but `repeated_serial`. Each corrected sheet that's final has one line in serials.csv, with
  both serials. No dropped or uncorrected record has one.
- **The next round.** Each question that `settle` leaves open passes its check of which questions
  may be answered. That a later run then takes the answer is only tested.
- **Order.** Reordering or repeating a record's decisions changes neither how a question is settled
  or a serial corrected, nor the list of who decided it. That the whole folder is then the same is
  only tested.
- **Exit code of `settle`.** One that saves its results chooses 0 exactly when its queue has no line
  and final.csv has a record, or with `--expect N` has N of them.
- **Odd input** can't crash or hang the new reader as it unpacks, judges and compares a sheet.

The rules for `settle` share two gaps, which are only tested. They start from the decisions as they
were read, so they don't show that every line of every file got that far. And they keep a wrong sheet
from being final, but don't show that a right one always is: that good decisions are never refused,
and that an undropped sheet with no open question reaches final.csv.

The proofs stop at the text of each table, and at the totals as numbers. They take the claims of
Stet's libraries as given. They show that the limits are applied, and not that they suit real
pencils: no real scans have been tried.

**Enforced by the compiler:** the code that reads marks is given one sheet's scan, and can reach no
file or anything else. The command takes no answer key.

**Checked on every record:** that the raw darkness values match the old reader's.

**Only tested:**
- The C code, the command line, the listing and `pack`.
- Reading the files of decisions, and that a bad one ends the run with its message and no folder.
- In `settle`'s tables: an open sheet's lines and their reasons, that every drop reaches dropped.csv
  with its `sheet`, and the cells `decided_by`. In its totals: the sheets open, the answers decided
  and the lines disputed.
- That an empty file gets exit code 2, and no folder.
- The tables' headers, the cells `darkness` and `erased`, and a sheet's cells from `state` to
  `pencil`.
- The `offset` and `bytes` of a run of damage, and that `read` numbers the records after it as
  `settle` does.
- Carrying the counts of changed answers and differing raw values from each sheet to the final
  totals.
- Saving each table in its own file, making the folder whole or not at all, and printing the totals.

The tests compare the two unpackers on generated and damaged records, compare every cell and total
with plain models (src/model.tests and src/settle_model.tests), and read and settle a simulated
sitting whose true answers are known.
