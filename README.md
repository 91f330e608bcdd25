# sheetscan

sheetscan turns an exam board's scanned answer sheets into final answers. The board's scanner stores
the darkness of every bubble in packed records, and an old C program used to read them with one
fixed threshold. sheetscan takes over that job. It notices reversed sheets and missing rows, and it
tells marks from erasures by each sheet's own pencil strength.

The old reader, in legacy/, still runs on every record. Any answer that's doubtful, or that isn't
the old reader's, goes to a person for review.

## From scans to final answers

Run these commands from the top of the project. Building needs Stet and a C compiler, and the folder
sheetscan.foreign that it makes has to stay beside the program.

**1. Build the program, and make some scans.** Real scans come from the scanner. Here `pack` makes
four from a text listing, with the old C packer.

    $ stet build -o tmp/sheetscan
    $ tmp/sheetscan pack demo/batch.txt > tmp/scans.omr

**2. Read the scans.** `read` saves its results in a new folder, and prints totals. `--expect` says
how many sheets were fed.

    $ tmp/sheetscan read tmp/scans.omr tmp/results --expect 4
    sheets read: 4
    answers accepted: 14
    answers to review: 6, of which changed: 4
    sheets whose raw values differ: 0
    runs of damaged bytes: 0
    sheets with a repeated serial: 0
    sheets expected: 4

The six answers that need a person are in the review queue, each with its reasons.

    $ cat tmp/results/review.csv
    record,sheet,question,reasons,new_reader,old_reader,darkness,erased
    1,1001,4,unclear_mark,D,D,3 24 2 45,
    2,1002,3,changed,D,blank,2 3 3 24,
    3,1003,3,missing_row,,D,,
    3,1003,4,changed,D,C,3 2 2 51,
    3,1003,5,changed,C,blank,2 3 49 3,
    4,1004,3,changed,D,A,2 3 3 44,

**3. Review them.** Reviewers look at the paper sheets. They add the columns `decision` and
`reviewer` to a copy of the queue, and save it as CSV. The demo has a copy that's filled in.

    $ cat demo/decisions.csv
    record,sheet,question,reasons,new_reader,old_reader,darkness,erased,decision,reviewer
    1,1001,4,unclear_mark,D,D,3 24 2 45,,D,R1
    2,1002,3,changed,D,blank,2 3 3 24,,D,R1
    3,1003,3,missing_row,,D,,,B,R2
    3,1003,4,changed,D,C,3 2 2 51,,D,R2
    3,1003,5,changed,C,blank,2 3 49 3,,C,R2
    4,1004,3,changed,D,A,2 3 3 44,,D,R1

**4. Settle the answers.** `settle` reads the scans again, applies the decisions, and saves the
final answers in another new folder.

    $ tmp/sheetscan settle tmp/scans.omr tmp/round1 demo/decisions.csv --expect 4
    sheets final: 4
    sheets open: 0
    records dropped: 0
    final answers decided by a person: 6
    lines left to review: 0, of which disputed: 0
    sheets expected: 4

    $ head -n 6 tmp/round1/final.csv
    record,sheet,question,answer,old_reader,decided_by
    1,1001,1,B,B,
    1,1001,2,A,A,
    1,1001,3,D,D,
    1,1001,4,D,D,R1
    1,1001,5,blank,blank,

If any lines are left, that folder's review.csv is the next round's queue. Review it in the same
way, and run `settle` again with a new folder and all the files of decisions so far.

## More about `read`

An answer is accepted when both readers give it, and none of the reasons below applies. So even a
reversed sheet, or one with a missing row, can keep the answers on which they agree.

The folder is made whole or not at all. One that exists is refused, so that a run never replaces a
queue that someone is working on. 100,000 sheets of 100 questions take about 10 seconds and 200 MB,
or 500 MB if they all go to review.

A file has no count of its records, so one that's cut exactly between two looks complete. To catch
that, add `--expect N`, where N is how many sheets were fed, from 1 up. It never changes the saved
files.

| Exit code | Means |
|-|-|
| 0 | The results are saved, and the batch has none of the faults below. |
| 1 | The results are saved, but some bytes were damaged, the readers' raw values differ, a serial is repeated, or the number of sheets read isn't the one expected. |
| 2 | It couldn't run, or the file of scans is empty. |
| 101 | The C code's process died and the run stopped, or the results were saved but the totals couldn't be printed. |

The C code runs in a process of its own. If that dies between two records, it's started again, and
the run goes on to its usual results and exit code, with a line on standard error. If it dies while
it has a record, or can't be started again, the run stops with 101 and makes no folder. It may leave
a hidden, partial one, which the next run into that folder clears away.

| File | Has a line for | With |
|-|-|-|
| answers.csv | each question | the `answer` (A to H, `blank` or `review`), what each reader made of it, the bubbles' `darkness` from A on, and which were `erased` |
| review.csv | each question in review, and each run of damaged bytes | the same, with `reasons` in place of the answer |
| sheets.csv | each record | where it is in the file, which way up it was or why it was refused, whether the raw values matched, and its paper and pencil |

| Reason | Means |
|-|-|
| `changed` | Both readers have an answer, and the two differ. |
| `unclear_mark` | A bubble is too dark for an erasure, and too light for a mark. |
| `multiple_marks` | More than one bubble is marked. |
| `lone_erasure` | There's an erasure and no mark, so it may be a very light answer. |
| `uneven_paper` | A bubble is visibly lighter than the sheet's paper, so a light mark in its row could be overlooked. |
| `unknown_pencil` | The sheet's marks are too few or too faint to judge by, or one is so much darker that the rest may be erasures. |
| `may_be_streak` | Five or more rows were read, and the chosen bubble is visible in them all, so it may be a scanner's streak. |
| `missing_row` | The scanner saw no timing mark for this question. |
| `may_be_shifted` | The sheet's first or last row is missing, or it's read as reversed and any row is. So nothing shows that its form was printed in place. Check on the paper which row was lost. |
| `wrong_length`, `no_timing_marks`, `stray_timing_mark` | The sheet doesn't fit its form, so none of it is read. |
| `raw_values_differ` | The readers unpacked the record differently, so neither is trusted, and the old one counts as having no answers. |
| `repeated_serial` | Another record in the file has this serial, so every question of each is in review. It may be a second scan, or two candidates with one serial. Damaged bytes have no serial. |
| `damaged_record` | These bytes aren't a record. Look for the sheets that are absent, and scan them again. |

A question gets every reason that's true of it, with two exceptions. It gets only the first of
`wrong_length`, `no_timing_marks` and `stray_timing_mark`. It also gets only the first of these
doubts: `unknown_pencil`, `multiple_marks`, `unclear_mark`, `lone_erasure`, `uneven_paper` and
`may_be_streak`. A question whose own row wasn't read gets no doubt, and no `may_be_shifted`.

## More about `settle`

`settle` makes its folder as `read` does. It takes up to twice as long, and about 200 bytes more
memory for each decision.

The header of a file of decisions must name `record`, `sheet`, `question`, `decision` and `reviewer`
once each, in any order. Other columns, spaces around a cell and lines with no decision are ignored.
But any line is refused if it has text beyond the header's last column, or has all five names again,
as it does where two files were joined.

| Decision, in either case | Is for |
|-|-|
| A letter on the form, `blank` or `multiple` | A question that `read` sends to review. |
| `drop` | A record whose scanned serial is repeated, or a run of damage. It sets the whole record aside, with any correction. |
| `serial N`, with one space and N from 0 to 4294967295 | A record that `read` marks `repeated_serial`. It corrects the serial to N, and its `question` is ignored. |

Decisions that agree settle a question. If two differ it stays open, with `disputed` as its last
reason. Every question stays open while two undropped records share a serial. So to mend a bad scan,
append a fresh one, which keeps the other records' numbers, and drop the first. A sheet is final
only when none of its questions is open.

If two candidates used one serial, correct the mistaken one, and both sheets can become final.
final.csv gives the new serial as `sheet`, while decisions and the other tables keep the scanned
one. An undropped record can't be given a serial that another record was scanned with, unless it's
its own too. Two that are corrected to one new serial both stay open with `repeated_serial`, and
serials.csv shows which corrections did that.

| File | Has a line for | With |
|-|-|-|
| final.csv | each question of each final sheet | the `answer`, the `old_reader`'s, and who it was `decided_by`, if anyone |
| review.csv | each open question, and each undropped run of damage | `read`'s columns |
| dropped.csv | each dropped record | who it was `decided_by` |
| serials.csv | each undropped record that's corrected | its `new_serial`, and who that was `decided_by` |

`decided_by` has each reviewer once, in byte order, joined by `;`. The tables are opened in
spreadsheets, so a name that contains `;`, or starts with `=`, `+`, `-` or `@`, is refused.

| Exit code | Means |
|-|-|
| 0 | No line is left to review, a sheet is final and, with `--expect N`, exactly N are. |
| 1 | The results are saved, but a line is left, no sheet is final, or the number of final sheets isn't the one expected. |
| 2 | As for `read`, or a decision was refused, a record was given two different serials or another record's, or no undropped record keeps a scanned serial. No folder is made, and the message names the file and line, the record or the sheet. |
| 101 | As for `read`. |

## Limits

- The record and the printed form are made up, and legacy/omr.h describes them. The darkness limits
  in NOTES.md stand until there are real scans to check them against.
- One blot can send a whole sheet to review, since a light pencil with a blot looks just like a
  sheet of erasures with one real mark. A lost first or last row always does, and so does any
  lost row of a reversed sheet.
- A form that's printed a centimetre too high and also fed reversed gives the same record as a good
  one. Both readers read it backward, and its wrong answers are accepted. Fed upright, it's taken
  for a reversed sheet, so the new reader proposes its answers backward.
- Dark erasures on a sheet with no real mark look like a light pencil, so they're accepted wherever
  the old reader takes them for marks too.
- A false timing mark on a misprinted form, a streak down part of a sheet, and rows from a stopped
  sensor can pass for answers or blanks.
- A record that has lost its last byte can take the next one's first, so that the good record is the
  one reported as damage.
- A decision in the wrong column, or inside another line's quotes, isn't seen. Nor is a short file
  of decisions that's appended to a wider one, with no header or a capitalised one.
- A reviewer's name may be invisible, or hold a tab or a NUL.
- Decisions aren't tied to one file of scans, and a correction is trusted even for an exact copy.
- A listing or a file of decisions that's cut inside its last number reads as whole.
- A drop covers damage that later joins its run, and overrides a correction. Only `--expect` notices
  the lost sheet.
- Neither `read` nor `settle` scores, or takes an answer key.

## What is proved, and what is only tested

### The main promises

These five are proved for any scans, whatever the old reader returns.

1. **No answer changes unless a person sees it.** `read` accepts an answer only if both readers give
   it, from the same raw darkness values. Every other question goes to the review queue.
2. **A missing row never shifts an accepted answer onto another question.** This assumes that the
   scanner measures each timing mark to within 0.8 mm, and sees none that isn't there. It holds even
   on a form that's printed out of place, unless the form is 8.4 to 11.6 mm too high and either is
   fed reversed or loses no row.
3. **A doubtful mark goes to a person.** An accepted choice is over one and a half times as dark,
   above the paper, as any other in its row, and at least 40% as dark as any on its sheet. It's
   never one that's visible in every row read, of five or more. An accepted blank has no visible
   bubble.
4. **No record is lost or counted twice.** `read` answers or queues each question of each record,
   and accepts nothing for a serial that's on two or more. `settle` puts each record in exactly one
   of final.csv, review.csv and dropped.csv, drops none without a decision, and makes no serial
   final in two records.
5. **No final answer is made up.** Each is both readers' undoubted answer, or one that a named
   reviewer gave for that record and question, and no decision contradicts it. A sheet is final
   whole or not at all, and only under its scanned serial or one that a reviewer gave that record.

Two more promises are kept in other ways. The raw darkness values are checked against the old
reader's on every record, as the program runs. And no answer key can influence how a mark is read:
the compiler ensures that the code that reads marks gets one sheet's scan, and can reach nothing
else.

### Also proved

`stet prove --list-claims` has the exact words, and some smaller claims.

- Records are unpacked exactly as legacy/omr.h describes them, and bytes are called damage only if
  no good record starts there. No input can crash or hang the new reader as it unpacks, judges and
  compares a sheet.
- Rows are placed and marks are judged by exactly the limits in NOTES.md. `read` gives each question
  just the reasons that are described above.
- `read` gives each record a line in sheets.csv, and reports it if any bytes are damaged. It counts
  the sheets, the answers and the repeated serials correctly.
- In `settle`, a question stays open exactly when its serial is still repeated, two decisions
  differ, or it has a reason for review and no decision. The order of a record's decisions, and any
  repeats, change neither that nor its answers, its correction or who decided them.
- Nothing is settled if a record is given two serials, an undropped one is given a serial that only
  others were scanned with, or a scanned serial has no record left. A correction never changes how
  marks are read, and each corrected sheet that's final has its line in serials.csv.
- A run that saves its results chooses between exit codes 0 and 1 as the tables above say. For raw
  values that differ, the proof takes their total as given.

The proofs start from the decisions as they were read. They stop at the text of each table, and at
the totals as numbers, and they take the claims of Stet's libraries as given. They show that the
limits are applied, and not that they suit real pencils, since no real scans have been tried.

### Only tested

- The C code, the command line, `pack` and its listing are only tested.
- So is reading the files of decisions: that every line gets through, that a bad one ends the run
  with its message and no folder, and that the whole folder is the same however the lines are
  ordered.
- The proofs keep a wrong sheet from being final, but only tests show that a right one always is.
  They check that good decisions aren't refused, that an undropped sheet with no open question
  reaches final.csv, and that the next round takes an answer to each question that was left open.
- In `read`'s tables, tests cover the cells `darkness` and `erased`, and a sheet's cells from
  `state` to `pencil`. They also check that each run of damage gets its own line, `offset` and
  `bytes`, and that `read` numbers the records after it as `settle` does.
- In `settle`'s tables, they cover an open sheet's lines and reasons, the cells `decided_by`, and
  that every drop reaches dropped.csv with its `sheet`.
- Five totals are only tested: the changed answers, the sheets whose raw values differ, the sheets
  open, the answers decided and the lines disputed. So is the exact number of runs of damage.
- So are the tables' headers, saving each table in its own file, making the folder whole or not at
  all, refusing an empty file of scans, and printing the totals.

The tests compare the two unpackers on generated and damaged records. They compare every cell and
total with plain models, in src/model.tests and src/settle_model.tests. They also read and settle a
simulated sitting whose true answers are known. `stet prove --thorough` runs the proofs, and
`stet test --thorough --scripts` runs the tests.

## Finding your way in the code

src/main.stet is the command line. Start from src/read_batch.stet for `read`, and from
src/settle_batch.stet for `settle`. Each module's tests are beside it. The tests of whole commands
are in src/commands/, and the scripts in test/ run the built program. NOTES.md has the rules that
must always hold, and the finer ones that this page leaves out.
