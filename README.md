# sheetscan

Reads an exam board's packed answer sheet scans, in place of the old fixed-threshold C reader. It
notices reversed sheets and missing rows, and tells marks from erasures by each sheet's own pencil
strength. The old reader, in legacy/, runs on every record too. An answer that's doubtful, or isn't
the old reader's, goes to a review queue.

## Running it

Building needs a C compiler. Keep the folder sheetscan.foreign beside the program.

    stet build -o tmp/sheetscan
    tmp/sheetscan pack demo/batch.txt > tmp/scans.omr
    tmp/sheetscan read tmp/scans.omr tmp/results

`pack` turns a text listing into records with the old C packer. `read` makes a new folder, whole or
not at all, and prints totals. It exits with 0, or with 1 if the results are written but some bytes
were damaged or the readers' raw values differ, or with 2 if it couldn't run. 100,000 sheets of 100
questions take about 10 seconds and 200 MB, most of it for the input and the queue.

| File | Has a line for | With |
|-|-|-|
| answers.csv | each question | the `answer` (A to H, `blank` or `review`), what each reader made of it, the bubbles' `darkness` from A on, and which were `erased` |
| review.csv | each question in review, and each run of damaged bytes | the same, with `reasons` in place of the answer |
| sheets.csv | each record | where it is in the file, which way up it was or why it was refused, whether the raw values matched, and its paper and pencil |

The demo's review.csv:

    record,sheet,question,reasons,new_reader,old_reader,darkness,erased
    1,1001,4,unclear_mark,D,D,3 24 2 45,
    2,1002,3,changed,D,blank,2 3 3 24,
    3,1003,3,missing_row,,D,,
    3,1003,4,changed,D,C,3 2 2 51,
    3,1003,5,changed,C,blank,2 3 49 3,
    4,1004,3,changed,D,A,2 3 3 44,

| Reason | Means |
|-|-|
| `changed` | The two readers' answers differ. |
| `unclear_mark` | A bubble is too dark for an erasure, and too light for a mark. |
| `multiple_marks` | More than one bubble is marked. |
| `lone_erasure` | There's an erasure and no mark, so it may be a very light answer. |
| `unknown_pencil` | The sheet's marks are too few or too faint to judge by. |
| `missing_row` | The scanner saw no timing mark for this question. |
| `wrong_length`, `no_timing_marks`, `stray_timing_mark` | The sheet doesn't fit its form, so none of it is read. |
| `raw_values_differ` | The readers unpacked the record differently, so neither is trusted. |
| `damaged_record` | These bytes aren't a record. Look for the sheets that are absent, and scan them again. |

## How sure it is

**Proved,** for any unpacked sheet and whatever the old reader returns:
- An answer is accepted only if it's the old reader's too, and the two readers have the same raw
  values for that sheet.
- A question is read only from the row whose timing mark is within 0.8 mm of its own, upright or
  reversed. If a sheet that fits the form loses a row, every other row stays on its question.
- A sheet is refused only if its length or its timing marks don't fit the form.
- An accepted choice is over one and a half times as dark, above the measured paper, as any other
  bubble in its row. An accepted blank has no bubble 6 or more above that paper.

**Enforced by the compiler:** the code that reads marks is given one sheet's scan, and can reach no
file or anything else. The command takes no answer key.

**Checked on every record:** that the raw darkness values match the old reader's.

**Only tested:** the C code, unpacking, measuring the paper and the pencil, the listing, and writing
the decisions to the three files. The tests compare the two unpackers on generated and damaged
records, and run a simulated sitting whose true answers are known. No real scans have been tried.
