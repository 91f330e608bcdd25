# Reviews

## 2027-01-08, at 645ebed

**No bug found.** These were tried on the built program:
- 6,000 random batches against a model written afresh, with reversed sheets, lost rows, damage, the
  edges of each tolerance, drops, corrections, clashes and disputes. The decisions were shuffled over
  several files. The exit codes, `settle`'s totals and every table agreed. sheets.csv wasn't compared.
- Odd forms of `serial N`, odd names, quotes, encodings, and the line numbers in messages.
- Scans cut or damaged at each byte, links, pipes, 5,000 files of decisions, four runs into one
  folder, a kill, a failed write, and scans replaced during a run.
- 100,000 sheets of 100 questions: 9 to 13 s and under 600 MB, also with 50,000 corrections or two
  million decisions. With 200 questions of 8 choices, all in review, `read` took 36 s and 1.1 GB.

### For the owner to decide

Each was seen, and is in a gap that a claim, README.md or NOTES.md names. The worst are first.
Decisions are under the header `record,sheet,question,decision,reviewer`.

1. **On a misprinted form, a lost row can still shift accepted answers.** The limit that was agreed
   covers only a form that's a centimetre too high and fed reversed. These two also exit with 0:
   - That form fed upright. It's marked B D A D C, with four choices, and loses row 2, so its rows
     are at 100, 180, 220 and 260 of 460. Questions 2 and 3 are accepted as A and D, which are 3's
     and 4's, and `missing_row` is put on question 4. The record is also that of a good form fed
     reversed. Should a sheet that's read as reversed, and has a missing row, go to review whole?
   - A form that's 4 mm too low, marked A B C D A, which loses its last row and gains a false timing
     mark at 200. All five answers are accepted, as blank A B C D. No reader could tell.
2. **One comma too many hides a decision.** With `1,7,4,A,R1` and `1,7,4,,B,R2`, the second line
   counts as having no decision. So there's no dispute, A is final, and `settle` exits with 0. Yet
   `1,7,4,B,,R2` is refused for its extra cell. Should any line with one be refused?
3. **A correction to a serial that's in use gives a queue that can't be worked.** Three clear
   records have serials 7, 7 and 9. `2,7,,serial 9,R` puts all of record 3 in review.csv. Answering
   one of those lines, by `3,9,1,D,R`, stops the whole run with "that isn't a question that was sent
   to review". Correcting either record again is refused too. This is NOTES.md's open question.
4. **A drop of damage also covers damage that's appended later.** A file ends in a cut record, which
   `2,,,drop,R1` drops. Then a cut scan of sheet 9 and a good one of sheet 8 are appended. Sheet 9
   joins the dropped run under R1's name, and `settle` exits with 0. Only `--expect` would notice.
5. **A drop beats another reviewer's correction, with no dispute.** For two records of serial 7,
   `2,7,,serial 9,R1` and `2,7,,drop,R2` exit with 0, and no table mentions serial 9 or R1. The ticket
   asks for this, but that candidate gets no result, and again only `--expect` would notice.
6. **A file of decisions that's cut short can give a wrong serial.** If `decision` is the last
   column, a file that ends in `serial 10`, cut from `serial 1001`, makes the sheet final as 10.
7. **A name can be invisible.** A lone zero-width space (U+200B) counts as a named reviewer. A NUL
   before `=1+1` gets past the rule on names, and is written out. No spreadsheet was tried on it.

The two agreed limits, the high form fed reversed and dark erasures with no real mark, behave as
README.md says.

## 2027-01-08, at 2518f3b

**No bug found.** This review looked where the one above didn't, on the built program:
- `pack`, on 4,000 good and spoiled listings with mixed line endings and each field at its limits.
  Its bytes, refusals and line numbers agreed with a packer written afresh.
- Every cell of sheets.csv and answers.csv, and `read`'s totals, on 2,000 batches against a model.
  They had records inside records, 255 rows, padding bits set and a serial that spells `OMR1`.
- 4,000 files of decisions whose notes and names held quotes, line breaks and text like a decision.
- Odd command lines and folder names, files of the wrong kind, and closed or full output.
- Signals, a folder made by someone else during a run, one core, and twelve runs at once.
- Killing the C process in 30 runs. 11 exited with 101 and no folder. In the other 19 it was started
  again, and they exited with 0 and the right tables, which README.md doesn't mention.
- A million sheets of 100 questions: under two minutes, with 600 MB for `read`, and 4.2 GB for
  `settle` with all of them open. A review.csv of 5 GB had all its lines. 500 MB of zeros, and four
  million false headers, each took under 3 s.

### For the owner to decide

Each was seen, and follows the rules as they're written. The worst are first. All but the last exit
with 0. "Sheet 7" has the rows `45 3 3 3`, `3 45 3 3`, `3 3 45 3` and `3 24 3 45`, so its question 4
is in review.

1. **Joining two files of decisions can lose the second.** R1 decides D for sheet 7 in a copy of
   review.csv. R2's file has just the five needed columns, and `1,7,4,B,R2`. Given as two files,
   they're a dispute. Joined by `cat`, R2's header and line are too short to reach the first file's
   `decision` column, so both are ignored and D is final. In the other order they're refused. Should
   a second header always be refused?
2. **Decisions that were made for other scans are applied.** R1's line is
   `1,7,4,unclear_mark,D,D,3 24 3 45,,D,R1`. It's given with another paper's scans, whose record 1
   also has serial 7, and has `45 3 24 3` for question 4. D, an empty bubble, is final under R1's
   name. This needs every line to match a queued question, so a short file is most at risk. Should a
   `darkness` cell that isn't the record's be refused?
3. **A scanner's fault can pass for answers.** A streak down an unmarked sheet, with five rows of
   `3 3 3 40`, is accepted as five Ds. On a marked sheet the streak sends the rows marked A to C to
   review, but an unanswered row is still accepted as D. Rows of `0 0 0 0` after sheet 7's first
   three, as if the sensor had stopped, are accepted as blank. The old reader agrees each time.
4. **A listing that's cut inside its last number loses a mark.** If the last row `320 3 3 3 45` is
   cut to `320 3 3 3 4`, `pack` gives it a good checksum, and `read --expect 1` accepts blank for D.
   Should `pack` refuse a last line with no line ending?
5. **A second scan can become another candidate's result.** Two records of serial 7 are the same
   byte for byte, and `2,7,,serial 9,R1` makes that one sheet final as both 7 and 9. Should a
   correction be refused for an exact copy?
6. **Two ditto marks hide a decision.** In a file that's typed by hand, with a last column `note`,
   the lines `1,7,4,D,R1,"` and `1,7,4,B,R2,"` are one valid row of CSV. R2's dissent becomes R1's
   note, and D is final.
7. **A name can hold a tab and then a formula.** `R1`, a tab and `=1+1` is written to final.csv with
   no quotes. That matters if an import splits at tabs too. No spreadsheet was tried on it.
8. **A cut record can take the next one's first byte.** Sheet 30, with sheet 7's first three rows at
   200, 240 and 280 of 380, has a checksum that ends in `O`, as one in 256 do. Cut off that byte and
   append a good record. Sheet 30 is read correctly, and the good record is the one that's reported
   as damage, with exit code 1.
