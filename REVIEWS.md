# Reviews

## 2027-01-08, at 645ebed

**No bug found.** These were tried on the built program:
- 6,000 random batches against a model written afresh, with reversed sheets, lost rows, damage, the
  edges of each tolerance, drops, corrections, clashes and disputes. The decisions were shuffled over
  several files. The exit codes, `settle`'s totals and every table agreed. sheets.csv wasn't compared.
- Odd forms of `serial N`, odd names, quotes, encodings, and the line numbers in messages.
- Scans cut or damaged at each byte, links, pipes, 5,000 files of decisions, four runs into one
  folder, a kill, a failed write, and scans replaced during a run.
- 100,000 sheets of 100 questions: 9 to 13 s and under 600 MB, also with 50,000 corrections or two
  million decisions. With 200 questions of 8 choices, all in review, `read` took 36 s and 1.1 GB.

### For the owner to decide

Each was seen, and is in a gap that a claim, README.md or NOTES.md names. The worst are first.
Decisions are under the header `record,sheet,question,decision,reviewer`.

1. **On a misprinted form, a lost row can still shift accepted answers.** The limit that was agreed
   covers only a form that's a centimetre too high and fed reversed. These two also exit with 0:
   - That form fed upright. It's marked B D A D C, with four choices, and loses row 2, so its rows
     are at 100, 180, 220 and 260 of 460. Questions 2 and 3 are accepted as A and D, which are 3's
     and 4's, and `missing_row` is put on question 4. The record is also that of a good form fed
     reversed. Should a sheet that's read as reversed, and has a missing row, go to review whole?
   - A form that's 4 mm too low, marked A B C D A, which loses its last row and gains a false timing
     mark at 200. All five answers are accepted, as blank A B C D. No reader could tell.
2. **One comma too many hides a decision.** With `1,7,4,A,R1` and `1,7,4,,B,R2`, the second line
   counts as having no decision. So there's no dispute, A is final, and `settle` exits with 0. Yet
   `1,7,4,B,,R2` is refused for its extra cell. Should any line with one be refused?
3. **A correction to a serial that's in use gives a queue that can't be worked.** Three clear
   records have serials 7, 7 and 9. `2,7,,serial 9,R` puts all of record 3 in review.csv. Answering
   one of those lines, by `3,9,1,D,R`, stops the whole run with "that isn't a question that was sent
   to review". Correcting either record again is refused too. This is NOTES.md's open question.
4. **A drop of damage also covers damage that's appended later.** A file ends in a cut record, which
   `2,,,drop,R1` drops. Then a cut scan of sheet 9 and a good one of sheet 8 are appended. Sheet 9
   joins the dropped run under R1's name, and `settle` exits with 0. Only `--expect` would notice.
5. **A drop beats another reviewer's correction, with no dispute.** For two records of serial 7,
   `2,7,,serial 9,R1` and `2,7,,drop,R2` exit with 0, and no table mentions serial 9 or R1. The ticket
   asks for this, but that candidate gets no result, and again only `--expect` would notice.
6. **A file of decisions that's cut short can give a wrong serial.** If `decision` is the last
   column, a file that ends in `serial 10`, cut from `serial 1001`, makes the sheet final as 10.
7. **A name can be invisible.** A lone zero-width space (U+200B) counts as a named reviewer. A NUL
   before `=1+1` gets past the rule on names, and is written out. No spreadsheet was tried on it.

The two agreed limits, the high form fed reversed and dark erasures with no real mark, behave as
README.md says.
