#!/bin/sh
# Tests the output and exit codes of the built program, $PROGRAM. It runs in an empty folder.
set -eu

cat > listing <<END
sheet 1001 questions 2 choices 3 length 340
200  1 63 2
241 40  0 5
END
"$PROGRAM" pack listing > scans
test "$(od -An -v -tx1 scans | tr -d ' \n')" = 4f4d5231000003e9020301540203201fc203c68005d8c97d9a

"$PROGRAM" read scans results > totals
grep -qx 'sheets read: 1' totals
grep -qx '1,1001,2,unknown_pencil,A,A,40 0 5,' results/review.csv

code=0
"$PROGRAM" read listing damaged > totals || code=$?
test "$code" = 1
grep -qx '1,,,damaged_record,,,,' damaged/review.csv

# The limits on files go by the operands' places, which an option in front mustn't move.
"$PROGRAM" read --expect 1 scans counted > totals
grep -qx 'sheets expected: 1' totals
diff -r results counted

# They have to let every file of decisions be read. A refusal leaves nothing behind, even hidden.
printf 'record,sheet,question,decision,reviewer\n1,1001,1,B,R1\n' > one.csv
printf 'record,sheet,question,decision,reviewer\n1,1001,2,A,R2\n' > results/two.csv
"$PROGRAM" settle --expect 1 scans settled one.csv results/two.csv > totals
grep -qx '1,1001,2,A,A,R2' settled/final.csv

echo 1,1001,3,A,R1 >> one.csv
mkdir refused
code=0
"$PROGRAM" settle scans refused/out one.csv 2> message || code=$?
test "$code" = 2
grep -q '"one.csv": line 3' message
test -z "$(ls -A refused)"
