#!/bin/sh
# Runs the built program, $PROGRAM, on the largest field of finalists. It starts in an empty folder.
set -eu

expect_line() {
  grep -qxF -- "$1" out || { echo "expected the line '$1', but got:"; cat out; exit 1; }
}

# With no verdicts, all 16! rankings are best. Every count is at its largest, and every pair ties.
seq -f 'P%02g' 16 > finalists
echo winner,loser | "$PROGRAM" --finalists finalists > out
expect_line 'Best rankings, which contradict only that many: 20,922,789,888,000'
test "$(grep -cE '^P[0-9]+( +1,307,674,368,000){16}$' out)" = 16
expect_line 'Most evenly divided pairs (120 are tied)'
test "$(grep -c settled out)" = 0

# Then every pair is worth comparing, and no win settles anything. That has to take under two seconds.
awk 'BEGIN {
  print "\nComparisons that bear on an open prize"
  for (a = 1; a <= 16; a++) for (b = a + 1; b <= 16; b++) {
    printf "1. P%02d (3,661,488,230,400) or P%02d (3,661,488,230,400)\n", a, b
  }
}' | cat out - > expected
echo winner,loser | timeout 2 "$PROGRAM" --next --finalists finalists > out
cmp expected out

# Only their names could choose among those pairs, so --top leaves none of them out.
echo winner,loser | timeout 2 "$PROGRAM" --top 1 --finalists finalists > out
cmp expected out

# After one verdict, the 91 pairs of unjudged projects tie for the top. Then come P01's 14 pairs with
# them, and then P02's 14.
printf 'winner,loser\nP01,P02\n' > one.csv
"$PROGRAM" --top 91 --finalists finalists one.csv > out 2> err
seq -f 'prizes: warning: finalists: no verdict names "P%02g"' 3 16 | cmp - err
test "$(grep -cE '^[0-9]+\. ' out)" = 91
expect_line 'Comparisons not shown: 28'
"$PROGRAM" --top 92 --finalists finalists one.csv > out 2> err
test "$(grep -cE '^[0-9]+\. ' out)" = 105
expect_line 'Comparisons not shown: 14'

# It's most work with a prize for every place. A stake is then half of all the rankings.
echo winner,loser | "$PROGRAM" --next --prizes 16 --finalists finalists > out
test "$(grep -cE '^1\. P[0-9]+ \(10,461,394,944,000\) or P[0-9]+ \(10,461,394,944,000\)$' out)" = 120

# Each pair is judged 1,001 times, and the lower number wins by one verdict. The exception is P02
# and P03, whose last verdict is missing.
awk 'BEGIN {
  print "winner,loser"
  for (a = 1; a <= 16; a++) for (b = a + 1; b <= 16; b++) {
    for (n = 0; n < 500; n++) printf "P%02d,P%02d\nP%02d,P%02d\n", a, b, b, a
    if (a != 2 || b != 3) printf "P%02d,P%02d\n", a, b
  }
}' > verdicts.csv
"$PROGRAM" --prizes 4 verdicts.csv > out
expect_line 'Verdicts: 120,119'
expect_line 'Fewest verdicts that a ranking must contradict: 60,000'
expect_line '1st  settled  P01'
expect_line '2nd  open     P02 (1) or P03 (1)'
expect_line '4th  settled  P04'
expect_line 'P02 is above P03 in 1 and below in 1'

# Only that pair needs another verdict. Swapping any other neighbors costs one.
cat out - > expected <<'END'

Comparisons that bear on an open prize
1. P02 (1) or P03 (1)
    A win for P02 settles 2nd for P02, 3rd for P03
    A win for P03 settles 2nd for P03, 3rd for P02

Margins of the settled prizes
1st: P01, margin 1, challenged by P02 or P03
4th: P04, margin 1, challenged by P02 or P03 or P05
END
"$PROGRAM" --next --prizes 4 verdicts.csv > next_out
cmp expected next_out

# The same verdicts give the same report when each is on a spreadsheet's sheet of its own.
awk 'NR > 1 { printf "\357\273\277\"Winner\",\"Loser\"\r\n%s\r\n", $0 }' verdicts.csv > joined.csv
"$PROGRAM" --prizes 4 joined.csv > joined_out 2> err
cmp out joined_out

# All but 240 of those sheets repeat an earlier one. If the warnings can't be written, nothing changes.
test "$(wc -l < err)" -eq 119879
test "$(tail -1 err)" = 'prizes: warning: joined.csv: line 240237: this sheet repeats the one at line 238237'
"$PROGRAM" --prizes 4 joined.csv > joined_out 2>&-
cmp out joined_out
{ "$PROGRAM" --prizes 4 joined.csv 2>&1 > joined_out && echo 0 > code; } | true
test "$(cat code)" = 0
cmp out joined_out

# Blank rows of other widths change nothing, above the header or under any row.
awk 'BEGIN { print ",,," } { print; print (NR % 2 ? "   " : " , ,,") }' verdicts.csv > spaced.csv
"$PROGRAM" --prizes 4 spaced.csv > spaced_out
cmp out spaced_out

# Two stray quotes are refused, even with all the verdicts between them.
sed '2s/,/,"/; $s/$/"/' verdicts.csv > stray.csv
code=0
"$PROGRAM" stray.csv > out 2> err || code=$?
test "$code" = 1
test ! -s out
grep -qF 'line 2: a stray quote or a ditto mark may have joined rows' err

# A seventeenth finalist is refused, with no report.
echo P01,P17 >> verdicts.csv
code=0
"$PROGRAM" verdicts.csv > out 2> err || code=$?
test "$code" = 1
test ! -s out
grep -qF 'line 120121: "P17" is one more than the limit of 16 finalists' err
