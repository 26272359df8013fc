# Prizes the Judging Supports

`prizes` takes hackathon judges' head-to-head verdicts on up to sixteen finalists, and counts the *best rankings*: all those that contradict the fewest verdicts. It shows how often each project holds each place, which prizes are settled, and which pair of projects the best rankings divide on most evenly.

## Running it
Build it with `stet build -o tmp/prizes`. The verdicts are CSV, with one on each row, under a header that has the columns `winner` and `loser`. Other columns are ignored.

    $ head -3 examples/verdicts.csv
    judge,winner,loser
    Ann,Atlas,Beacon
    Ann,Beacon,Cinder

    $ tmp/prizes examples/verdicts.csv
    Finalists: 5
    Verdicts: 8
    Fewest verdicts that a ranking must contradict: 1
    Best rankings, which contradict only that many: 3

    Best rankings that put each project in each place
    Project  1st  2nd  3rd  4th  5th
    Atlas      3    0    0    0    0
    Beacon     0    2    1    0    0
    Cinder     0    0    1    2    0
    Drift      0    1    1    1    0
    Echo       0    0    0    0    3

    Prizes
    1st  settled  Atlas
    2nd  open     Beacon (2) or Drift (1)
    3rd  open     Beacon (1) or Cinder (1) or Drift (1)

    Most evenly divided pairs (2 are tied)
    Beacon is above Drift in 2 and below in 1
    Cinder is above Drift in 1 and below in 2

- With no file, it reads standard input.
- `--prizes N` gives prizes to the top N places. The default is three.
- `--finalists FILE` lists the finalists, one on each line. Without it, they're the projects that the verdicts name, so a project that nobody judged is left out, and a misspelled name counts as another project. With it, the first is ranked and the second is refused.

It exits with 0 after a report, whether or not the prizes are settled. It exits with 1 for a mistake in the input, 2 for a wrong option or a file that can't be read, and 3 if the report can't be written.

## Joining sheets
Judges' sheets can be joined end to end, in any order, with their headers left in. Each has to have the same columns, and end with a line break.

    $ cat ann.csv bo.csv cy.csv | tmp/prizes

- A later row that has the headings `winner` and `loser` in the same columns as the first header is skipped. Its case, its spacing, a byte order mark and its other cells make no difference.
- A row that has both headings in any other columns is refused, since the verdicts under it could be read backwards.
- A row with only one of those words is a verdict, so a project may be called Winner or Loser. But **a project called Winner can't be compared with one called Loser**, because that row would be taken for a header.
- Lines in messages are counted from the top of the whole input.

## What's proved
These hold for any verdicts on up to sixteen finalists, once they've been read and whenever the count finishes. src/meaning.stet defines the terms, and the claims are on `summarize` in src/rankings.stet, and in src/guarantees.stet.
- No ranking contradicts fewer verdicts than the number found, and each ranking that contradicts just that many is counted once.
- The counts for each place and each pair are exact, and each project's counts sum to the number of best rankings.
- A prize is settled exactly when every best ranking gives it to the same project. Any ranking that gives it to another contradicts more verdicts.
- The pairs that are chosen are exactly those that the best rankings divide on most evenly.
- Reordering the verdicts doesn't change which rankings are best.

## What's only tested
- Reading the files, matching names to projects, the options, and putting the results into the report.
- That joined sheets give the report of one sheet, that no header is counted as a verdict, and that no verdict is read backwards. src/sheets.tests draws the sheets.
- That renaming the projects changes nothing else, and that reordering the rows leaves the report the same.
- That the count finishes. Indexes and overflow are checked at run time where they aren't proved. test/run.sh runs the largest counts, where all 16! rankings are best.
