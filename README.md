# Prizes the Judging Supports

`prizes` tells a hackathon's organizers which prizes the judging has settled, and where to send the judges next. A judge only records which of two projects was better, which is a *verdict*. The command takes the verdicts on up to sixteen finalists, and counts the *best rankings*, which are all those that contradict the fewest verdicts. A prize is *settled* if every best ranking gives it to the same project, and is *open* otherwise.

## On the day
Build the command once with `stet build -o tmp/prizes`. The examples all run from this folder.

### Join the judges' sheets
Each judge keeps a CSV sheet with one verdict on each row, under a header that has the columns `winner` and `loser`. Other columns and blank rows are ignored. Write every name out, since a ditto mark doesn't repeat the row above.

    $ cat examples/sheets/ann.csv
    judge,winner,loser
    Ann,Atlas,Beacon
    Ann,Beacon,Cinder
    Ann,Cinder,Echo

Join the sheets end to end, in any order, with their headers left in. Each has to have the same columns, and end with a line break.

    $ cat examples/sheets/*.csv | tmp/prizes
    Finalists: 5
    Verdicts: 8
    Fewest verdicts that a ranking must contradict: 1
    Best rankings, which contradict only that many: 3

    Best rankings that put each project in each place
    Project  1st  2nd  3rd  4th  5th
    Atlas      3    0    0    0    0
    Beacon     0    2    1    0    0
    Cinder     0    0    1    2    0
    Drift      0    1    1    1    0
    Echo       0    0    0    0    3

    Prizes
    1st  settled  Atlas
    2nd  open     Beacon (2) or Drift (1)
    3rd  open     Beacon (1) or Cinder (1) or Drift (1)

    Most evenly divided pairs (2 are tied)
    Beacon is above Drift in 2 and below in 1
    Cinder is above Drift in 1 and below in 2

All three best rankings put Atlas first, so that prize can be given. The other two need more judging. The top three places win a prize, unless you choose another number with `--prizes N`.

The command reads standard input unless you name a file, such as examples/verdicts.csv, which has the same verdicts.

### List the finalists
Without a list, the finalists are the projects that the verdicts name, so a misspelled name counts as another project. `--finalists FILE` takes one name on each line, and refuses a verdict on any other. Leave out any heading, since it would be a finalist too.

### Read the warnings
Warnings follow the report, on standard error. A finalist that no verdict names gets one, since it could hold any place and so keeps every prize open.

    $ tmp/prizes --finalists examples/finalists.txt examples/verdicts.csv > tmp/report.txt
    prizes: warning: examples/finalists.txt: no verdict names "Flint"

So does a sheet that's joined twice. It still counts twice, which can settle a prize, so it's for you to take the copy out.

    $ cat examples/sheets/*.csv examples/sheets/ann.csv | tmp/prizes > tmp/report.txt
    prizes: warning: standard input: line 12: this sheet repeats the one at line 1

### Send the judges where it matters
The most evenly divided pair may be two projects that can win nothing. `--next` adds the comparisons that bear on an open prize, and says how safe each settled prize is.

    $ tmp/prizes --next examples/verdicts.csv | tail -9
    Comparisons that bear on an open prize
    1. Beacon (2) or Drift (1)
        A win for Beacon settles 2nd for Beacon
        A win for Drift settles 2nd for Drift, 3rd for Beacon
    1. Cinder (1) or Drift (2)
        A win for Cinder settles 2nd for Beacon, 3rd for Cinder

    Margins of the settled prizes
    1st: Atlas, margin 1, challenged by Beacon or Cinder or Drift

Send the judges to the pairs at the top. Each line under a pair is about one more verdict, so run the command again after you add it. A settled prize stays with its project after any further verdicts on these finalists that are fewer than its *margin*. So with a margin of 1, it may hang on a single verdict.

If the list is too long, use `--top N` in place of `--next`. It shows only the comparisons whose rank is N or better, and says how many it left out. A tie is never cut, so there can be more than N.

    $ printf 'winner,loser\nAtlas,Beacon\nAtlas,Cinder\nDrift,Cinder\n' | tmp/prizes --top 1 | tail -7
    Comparisons that bear on an open prize
    1. Atlas (3) or Drift (2)
        A win for Atlas settles 1st for Atlas
        A win for Drift settles 1st for Drift, 2nd for Atlas
    1. Beacon (3) or Cinder (2)
        A win for Cinder settles 3rd for Cinder
    Comparisons not shown: 1

### If it stops
The command exits with 0 after a report, whether or not the prizes are settled. It exits with 1 for a mistake in the input, 2 for a wrong option or a file that can't be read, and 3 if the report can't be written. A message's line is counted from the top of the whole input, blank lines included. `tmp/prizes --help` lists the options, with their short forms and ranges.

## What's proved
The proofs cover the answers that are worked out from the verdicts once those have been read, for any verdicts and any number of prizes. They also cover a few steps of the reading. src/meaning.stet defines the terms, and `stet prove --list-claims` shows where each claim is.

- **The counts are exact.** No ranking contradicts fewer verdicts than the number found, and each best ranking is counted once, overall and for each place and pair. Each project's counts sum to the number of best rankings. The count always finishes.
- **A prize is settled exactly when every best ranking gives it to the same project.**
- **The pairs that are named are exactly the most evenly divided.** Some pair is named exactly when there's more than one best ranking.
- **Entry order and names never break a tie.** The count knows each project only by a number. Numbering them another way, or reordering the verdicts, changes no project's counts, prizes or pairs.
- **The advice is exact.** That covers which pairs are listed, their stakes, what a win settles, the margins and the challengers. A pair's rank is one more than the number of pairs that beat it on the smaller stake. Some pair is listed exactly when some prize is open, and a settled prize is as safe as its margin says.
- **`--top N` keeps exactly the pairs whose rank is N or better.** It keeps at least N if there are that many, cuts no tie, and counts the rest correctly.
- **A row that isn't taken for a header or a blank row gives a verdict or is refused.** The verdict is between two different projects, those in the winner's and the loser's columns. Neither reading more rows nor sorting the finalists changes who they are. A blank row changes no finalist.
- **The repeats are exact,** once the input has been split into sheets and their rows have been written out as text. A warning comes only after a whole report, and the run doesn't go on to fail.
- **Every index and sum in the program's own code is in range.**

## What's only tested
No proof says that every verdict in a file reaches the count, or that each answer is printed beside the right name. Nor does one cover the libraries that read and print, or running out of memory. This table shows where the unproved jobs are tested, and so where a new test belongs.

| The job | Its tests |
|-|-|
| Acting on the options, reading files and choosing the exit code | src/main.tests |
| Matching names, choosing their spellings and refusing bad ones | src/names.tests |
| Finding the finalists, and reading a list of them | src/roster.tests |
| Splitting the CSV, and telling verdicts, headers, blank rows and bad rows apart | src/rows.tests |
| Telling a note from rows that stray quotes have joined | src/stray_quotes.tests |
| Collecting every verdict from joined sheets | src/sheets.tests |
| Comparing sheets' rows, finding unjudged finalists and wording the warnings | src/warnings.tests |
| Putting the report into words, whatever the names and the entry order | src/report.tests |
| Picking a pair's smaller stake, and ordering and wording the advice | src/report_advice.tests and src/report.tests |
| Handling 120,119 verdicts and the largest counts, and giving advice on sixteen finalists within two seconds | test/run.sh |
| Running this page's examples as they're shown | test/readme.sh |

src/report.tests compares whole outputs with those of a slow model that lists every ranking. The proved parts have tests too, in src/rankings.tests, src/prizes.tests and src/advice.tests. The model and the shared helpers are in src/testing. To check everything, run `stet prove --thorough` and then `stet test --thorough --scripts`.

## The fine print
NOTES.md has the few rules that this page leaves out.

### Stakes and margins
- The number after a name in a comparison is its *stake*, which is how many best rankings give it a prize and put it above its rival. A pair is listed if both stakes are above zero.
- Pairs are ranked by their smaller stake, largest first. Those that tie share a rank, as in 1, 1, 3. A win that would settle nothing has no line.
- Of the rankings that give a settled prize to another project, take those that contradict the fewest verdicts. The margin is how many more they contradict than a best ranking does, and the *challengers* are all who hold the place in any of them. A single finalist is `unopposed`.

### Headers and sheets
- A header is any row that has both `winner` and `loser`, even if one of them is a judge's name or a note. A row with only one is a verdict, so a project may be called Winner or Loser.
- The first header can't have either heading twice, and every verdict has to have as many cells as it does.
- A later header is skipped if its headings are in the first one's columns, and it has none past the first one's last column. Its other cells and a byte order mark make no difference. Any other header is refused, since the verdicts under it could be read backwards.
- A sheet repeats an earlier one if it has a verdict, and both have the same rows under their headers, cell for cell and in order. Blank rows, CSV's own quotes and line endings make no difference. Two honest sheets can be the same, above all if they have no column for the judge.
- In the list of finalists, a line that would be a blank row, such as `,` or `""`, is skipped. Unjudged finalists get no warning until there's a verdict.

### Notes of several lines
A quoted cell may run over several lines. But two stray quotes look just the same, and would swallow the verdicts between them. So any row is refused if two or more of its lines each have enough commas to be a row under the first header, counting those inside quotes. If that happens to a real note, put it on one line or take out its commas.

### Slips that get no warning
`--finalists` catches these three:
- A name that was cut short, or a ditto mark such as `''` or `〃`, is a new project, as a misspelling is.
- A later header that's misspelled or has curly quotes is a verdict, and the rows under it may be read backwards.
- A title above a later header is a verdict if it has the cells of one, as `Judge:,Bo` has under `winner,loser`.

Nothing catches these:
- A verdict between projects called Winner and Loser is taken for a header, though `--next` may ask for one. It's skipped if Winner won, and otherwise refused. Write `“Winner”` to make it count.
- An edited copy of a sheet isn't noticed, even if only a note differs.
- Stray quotes can swallow rows that have cells missing, and rows that end with a CR alone, since only LF or CR LF ends a line. One in the first header can swallow any rows, down to the next.
- A header with no line break after it hides a verdict that's joined on, as in `winner,loser,noteAtlas,Beacon,ok`.
- A terminal may show a Hebrew or Arabic name's row of counts backwards. The list of prizes still reads correctly.

### Which names match
Names are one project if they differ only in case, the space around their words, invisible characters, how an accent was typed, or whether their quotes are straight (`'` `"`) or curly (`‘` `’` `“` `”`). They match no more loosely than that, so `Data Viz` isn't `DataViz`, and the Turkish `Işık` isn't `IŞIK`.

Pairs of double quotes around a whole name, and the space just inside them, play no part in matching or ordering, though the report may show them. So `“Atlas”` is `Atlas`, and `“”` is refused as blank. A name that's only one double quote is refused as a ditto mark.

Fonts differ on what shows, so names and headings go by these lists. Any other character is part of the name.
- Spaces are Unicode's white space, and the blank Braille cell U+2800.
- The invisible characters are U+00AD, U+034F, U+061C, U+115F, U+1160, U+17B4, U+17B5, U+180B to U+180F, U+200B to U+200F, U+202A to U+202E, U+2060 to U+206F, U+3164, U+FE00 to U+FE0F, U+FEFF, U+FFA0, U+FFF0 to U+FFFC, U+1BCA0 to U+1BCA3, U+1D173 to U+1D17A and U+E0000 to U+E0FFF.
- The tags U+E0020 to U+E007E are part of the name after a black flag, even if they spell no real flag. They run up to U+E007F or the next character that isn't invisible.
- A name is refused if it has a control character that isn't a space, one that changes the direction of text (U+202A to U+202E, or U+2066 to U+2069), or a private one from U+10FE80 to U+10FEFF.
