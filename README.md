# Prizes the Judging Supports

`prizes` takes hackathon judges' head-to-head verdicts on up to sixteen finalists, and counts the *best rankings*: all those that contradict the fewest verdicts. It shows how often each project holds each place, which prizes are settled, and which pair of projects the best rankings divide on most evenly. With `--next`, it also says where to send the judges, and how safe each settled prize is.

## Running it
Build it with `stet build -o tmp/prizes`. The verdicts are CSV, with one on each row, under a header that has the columns `winner` and `loser`. Other columns are ignored. Blank lines, and rows whose cells are all blank, are skipped whatever their width, even above the header. They still count as lines in messages.

Write every name out, since ditto marks don't repeat the row above. A name that's only a double quote (`"`, `“` or `”`) is refused.

    $ head -3 examples/verdicts.csv
    judge,winner,loser
    Ann,Atlas,Beacon
    Ann,Beacon,Cinder

    $ tmp/prizes examples/verdicts.csv
    Finalists: 5
    Verdicts: 8
    Fewest verdicts that a ranking must contradict: 1
    Best rankings, which contradict only that many: 3

    Best rankings that put each project in each place
    Project  1st  2nd  3rd  4th  5th
    Atlas      3    0    0    0    0
    Beacon     0    2    1    0    0
    Cinder     0    0    1    2    0
    Drift      0    1    1    1    0
    Echo       0    0    0    0    3

    Prizes
    1st  settled  Atlas
    2nd  open     Beacon (2) or Drift (1)
    3rd  open     Beacon (1) or Cinder (1) or Drift (1)

    Most evenly divided pairs (2 are tied)
    Beacon is above Drift in 2 and below in 1
    Cinder is above Drift in 1 and below in 2

- With no file, it reads standard input.
- `--prizes N` gives prizes to the top N places. The default is three.
- `--finalists FILE` lists the finalists, one on each line. **Leave out any heading,** since it would be a finalist too. Without the list, they're the projects that the verdicts name, so a project that nobody judged is left out, and a misspelled name counts as another project. With it, the first is ranked and the second is refused. A line that would be a blank row among the verdicts, such as `,` or `""`, is skipped, but still counts as a line in messages.
- `--next`, or `-n`, adds the comparisons and the margins that are explained below.
- `--top N`, or `-t N`, does the same, but shows only the N highest-ranked comparisons, and any that tie with them. N is from 1 to 120.

It exits with 0 after a report, whether or not the prizes are settled. It exits with 1 for a mistake in the input, 2 for a wrong option or a file that can't be read, and 3 if the report can't be written.

## Where to send the judges next
The most evenly divided pair may be two projects that can win nothing. `--next` prints the whole report, and then two more parts, for the prizes that `--prizes` sets.

    $ tmp/prizes --next examples/verdicts.csv | tail -9
    Comparisons that bear on an open prize
    1. Beacon (2) or Drift (1)
        A win for Beacon settles 2nd for Beacon
        A win for Drift settles 2nd for Drift, 3rd for Beacon
    1. Cinder (1) or Drift (2)
        A win for Cinder settles 2nd for Beacon, 3rd for Cinder

    Margins of the settled prizes
    1st: Atlas, margin 1, challenged by Beacon or Cinder or Drift

**Stakes.** A project's *stake* against a rival is the number of best rankings in which it holds a prize and is somewhere above that rival. It's the number after its name.
- A pair is listed if both of its stakes are above zero. If none is, every prize is settled.
- Pairs are ranked by their smaller stake, largest first. Those that tie share a rank, as in 1, 1, 3, and are in the order of their names.
- Under a pair are the open prizes that one more win for either project would settle, perhaps for a third project. A win that would settle nothing has no line. Each line is about that one verdict, so run the command again after adding it.

**Margins.** Of all the rankings that give a settled prize to another project, take those that contradict the fewest verdicts. The prize's *margin* is how many more they contradict than a best ranking does, and its *challengers* are all who hold the place in any of them.
- The prize stays with its project after any further verdicts that are fewer than its margin. So with a margin of 1, it may hang on a single verdict.
- That holds only for these finalists. Without `--finalists`, a verdict that names a new project changes the field.
- A challenger may hold another prize today. A single finalist is `unopposed`.

## Showing only the top few
With sixteen finalists, there can be far more comparisons than judges to make them. `--top N` prints what `--next` prints, with that list cut short. It turns `--next` on by itself. The report above the list and the margins below it stay whole.

    $ printf 'winner,loser\nAtlas,Beacon\nAtlas,Cinder\nDrift,Cinder\n' | tmp/prizes --top 2 | tail -7
    Comparisons that bear on an open prize
    1. Atlas (3) or Drift (2)
        A win for Atlas settles 1st for Atlas
        A win for Drift settles 1st for Drift, 2nd for Atlas
    1. Beacon (3) or Cinder (2)
        A win for Cinder settles 3rd for Cinder
    Comparisons not shown: 1

- A comparison that's shown keeps its rank, its stakes and the lines under it. The last line is only there if some are left out.
- **A tie is never cut, so there can be more than N.** Only their names could choose among tied pairs, and names never break a tie. So every comparison whose rank is N or better is shown, and `--top 1` prints the same two here. With no verdicts yet, every pair ties and all are shown.

## Which names match
Names are one project if they differ only in case, the amount or kind of space around their words, invisible characters, how an accent was typed, or whether their quotes are straight or curly. `‘` and `’` match `'`, and `“` and `”` match `"`, so `Bo’s App` is `Bo's App`.

Double quotes around a whole name are ignored too, since an editor may curl the ones that CSV uses. While a name begins and ends with one, straight or curly, that pair and the space just inside it play no part in matching or ordering. So `“Atlas”` is `Atlas`, and `“”` is refused as blank. The report may still show the quotes. This isn't so for headings: `“winner”` isn't one.

They match no more loosely than that. `Data Viz` and `DataViz` are two projects, and so are the Turkish `Işık` and `IŞIK`. `--finalists` refuses the spelling that isn't listed.

Fonts differ on what shows, so names and headings go by these lists.
- **Spaces** are Unicode's white space, which includes tabs and line breaks, and the blank Braille cell U+2800.
- **Invisible characters** are Unicode's default ignorable ones, and U+FFF9 to U+FFFC. In full, they're U+00AD, U+034F, U+061C, U+115F, U+1160, U+17B4, U+17B5, U+180B to U+180F, U+200B to U+200F, U+202A to U+202E, U+2060 to U+206F, U+3164, U+FE00 to U+FE0F, U+FEFF, U+FFA0, U+FFF0 to U+FFFC, U+1BCA0 to U+1BCA3, U+1D173 to U+1D17A and U+E0000 to U+E0FFF.
- **The tags that spell a flag,** such as Scotland's, are part of the name. They're the characters U+E0020 to U+E007E after a black flag, up to U+E007F or the next character that isn't invisible. Other invisible characters among them make no difference.
- A name is refused if it has a control character that isn't a space, or one that changes the direction of text: U+202A to U+202E, or U+2066 to U+2069. So is one with the private characters U+10FE80 to U+10FEFF, which aren't safe to print.
- **Any other character is part of the name,** even if your font shows nothing for it.

## Quotes and notes of several lines
A quoted cell may run over several lines. But two stray quotes, such as a note `"wow` and a later one `so good"`, look just the same, and would swallow the verdicts between them. So **a row is refused if two or more of its lines each have enough commas to be a row**, which is at least one fewer than the first header has cells. Commas inside quotes count, and headers and blank rows follow the rule too. The message gives the line where the row begins.

- If a quote there is a stray one, remove it. If it's a ditto mark, write out what it stands for.
- Some real notes are refused too. Under `winner,loser,note`, one is a note with `Good demo` on its first line and `quick, clear, funny` on its second. Put such a note on one line, or take out its commas.
- A line with too few commas to be a row is taken for part of the note. So stray quotes can still swallow a verdict that was typed with cells missing, or the rows of a narrower later sheet.

## Joining sheets
Judges' sheets can be joined end to end, in any order, with their headers left in. Each has to have the same columns, and end with a line break.

    $ cat ann.csv bo.csv cy.csv | tmp/prizes

- A header is any row that has both headings, even if one of them is a judge's name or a note.
- A later row that has the headings `winner` and `loser` in the same columns as the first header is skipped. Its case, its spacing, a byte order mark and its other cells make no difference, unless it repeats a heading past the first header's last column.
- A row that has both headings in any other columns is refused, since the verdicts under it could be read backwards.
- A row with only one of those words is a verdict, so a project may be called Winner or Loser. But **a project called Winner can't be compared with one called Loser**, because that row would be taken for a header. If Winner won, it's skipped with no warning. Writing `“Winner”` makes it a verdict.
- A later header that's misspelled, such as `looser,winner`, or has curly quotes, is therefore a verdict too, and the rows under it may be read backwards. `--finalists` catches that.
- The first header can't have `winner` or `loser` twice. So `winner,loser,Winner` is refused as the first header, but accepted as a later one, where its first two columns are used.
- Every verdict has to have as many cells as the first header. So a later sheet of another width is refused at its first verdict.
- Lines in messages are counted from the top of the whole input.

## Warnings
A warning is one line on standard error, after the report. It never changes the report or the exit code, and a run that fails has none.

**A sheet that's joined twice** counts twice, which can settle a prize.

    $ cat ann.csv bo.csv ann.csv | tmp/prizes > report.txt
    prizes: warning: standard input: line 5: this sheet repeats the one at line 1

- A sheet is a header and the rows down to the next header. It repeats an earlier sheet if it has a verdict, and both have exactly the same rows under their headers, cell for cell and in order. Blank rows, CSV's own quotes and whether a row ends with LF or CR LF make no difference.
- The lines are those of its header and of the earliest such sheet's.
- **An edited copy isn't noticed,** even if only a note or the case of a letter differs. **Two honest sheets can be the same,** above all if they have no column for the judge. So the verdicts still count, and it's for you to take a copy out.

**A finalist that no verdict names** could hold any place, so it keeps every prize open. It may be a heading in the list of finalists, which can't be told from a name. Each such finalist gets a warning, unless there are no verdicts at all.

    prizes: warning: finalists.txt: no verdict names "Project"

## Slips that get no warning
The sections above give some: a misspelled later header, stray quotes around short rows, a win by Winner over Loser, and an edited copy of a sheet. These are the others that are known.
- **Any name that isn't an earlier one is a new project.** That includes a misspelling, the last name of a file that was cut short, and ditto marks other than a double quote, such as `''` and `〃`. `--finalists` catches these.
- **A title above a later sheet's header is a verdict,** if it has the cells of one, as `Judge:,Bo` has under `winner,loser`. `--finalists` catches that too.
- **A stray quote in the first header can swallow whole rows,** down to the next stray quote, since they become part of the header.
- **Stray quotes can swallow whole rows that end with a CR alone,** since only LF or CR LF ends a line.
- **A header with no line break after it hides a verdict that's joined on,** as in `winner,loser,noteAtlas,Beacon,ok`.
- **A terminal may show a Hebrew or Arabic name's row of counts backwards.** The list of prizes still reads correctly.

## What's proved
The proofs are about the answers that are worked out from the verdicts, once those have been read. That every verdict in the file gets that far is only tested. So are acting on the options, and printing each answer beside the right name.

**The count,** for any verdicts on up to sixteen finalists. src/meaning.stet defines the terms. The claims are in src/rankings.stet, src/prizes.stet, src/guarantees.stet and src/renumbering.stet.
- The count and the decisions always finish, with no overflow and no bad index.
- No ranking contradicts fewer verdicts than the number found, and each ranking that contradicts just that many is counted once.
- The counts for each place and each pair are exact, and each project's counts sum to the number of best rankings.
- A prize is settled exactly when every best ranking gives it to the same project. Any ranking that gives it to another contradicts more verdicts.
- The pairs that are named are exactly those that the best rankings divide on most evenly, each of them once. Some pair is named exactly when there's more than one best ranking, so an open prize always comes with a pair.
- Entry order and names never break a tie. The count knows each project only by a number. Numbering them another way, or reordering the verdicts, changes no project's counts, prizes or pairs.

**The advice** of `--next`, for the same verdicts and any number of prizes. The claims are in src/advice_guarantees.stet, src/advice.stet, src/placings.stet and src/rankings.stet.
- The stakes are exact. A pair is listed, once, exactly when both of its stakes are above zero.
- A pair's rank is one more than the number of pairs that beat it on the smaller stake. Picking the smaller of its two stakes, and putting the list in order of rank, are only tested.
- Some pair is listed exactly when some prize is open.
- What a win in a listed pair is said to settle, and for whom, is exactly what's newly settled once that verdict is added.
- The margins and the challengers are exact, and a prize is unopposed exactly when there's one finalist.
- A settled prize stays settled, for the same project, after any further verdicts on these finalists that are fewer than its margin.
- `--top N` keeps exactly the pairs whose rank is N or better, with the ranks and the order that `--next` gives them. Every pair that's left out ranks below every pair that's kept, so no tie is cut.
- It keeps at least N pairs, or all of them if there are fewer. Only a tie for the last rank makes it keep more.
- The pairs that it keeps and the number that it leaves out add up to the number that `--next` lists.

**Reading one row,** once it's been split into cells and the first header has been found. The claims are in src/input.stet. Which names match, and which rows are taken for headers, for blank rows or for rows joined by stray quotes, are only tested.
- Any row that isn't a header or blank either gives a verdict or is refused. Its winner is the project in the winner's column, and its loser is a different project, in the loser's column.
- A blank row of any width changes no finalist, and is refused only if it's taken for joined rows.
- Reading another row doesn't change which projects an earlier verdict is between. Nor does sorting the finalists by name.

**The warnings.** The claims are in src/repeats.stet and src/main.stet.
- Once the input has been split into sheets, and each one's rows have been written out as text, the repeats are exactly the sheets that have a verdict and the same text as an earlier one. Each is given with the earliest such sheet's line. Splitting the input and writing out the rows are only tested.
- No warning is printed until the whole report has been written, and a run that prints one doesn't go on to fail.

**Everywhere,** each index and each sum in the program's own code is proved to be in range.

## What's only tested
- **Putting the results into the report.** src/main.tests draws verdicts on up to six finalists, runs the command, and compares its whole output with a report that's written from a list of every ranking. src/report.tests compares some fields of eight to sixteen in the same way.
- **Putting the advice into words,** and the order of the pairs and the challengers. The same test in src/main.tests runs `--next` and `--top` too. Its model finds what a win settles by adding the verdict and listing every ranking again.
- That `--next` and `--top` answer within two seconds. test/run.sh times them on sixteen finalists when every ranking is best.
- **The rest of the reading:** splitting the CSV, recognizing a header, a blank row or joined rows, finding the first header and its columns, collecting every row's verdict, matching names and choosing their spellings, and which rows are refused. src/sheets.tests draws sheets, and checks that joined sheets give the report of one sheet, that no header is counted, that no verdict is lost or read backwards, that a bad row is refused with its line, that ditto marks are refused, that stray quotes never join two whole rows, that curly quotes change only a name's spelling, and that a blank row changes only the line numbers.
- **Which names match.** src/input.tests tries every character against the lists above, and puts invisible ones at every place in names that have flags and other symbols. src/sheets.tests draws double quotes around names, and checks that the list of finalists skips just the lines that are blank rows among the verdicts.
- **The rest of the warnings.** src/main.tests draws joined sheets and lists of finalists, and checks that just the repeats and the finalists that no verdict names get one, and that the report and the exit code don't change. test/run.sh checks that too when standard error is closed.
- That the printed report is the same when the rows are reordered, and says the same when the projects are renamed.
- The options, the messages and the exit codes.
- That reading and printing finish. The libraries that they call keep their own checks at run time, and no proof covers running out of memory. test/run.sh runs the built program on 120,119 verdicts, and on the largest counts, where all 16! rankings are best.
