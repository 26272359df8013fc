# Reviews

## 2027-01-07, after `--top` was added
One small bug was found, in matching names. None was found in the count or the advice.

### What was tried
- 1,200 random contests of up to eight finalists, against a separate model that lists every ranking. They mixed `--prizes`, `--next` and `--top` with joined sheets, shuffled columns, quoting, CR LF, byte order marks and blank rows. Every report matched.
- Odd names and headings (scripts, accents, kinds of space, invisible characters, flags), stray quotes, missing line breaks, wrong separators and encodings, and the lines in messages.
- The same sheet twice, a file cut short, a link, a folder, a full disk, the report piped back in, and wrong options.
- Size: sixteen finalists with `--next --prizes 16` take 0.7 s, and two million verdicts on two finalists take 1.6 s. A million empty rows, 16,384 columns and a 3 MB name each take about 0.2 s or less.

### Bug
**1. An invisible character inside a flag splits one project, or merges two.** It's minor, since few names have such a flag, and it takes an unusual form of one. Below, `$scot` is Scotland's flag, and `$scot2` is the same with the invisible emoji selector U+FE0F after its first character. `$eng2` is England's, with that selector too.

    black=$'\U1F3F4' gb=$'\UE0067\UE0062'
    sct=$'\UE0073\UE0063\UE0074\UE007F' eng=$'\UE0065\UE006E\UE0067\UE007F'
    scot=$black$gb$sct scot2=$black$'\uFE0F'$gb$sct eng2=$black$'\uFE0F'$gb$eng
    printf 'winner,loser\nTeam %s,Atlas\nAtlas,Team %s\n' "$scot2" "$scot" | tmp/main
    printf 'winner,loser\nTeam %s,Atlas\nAtlas,Team %s\n' "$scot2" "$eng2" | tmp/main

- **Right:** README.md says that names that differ only in invisible characters are one project. So the first run has two finalists, and both prizes are open. The second has three, and 1st is settled for the Scottish team, as it is without the selectors.
- **Seen:** The first has three finalists, and settles 1st and 3rd for the two spellings of one team. The second has two finalists, with the Scottish team merged into the English one, and both prizes open. Both exit with 0.

### Known gaps, for the owner to decide
README.md or NOTES.md allows each of these, so none is counted as a bug. Each exits with 0 and gives no warning. A `/` stands for a line break.

1. **A misspelled later header turns its sheet backwards.** In `winner,loser / Atlas,Beacon / looser,winner / Beacon,Atlas / Beacon,Atlas`, Atlas won all three. The report has four finalists, and 1st is open between Beacon and "looser". `Losers,Winners` does the same. `--finalists` catches it. Should a row that's nearly a header be refused?
2. **A file that's cut short in its last name makes up a finalist.** `winner,loser / Atlas,Beacon / Beacon,Atl` settles 1st for Atlas and 3rd for "Atl", where the whole file settles nothing. So does any misspelled name, and ditto marks other than a double quote, such as `''` and `〃`, become finalists too. `--finalists` catches these. Should a run without it warn of names that are nearly the same?
3. **Stray quotes swallow verdicts that were typed without their last cell.** `winner,loser,note / Atlas,Beacon,"wow / Beacon,Atlas / Beacon,Atlas"` counts one verdict of three, and settles 1st for Atlas, which lost two to one. Should the report say when a row had several lines?
4. **A stray quote in the first header can swallow whole rows,** since rule 9 starts below it. With Atlas and Beacon in `--finalists`, `winner,loser,"note / Atlas,Beacon,x / Atlas,Beacon,y / Atlas",Beacon,ok` reports no verdicts. Should a first header of several lines be refused?
5. **A win by a project called Winner over one called Loser is dropped,** even when `--finalists` lists both. `winner,loser / Winner,Loser / Winner,Loser / Loser,Atlas / Atlas,Winner` counts two verdicts of four, and settles 1st for Loser. Under other names, 1st is open between the other two. Should a field that has both names be refused?
6. **A header with no line break after it hides a verdict that's joined on.** `winner,loser,note / Beacon,Cinder, / winner,loser,noteAtlas,Beacon,ok` counts one verdict of two. It takes a sheet with no verdicts and no last line break, and then rows with no header. Should a later header that's wider than the first be refused?
7. **`--top N` can show far more than N,** which is the open question in NOTES.md. With sixteen finalists and one verdict, `--top 1` shows 91 comparisons. That keeps SPEC.md's rule on ties, but its ticket asked for only N.

## 2027-01-07, a second look at the same program
One more small bug was found in matching names, and again none in the count or the advice. The bug and the gaps above still stand.

### What was tried
- 1,000 contests of nine to sixteen finalists, against a separate model that counts again from scratch for every win. They were sparse judging, round robins, noisy judges, symmetric cycles and pairs judged 1,200 times, with `--prizes` and `--next` or `--top`. Every report matched, and the slowest took 1.1 s. All 31 given cases match too.
- Every character of Unicode 14 in its other cases and its composed and decomposed forms, every kind of space, every format character, and 1,500 names with stacked accents. Of the cases, forms and spaces, only the Turkish `ı` fails to match, as README.md says.
- The list of finalists: a heading, a spreadsheet's export, other separators, byte order marks, a pipe, and swapping it with the verdicts.
- Ways to write an option and its number, repeated options (the last one counts), two files, a file name that isn't UTF-8, and closed streams.
- Input that might be slow: 200,000 accents on one letter, 300,000 byte order marks in rows or in one note, and 120,000 verdicts on sixteen long names in mixed scripts. Each takes under a second.

### Bug
**1. Some invisible characters make a new project, or a finalist with no visible name.** It's minor: the characters are rare, some fonts draw a mark for them, and `--finalists` refuses the name. One is U+2800, the blank Braille cell, which people paste as an invisible space. U+FFFC, which stands in for a picture in copied text, and the format character U+FFF9 split a project in the same way.

    printf 'winner,loser\nAtlas\u2800,Beacon\nBeacon,Atlas\n' | tmp/main
    printf 'winner,loser\nAtlas,Beacon\n\u2800,Atlas\n' | tmp/main

- **Right:** README.md says that names are one project if they differ only in invisible characters, or in the space around their words. So the first run has two finalists, and both prizes are open. The second is refused at line 3, since NOTES.md makes a blank name an error.
- **Seen:** The first has three finalists, and settles both 1st and 3rd for what reads as "Atlas". The second settles 1st for a name that looks empty. Both exit with 0.

### More gaps, for the owner to decide
None is counted as a bug. Each exits with 0 and gives no warning, and `--finalists` catches only the third and the fourth. A `/` stands for a line break.

1. **A sheet that's joined twice can settle a prize.** Ann's sheet has `Atlas,Beacon` and Bo's has `Beacon,Atlas`, so 1st is open. `cat ann.csv bo.csv ann.csv` settles it for Atlas. Two copies of Ann's alone raise the margin from 1 to 2. That follows from counting repeated verdicts, but `cat *.csv` with a second download in the folder is an easy slip. Should a sheet that repeats an earlier one get a warning?
2. **A heading in the list of finalists becomes a finalist, and opens every prize.** `winner,loser / Atlas,Beacon / Beacon,Cinder` settles all three. With the list `Project / Atlas / Beacon / Cinder`, all three are open, and "Project" contends for each. A spreadsheet's empty row, `,` or `""`, does the same there, though it's skipped among the verdicts. Should the report name the finalists that nobody judged?
3. **A title above a later sheet's header counts as a verdict.** In `winner,loser / Atlas,Beacon / Judge:,Bo / winner,loser / Beacon,Cinder`, "Judge:" beats "Bo", and 1st goes from settled to open. With the sheets in the other order, the title is refused. Should a row be questioned if it's just above a header, and its names appear nowhere else?
4. **CSV quotes that an editor has curled split a project.** `winner,loser / "Atlas",Beacon / Beacon,Atlas` settles nothing. With `“Atlas”`, it settles 1st for “Atlas” and 3rd for Atlas. Rule 10 covers this only if those count as the name's own quotes. Should quotes around a whole name be ignored in matching?
5. **Stray quotes can swallow whole rows that end with a CR alone.** `winner,loser,note / Atlas,Beacon,"wow<CR>Beacon,Atlas,x<CR>Beacon,Atlas,good"` counts one verdict of three, and settles 1st for Atlas, which lost two to one. NOTES.md says that such a CR starts no line, and it takes a file with mixed line endings. Should rule 9 count it as one?
6. **A Hebrew or Arabic name's row of counts can be shown backwards.** For `winner,loser / שלום,Atlas / Atlas,Beacon`, the program rightly prints that name and then `1 0 0`. Laid out as a left-to-right line by Unicode's rules for mixed directions, the row is `0 0 1` and then the name, so the winner seems to be last. That was seen through FriBidi, and not in a terminal. The list of prizes still reads correctly. Should a direction mark follow such a name?
