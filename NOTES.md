# Notes

## Rules that must always hold
1. The best rankings contradict as few verdicts as any ranking can, and each of them is counted once.
2. The count for a project and a place is the number of best rankings that put it there. So each project's counts sum to the number of best rankings.
3. A prize is declared settled when every best ranking gives it to the same project, and never otherwise.
4. No pair divides the best rankings more evenly than the one that's named.
5. Entry order and project names never break a tie.
6. Every verdict counts once. If one can't be understood, there's an error and no result.
7. Sheets with the same columns, joined in any order, give the same report as one sheet that has all their verdicts.
8. A header, which is a row that has both headings, is never counted as a verdict. No verdict is ever read backwards from the header above it.
9. Below the first header, two lines that were each typed as a whole row are never read as one, wherever quotes fall in them. A line with too few commas to be a row is part of the note.
10. Adding a blank row between any two rows never changes the report. The one exception is a row of several lines that's refused for the sake of rule 9.
11. In well-formed CSV, neither typing a name's quotes straight or curly, nor putting double quotes around it, ever changes a count or a prize. The cells of a header are headings and not names, so `Winner,Loser` is a header and `“Winner”,Loser` is a verdict.
12. An invisible character never splits one project or merges two, unless it's a tag that spells a flag, as any tags after a black flag do.
13. With `--next` or `--top`, some comparison is listed exactly when some prize is open.
14. What a win is said to settle is exactly what the report newly settles once that verdict is added.
15. A settled prize stays settled, for the same project, after any further verdicts on these finalists that are fewer than its margin.
16. Every comparison that `--top N` leaves out ranks below every one that it shows, so a tie is shown whole, even past N. Those that it shows, and the number that it says are left out, add up to the number that `--next` lists.
17. A warning never changes the report or the exit code, even if it can't be written. It's one line on standard error, and comes only with a report.

## Other rules
- A repeated verdict counts each time, and opposite verdicts both count, so every ranking contradicts one of them.
- Each prize is decided by itself, so 3rd can be settled while 1st is open.
- With fewer than three finalists, each place has a prize by default. Asking for more prizes than places is an error.
- In a name, every kind of space is shown as a plain one. The report uses the spelling in the list of finalists, or else the one that sorts first, without its left-to-right and right-to-left marks.
- Projects and pairs are listed in the order of their names, as if their quotes were straight. The order says nothing about merit.
- Headings may be in any case, and the first header may have them in any order. Invisible characters, and spaces around a heading, are ignored, but quotes of its own aren't. Headings other than winner and loser may repeat.
- A cell is blank if it has only white space, zero-width spaces or joiners, or byte order marks. A blank row may have any width, and may be above the first header, so an empty sheet can be joined anywhere. A row with the blank Braille cell or any other invisible character, such as a soft hyphen or a direction mark, isn't skipped as blank, and nor is such a line in the list of finalists.
- A ditto mark is refused as a name even with spaces, invisible characters or pairs of double quotes around it, and in the list of finalists too.
- A message gives the line where its row begins. But stray quotes that don't pair up get the message for malformed CSV, which gives the line of the quote that's out of place.
- These are errors too: text that isn't UTF-8, malformed CSV, a blank name, a project that beats itself, a seventeenth finalist, a finalist listed twice, and having no finalists at all.
- The list of finalists isn't CSV. Each line that isn't skipped is one name, commas and all, so `Atlas,` isn't `Atlas`.
- A header with no verdicts is accepted if there's a list of finalists. Every ranking is then best.
- The warnings of repeated sheets come first, in the order of their lines, and each gives its header's line and that of the earliest sheet like it. Those of finalists that no verdict names follow, in the order of their names.
