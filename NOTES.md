# Notes

## Open questions about the spec
- **Should the pair to compare next be one that affects a prize?** The spec asks for the pair that the best rankings divide on most evenly, so every pair is considered. That pair may be contending for 11th place while 1st is still open.
- **What if several pairs are divided equally evenly?** The spec says "the pair", but also that names and entry order never break a tie. So all of them are named.
- **What are the prizes?** The spec doesn't say. They're taken to be the top places, three unless the organizers ask for another number.

## Rules that must always hold
1. The best rankings contradict as few verdicts as any ranking can, and each of them is counted once.
2. The count for a project and a place is the number of best rankings that put it there. So each project's counts sum to the number of best rankings.
3. A prize is declared settled when every best ranking gives it to the same project, and never otherwise.
4. No pair divides the best rankings more evenly than the one that's named.
5. Entry order and project names never break a tie.
6. Every verdict counts once. If one can't be understood, there's an error and no result.

## Other rules
- A repeated verdict counts each time, and opposite verdicts both count, so every ranking contradicts one of them.
- Each prize is decided by itself, so 3rd can be settled while 1st is open.
- With fewer than three finalists, each place has a prize by default. Asking for more prizes than places is an error.
- Names that differ only in case, spacing, invisible characters or how an accent was typed are one project. The report uses the spelling in the list of finalists, or else the one that sorts first.
- Projects and pairs are listed in the order of their names, which says nothing about merit.
- Headings may be in any case and any order. Blank lines, and rows whose cells are all blank, are skipped.
- These are errors: text that isn't UTF-8, malformed CSV, a blank name, a name with a control character, a project that beats itself, a seventeenth finalist, a finalist listed twice, and having no finalists at all.
- A header with no verdicts is accepted if there's a list of finalists. Every ranking is then best.
