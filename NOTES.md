# Notes

## Open questions about the spec
- **Should the pair to compare next be one that affects a prize?** The spec asks for the pair that the best rankings divide on most evenly, so every pair is considered. That pair may be contending for 11th place while 1st is still open.
- **What if several pairs are divided equally evenly?** The spec says "the pair", but also that names and entry order never break a tie. So all of them are named.
- **What are the prizes?** The spec doesn't say. They're taken to be the top places, three unless the organizers ask for another number.

## Rules that must always hold
1. The best rankings contradict as few verdicts as any ranking can, and each of them is counted once.
2. The count for a project and a place is the number of best rankings that put it there. So each project's counts sum to the number of best rankings.
3. A prize is declared settled when every best ranking gives it to the same project, and never otherwise.
4. No pair divides the best rankings more evenly than the one that's named.
5. Entry order and project names never break a tie.
6. Every verdict counts once. If one can't be understood, there's an error and no result.
