# Notes

## Open questions
- **Is a deliberate exception a conflict?** The spec has both conflicting rows and rows hidden by
  earlier ones, so the first matching row decides a case. Any two rows that share a case and give
  different outcomes are still reported, even if the later one is a catch-all that was meant.
- **Which numbers lie between two ranges?** Each number column says how many decimal places it has.
  So `<= 30` and `>= 31` leave no gap in whole days, and leave 30.01 to 30.99 in money.

## Rules that must always hold
1. Every conflict that I'm shown comes with a case that really matches both rows, and none is missed.
2. Every gap that I'm shown comes with a case that matches no row. If I'm shown no gap, every case
   has an outcome.
3. A row is called hidden exactly when no case can reach it.
4. Range ends mean exactly what I wrote. Nothing is rounded, and `< 30` never takes in 30.
5. A merge is offered only when no case's outcome would change.
6. What I'm shown is about the table as it is now, after every edit and every undo.
7. I don't lose work: an edit is saved or I'm told that it isn't, and nobody else's file is overwritten.
