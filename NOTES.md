# Notes

## Open questions
- **Is a deliberate exception a conflict?** The spec has both conflicting rows and rows hidden by
  earlier ones, so the first matching row decides a case. Any two rows that share a case and give
  different outcomes are still reported, even if the later one is a catch-all that was meant.
- **Which numbers lie between two ranges?** Each number column says how many decimal places it has.
  So `<= 30` and `>= 31` leave no gap in whole days, and leave 30.01 to 30.99 in money.

## Rules that must always hold
1. Every conflict that I'm shown comes with a case that really matches both rows, and none is missed.
2. Every gap that I'm shown comes with a case that matches no row. If I'm shown no gap, every case
   has an outcome.
3. A row is called hidden exactly when no case can reach it.
4. Range ends mean exactly what I wrote. Nothing is rounded, and `< 30` never takes in 30.
5. A merge is offered only when no case's outcome would change.
6. What I'm shown is about the table as it is now, after every edit and every undo.
7. I don't lose work: an edit is saved or I'm told that it isn't, and nobody else's file is overwritten.
8. A change to a column's decimal places, range or choices keeps the outcome of every case that's
   still possible.

## Other rules
- A number has at most 18 digits, counting its column's decimal places. One that's larger, or finer
  than its column, is refused. Thousands separators and exponents aren't read.
- A cell that no possible value fits is refused, so every row matches some case.
- Outcomes are compared exactly, so `Refund` and `refund` differ. Names of columns and choices are
  compared whatever their case, and a choice can't contain a comma or be `*`.
- Rows that overlap and have the same outcome don't conflict. A hidden row is reported whatever its
  outcome, and its conflicts are too.
- An example uses the first choice that fits, and the number nearest to zero in the part that was found.
- Each gap is described as widely as it can be, so two gaps may share cases.
- A merge is offered when one row can match exactly the cases of two, neither is hidden and no
  outcome would change. The new row takes the earlier one's place.
- A new row goes below the cursor, and a row for a gap goes last.
- A change to a column is refused if a row's cell couldn't be kept. A choice is renamed by changing it
  in its place, in a list of the same length. A column can't change between numbers and choices.
- Undo goes back to the start of the session, and no further.
- If a save fails, the screen says so until a later one works. `S` tries again, as each edit does.
  If another program has changed the file, only `O` overwrites it, and only once that warning has
  shown for a second since the last edit or `S`.
  Leaving with an unsaved table prints it and exits with 1.
- A file that isn't a valid table is refused and left alone. An empty file is a new table.
- An export replaces only an earlier export or an empty file. It doesn't follow a link named `*.md`
  in the current folder to another place.
