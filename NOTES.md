# Notes

## Rules that must always hold
1. Every pair of rows that disagree on a case is listed, as open or as meant, with a case that really
   matches both.
2. Every gap that I'm shown comes with a case that matches no row. If I'm shown no gap, every case
   has an outcome.
3. A row is called hidden exactly when no case can reach it.
4. Range ends mean exactly what I wrote. Nothing is rounded, and `< 30` never takes in 30. A choice that I
   type with a digit in it is likewise taken as written, or refused.
5. A merge is offered only when no case's outcome would change.
6. What I'm shown is about the table as it is now, after every edit and every undo.
7. I don't lose work: an edit is saved or I'm told that it isn't, and nobody else's file is overwritten.
   Another's change to my table is overwritten only after I've had time to read the warning.
8. A change to a column's decimal places, range or choices keeps the outcome of every case that's
   still possible.
9. A conflict is never shown as meant if it has a case or an order that my mark doesn't cover, or an outcome
   other than the one that I signed off for that row, or a rewording of it.
10. After a rename, every case is decided by the same row as before, and only the rows that had the old
    outcome read differently. One `u` puts back all that it changed.

## Other rules

### Cells and columns
- A number has at most 18 digits, counting its column's decimal places. One that's larger, or finer
  than its column, is refused. Thousands separators and exponents aren't read.
- Outcomes are compared exactly, so `Refund` and `refund` differ. Names of columns and choices are
  compared whatever their case, and a choice can't contain a comma or be `*`.
- A change to a column is refused if a row's cell couldn't be kept. A column can't change between numbers
  and choices.

### Findings
- Gaps are as fine as a column's decimal places. So `<= 30` and `>= 31` leave no gap in whole days,
  and leave 30.01 to 30.99 in money.
- Each gap is described as widely as it can be, so two gaps may share cases.
- A catch-all conflicts with its exceptions, as any other row does. A hidden row is reported whatever its
  outcome, and its conflicts are too.
- An example uses the first choice that fits, and the number nearest to zero in the part that was found.
- A merge is offered when one row can match exactly the cases of two, neither is hidden and no
  outcome would change. The new row takes the earlier one's place.

### Editing and saving
- A new row goes below the cursor, and a row for a gap goes last.
- The hint for a row's outcome lists the first eight that are in use, in the order of their rows.
- Undo goes back to the start of the session, and no further.
- Keys that were typed during a check may be dropped if the terminal is closed or SIGTERM comes.
- If a save fails, the screen says so until a later one works. `S` tries again, as each edit does.
  Leaving with an unsaved table prints it and exits with 1.
- `O` counts only if, when it was pressed, the warning had been on the screen for a second since the last
  edit or `S`. Time doesn't count while the screen is frozen, or a dialog is open.
- A file that isn't a valid table is refused and left alone, and the choices in a file aren't completed.
  An empty file is a new table.
- An export replaces only an earlier export or an empty file. It doesn't follow a link named `*.md`
  in the current folder to another place.

### Marks
- A reason is one line, and may be blank. `M` first says how many open conflicts the row has, or that
  it has none, and doesn't cover later ones. Each `m` or `M` is one step to undo.
- After `m` the selection keeps its place in the list, so the next finding comes under it.
- The count of meant conflicts is left out at zero. Marks change no outcome, trial, hidden row, gap or
  offer of a merge.
- A mark records its conditions as they were written, and is kept while its rows don't conflict. A conflict
  that has changed shows the old reason.
- After a merge, a conflict of the new row is meant exactly when each of its cases was in a meant
  conflict of a merged row with the same other row, in the same order. It keeps their reasons, joined by
  "; " if they differ, and leaves out a blank one. Its mark records what the new row shares with the
  other, and the merged rows' other marks go.
- A mark's conditions follow a column's change as a row's cells do, and never cause it to be refused.
  If they can't be kept, or one is on a column that's deleted, the mark goes, and the notice says how
  many went.
- Rows that are changed, moved, added or deleted by hand in the file are judged by the same rules on opening.
  If a row's line is copied by hand, the first of the two has the marks.
- If a change by hand takes away a mark's row, or leaves its conditions unreadable, the mark goes on
  opening, and the notice says how many went. The file keeps them until the next edit. Two marks for one
  pair of rows make a file invalid.

### Renaming an outcome
- `R` first says how many rows have exactly the cursor's row's outcome, and renames it in all of them,
  hidden ones too.
- The name is read as a typed outcome is. If it's unchanged, there's no notice and nothing to undo. If
  another row has it, the notice ends "joining two outcomes".
