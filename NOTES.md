# Notes

## Rules that must always hold
1. Every pair of rows that disagree on a case is listed, as open or as meant, with a case that really
   matches both.
2. Every gap that I'm shown comes with a case that matches no row. If I'm shown no gap, every case
   has an outcome.
3. A row is called hidden exactly when no case can reach it.
4. Range ends mean exactly what I wrote. Nothing is rounded, and `< 30` never takes in 30.
5. A merge is offered only when no case's outcome would change.
6. What I'm shown is about the table as it is now, after every edit and every undo.
7. I don't lose work: an edit is saved or I'm told that it isn't, and nobody else's file is overwritten.
   Another's change to my table is overwritten only after I've had time to read the warning.
8. A change to a column's decimal places, range or choices keeps the outcome of every case that's
   still possible.
9. A conflict is never shown as meant if it has a case, an outcome or an order that my mark doesn't
   cover.
10. After a rename, every case is decided by the same row as before, and only the rows that had the old
    outcome read differently.
11. One `u` puts back all that a rename changed.
12. A conflict is never shown as meant with an outcome that I didn't sign off for that row, or a
    rewording of it.
13. A choice that I type with a digit in it is taken as written, or refused.

## Other rules
- An exception is a conflict until it's marked as meant, even if the later row is a catch-all.
- Gaps are as fine as a column's decimal places. So `<= 30` and `>= 31` leave no gap in whole days,
  and leave 30.01 to 30.99 in money.
- A number has at most 18 digits, counting its column's decimal places. One that's larger, or finer
  than its column, is refused. Thousands separators and exponents aren't read.
- A cell that no possible value fits is refused, so every row matches some case.
- Outcomes are compared exactly, so `Refund` and `refund` differ. Names of columns and choices are
  compared whatever their case, and a choice can't contain a comma or be `*`.
- Rows that overlap and have the same outcome don't conflict. A hidden row is reported whatever its
  outcome, and its conflicts are too.
- An example uses the first choice that fits, and the number nearest to zero in the part that was found.
- Each gap is described as widely as it can be, so two gaps may share cases.
- A merge is offered when one row can match exactly the cases of two, neither is hidden and no
  outcome would change. The new row takes the earlier one's place.
- A new row goes below the cursor, and a row for a gap goes last.
- A change to a column is refused if a row's cell couldn't be kept. A choice is renamed by changing it
  in its place, in a list of the same length. A column can't change between numbers and choices.
- Undo goes back to the start of the session, and no further.
- An edit is saved before it's checked. If the terminal is closed or SIGTERM comes meanwhile, the program
  ends once the check has, however long that takes. Keys that were typed during the check may be dropped.
- If a save fails, the screen says so until a later one works. `S` tries again, as each edit does.
  If another program has changed the file, only `O` overwrites it, and only if, when it was pressed, that
  warning had been on the screen for a second since the last edit or `S`. Time doesn't count while the
  screen is frozen, or a dialog is open.
  Leaving with an unsaved table prints it and exits with 1.
- A file that isn't a valid table is refused and left alone. An empty file is a new table.
- An export replaces only an earlier export or an empty file. It doesn't follow a link named `*.md`
  in the current folder to another place.

### Marks
- A reason is one line, and may be blank. `M` first says how many open conflicts the row has, or that
  it has none, and doesn't cover later ones. Each `m` or `M` is one step to undo, and undoing any edit
  brings back the marks that it took.
- After `m` the selection keeps its place in the list, so the next finding comes under it.
- Meant conflicts come last in the findings and the export, and their count is left out at zero. Only
  an open conflict puts "conflict" beside a row. Marks change no outcome, trial, hidden row, gap or
  offer of a merge.
- A mark records which of its rows comes first, their outcomes and the conditions that they share, as
  written. The conflict is meant exactly while the order and outcomes are the same and every shared
  case fits those conditions. Otherwise it's open, says "Changed since it was marked" and shows the old
  reason, and if it has a case outside the conditions, that's its example.
- A mark is kept while its rows don't conflict. Marking the conflict anew replaces it.
- Marks follow their rows as rows are added, moved and deleted. A deleted row's marks go, and a copy
  has none.
- After a merge, a conflict of the new row is meant exactly when each of its cases was in a meant
  conflict of a merged row with the same other row, in the same order. It keeps their reasons, joined by
  "; " if they differ, and leaves out a blank one. Its mark records what the new row shares with the
  other, so if `0..10` and `11..30` are merged and Days then gets a decimal place, 10.5 is meant. The
  merged rows' other marks go.
- A mark's conditions follow a column's change as a row's cells do, and never cause it to be refused.
  If they can't be kept, or one is on a column that's deleted, the mark goes, and the notice says how
  many went.
- Marks are saved in the table's file, and a table without any is written as it was before there were
  marks. Rows that are changed, moved, added or deleted by hand are judged by the same rules on opening.
  If a row's line is copied by hand, the first of the two has the marks.
- If a change by hand takes away a mark's row, or leaves its conditions unreadable, the mark goes on
  opening, and the notice says how many went. The file keeps them until the next edit. Two marks for one
  pair of rows make a file invalid.
- With 1,000 rows and 2,000 marks, an edit takes about as long as with none.

### Renaming an outcome
- `R` first says how many rows have exactly the cursor's row's outcome, and renames it in all of them,
  hidden ones too. Conditions, choices, column names and reasons keep their words.
- The name is read as a typed outcome is. If it's unchanged, there's no notice and nothing to undo.
- A name that another row has is accepted, and the notice ends "joining two outcomes". That changes the
  policy, so no mark follows it, just as if the name had been typed into each row.
- With any other name, a mark follows only for a row that's being renamed, and only if it recorded the old
  name for that row. It does so even if it's open, or its rows don't conflict just now.
- A rename doesn't close a conflict that Enter opened, unless it gives the row back the outcome that was
  marked.
- With 1,000 rows, a rename takes about as long as any other edit.
