# ruletable

ruletable is a full-screen terminal editor for a table of business rules, such as when a customer gets a
refund. Each row has a condition for each column and an outcome. A *case* is one possible value for each
column, and the first row that matches a case decides its outcome.

After each edit, the program lists its *findings*. It gives an example case for each of the first three kinds.
- A **conflict** is two rows that match the same case and have different outcomes.
- A **hidden row** never applies, because earlier rows take all of its cases.
- A **gap** is a set of cases that no row matches.
- A **merge** is two rows that could be one, without changing any outcome.

You can also try a case of your own, mark a conflict as meant, and export the rules with examples.

## An example

Build the program, and open a copy of the sample policy. Use a copy, since each change is saved as it's made.

    stet build
    cp examples/refunds.json tmp/
    tmp/main tmp/refunds.json --export tmp/refunds.md

Press Tab to go to the findings, and Down to select the second. A terminal of 80 columns and 24 lines now
shows this:

```
╭ Rules: refunds.json ─────────────────────────────────────────────────────────╮
│ #  Days     Amount  Reason          Opened  Outcome                          │
│ 1  <= 90    *       damaged         *       refund                  conflict┃│
│●2  <= 30    *       late            *       refund                  conflict┃│
│ 3  <= 30    *       unwanted        no      refund                  conflict┃│
│ 4  <= 30    < 50    unwanted        yes     store credit                    ┃│
│ 5  <= 30    > 50    unwanted        yes     no refund               conflict┃│
│●6 ▸30..90   *       late, unwanted  *       store credit            conflict┃│
│ 7  <= 14    < 20    damaged         *       replace                   hidden┃│
│ 8  91..365  *       *               *       no refund                        │
│Days takes whole numbers, >= 0.                                               │
╰──────────────────────────────────────────────────────────────────────────────╯
╭ Findings: 4 conflicts, 1 hidden row, 1 gap ──────────────────────────────────╮
│Conflict  Row 1 says "refund" where row 7 says "replace".                    ┃│
│Conflict  Row 2 says "refund" where row 6 says "store credit".               ┃│
│Conflict  Row 3 says "refund" where row 6 says "store credit".               ┃│
│Conflict  Row 5 says "no refund" where row 6 says "store credit".             │
│Hidden    Row 7 never applies, since earlier rows take all its cases.         │
│──────────────────────────────────────────────────────────────────────────────│
│Example: Days = 30, Amount = 0.01, Reason = late, Opened = yes.               │
│Row 2 matches it first, so it gets "refund".                                  │
╰──────────────────────────────────────────────────────────────────────────────╯

enter go to row  m mark  t try  v view  u undo  ? all keys  q quit  x export
```

Rows 2 and 6 both take in day 30, and they disagree about it. Store credit should start on day 31.

1. Press Enter to go to row 6, and Enter again to edit it.
2. Press Ctrl-U to clear Days, type `31..90` and press Enter. That ends three of the four conflicts, and the
   findings now say `1 conflict, 1 hidden row, 1 gap`.
3. Press `x`. The screen says `Exported to tmp/refunds.md.`
4. Press `q` to quit.

tmp/refunds.json now has the change. tmp/refunds.md has the rules, an example of each row that applies, and the
findings that are left, such as this one:

```
- **Gap:** No row covers Days <= 30; Amount 50; Reason: unwanted; Opened: yes.
  Example: Days = 0, Amount = 50.00, Reason = unwanted, Opened = yes.
  No row matches it, so it has no outcome.
```

## Editing your own table

Name a file that doesn't exist to start a new table. Without `--export`, the export goes to the current
folder, under the table's file name with `.md` added.

| Key | What it does |
|-|-|
| arrows, Tab | move, and switch between the rules and the findings |
| Enter | edit a cell. On a finding: go to its row, add a row for the gap, or make the merge |
| `a` `y` `d` | add a row, add a copy of one, delete one |
| `K` `J` | move a row up, down |
| `R` | in the rules: rename the row's outcome, in every row that has it |
| `n` `c` | add a column of numbers, of choices |
| `e` `D` | edit a column, delete it |
| `m` | on a conflict in the findings: mark it as meant, with a reason, or remove its mark |
| `M` | in the rules: mark all of the row's open conflicts, with one reason |
| `v` | view all of the selected finding, if its panel cuts it short with `…` |
| `t` | try a case |
| `x` | export the rules, an example of each and the findings, as Markdown |
| `u` `r` | undo, redo |
| `S` `O` | after "Not saved": try again, overwrite another program's change once you've had a second to read that |
| `?` `q` | help, quit |

| A cell | Matches |
|-|-|
| `*`, or blank | anything |
| `5` and `5..9` | exactly 5, and 5 to 9 with both ends included |
| `< 5`, `<= 5`, `> 5`, `>= 5`, `> 5 and <= 9` | just what it says |
| `late, unwanted` | either choice |

When you type a choice, in a cell or to try a case, its start is enough if just one choice begins that way
and you've typed none of the digits 0 to 9. With a digit it has to be the whole choice, in upper or lower
case, or it's refused. So `un` is `unwanted`, but `5` is never `50`.

A number column has a count of decimal places, and may have a range of possible values. Only the values
that are possible are checked for gaps.

## Conflicts that are meant

An exception above a general rule is a conflict until you mark it. Then it's labelled "Meant", listed
last with its reason, and counted apart. The mark records the order of the two rows, their outcomes and
the conditions that they share. If the order or an outcome changes, or the rows come to share a case
outside those conditions, the conflict is open again and says "Changed since it was marked". NOTES.md
says what becomes of marks when rows are merged or columns change.

To change only an outcome's wording, rename it with `R`, and its marks follow. If other rows have the
new name already, the two outcomes become one. That changes the policy, so no mark follows, just as if
you'd typed the name into each row.

Marks are saved in the table's file, where they name their rows by an `id`. If you edit a row there by
hand, leave its `id` on its line.

## What's proved

The proofs cover every table, but not that the work finishes, or does so without a panic. They take the
meaning of a table from src/rules.stet and of a typed range from src/meaning.stet, and assume that Stet's
own libraries keep their claims.

**Findings** (src/review.stet, src/sheet.stet, src/wording.stet)
- Each conflict's example matches both rows, and their outcomes differ. Every such pair is listed,
  as open or as meant.
- No row matches a gap's example, or any other case in the gap. Every uncovered case is in a listed gap,
  unless 100 are listed and the list says that there are more.
- A row is called hidden exactly when it decides no case. Every other row decides its example.
- A row is labelled "conflict" exactly when it's in an open conflict and isn't hidden.
- After every key, the findings and the labels are about the table as it is now.
- The text of a finding's example has every column's name, and the value that was found for it.

**Marks** (src/conflicts.stet, src/marks.stet, src/rows.stet, src/columns.stet, src/merge_rows.stet)
- A conflict is meant exactly when its mark has the rows' present order and outcomes, and covers every
  case that they share. Any other conflict with a mark counts as changed. If only its cases have grown,
  its example is one that the mark doesn't cover.
- A new mark covers just the cases that its rows share, replaces their old one and touches no other.
- When a row is added, moved or deleted, the rows that remain keep just the marks that they had with each
  other, and a new row has none.
- A new column keeps every mark. A mark that's kept through any column's change covers the same cases as
  before, of those that are possible both before and after.
- Of the cases that are possible when two rows are merged, the new row's mark covers only those that were
  already meant between one of the two and that same other row, in the same order.

**Ranges** (src/notation.stet)
- A range that's accepted, from a form or from the file, takes in just the values that pass the
  comparisons that were written, and no number is rounded.

**Changes** (src/merges.stet, src/merge_rows.stet, src/columns.stet, src/app.stet)
- A merge that's offered or made changes no case's outcome, and gives none to a case that had none.
- A new column changes no outcome. After a change to a column's decimal places, range or choices,
  every case that's still possible has the outcome that it had, or still has none. A renamed choice counts
  as the same choice.
- Every change of the table can be undone, which brings back the table from before it, with its marks. A redo
  straight after that brings back the one that was undone.

**Renaming an outcome** (src/outcomes.stet)
- Every case is decided by the same row as before. Just the rows that had the old outcome get the new
  one, and no condition or column changes.
- Every mark is kept, with its conditions and its reason. The outcome that it records for a row takes the
  new name exactly when that row is renamed, the mark recorded the old name and no other row has the new one.
- Unless two outcomes are joined, a conflict that was meant stays meant. An open one becomes meant only if
  the rename gives a row back the outcome that it had in the mark.

**Saving** (src/main.stet, src/saver.stet, src/files.stet)
- After every key, the table is the one that was last read or saved, or else there's a warning to show.
- No edit is checked until a save of it has been tried.
- A file that can't be read, or whose text is refused, is never opened as a new table.
- Each save first checks that the file still holds what this run last read, wrote or tried to write, and
  stops if it doesn't. The next section says what that check can miss. Only `O` saves over another's change,
  and only after the latest save has found one.
- Nothing but a save or an export writes a file.

## What's checked at run time

The file is compared with what was last read or written just before each save. Two copies of this
editor take turns, but a write by another program in the instant after that check could be lost.
An export looks at the file that it would replace in the same way. Each cell is checked as it's
typed or read, and is refused if no value fits it.

## What's only tested

No proof covers any of these:
- **The screen** draws what was found. A key or a form makes the change that you asked for, to the row or
  column that you chose, and a case that you try gets the right answer.
- **Findings** are ordered and counted rightly, and every safe merge is offered. The wording around an example
  is right, such as row numbers and the conditions of a gap or a merge.
- **Marks** can be removed, and follow rows that are edited by hand in the file. A column's change takes the
  right marks with it, and counts them. A merged row gets every mark that it should, with the reasons, and the
  other rows keep theirs.
- **Ranges** that are valid are accepted, and are written out as they were meant. Choices are read and
  completed rightly.
- **Changes** to a column are refused when they should be. Deleting a column takes only its own cells, and rows
  and marks take in a new choice only where they should. A new edit leaves nothing to redo.
- **Renaming an outcome** gives the right notice, and is a single step to undo.
- **Saving** writes text that reads back as the same table, with its marks. A signal or a closed terminal doesn't
  cut a save short. `O` waits until the warning has been on the screen for a second. On the way out, an unsaved
  table is saved or printed.
- **The export** has the right contents, and replaces only what it may.

`stet prove --thorough` checks the proofs, and `stet test --thorough --scripts` runs the tests, which work in
these ways:
- The checks are compared with a model that tries every case of small tables.
- Marks are compared with a model of them, through drawn edits, renames, merges and undos.
- On drawn tables of up to eight columns, the findings, the grid and the export are read back from
  their text and checked against the rows as they were typed.
- Long findings and large forms are read off screens of drawn sizes.
- The whole program runs on a simulated machine, with every kind of change, a power cut, a full disk,
  failed syncs, another program's writes and two editors on one file. `O` is pressed at drawn times.
- The built program is timed on large tables of many shapes. During a slow check it's given an early `O`,
  SIGTERM and a closed terminal.

## Limits

- An edit whose check is very slow leaves a file that's as slow to open.
- If a save has failed and the terminal is closed, there's nowhere to print the table, so the unsaved changes
  are lost unless one last save works.
- An export replaces any earlier export of that name, even another table's. Exporting a/t.json and then
  b/t.json from one folder leaves only the second.
- A choice that's replaced in its place, in a list of the same length, is taken as renamed, with no notice of
  that. So if you replace `unwanted` with `fraud`, fraud gets its outcomes and its marks. But a name that's still
  in the list keeps its rows. If `Gold, Silver` becomes `Platinum, Gold`, a row for Gold is still for Gold.
- A merged row's mark takes in values that its column allows only later. Say that Days stops at 30, and that you
  mark rows for `0..10` and `11..30`, change the second to `11..365` and merge them. If you then widen Days, 31
  to 365 count as meant. So does 10.5, if you give Days a decimal place.
- Renaming a column by hand in the file loses the marks on it at the next edit. Rename it with `e` to keep them.

### Speed

The checks run on opening and after each edit, and the screen waits for them. The edit is saved first, but
Ctrl-C, SIGTERM and closing the terminal don't end the program until the check is over. These times were
measured on one machine:

| Table | What was done | Seconds |
|-|-|-|
| 1,000 rows and 10 columns | an edit | 0.2, or up to 4 if a column had 250 choices |
| 1,000 rows, with 500 choices, a number column and 250,000 conflicts | opening it | 1.3 |
| the same | adding a row that hides 499 more, or opening it then | 0.6 |
| 1,000 rows of overlapping bands such as `<= 30`, with 500 choices | opening it | 1 to 7 |
| a lookup table of 4,000 rows, one for each choice, with three outcomes | opening it, or an edit | 1.5 |

The time usually grows with the square of the rows. It can grow with their cube if many overlap, and much
faster with dozens of columns. Every finding is kept in memory: that lookup table has 2.7 million possible
merges, and an edit of it took 1.7 GB.

2,000 marks added less than 0.1 seconds to most edits of 1,000 rows. Where each row listed 1,000 choices,
they took an edit from 0.4 seconds to 0.7. Renaming an outcome takes about as long as any other edit.

A column of many choices can be slow, even if every cell in it is `*`. With 40,000 choices:

| Table | What was done | Seconds |
|-|-|-|
| 1,000 rows that don't overlap, each for one number of days | moving a row | 1.7 |
| 1,000 rows that all overlap, as `>= 0`, `>= 1` and so on | moving a row | 55 |
| the same, as `<= 0`, `<= 1` and so on | opening it | 98 |
| one row, where every choice has a digit | filling the gap | 0.1 |
| one row, where no choice has a digit | filling the gap | 60 |

That last time is for any row's form that lists nearly all of those choices.
