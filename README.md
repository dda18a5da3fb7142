# ruletable

A full-screen terminal editor for a table of business rules, such as when a customer gets a refund.
Each row has a condition for each column and an outcome, and the first row that matches a case
decides it. After each edit you see the rows that conflict, the rows that earlier ones hide and the
cases that nothing covers, each with an example, and the rows that could safely be merged. You can
mark a conflict as meant, and it opens again if it changes.

```
╭ Rules: refunds.json ─────────────────────────────────────────────────────────╮
│ #  Days     Amount  Reason          Opened  Outcome                          │
│ 1  <= 90    *       damaged         *       refund                  conflict │
│●2  <= 30    *       late            *       refund                  conflict │
│ …                                                                            │
│●6 ▸30..90   *       late, unwanted  *       store credit            conflict │
╰──────────────────────────────────────────────────────────────────────────────╯
╭ Findings: 4 conflicts, 1 hidden row, 1 gap ──────────────────────────────────╮
│Conflict  Row 2 says "refund" where row 6 says "store credit".                │
│──────────────────────────────────────────────────────────────────────────────│
│Example: Days = 30, Amount = 0.01, Reason = late, Opened = yes.               │
│Row 2 matches it first, so it gets "refund".                                  │
╰──────────────────────────────────────────────────────────────────────────────╯
```

## Running it

    stet build
    cp examples/refunds.json tmp/
    tmp/main tmp/refunds.json --export tmp/refunds.md

Name a file that doesn't exist to start a new table. Each change is saved as it's made. Without
`--export`, the export goes to the current folder, under the table's file name with `.md` added.

| Key | What it does |
|-|-|
| arrows, Tab | move, and switch between the rules and the findings |
| Enter | edit a cell. On a finding: go to its row, add a row for the gap, or make the merge |
| `a` `y` `d` | add a row, add a copy of one, delete one |
| `K` `J` | move a row up, down |
| `R` | in the rules: rename the row's outcome, in every row that has it |
| `n` `c` | add a column of numbers, of choices |
| `e` `D` | edit a column, delete it |
| `m` | on a conflict in the findings: mark it as meant, with a reason, or remove its mark |
| `M` | in the rules: mark all of the row's open conflicts, with one reason |
| `v` | view all of the selected finding, if its panel cuts it short with `…` |
| `t` | try a case |
| `x` | export the rules, an example of each and the findings, as Markdown |
| `u` `r` | undo, redo |
| `S` `O` | after "Not saved": try again, overwrite another program's change once you've had a second to read that |
| `?` `q` | help, quit |

| A cell | Matches |
|-|-|
| `*`, or blank | anything |
| `5` and `5..9` | exactly 5, and 5 to 9 with both ends included |
| `< 5`, `<= 5`, `> 5`, `>= 5`, `> 5 and <= 9` | just what it says |
| `late, unwanted` | either choice |

When you type a choice, in a cell or to try a case, its start is enough if just one choice begins that way
and you've typed none of the digits 0 to 9. With a digit it has to be the whole choice, in upper or lower
case, or it's refused. So `un` is `unwanted`, but `5` is never `50`.

A number column has a count of decimal places, and may have a range of possible values. A *case* is
one possible value for each column, and only those are checked for gaps.

## Conflicts that are meant

An exception above a general rule is a conflict until you mark it. Then it's labelled "Meant", listed
last with its reason, and counted apart. The mark records the order of the two rows, their outcomes and
the conditions that they share. If the order or an outcome changes, or the rows come to share a case
outside those conditions, the conflict is open again and says "Changed since it was marked". NOTES.md
says what becomes of marks when rows are merged or columns change.

To change only an outcome's wording, rename it with `R`, and its marks follow. If other rows have the
new name already, the two outcomes become one. That changes the policy, so no mark follows, just as if
you'd typed the name into each row.

Marks are saved in the table's file, where they name their rows by an `id`. If you edit a row there by
hand, leave its `id` on its line.

## What's proved

The proofs cover every table, but not that the work finishes, or does so without a panic. They take the
meaning of a table from src/rules.stet and of a typed range from src/meaning.stet, and assume that Stet's
own libraries keep their claims.

Two jobs are only tested throughout: that a key or a form makes the change that you asked for, to the row
or column that you chose, and that the screen draws what was found.

**Findings** (src/review.stet, src/sheet.stet, src/wording.stet)
- Each conflict's example matches both rows, and their outcomes differ. Every such pair is listed,
  as open or as meant.
- No row matches a gap's example, or any other case in the gap. Every uncovered case is in a listed gap,
  unless 100 are listed and the list says that there are more.
- A row is called hidden exactly when it decides no case. Every other row decides its example.
- A row is labelled "conflict" exactly when it's in an open conflict and isn't hidden.
- After every key, the findings and the labels are about the table as it is now.
- The text of a finding's example has every column's name, and the value that was found for it. The rest
  of the wording is only tested, such as row numbers and the conditions of a gap or a merge.

**Marks** (src/conflicts.stet, src/marks.stet, src/rows.stet, src/columns.stet, src/merges.stet)
- A conflict is meant exactly when its mark has the rows' present order and outcomes, and covers every
  case that they share. Any other conflict with a mark counts as changed. If only its cases have grown,
  its example is one that the mark doesn't cover.
- A new mark covers just the cases that its rows share, replaces their old one and touches no other.
  Removing a mark is only tested.
- When a row is added, moved or deleted, the rows that remain keep just the marks that they had with each
  other, and a new row has none.
- A new column keeps every mark. A mark that's kept through any column's change covers the same cases as
  before, of those that are possible both before and after. Which marks go, and their count, are only tested.
- A merged row's mark covers only cases that were already meant between one of the merged rows and that
  same other row, in the same order. That it gets every such mark, with the reasons, is only tested, as is
  that the other rows keep their marks.

**Ranges** (src/notation.stet)
- A range that's accepted, from a form or from the file, takes in just the values that pass the
  comparisons that were written, and no number is rounded. That a valid range is accepted is only
  tested, as are writing a range out, and reading or completing choices.

**Changes** (src/merges.stet, src/columns.stet, src/app.stet)
- A merge that's offered or made changes no case's outcome, and gives none to a case that had none.
  That every safe merge is offered is only tested.
- A new column changes no outcome. After a change to a column's decimal places, range or choices,
  every case that's still possible has the outcome that it had, or still has none. A new name in an old
  choice's place, in a list of the same length, counts as that same choice. So if you replace `unwanted`
  with `fraud`, fraud gets its outcomes and its marks.
- Which changes to a column are refused is only tested, as is whether rows and marks take in a new choice.
- Every change of the table can be undone, which brings back the table from before it. A redo straight
  after that brings back the one that was undone. That a new edit leaves nothing to redo is only tested.

**Renaming an outcome** (src/outcomes.stet)
- Every case is decided by the same row as before. Just the rows that had the old outcome get the new
  one, and no condition or column changes.
- Every mark is kept, with its conditions and its reason. The outcome that it records for a row takes the
  new name exactly when that row is renamed, the mark recorded the old name and no other row has the new one.
- Unless two outcomes are joined, a conflict that was meant stays meant. An open one becomes meant only if
  the rename gives a row back the outcome that it had in the mark.
- The notice, and that a rename is a single step to undo, are only tested.

**Saving** (src/main.stet, src/files.stet)
- After every key, the table is the one that was last read or saved, or else there's a warning to show.
  That the file's text reads back as the same table, with its marks, is only tested.
- No edit is checked until a save of it has been tried. That a signal or a closed terminal doesn't cut that
  save short is only tested.
- A file that can't be read, or whose text is refused, is never opened as a new table.
- Each save first checks that the file still holds what this run last read, wrote or tried to write, and
  stops if it doesn't. The next section says what that check can miss. Only `O` saves over another's change,
  and only after the latest save has found one. That it waits until the warning has been on the screen for
  a second is only tested.
- Nothing but a save or an export writes a file.

## What's checked at run time

The file is compared with what was last read or written just before each save. Two copies of this
editor take turns, but a write by another program in the instant after that check could be lost.
An export looks at the file that it would replace in the same way. Each cell is checked as it's
typed or read, and is refused if no value fits it.

## What's only tested

Besides what's named above: edits to rows, what deleting a column does to the rows, trying a case, the
order and the counts of the findings, marks in a file that's edited by hand, the export and what it may
replace, and saving or printing the table on the way out.

- The checks are compared with a model that tries every case of small tables.
- Marks are compared with a model of them, through drawn edits, renames, merges and undos.
- On drawn tables of up to eight columns, the findings, the grid and the export are read back from
  their text and checked against the rows as they were typed.
- Long findings and large forms are read off screens of drawn sizes.
- The whole program runs on a simulated machine, with every kind of change, a power cut, a full disk,
  failed syncs, another program's writes and two editors on one file. `O` is pressed at drawn times.
- The built program is timed on large tables of many shapes. During a slow check it's given an early `O`,
  SIGTERM and a closed terminal.

## Limits

The checks run on opening and after each edit, and the screen waits for them. The edit is saved first, but
Ctrl-C, SIGTERM and closing the terminal don't end the program until the check is over. These times were
measured on one machine:

| Table | What was done | Seconds |
|-|-|-|
| 1,000 rows and 10 columns | an edit | 0.2, or up to 4 if a column had 250 choices |
| 1,000 rows, with 500 choices, a number column and 250,000 conflicts | opening it | 1.3 |
| the same | adding a row that hides 499 more, or opening it then | 0.6 |
| 1,000 rows of overlapping bands such as `<= 30`, with 500 choices | opening it | 1 to 7 |
| a lookup table of 4,000 rows, one for each choice, with three outcomes | opening it, or an edit | 1.5 |

The time usually grows with the square of the rows. It can grow with their cube if many overlap, and much
faster with dozens of columns. Every finding is kept in memory: that lookup table has 2.7 million possible
merges, and an edit of it took 1.7 GB.

2,000 marks added less than 0.1 seconds to most edits of 1,000 rows. Where each row listed 1,000 choices,
they took an edit from 0.4 seconds to 0.7. Renaming an outcome takes about as long as any other edit.

A column of many choices can be slow, even if every cell in it is `*`. With 40,000 choices:

| Table | What was done | Seconds |
|-|-|-|
| 1,000 rows that don't overlap, each for one number of days | moving a row | 1.7 |
| 1,000 rows that all overlap, as `>= 0`, `>= 1` and so on | moving a row | 55 |
| the same, as `<= 0`, `<= 1` and so on | opening it | 98 |
| one row, where every choice has a digit | filling the gap | 0.1 |
| one row, where no choice has a digit | filling the gap | 60 |

That last time is for any row's form that lists nearly all of those choices.
