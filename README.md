# ruletable

A full-screen terminal editor for a table of business rules, such as when a customer gets a refund.
Each row has a condition for each column and an outcome, and the first row that matches a case
decides it. After each edit you see the rows that conflict, the rows that earlier ones hide and the
cases that nothing covers, each with an example, and the rows that could safely be merged.

```
╭ Rules: refunds.json ─────────────────────────────────────────────────────────╮
│ #  Days     Amount  Reason          Opened  Outcome                          │
│ 1  <= 90    *       damaged         *       refund                  conflict │
│●2  <= 30    *       late            *       refund                  conflict │
│ …                                                                            │
│●6 ▸30..90   *       late, unwanted  *       store credit            conflict │
╰──────────────────────────────────────────────────────────────────────────────╯
╭ Findings: 4 conflicts, 1 hidden row, 1 gap ──────────────────────────────────╮
│Conflict  Row 2 says "refund" where row 6 says "store credit".                │
│──────────────────────────────────────────────────────────────────────────────│
│Example: Days = 30, Amount = 0.01, Reason = late, Opened = yes.               │
│Row 2 matches it first, so it gets "refund".                                  │
╰──────────────────────────────────────────────────────────────────────────────╯
```

## Running it

    stet build
    cp examples/refunds.json tmp/
    tmp/main tmp/refunds.json --export tmp/refunds.md

Name a file that doesn't exist to start a new table. Each change is saved as it's made. Without
`--export`, the export goes to the current folder, under the table's file name with `.md` added.

| Key | What it does |
|-|-|
| arrows, Tab | move, and switch between the rules and the findings |
| Enter | edit a cell. On a finding: go to its row, add a row for the gap, or make the merge |
| `a` `y` `d` | add a row, add a copy of one, delete one |
| `K` `J` | move a row up, down |
| `n` `c` | add a column of numbers, of choices |
| `e` `D` | edit a column, delete it |
| `v` | view all of the selected finding, if its panel cuts it short with `…` |
| `t` | try a case |
| `x` | export the rules, an example of each and the findings, as Markdown |
| `u` `r` | undo, redo |
| `S` `O` | after "Not saved": try again, overwrite another program's change |
| `?` `q` | help, quit |

| A cell | Matches |
|-|-|
| `*`, or blank | anything |
| `5` and `5..9` | exactly 5, and 5 to 9 with both ends included |
| `< 5`, `<= 5`, `> 5`, `>= 5`, `> 5 and <= 9` | just what it says |
| `late, unwanted` | either choice. Their first letters are enough when you type |

A number column has a count of decimal places, and may have a range of possible values. A *case* is
one possible value for each column, and only those are checked for gaps.

## What's proved

The proofs cover every table, for work that finishes. That it finishes without a panic isn't proved.
They take the meaning of a table from src/rules.stet and of a typed range from src/meaning.stet, and
assume that Stet's own libraries keep their claims.

**Findings** (src/review.stet, src/sheet.stet, src/wording.stet)
- Each conflict's example matches both rows, and their outcomes differ. Every such pair is listed.
- No row matches a gap's example, or any other case that the gap describes. Every uncovered case is
  in a listed gap, unless 100 are listed and the list says that there are more.
- A row is called hidden exactly when it decides no case. Every other row decides its example.
- A row is marked "conflict" exactly when it's either row of a conflict and isn't hidden.
- The findings and the marks are those of the table that the editor holds. Drawing them is only tested.
- The text of a finding's example contains every column's name, and the value that was found for it.
  What stands between those is only tested, as is the rest of the wording, such as a gap's conditions.

**Ranges** (src/notation.stet)
- A range that's accepted, from a form or from the file, takes in just the values that pass the
  comparisons that were written, and no number is rounded. That a valid range is accepted is only
  tested, as are putting the row or column into the table, writing a range out and reading a cell of
  choices.

**Changes** (src/merges.stet, src/columns.stet, src/app.stet)
- A merge that's offered or made changes no case's outcome, and gives none to a case that had none.
  That every safe merge is offered is only tested.
- A new column changes no outcome. After a change to a column's decimal places, range or choices,
  every case that's still possible has the outcome that it had, or still has none. Which changes are
  refused, what a newly added choice matches, and passing the form's column on are only tested.
- Every change of the table enters the history. Undo brings back the table from before it, and redo
  the one that was undone.

**Saving** (src/main.stet, src/files.stet)
- After every key, the table that the editor holds is the one that it last read or wrote, or else it
  has a warning to show. That the file's text reads back as the same table is only tested.
- A file that can't be read, or whose text is refused, is never opened as a new table.
- A save goes ahead only if the file still holds what this run last read, wrote or tried to write. The
  one exception is `O`, after a save has found another's change. Its wait for the warning to be read
  is only tested.
- Nothing but a save or an export writes a file.

## What's checked at run time

The file is compared with what was last read or written just before each save. Two copies of this
editor take turns, but a write by another program in the instant after that check could be lost.
An export looks at the file that it would replace in the same way. Each cell is checked as it's
typed or read, and is refused if no value fits it.

## What's only tested

Besides what's named above: the screen and its keys, edits to rows, deleting a column, trying a case,
the export and what it may replace, and saving or printing the table on the way out.

- The checks are compared with a model that tries every case of small tables.
- On drawn tables of up to eight columns, the findings, the grid and the export are read back from
  their text and checked against the rows as they were typed.
- Long findings and large forms are read off screens of drawn sizes.
- The whole program runs on a simulated machine, with every kind of change, a power cut, a full disk,
  failed syncs, another program's writes and two editors on one file.

## Limits

The checks run at each edit, and the screen waits for them. A table of 1,000 rows and 10 columns took
0.2 seconds, or up to 4 if a column had 250 choices. The time grows with the square of the rows, and
can grow much faster with dozens of columns.
