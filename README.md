# ruletable

A full-screen terminal editor for a table of business rules, such as when a customer gets a refund.
Each row has a condition for each column and an outcome, and the first row that matches a case
decides it. After each edit you see the rows that conflict, the rows that earlier ones hide and the
cases that nothing covers, each with an example, and the rows that could safely be merged.

```
╭ Rules: refunds.json ─────────────────────────────────────────────────────────╮
│ #  Days     Amount  Reason          Opened  Outcome                          │
│ 1  <= 90    *       damaged         *       refund                  conflict │
│●2  <= 30    *       late            *       refund                  conflict │
│ …                                                                            │
│●6 ▸30..90   *       late, unwanted  *       store credit            conflict │
╰──────────────────────────────────────────────────────────────────────────────╯
╭ Findings: 4 conflicts, 1 hidden row, 1 gap ──────────────────────────────────╮
│Conflict  Row 2 says "refund" where row 6 says "store credit".                │
│──────────────────────────────────────────────────────────────────────────────│
│Example: Days = 30, Amount = 0.01, Reason = late, Opened = yes.               │
│Row 2 matches it first, so it gets "refund".                                  │
╰──────────────────────────────────────────────────────────────────────────────╯
```

## Running it

    stet build
    cp examples/refunds.json tmp/
    tmp/main tmp/refunds.json --export tmp/refunds.md

Name a file that doesn't exist to start a new table. Each change is saved as it's made. Without
`--export`, the export goes to the current folder, under the table's file name with `.md` added.

| Key | What it does |
|-|-|
| arrows, Tab | move, and switch between the rules and the findings |
| Enter | edit a cell. On a finding: go to its row, add a row for the gap, or make the merge |
| `a` `y` `d` | add a row, add a copy of one, delete one |
| `K` `J` | move a row up, down |
| `n` `c` | add a column of numbers, of choices |
| `e` `D` | edit a column, delete it |
| `t` | try a case |
| `x` | export the rules, an example of each and the findings, as Markdown |
| `u` `r` | undo, redo |
| `?` `q` | help, quit |

| A cell | Matches |
|-|-|
| `*`, or blank | anything |
| `5` and `5..9` | exactly 5, and 5 to 9 with both ends included |
| `< 5`, `<= 5`, `> 5`, `>= 5`, `> 5 and <= 9` | just what it says |
| `late, unwanted` | either choice. Their first letters are enough when you type |

A number column has a count of decimal places, and may have a range of possible values. A *case* is
one possible value for each column, and only those are checked for gaps.

## What's proved

For every table, if the check finishes (the claims are gathered in src/review.stet):

- Each conflict's example matches both rows, and their outcomes differ. Every such pair is listed.
- No row matches a gap's example, or any other case that the gap describes. Every uncovered case is
  in a listed gap, unless 100 are listed and the list says that there are more.
- A row is called hidden exactly when it decides no case. Every other row decides its example.
- A range's ends are compared as `<`, `<=`, `>` or `>=`, just as they're stored. Reading them from
  what you typed is only tested.
- A merge that's offered or made changes no case's outcome, and gives none to a case that had none.
- The list of findings is that of the table that the editor holds.

## What's only tested

Reading and writing cells, the wording of findings and examples, the screen and its keys, changes to
columns, undo, the export, and that a safe merge does get offered. So is saving, including a power
cut, a full disk and two editors on one file. The checks are also compared with a model that tries
every case of small tables. That the checks finish without a panic isn't proved.

The checks run at each edit, and the screen waits for them. A table of 1,000 rows and 10 columns took
0.2 seconds. The time grows with the square of the rows, and can grow much faster with dozens of
columns.
