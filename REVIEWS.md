# Reviews

## 2027-01-07, at 2a58ab2

I ran the built program in a terminal, and found no wrong finding, lost edit or panic. I tried:
- Marks, renames, merges, column changes and undo, by hand and in 150 sessions of random keys. After each
  session, the export's counts of open and meant conflicts and hidden rows, and whether it had gaps,
  agreed with a separate check of the saved file.
- Choices in other scripts, emoji, Markdown in names, 18 decimal places, and screens down to 20 by 6.
- Files that were cut short, doubled, changed or removed while open, linked, or in a missing folder. Two
  editors on one file, and exporting over the table.
- Random tables of up to 1,000 rows or 60 columns, which took 7 seconds at most, and the tables below.

### Bugs

**1. One edit of a table with 1,000 rows and two columns freezes the screen for over a minute.**

Input: open this table, which takes 3 seconds. Press `a`, and add a row with Days `> 365` and the outcome
"no refund". It hides the "manager" rows, which is the kind of slip that the program is there to show.

    import json
    names = [f"p{at}" for at in range(500)]
    columns = [{"kind": "choice", "name": "Product", "choices": ", ".join(names)},
               {"kind": "number", "name": "Days"}]
    rows = []
    for at, name in enumerate(names):
        rows.append({"cells": [name, "*"], "outcome": "refund"})
        rows.append({"cells": ["*", f"{366 + at}"], "outcome": "manager"})
    json.dump({"columns": columns, "rows": rows}, open("t.json", "w"))

Right: a few seconds. README.md gives up to 4 for 1,000 rows, and says that the time grows with the square
of the rows unless there are dozens of columns.

Seen: 77 and 94 seconds in two runs. The edit wasn't in the file 10 seconds in, and Ctrl-C waited for the
end. Opening the file again took 66 seconds. With such a row on top, 200 rows took 0.2 seconds and 400 took
2.3, so twice the rows cost about 14 times as much.

A plain lookup table is slow too: one column of choices `p0`, `p1`, …, a row for each, and three outcomes in
rotation. It has no conflict, hidden row or gap. With 4,000 rows it took 65 seconds to open.
With outcomes drawn at random, 1,000 rows took 1 second, 2,000 took 8 and 4,000 took 70.

**2. Accepting a row's form takes minutes if a cell lists many choices, even in a table of two rows.**

Input: a column Zip with the 40,000 choices `00000` to `39999`, and one row, `00000` gives "no refund". Press
Tab and Enter to fill the gap, type "refund" and press Enter. Then change only that row's outcome with Enter.

Right: about a second at most. The same two rows open in 0.1 seconds, `R` changes that outcome at once, and
test/choices.py holds that 100,000 choices "mustn't keep the user waiting".

Seen: 87 seconds to fill the gap, and 91 to change the outcome. Filling such a gap took 5 seconds with 10,000
choices, and 24 with 20,000.

**3. (Minor) `O` can overwrite another's change less than a second after `S`.**

Input: change the open file from outside, and press `d`. Press `S` 0.8 seconds after the warning appears, and
`O` 0.4 seconds after that.

Right: that `O` is ignored. NOTES.md says that it works "only once that warning has shown for a second since
the last edit or `S`".

Seen: the save went ahead. The warning had shown for over a second in all, so the harm is small.

### For the owner to decide

These look deliberate, but each could hurt a user, and I saw each happen.
- **Replacing a choice is taken as renaming it.** In the ticket's policy, change Reason from
  `damaged, late, unwanted` to `damaged, late, fraud`. Rows 3 and 4 now give fraud a refund and store credit,
  all 8 marks stay meant, and the notice is only "Changed the column Reason." Should it name the rename?
- **Renaming a choice to another's old name isn't a rename.** With one row for Gold, changing `Gold, Silver` to
  `Platinum, Gold` leaves that row on Gold, which was meant to be the old Silver.
- **`R` to a name that's in use changes the policy, and opens nothing.** Renaming "store credit" to "refund"
  leaves 8 meant, and the notice doesn't say that two outcomes became one. NOTES.md asks this too.
- **First letters also complete numbers.** With the choices `10, 25, 50`, a cell typed as `5` is saved as `50`.
- **An export replaces any earlier export of that name.** Exporting a/t.json and then b/t.json from one folder
  leaves only the second, and loses any notes that were added to the first. Only a comment on the file's first
  line warns of it, which a Markdown viewer doesn't show.

## 2027-01-07, at e315985

A second review of the same code, which looked where the first didn't. I ran the built program, and tried:
- Keys, signals and a closed terminal during a slow check or with an unsaved table. Ctrl-Z in a form, a save
  that fails partway, and `O` in each kind of dialog.
- 100 sessions of random keys, clicks, pastes and resizes down to 1 by 1. None panicked, and each file reopened
  without losing a mark.
- Odd file names, redirected input and output, exports to devices and folders, and files with a byte-order
  mark, CRLF, or repeated or misspelled fields.
- Marks through a merge and then a wider column, and large tables of other shapes. 2,000 rows that all
  conflict opened in a second, and exported in 3.

Read-only files and folders are still untried, since I too ran as root.

### Bugs

All three use this table:

    import json
    columns = [{"kind": "number", "name": "Days"},
               {"kind": "choice", "name": "Store", "choices": ", ".join(f"s{at}" for at in range(3000))}]
    rows = [{"cells": [f"{at}", "*"], "outcome": f"o{at % 3}"} for at in range(1000)]
    json.dump({"columns": columns, "rows": rows}, open("t.json", "w"))

**1. If an edit takes over a second, an `O` that's typed ahead overwrites another's change with no time to
read the warning.**

Input: open the table, and then change row 6's outcome in the file from outside. Press `d`, and `O` 0.3
seconds later, while the screen is still frozen and shows no warning.

Right: that `O` is ignored, the warning stays and the file keeps their change, as happens with 20 rows.
NOTES.md says that `O` works "only once that warning has shown for a second", and rule 7 that nobody else's
file is overwritten.

Seen: the warning came 7 seconds after the `O`, and was wiped 3 milliseconds later. Their change was gone, and
nothing on the screen said so. It also happened with 250 choices, a size that README.md gives, where the edit
took 1.1 seconds. It didn't when the edit took 0.9, or when both keys came in one write. Unlike the first
review's bug 3, the user never gets to see the warning.

**2. Closing the terminal during a slow check loses the edit, without a word.**

Input: open the table, press `d`, and close the terminal a second later. SIGTERM does the same.

Right: the file has 999 rows. Rule 7 says that an edit is saved or I'm told that it isn't, and the help that
"each change is saved as it's made". It is saved after Ctrl-C, or with 500 choices.

Seen: the program ended after 5 seconds, and the file still had 1,000 rows. After SIGTERM it printed "stopped:
the grace period after a signal ran out", but neither the table nor that an edit was lost. A screen that's
frozen, as in the next bug, is just when a user would close the window.

**3. A column of many choices makes every edit take over a minute, even if no row uses it.**

Input: the table with 40,000 choices in place of 3,000, as a list of zip codes has. Every Store cell is `*`.
Open it, and press `J`.

Right: a few seconds at most. Without the column the same rows take 0.25 seconds, and it changes no finding.
test/choices.py holds that 100,000 choices "mustn't keep the user waiting".

Seen: 80 seconds to open, and 103 to swap two rows. With 3,000 choices each took 6 or 7. Unlike the first
review's slow cases, no row hides another and no cell names a choice.

### For the owner to decide

These follow NOTES.md, but each could hurt a user, and I saw each happen.
- **A merge can sign off cases that nobody marked.** Days takes `0..30`, and the rows are `0..10` and `11..30`
  for "refund", and `*` for "no refund". Use `M` on row 3, change row 2 to `11..365`, and widen Days to `0..365`.
  The conflict opens at Days = 31, as it should. But if rows 1 and 2 are merged before Days is widened, there
  are "0 conflicts", and 31 to 365 count as meant. That goes much further than the ticket's 10.5.
- **Renaming a column in the file loses its marks' reasons for good.** In examples/refunds.json, use `M` on row
  6, quit, and change the column's name "Days" to "Age" by hand. "3 marks went" shows only until the first key,
  even an arrow. The next edit drops them from the file, and `u` doesn't bring them back.
