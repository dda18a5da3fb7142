// All that the screen needs to know about one version of the table. It's worked out once for each
// edit, so that the time to draw doesn't depend on the table's size.
import extra/tui
import ./conflicts { Conflict }
import ./notation
import ./review { Finding, Review }
import ./rules { Table }

pub const outcome_title = "Outcome"

pub type Status = fine | conflict | hidden

// In `texts` and `widths`, the outcome is one more column, after the conditions.
pub type Sheet {
  pub readonly review: Review,
  pub readonly findings: List<Finding>,
  pub readonly statuses: List<Status>,
  pub readonly titles: List<Text>,
  pub readonly texts: List<List<Text>>,
  pub readonly widths: List<Size>,
}
  // The findings on the screen are never out of date.
  claim @findings == @review.findings()
  // Nor are the rows' statuses.
  claim are_statuses_of(@statuses, @review)

spec fn is_in_open_conflict(found: [Conflict], row: Int) -> Bool {
  any conflict in found {
    not conflict.is_meant() and (conflict.first == row or conflict.second == row)
  }
}

// A hidden row says so. Any other says "conflict" just when it's either row of an open one.
spec fn are_statuses_of(statuses: [Status], checked: Review) -> Bool {
  statuses.size == checked.reach.size and every row, status in statuses {
    match status {
      :hidden => checked.reach[row] is :hidden(_)
      :conflict => checked.reach[row] is :decides(_) and is_in_open_conflict(checked.conflicts, row)
      :fine => checked.reach[row] is :decides(_) and not is_in_open_conflict(checked.conflicts, row)
    }
  }
}

fn statuses_of(checked: Review) -> List<Status> {
  claim are_statuses_of(result, checked)

  var statuses = List.filled(checked.table.rows.size, Status.fine)
  for conflict in checked.conflicts {
    if conflict.is_meant() { continue }
    statuses[conflict.first] = :conflict
    statuses[conflict.second] = :conflict
  }

  for row, reach in checked.reach {
    if reach is :hidden(_) { statuses[row] = :hidden }
  }

  statuses
}

pub fn Sheet.new(take table: Table) -> Sheet {
  claim identical(result.table(), old table)

  titles = table.columns.map(column => column.name) + [outcome_title]
  texts = table.rows.map(row => notation.cell_texts(table.columns, row.cells) + [row.outcome])
  var widths = titles.map(title => tui.display_width(title))
  for row in texts {
    for at, text in row { widths[at] = max(widths[at], tui.display_width(text)) }
  }

  checked = Review(table)
  Sheet {
    findings: checked.findings(),
    statuses: statuses_of(checked),
    review: checked,
    titles,
    texts,
    widths,
  }
}

pub fn Sheet.table(self) -> read Table { @review.table }
