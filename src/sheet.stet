// All that the screen needs to know about one version of the table. It's worked out once for each
// edit, so that the time to draw doesn't depend on the table's size.
import extra/tui
import ./notation
import ./review { Finding, Review }
import ./rules { Table }

pub const outcome_title = "Outcome"

pub type Status = fine | conflict | hidden

// In `texts` and `widths`, the outcome is one more column, after the conditions.
pub type Sheet {
  pub readonly review: Review,
  pub readonly findings: List<Finding>,
  pub readonly statuses: List<Status>,
  pub readonly titles: List<Text>,
  pub readonly texts: List<List<Text>>,
  pub readonly widths: List<Size>,
}
  // The findings on the screen are never out of date.
  claim @findings == @review.findings()

fn statuses_of(checked: Review) -> List<Status> {
  var statuses = List.filled(checked.table.rows.size, Status.fine)
  for conflict in checked.conflicts {
    statuses[conflict.first] = :conflict
    statuses[conflict.second] = :conflict
  }

  for row, reach in checked.reach {
    if reach is :hidden(_) { statuses[row] = :hidden }
  }

  statuses
}

pub fn Sheet.new(take table: Table) -> Sheet {
  claim result.review.table == old table

  titles = table.columns.map(column => column.name) + [outcome_title]
  texts = table.rows.map(row => notation.cell_texts(table.columns, row.cells) + [row.outcome])
  var widths = titles.map(title => tui.display_width(title))
  for row in texts {
    for at, text in row { widths[at] = max(widths[at], tui.display_width(text)) }
  }

  checked = Review(table)
  Sheet {
    findings: checked.findings(),
    statuses: statuses_of(checked),
    review: checked,
    titles,
    texts,
    widths,
  }
}
