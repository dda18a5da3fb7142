import ./conflicts { Standing, find_conflicts }
import ./helpers { marked, row_of }
import ./review { Review }

fn standings_after_merge(table: Table) -> List<Standing> {
  find_conflicts(apply(table, Review(table).merges[0])).map(conflict => conflict.standing)
}

const halves = ["0..10 | * | * | a", "11..30 | * | * | a", "* | * | * | b"]

test "a merge keeps the reasons, and joins those that differ" {
  (early, later, kept) = each(
    ("Early", "Later", "Early; Later"),
    ("Same", "Same", "Same"),
    ("", "Later", "Later"),
    ("", "", ""),
  )
  expect standings_after_merge(marked(halves, [(1, 3, early), (2, 3, later)])) == [:meant(kept)]
}

test "a merged conflict is open if a part of it was, and its marks go" {
  expect standings_after_merge(marked(halves, [(each(1, 2), 3, "Half")])) == [:unmarked]

  var table = marked(halves, [(1, 3, "Early"), (2, 3, "Later")])
  table.rows[1] = row_of(table.columns, "11..40 | * | * | a")
  expect standings_after_merge(table) == [:unmarked]
}

test "one mark is enough if its conflict has all the cases, and other rows keep theirs" {
  lines = ["20 | * | late | c", halves[0], halves[1], "5..20 | * | * | b"]
  expect standings_after_merge(marked(lines, [(1, 3, "Above"), (1, 4, "Apart")]))
    == [:meant("Above"), :meant("Apart"), :unmarked]
}

test "a mark doesn't count for a merged row that passes the other row" {
  lines = ["20 | * | late | b", halves[0], "20 | * | late | b", halves[1]]
  expect standings_after_merge(marked(lines, [(1, 4, "Above"), (3, 4, "Between")]))
    == [:meant("Above"), :unmarked]
}
