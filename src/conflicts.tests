import ./helpers { Model, Rule, all_cases, refunds }

test "rows that share only an end conflict at that end" {
  table = refunds(["<= 30 | * | * | refund", ">= 30 | > 100 | late | deny"])
  expect find_conflicts(table) == [Conflict { first: 0, second: 1, example: [30, 10001, 1] }]
}

test "rows that only touch, or that agree, don't conflict" {
  expect find_conflicts(refunds(["< 30 | * | * | refund", ">= 30 | * | * | deny"])).is_empty()
  expect find_conflicts(refunds(["<= 30 | * | * | refund", "* | * | late | refund"])).is_empty()
}

test "rows don't conflict over a value that the column rules out" {
  expect find_conflicts(refunds(["< 5 | * | * | refund", "-9..0 | * | * | deny"]))[0].example[0]
    == 0
}

test "the conflicts are those that trying every case finds" (drawn: List<Rule>) {
  model = Model(drawn)
  cases = all_cases()
  var pairs = List<(Size, Size)>()
  for first, a in model.rules {
    for second, b in model.rules {
      if first < second
          and a.verdict != b.verdict
          and cases.any(case => a.fits(case) and b.fits(case)) {
        pairs.push((first, second))
      }
    }
  }

  conflicts = find_conflicts(model.table)
  expect conflicts.map(conflict => (conflict.first, conflict.second)) == pairs
  for conflict in conflicts {
    expect model.rules[conflict.first].fits(conflict.example)
    expect model.rules[conflict.second].fits(conflict.example)
  }
}
