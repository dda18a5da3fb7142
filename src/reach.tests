import ./helpers { Model, Rule, all_cases, refunds }

test "several earlier rows can hide one between them" {
  table = refunds(["< 30 | * | * | refund", ">= 30 | * | * | deny", "20..40 | * | late | credit"])
  expect find_reach(table) == [:decides([0, 0, 0]), :decides([30, 0, 0]), :hidden([20, 0, 1])]
}

test "one case is enough to keep a row from being hidden" {
  table = refunds(["< 30 | * | * | refund", "> 30 | * | * | deny", "20..40 | * | late | credit"])
  expect find_reach(table)[2] == :decides([30, 0, 1])
}

test "a later row hides nothing" {
  table = refunds(["5 | * | * | refund", "* | * | * | deny"])
  expect find_reach(table).all(reach => reach is :decides(_))
}

test "the hidden rows are those that trying every case finds" (drawn: List<Rule>) {
  model = Model(drawn)
  deciders = all_cases().filter_map(case => model.first_fit(case))
  for row, reach in find_reach(model.table) {
    match reach {
      :decides(example) => expect model.first_fit(example) == row
      :hidden(example) => expect model.rules[row].fits(example) and not deciders.has(row)
    }
  }
}
