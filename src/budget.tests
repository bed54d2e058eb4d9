test "the stages that divide a budget add up to all of it" {
  stages: List<Stage> = each([:search, :smoothing], [:short_exhaustive, :negotiation, :last_resort])
  expect stages.sum(stage => Budget { steps_left: 1_000 }.share(stage).steps_left) == 1_000
}

fn spend_twice(steps: Int, edit budget: Budget) -> Int? {
  budget.spend(steps)
  budget.spend(steps)
  steps
}

test "a loan costs just the steps that were used, even if it runs out" {
  var budget = Budget { steps_left: 100 }
  loan = Budget { steps_left: 30 }
  expect budget.lend(loan, (edit lent) => spend_twice(10, edit lent)) == 10
  expect budget.steps_left == 80
  expect budget.lend(loan, (edit lent) => spend_twice(20, edit lent)) is none
  expect budget.steps_left == 60
}
