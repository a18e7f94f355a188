const limits = Limits { ceiling: 100, pay_after_weeks: 3, forgive_after_weeks: 2 }

fn Ledger.week(edit self, difference: Difference) -> Outcome {
  @settle_week(difference, is_leaving: false)
}

fn ledger_after(weeks: [Difference]) -> Ledger {
  var ledger = Ledger.new(limits)
  for difference in weeks { _ = ledger.week(difference) }
  ledger
}

test "minutes above the ceiling go straight to overtime, whoever asked for them" {
  var ledger = Ledger.new(limits)
  expect ledger.week(:surplus(100, each(Party.all))) == Outcome {}
  expect ledger.week(:surplus(1, each(Party.all))) == Outcome { over_ceiling: 1 }
  expect ledger.balance() == Balance { banked: 100 }
}

test "a surplus can be taken off in its last week, and the rest is then paid" {
  var ledger = ledger_after([:surplus(50, :employer), :even, :even])
  expect ledger.week(:shortfall(20, each(Party.all))) == Outcome { taken_off: 20, paid_out: 30 }
  expect ledger.balance() == Balance {}
}

test "the employer's shortfall is forgiven in time, and the worker's isn't" {
  var ledger = ledger_after([:shortfall(10, :worker), :shortfall(40, :employer), :even])
  expect ledger.week(:even) == Outcome { forgiven: 40 }
  expect ledger.balance() == Balance { worker_shortfall: 10 }
}

test "a surplus makes up the worker's own shortfall first" {
  var ledger = ledger_after([:shortfall(40, :employer), :shortfall(10, :worker)])
  expect ledger.week(:surplus(15, :worker)) == Outcome { taken_off: 15, forgiven: 35 }
  expect ledger.balance() == Balance {}
}

test "someone who leaves is paid all that they've banked" {
  var ledger = ledger_after([:surplus(90, :employer)])
  expect ledger.settle_week(:surplus(30, :employer), is_leaving: true)
    == Outcome { over_ceiling: 20, paid_out: 100 }
  expect ledger.balance() == Balance {}
}

test "someone who leaves pays only for their own shortfall" {
  var ledger = ledger_after([:shortfall(10, :worker), :shortfall(40, :employer)])
  expect ledger.settle_week(:even, is_leaving: true) == Outcome { forgiven: 40, deducted: 10 }
  expect ledger.balance() == Balance {}
}
