const limits = Limits { ceiling: 100, pay_after_weeks: 3, forgive_after_weeks: 2 }

fn bank_after(weeks: [Difference]) -> Bank {
  var bank = Bank.new(limits)
  for difference in weeks { _ = bank.settle_week(difference) }
  bank
}

test "time off costs nothing if the employer's short week used the hours that were saved for it" {
  var bank =
    bank_after([:surplus(60, :employer), :shortfall(60, :employer), :shortfall(70, :worker)])
  expect bank.balance() == Balance { employer_shortfall: 60, worker_shortfall: 10 }
  expect bank.settle_week(:even, is_leaving: true) == Outcome { forgiven: 60, deducted: 10 }
}

test "those hours cover nothing once they would have been paid out" {
  bank = bank_after([
    :surplus(60, :employer),
    :shortfall(60, :employer),
    :even,
    :even,
    :shortfall(70, :worker),
  ])
  expect bank.balance() == Balance { worker_shortfall: 70 }
}

test "extra hours that made up the employer's shortfall also cover time off" {
  bank = bank_after([:shortfall(60, :employer), :surplus(60, :worker), :shortfall(60, :worker)])
  expect bank.balance() == Balance { employer_shortfall: 60 }
}

test "there's room up to the ceiling, and for making up any shortfall" {
  expect bank_after([]).room() == 100
  expect bank_after([:surplus(130, :employer)]).room() == 0
  expect bank_after([:shortfall(5, :employer), :shortfall(7, :worker)]).room() == 112
}

test "the highest ceiling still leaves room for making up a shortfall" {
  var bank = Bank.new(Limits { ..limits, ceiling: 1 << 56 })
  _ = bank.settle_week(:shortfall(5, :worker))
  expect bank.room() == (1 << 56) + 5
}

test "the next payout is what's left of the oldest surplus" {
  expect bank_after([:shortfall(5, :employer)]).next_payout() is none
  bank = bank_after([:surplus(30, :employer), :surplus(40, :employer), :shortfall(10, :worker)])
  expect bank.next_payout() == Expiry { minutes: 20, weeks_left: 0 }
}

test "used hours can cover more time off than the ceiling holds" {
  var bank = bank_after([:shortfall(150, :employer), :surplus(150, :employer)])
  expect bank.settle_week(:shortfall(160, :worker), is_leaving: true)
    == Outcome { forgiven: 150, deducted: 10 }
}

test "a worker who returns has no cover, and no debt, from before they left" {
  var bank = Bank.new(limits)
  last_week = each(Difference.surplus(60, :employer), :shortfall(60, :worker))
  _ = bank.settle_week(last_week, is_leaving: true)

  // With no week cut, 50 of these minutes would have gone over the ceiling.
  _ = bank.settle_week(:shortfall(150, :employer))
  _ = bank.settle_week(:surplus(150, :employer))
  expect bank.settle_week(:shortfall(160, :worker), is_leaving: true).deducted == 10
}
