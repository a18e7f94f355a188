import ./contracts { Contract }
import ./helpers { contract, week }

const limits = Limits { ceiling: 100, pay_after_weeks: 3, forgive_after_weeks: 2 }

fn account_with(contracts: [Contract]) -> Account { Account.new(Employment.new(contracts), limits) }

test "a deadline in a skipped week is met in that week" {
  var account = account_with([contract(0, none)])
  account.record(week(0), 2460, :employer)
  account.record(week(1), 2400, none)
  account.record(week(4), 2390, :worker)
  expect account.entries == [
    Entry {
      week: week(0),
      difference: :surplus(60, :employer),
      outcome: Outcome {},
      balance: Balance { banked: 60 },
    },
    Entry {
      week: week(3),
      difference: :even,
      outcome: Outcome { paid_out: 60 },
      balance: Balance {},
    },
    Entry {
      week: week(4),
      difference: :shortfall(10, :worker),
      outcome: Outcome {},
      balance: Balance { worker_shortfall: 10 },
    },
  ]
}

test "the bank carries over to the next contract, and is emptied at a gap" {
  var account = account_with([contract(0, 0), contract(1, 1, 1200), contract(3, none)])
  account.record(week(0), 2460, :employer)
  account.record(week(1), 1190, :worker)
  account.settle_through(week(9))
  expect account.entries.map(entry => entry.outcome)
    == [Outcome {}, Outcome { taken_off: 10, paid_out: 50 }]
  expect account.coming_week == week(10)
}

test "a week is entered once, under a contract, with who asked" {
  var account = account_with([contract(1, 5)])
  expect account.record(week(0), 2400, none) fails :no_contract
  account.record(week(2), 2400, none)
  expect account.record(week(each(1, 2)), 2460, :employer) fails :already_settled
  expect account.record(week(6), 2400, none) fails :no_contract
  expect account.record(week(3), each(2399, 2401), none) fails :nobody_asked
}
