import ./contracts { Contract }
import ./helpers { contract, week }

const limits = Limits { ceiling: 100, pay_after_weeks: 3, forgive_after_weeks: 2 }

fn account_with(contracts: [Contract]) -> Account { Account.new(Employment.new(contracts), limits) }

test "a deadline in a skipped week is met in that week" {
  var account = account_with([contract(0, none)])
  account.record(week(0), 2460, :employer)
  account.record(week(1), 2400, none)
  account.record(week(4), 2390, :worker)
  expect account.entries == [
    Entry {
      week: week(0),
      difference: :surplus(60, :employer),
      outcome: Outcome {},
      balance: Balance { banked: 60 },
    },
    Entry {
      week: week(3),
      difference: :even,
      outcome: Outcome { paid_out: 60 },
      balance: Balance {},
    },
    Entry {
      week: week(4),
      difference: :shortfall(10, :worker),
      outcome: Outcome {},
      balance: Balance { worker_shortfall: 10 },
    },
  ]
}

test "the bank carries over to the next contract, and is emptied at a gap" {
  var account = account_with([contract(0, 0), contract(1, 1, 1200), contract(3, none)])
  account.record(week(0), 2460, :employer)
  account.record(week(1), 1190, :worker)
  account.settle_through(week(9))
  expect account.entries.map(entry => entry.outcome)
    == [Outcome {}, Outcome { taken_off: 10, paid_out: 50 }]
  expect account.coming_week == week(10)
}

test "a week is entered once, under a contract, with who asked" {
  var account = account_with([contract(1, 5)])
  expect account.record(week(0), 2400, none) fails :no_contract
  account.record(week(2), 2400, none)
  expect account.record(week(each(1, 2)), 2460, :employer) fails :already_settled
  expect account.record(week(6), 2400, none) fails :no_contract
  expect account.record(week(3), each(2399, 2401), none) fails :nobody_asked
}

test "leaving brings the next payout forward, and leaves nothing to ask for" {
  var account = account_with([contract(0, 2)])
  account.record(week(0), 2430, :employer)
  account.record(week(1), 2440, :worker)
  expect account.next_payout() == Payout { week: week(2), minutes: 70 }
  expect account.may_ask() == 30
  account.settle_through(week(2))
  expect account.next_payout() is none and account.may_ask() == 0
}

test "a manager may never ask for more than the week holds" {
  var account = account_with([contract(0, none)])
  for number in 0..127 { account.record(week(number), 2340, :worker) }
  expect account.may_ask() == 128 * 60
}

type NearContract = Int where 2340 <= it <= 2490
type Notice = Int where 0 <= it <= 4

test "the report comes true" (weeks: List<(NearContract, Party)>, notice: Notice?) {
  var account = account_with([contract(0, notice.map(more => weeks.size + more))])
  for number, (worked, asked_by) in weeks { account.record(week(number), worked, asked_by) }

  for beyond in 0..2 {
    // A week that's already full has no further minute to try.
    if beyond == 1 and account.may_ask() == 128 * 60 { break }
    var asked = copy account
    asked.record(account.coming_week, 2400 + account.may_ask() + beyond, :employer)
    expect asked.entries[account.entries.size..].sum(entry => entry.outcome.over_ceiling) == beyond
  }

  var later = copy account
  later.settle_through(account.coming_week.plus(9))
  paid = later.entries[account.entries.size..].first_where(entry => entry.outcome.overtime() > 0)
  expect account.next_payout()
    == paid.map(entry => Payout { week: entry.week, minutes: entry.outcome.overtime() })
}
