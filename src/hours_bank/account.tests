import ./contracts { Contract }
import ./helpers { contract, monday, week }

const limits = Limits { ceiling: 100, pay_after_weeks: 3, forgive_after_weeks: 2 }

fn account_with(contracts: [Contract]) -> Account { Account.new(Employment.new(contracts), limits) }

test "a deadline in a skipped week is met in that week" {
  var account = account_with([contract(0, none)])
  account.record(week(0), 2460, :employer)
  account.record(week(1), 2400, none)
  account.record(week(4), 2390, :worker)
  expect account.entries == [
    Entry {
      week: week(0),
      difference: :surplus(60, :employer),
      outcome: Outcome {},
      balance: Balance { banked: 60 },
    },
    Entry {
      week: week(3),
      difference: :even,
      outcome: Outcome { paid_out: 60 },
      balance: Balance {},
    },
    Entry {
      week: week(4),
      difference: :shortfall(10, :worker),
      outcome: Outcome {},
      balance: Balance { worker_shortfall: 10 },
    },
  ]
}

test "the bank carries over to the next contract, and is emptied at a gap" {
  var account = account_with([contract(0, 0), contract(1, 1, 1200), contract(3, none)])
  account.record(week(0), 2460, :employer)
  account.record(week(1), 1190, :worker)
  account.settle_through(week(9))
  expect account.entries.map(entry => entry.outcome)
    == [Outcome {}, Outcome { taken_off: 10, paid_out: 50 }]
  expect account.coming_week == week(10)
}

test "a week is entered once, under a contract, with who asked" {
  var account = account_with([contract(1, 5)])
  expect account.record(week(0), 2400, none) fails :no_contract
  account.record(week(2), 2400, none)
  expect account.record(week(each(1, 2)), 2460, :employer) fails :already_settled
  expect account.record(week(6), 2400, none) fails :no_contract
  expect account.record(week(3), each(2399, 2401), none) fails :nobody_asked
}

test "leaving brings the next payout forward, and leaves nothing to ask for" {
  var account = account_with([contract(0, 2)])
  account.record(week(0), 2430, :employer)
  account.record(week(1), 2440, :worker)
  expect account.next_payout() == Payout { week: week(2), minutes: 70 }
  expect account.may_ask() == 30
  account.settle_through(week(2))
  expect account.next_payout() is none and account.may_ask() == 0
}

test "a manager may never ask for more than the week holds" {
  var account = account_with([contract(0, none)])
  for number in 0..127 { account.record(week(number), 2340, :worker) }
  expect account.may_ask() == 128 * 60
}

type NearContract = Int where 2340 <= it <= 2490
type Notice = Int where 0 <= it <= 4

test "the report comes true" (weeks: List<(NearContract, Party)>, notice: Notice?) {
  var account = account_with([contract(0, notice.map(more => weeks.size + more))])
  for number, (worked, asked_by) in weeks { account.record(week(number), worked, asked_by) }

  for beyond in 0..2 {
    // A week that's already full has no further minute to try.
    if beyond == 1 and account.may_ask() == 128 * 60 { break }
    var asked = copy account
    asked.record(account.coming_week, 2400 + account.may_ask() + beyond, :employer)
    expect asked.entries[account.entries.size..].sum(entry => entry.outcome.over_ceiling) == beyond
  }

  var later = copy account
  later.settle_through(account.coming_week.plus(9))
  paid = later.entries[account.entries.size..].first_where(entry => entry.outcome.overtime() > 0)
  expect account.next_payout()
    == paid.map(entry => Payout { week: entry.week, minutes: entry.outcome.overtime() })
}

// A row of a timesheet: the week's date, the hours worked, and who asked.
type Hours = Int where 0 <= it <= 168
type Row = (Text, Hours, Party)

// The account after these rows, on a 40-hour contract that ends with the last of them if it `ends`.
fn career(rows: [Row], pay_after_weeks: Size = 4, ends: Bool = true) -> Account {
  last_week = if ends { rows.last().map(row => monday(row.0)) } else { none }
  var account = Account.new(
    Employment.new([Contract { first_week: week(0), last_week, weekly_minutes: 40 * 60 }]),
    Limits { ceiling: 10 * 60, pay_after_weeks, forgive_after_weeks: 8 },
  )

  for (date, hours, asked_by) in rows { account.record(monday(date), hours * 60, asked_by) }
  account
}

fn Account.entry_on(self, date: Str) -> Entry {
  @entries.first_where(entry => entry.week == monday(date)) else panic("that week has an entry")
}

// The first short week leaves room for the hours of June 22, and the second one uses them.
fn summer(june_22: Hours = 50, july_6: Hours = 30) -> List<Row> {
  [
    ("2026-06-01", 50, :employer),
    ("2026-06-08", 30, :employer),
    ("2026-06-22", june_22, :employer),
    ("2026-07-06", july_6, :employer),
  ]
}

test "extra hours that a short week used still cover time off" {
  account = career(summer() + [("2026-07-13", 30, :worker)])
  expect account.entry_on("2026-07-13").outcome == Outcome { forgiven: 10 * 60 }
}

test "without that short week, they're simply taken off" {
  account = career(summer(july_6: 40) + [("2026-07-13", 30, :worker)])
  expect account.entry_on("2026-07-13").outcome == Outcome { taken_off: 10 * 60 }
}

test "time off that's spared is the employer's shortfall, dated from the time off" {
  var account = career(summer() + [("2026-07-13", 30, :worker)], ends: false)
  expect account.balance() == Balance { employer_shortfall: 10 * 60 }
  expect account.may_ask() == 20 * 60
  account.settle_through(monday("2026-09-07"))
  expect account.entry_on("2026-09-07").outcome == Outcome { forgiven: 10 * 60 }
}

test "hours that went over the ceiling cover no time off" {
  account = career(summer(june_22: 56) + [("2026-07-13", 26, :worker)])
  expect account.entry_on("2026-06-22").outcome == Outcome { over_ceiling: 6 * 60 }
  expect account.entry_on("2026-07-13").outcome == Outcome { forgiven: 10 * 60, deducted: 4 * 60 }
}

test "used hours cover time off until they would have been paid out" {
  in_time = career(summer() + [("2026-07-20", 30, :worker)])
  expect in_time.entry_on("2026-07-20").outcome == Outcome { forgiven: 10 * 60 }
  too_late = career(summer() + [("2026-07-27", 30, :worker)])
  expect too_late.entry_on("2026-07-27").outcome == Outcome { deducted: 10 * 60 }
}

test "each used minute covers time off once" {
  account = career(summer() + [("2026-07-13", 34, :worker), ("2026-07-20", 34, :worker)])
  expect account.entry_on("2026-07-20").outcome == Outcome { forgiven: 10 * 60, deducted: 2 * 60 }
}

test "extra hours that made up an earlier short week cover time off too" {
  account = career([
    ("2026-06-01", 50, :employer),
    ("2026-06-08", 20, :employer),
    ("2026-06-22", 50, :employer),
    ("2026-07-13", 30, :worker),
  ])
  expect account.entry_on("2026-06-22").outcome == Outcome { taken_off: 10 * 60 }
  expect account.entry_on("2026-07-13").outcome == Outcome { forgiven: 10 * 60 }
}

test "time off is spared if it would have been covered with no week cut" {
  account = career(summer(july_6: 50) + [("2026-07-27", 30, :worker)])
  expect account.entry_on("2026-07-06").outcome == Outcome { over_ceiling: 10 * 60 }
  expect account.entry_on("2026-07-20").outcome == Outcome { paid_out: 10 * 60 }
  expect account.entry_on("2026-07-27").outcome == Outcome { forgiven: 10 * 60 }
}

// README.md gives this limit.
test "a short week can still change what goes over the ceiling, and so a deduction" {
  is_cut = each(true, false)
  account = career([
    ("2026-06-01", 50, :employer),
    ("2026-06-08", if is_cut { 30 } else { 40 }, :employer),
    ("2026-06-22", 50, :employer),
    ("2026-07-06", 50, :employer),
    ("2026-07-13", 30, :employer),
    ("2026-07-20", 50, :employer),
    ("2026-07-27", 20, :worker),
  ])
  overflowed = if is_cut { "2026-07-06" } else { "2026-06-22" }
  expect account.entry_on(overflowed).outcome.over_ceiling == 10 * 60
  expect account.entry_on("2026-07-27").outcome.deducted == if is_cut { 10 * 60 } else { 0 }
}

// Only the uncut count covers Ann's time off in January.
fn ann(january_4: Hours = 36, march_22: Hours = 30, march_29: Hours = 30) -> List<Row> {
  [
    ("2026-06-01", 50, :employer),
    ("2026-06-08", 30, :employer),
    ("2026-08-10", 50, :employer),
    ("2026-10-26", 50, :employer),
    ("2027-01-04", january_4, :worker),
    ("2027-03-08", 50, :employer),
    ("2027-03-22", march_22, :employer),
    ("2027-03-29", march_29, :worker),
  ]
}

test "time off that was spared and forgiven isn't charged again" {
  is_cut = each(true, false)
  account = career(ann(march_22: if is_cut { 30 } else { 40 }), pay_after_weeks: 20)
  expect account.entry_on("2027-03-01").outcome == Outcome { forgiven: 4 * 60 }
  expect account.entry_on("2027-03-08").balance == Balance { banked: 10 * 60 }
  expect account.entry_on("2027-03-29").outcome
    == if is_cut { Outcome { forgiven: 10 * 60 } } else { Outcome { taken_off: 10 * 60 } }
}

test "nor is it owed by a worker who stays" {
  account = career(ann(), pay_after_weeks: 20, ends: false)
  expect account.balance() == Balance { employer_shortfall: 10 * 60 }
  expect account.may_ask() == 20 * 60
}

test "sparing adds no cover, so time off beyond the later extra hours is deducted" {
  account = career(ann(march_29: 27), pay_after_weeks: 20)
  expect account.entry_on("2027-03-29").outcome == Outcome { forgiven: 10 * 60, deducted: 3 * 60 }
}

test "later extra hours first make up the part that wasn't spared" {
  account = career(ann(january_4: 27), pay_after_weeks: 20)
  expect account.entry_on("2027-01-04").balance
    == Balance { employer_shortfall: 10 * 60, worker_shortfall: 3 * 60 }
  expect account.entry_on("2027-03-08").outcome == Outcome { taken_off: 3 * 60 }
  expect account.entry_on("2027-03-29").outcome == Outcome { forgiven: 10 * 60, deducted: 3 * 60 }
}

test "time off that was spared doesn't use up the next summer's extra hours" {
  rows: List<Row> = [
    ("2026-06-01", 50, :employer),
    ("2026-06-08", 30, :employer),
    ("2026-06-22", 50, :employer),
    ("2026-07-06", 50, :employer),
    ("2026-07-27", 30, :worker),
    ("2027-05-31", 50, :employer),
    ("2027-06-07", 30, :employer),
    ("2027-06-14", 50, :employer),
    ("2027-06-21", 30, :employer),
    ("2027-06-28", 20, :worker),
  ]
  expect career(rows).entry_on("2027-06-28").outcome == Outcome { forgiven: 20 * 60 }
}
