// Works out the whole staff's accounts from their contracts and a timesheet.

pub module

import ./account { Account, Refusal }
import ./contracts { Contract, Employment, InvalidContracts, are_consistent }
import ./terms { Limits, Party }
import ./week { Week, WeekMinutes }

pub data StaffContract { worker: Text, contract: Contract }

// `asked_by` is only needed if the week differs from the contract.
pub data WorkedWeek { worker: Text, week: Week, worked: WeekMinutes, asked_by: Party? = none }

pub type Problem =
  | invalid_contracts(worker: Text, reason: InvalidContracts)
  | refused_week(worker: Text, week: Week, reason: Refusal)

pub Problem is Shown {
  fn text(self) -> Text {
    match self {
      :invalid_contracts(worker, reason) => "{worker}: {reason}"
      :refused_week(worker, week, reason) => "{worker}, week of {week}: {reason.message}"
    }
  }
}

// Returns each worker's account as it stands when the week `through` ends, in the order in which
// the contracts name them. Both lists may be in any order. Later weeks are left out, and so is
// anyone who won't have begun by the coming week.
pub fn settle(
  contracts: [StaffContract],
  timesheet: [WorkedWeek],
  limits: Limits,
  through: Week,
) -> Map<Text, Account> fails Problem {
  // Mistakes are refused, and nothing else is.
  claim succeeds
    == (have_no_clash(contracts)
      and can_enter(timesheet.filter(row => row.week <= through), contracts))

  // Each account has its worker's contracts and the hotel's limits, and is settled up to date.
  claim if succeeds {
    every worker, account in result {
      is_opened_from(account, contracts_of(contracts, worker), limits)
        and account.coming_week.number == through.number + 1
    }
  }

  claim if succeeds {
    every row in contracts {
      if row.contract.first_week.number <= through.number + 1 { result.has(row.worker) }
    }
  }

  // Each row is in its own worker's account, and no account has a difference without a row.
  claim if succeeds {
    every row in timesheet {
      if row.week <= through { is_entered(row, result) }
    }
  }

  claim if succeeds {
    every worker, account in result { has_only(account, worker, timesheet) }
  }

  var accounts = open_accounts(contracts, limits)
  var rows = timesheet.filter(row => row.week <= through)
  rows.sort_by_int(row => row.week.number)
  enter_rows(edit accounts, rows)

  // The claims speak of the contracts and the timesheet, and `enter_rows` just of the sorted rows.
  prove every worker, account in accounts {
    is_opened_from(account, contracts_of(contracts, worker), limits)
      and has_only(account, worker, timesheet)
  }

  bring_up_to_date(edit accounts, through)
  accounts
}

fn open_accounts(contracts: [StaffContract], limits: Limits) -> Map<Text, Account> fails Problem {
  claim succeeds == have_no_clash(contracts)
  claim if succeeds {
    every row in contracts { result.has(row.worker) }
  }

  claim if succeeds {
    every worker, account in result {
      is_opened_from(account, contracts_of(contracts, worker), limits) and account.weeks.size == 0
    }
  }

  // A row fits the accounts just if it fits the contracts, although an account sorts its own.
  claim if succeeds {
    every row: WorkedWeek {
      fits(row, result) == is_under(row, contracts_of(contracts, row.worker))
    }
  } by {
    if result.get(row.worker) is some(account) {
      permutation_has_same_items(account.employment.in_order, contracts_of(contracts, row.worker))
    }
  }

  // An account begins no later than any of its worker's contracts.
  claim if succeeds {
    every row in contracts {
      result.get(row.worker) is some(account)
        and account.employment.in_order[0].first_week <= row.contract.first_week
    }
  } by {
    prove contracts_of(contracts, row.worker).has(row.contract)
    if result.get(row.worker) is some(account) {
      permutation_has_same_items(account.employment.in_order, contracts_of(contracts, row.worker))
    }
  }

  var accounts = Map<Text, Account>()
  for worker, theirs in contracts.group_by(row => row.worker) {
    invariant every name, account in accounts {
      is_opened_from(account, contracts_of(contracts, name), limits) and account.weeks.size == 0
    }

    prove theirs.map(row => row.contract) == contracts_of(contracts, worker)
    employment = Employment.new(theirs.map(row => row.contract)) catch reason {
      fail :invalid_contracts(worker, reason)
    }

    accounts[worker] = Account.new(employment, limits)
  }

  accounts
}

fn enter_rows(edit accounts: Map<Text, Account>, rows: [WorkedWeek]) fails Problem {
  proved require every j in 0..rows.size {
    every i in 0..j { rows[i].week <= rows[j].week }
  }

  proved require every _, account in accounts { account.weeks.size == 0 }
  claim succeeds == (has_no_repeat(rows) and every row in rows { fits(row, old accounts) })
  claim if succeeds { are_filled(accounts, old accounts, rows) }

  for at, row in rows {
    invariant has_no_repeat(rows[..at])
    invariant every done in rows[..at] { fits(done, old accounts) }
    invariant are_filled(accounts, old accounts, rows[..at])

    prove fits(row, accounts) == fits(row, old accounts)
    edit account =
      accounts.get(row.worker) else fail :refused_week(row.worker, row.week, :no_contract)
    account.record(row.week, row.worked, row.asked_by) catch reason {
      fail :refused_week(row.worker, row.week, reason)
    }
  }
}

// Drops those who won't have begun by the coming week, and lets time pass for the rest.
fn bring_up_to_date(edit accounts: Map<Text, Account>, through: Week) {
  claim every worker, before in old accounts {
    accounts.has(worker) == (before.employment.in_order[0].first_week.number <= through.number + 1)
  }

  claim every worker, account in accounts {
    (old accounts).get(worker) is some(before) and has_waited(account, before, through)
  }

  accounts.retain((_, account) => account.employment.first_week() <= through.plus(1))
  for _, edit account in accounts { account.settle_through(through) }
}

// The account is as it was `before`, except that the weeks up to this one have passed.
spec fn has_waited(account: Account, before: Account, through: Week) -> Bool {
  identical(account.employment, before.employment)
    and account.bank.actual.limits == before.bank.actual.limits
    and account.coming_week.number == max(before.coming_week.number, through.number + 1)
    and every number: Int {
      account.difference_in(number) == before.difference_in(number)
    }
}

// All of the worker's contracts ended before this week.
pub spec fn has_left_before(worker: Str, week: Week, contracts: [StaffContract]) -> Bool {
  every row in contracts {
    if row.worker == worker { row.contract.last_week is some(last) and last < week }
  }
}

pub proof fn account_ends_with_contracts(
  account: Account,
  worker: Str,
  week: Week,
  contracts: [StaffContract],
) {
  require is_permutation(account.employment.in_order, contracts_of(contracts, worker))
  claim account.employment.ends_before(week) == has_left_before(worker, week, contracts)

  prove every row in contracts {
    if row.worker == worker { contracts_of(contracts, worker).has(row.contract) }
  }
}

// These are the accounts that were `opened`, with just these rows entered.
spec fn are_filled(
  accounts: Map<Text, Account>,
  opened: Map<Text, Account>,
  rows: [WorkedWeek],
) -> Bool {
  every worker, _ in opened { accounts.has(worker) }
    and every worker, account in accounts {
      opened.get(worker) is some(fresh)
        and identical(account.employment, fresh.employment)
        and account.bank.actual.limits == fresh.bank.actual.limits
    }
    and every row in rows { is_entered(row, accounts) }
    and every worker, account in accounts { has_only(account, worker, rows) }
    and every worker, account in accounts {
      account.weeks.size == 0 or any row in rows {
        row.worker == worker and row.week.number + 1 == account.coming_week.number
      }
    }
}

spec fn fits(row: WorkedWeek, accounts: Map<Text, Account>) -> Bool {
  accounts.get(row.worker) is some(account) and is_under(row, account.employment.in_order)
}

spec fn has_no_repeat(rows: [WorkedWeek]) -> Bool {
  every j in 0..rows.size {
    every i in 0..j {
      rows[i].worker != rows[j].worker or rows[i].week != rows[j].week
    }
  }
}

// One of the contracts covers the row's week, and the row says who asked if it differs from that.
spec fn is_under(row: WorkedWeek, contracts: [Contract]) -> Bool {
  any contract in contracts {
    contract.covers(row.week.number)
      and (row.worked == contract.weekly_minutes or row.asked_by is not none)
  }
}

spec fn contracts_of(contracts: [StaffContract], worker: Str) -> [Contract] {
  contracts.filter(row => row.worker == worker).map(row => row.contract)
}

spec fn have_no_clash(contracts: [StaffContract]) -> Bool {
  every row in contracts { are_consistent(contracts_of(contracts, row.worker)) }
}

spec fn can_enter(rows: [WorkedWeek], contracts: [StaffContract]) -> Bool {
  has_no_repeat(rows) and every row in rows { is_under(row, contracts_of(contracts, row.worker)) }
}

spec fn is_opened_from(account: Account, contracts: [Contract], limits: Limits) -> Bool {
  is_permutation(account.employment.in_order, contracts) and account.bank.actual.limits == limits
}

spec fn is_entered(row: WorkedWeek, accounts: Map<Text, Account>) -> Bool {
  accounts.get(row.worker) is some(account)
    and row.week < account.coming_week
    and account.shows(row.week, row.worked, row.asked_by)
}

// The account has a difference only in weeks for which the worker has a row.
spec fn has_only(account: Account, worker: Str, timesheet: [WorkedWeek]) -> Bool {
  every number: Int {
    account.difference_in(number) is :even
      or any row in timesheet { row.worker == worker and row.week.number == number }
  }
}
