// Works out the whole staff's accounts from their contracts and a timesheet.
import ./account { Account, Refusal }
import ./contracts { Contract, Employment, InvalidContracts, are_consistent }
import ./terms { Limits, Party }
import ./week { Week, WeekMinutes }

pub data StaffContract { worker: Text, contract: Contract }

// `asked_by` is only needed if the week differs from the contract.
pub data WorkedWeek { worker: Text, week: Week, worked: WeekMinutes, asked_by: Party? = none }

pub type Problem =
  | invalid_contracts(worker: Text, reason: InvalidContracts)
  | refused_week(worker: Text, week: Week, reason: Refusal)

pub Problem is Shown {
  fn text(self) -> Text {
    match self {
      :invalid_contracts(worker, reason) => "{worker}: {reason}"
      :refused_week(worker, week, reason) => "{worker}, week of {week}: {reason.message}"
    }
  }
}

// Returns each worker's account as it stands when the week `through` ends, in the order in which
// the contracts name them. Both lists may be in any order. Later weeks are left out, and so is
// anyone who won't have begun by the coming week.
pub fn settle(
  contracts: [StaffContract],
  timesheet: [WorkedWeek],
  limits: Limits,
  through: Week,
) -> Map<Text, Account> fails Problem {
  // Each account has its worker's contracts and the hotel's limits, and is settled up to date.
  claim if succeeds {
    every worker, account in result {
      is_opened_from(account, contracts_of(contracts, worker), limits)
        and account.coming_week.number == through.number + 1
    }
  }

  claim if succeeds {
    every row in contracts {
      if row.contract.first_week.number <= through.number + 1 { result.has(row.worker) }
    }
  }

  // Each row is in its own worker's account, and no account has a difference without a row.
  claim if succeeds {
    every row in timesheet {
      if row.week <= through { is_entered(row, result) }
    }
  }

  claim if succeeds {
    every worker, account in result { has_only(account, worker, timesheet) }
  }

  var accounts = open_accounts(contracts, limits)
  var rows = timesheet.filter(row => row.week <= through)
  rows.sort_by_int(row => row.week.number)
  for at, row in rows {
    invariant every worker, account in accounts {
      is_opened_from(account, contracts_of(contracts, worker), limits)
    }

    invariant every held in contracts { accounts.has(held.worker) }
    invariant every _, account in accounts {
      account.weeks.size == 0 or account.coming_week.number <= through.number + 1
    }

    invariant every done in rows[..at] { is_entered(done, accounts) }
    invariant every worker, account in accounts { has_only(account, worker, timesheet) }

    edit account =
      accounts.get(row.worker) else fail :refused_week(row.worker, row.week, :no_contract)
    account.record(row.week, row.worked, row.asked_by) catch reason {
      fail :refused_week(row.worker, row.week, reason)
    }
  }

  prove every row in timesheet {
    if row.week <= through { is_entered(row, accounts) }
  }

  accounts.retain((_, account) => account.employment.first_week() <= through.plus(1))
  prove every row in timesheet {
    if row.week <= through { is_entered(row, accounts) }
  }

  for _, edit account in accounts {
    invariant every row in timesheet {
      if row.week <= through { is_entered(row, accounts) }
    }

    account.settle_through(through)
  }

  accounts
}

fn open_accounts(contracts: [StaffContract], limits: Limits) -> Map<Text, Account> fails Problem {
  claim if succeeds {
    every row in contracts { result.has(row.worker) }
  }

  claim if succeeds {
    every worker, account in result {
      is_opened_from(account, contracts_of(contracts, worker), limits) and account.weeks.size == 0
    }
  }

  var accounts = Map<Text, Account>()
  for worker, theirs in contracts.group_by(row => row.worker) {
    invariant every name, account in accounts {
      is_opened_from(account, contracts_of(contracts, name), limits) and account.weeks.size == 0
    }

    prove theirs == contracts.filter(row => row.worker == worker)
    prove theirs.map(row => row.contract) == contracts_of(contracts, worker)
    employment = Employment.new(theirs.map(row => row.contract)) catch reason {
      fail :invalid_contracts(worker, reason)
    }

    accounts[worker] = Account.new(employment, limits)
  }

  accounts
}

spec fn contracts_of(contracts: [StaffContract], worker: Str) -> [Contract] {
  contracts.filter(row => row.worker == worker).map(row => row.contract)
}

spec fn is_opened_from(account: Account, contracts: [Contract], limits: Limits) -> Bool {
  is_permutation(account.employment.in_order, contracts) and account.bank.actual.limits == limits
}

spec fn is_entered(row: WorkedWeek, accounts: Map<Text, Account>) -> Bool {
  accounts.get(row.worker) is some(account)
    and row.week < account.coming_week
    and account.shows(row.week, row.worked, row.asked_by)
}

spec fn has_only(account: Account, worker: Str, timesheet: [WorkedWeek]) -> Bool {
  every number: Int {
    account.difference_in(number) is :even
      or any row in timesheet { row.worker == worker and row.week.number == number }
  }
}
