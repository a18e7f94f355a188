// Works out the whole staff's accounts from their contracts and a timesheet.
import ./account { Account, Refusal }
import ./contracts { Contract, Employment, InvalidContracts }
import ./terms { Limits, Party }
import ./week { Week, WeekMinutes }

pub data StaffContract { worker: Text, contract: Contract }

// `asked_by` is only needed if the week differs from the contract.
pub data WorkedWeek { worker: Text, week: Week, worked: WeekMinutes, asked_by: Party? = none }

pub type Problem =
  | invalid_contracts(worker: Text, reason: InvalidContracts)
  | refused_week(worker: Text, week: Week, reason: Refusal)

pub Problem is Shown {
  fn text(self) -> Text {
    match self {
      :invalid_contracts(worker, reason) => "{worker}: {reason}"
      :refused_week(worker, week, reason) => "{worker}, week of {week}: {reason.message}"
    }
  }
}

// Returns each worker's account as it stands when the week `through` ends, in the order in which
// the contracts name them. Both lists may be in any order. Later weeks are left out, and so is
// anyone who won't have begun by the coming week.
pub fn settle(
  contracts: [StaffContract],
  timesheet: [WorkedWeek],
  limits: Limits,
  through: Week,
) -> Map<Text, Account> fails Problem {
  var accounts = open_accounts(contracts, limits)
  var rows = timesheet.filter(row => row.week <= through)
  rows.sort_by_int(row => row.week.number)
  for row in rows {
    edit account =
      accounts.get(row.worker) else fail :refused_week(row.worker, row.week, :no_contract)
    account.record(row.week, row.worked, row.asked_by) catch reason {
      fail :refused_week(row.worker, row.week, reason)
    }
  }

  accounts.retain((_, account) => account.employment.first_week() <= through.plus(1))
  for _, edit account in accounts { account.settle_through(through) }
  accounts
}

fn open_accounts(contracts: [StaffContract], limits: Limits) -> Map<Text, Account> fails Problem {
  var accounts = Map<Text, Account>()
  for worker, theirs in contracts.group_by(row => row.worker) {
    employment = Employment.new(theirs.map(row => row.contract)) catch reason {
      fail :invalid_contracts(worker, reason)
    }

    accounts[worker] = Account.new(employment, limits)
  }

  accounts
}
