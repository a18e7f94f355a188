import ./helpers { contract, week }
import ./staff { Staff, Summary }

const limits = Limits { ceiling: 100, pay_after_weeks: 3, forgive_after_weeks: 2 }

fn team() -> List<StaffContract> {
  [
    StaffContract { worker: "Bo", contract: contract(2, none, 1200) },
    StaffContract { worker: "Ann", contract: contract(0, none) },
    StaffContract { worker: "Bo", contract: contract(0, 1) },
    StaffContract { worker: "Cy", contract: contract(3, none) },
  ]
}

fn row(worker: Str, number: Size, worked: WeekMinutes) -> WorkedWeek {
  WorkedWeek { worker, week: week(number), worked, asked_by: :employer }
}

fn balances(timesheet: [WorkedWeek], through: Size) -> Text {
  accounts = settle(team(), timesheet, limits, week(through))
  accounts.map((worker, account) => "{worker} {account.balance().net()}").join(", ")
}

test "each worker's rows are taken in the calendar's order, up to the chosen week" {
  timesheet = [row("Bo", 2, 1190), row("Ann", 1, 2380), row("Bo", 0, 2550)]
  expect balances(timesheet, through: 1) == "Bo 100, Ann -20"
  expect balances(timesheet, through: 2) == "Bo 90, Ann -20, Cy 0"
  expect balances(timesheet, through: 3) == "Bo 0, Ann 0, Cy 0"
}

test "a hotel may have no staff" { expect settle([], [], limits, week(0)).size == 0 }

test "a stranger's row and a repeated week are refused" {
  expect balances([row("ann", 0, 2400)], 0) fails :refused_week("ann", _, :no_contract)
  expect balances([row("Cy", 0, 2400)], 0) fails :refused_week("Cy", _, :no_contract)
  expect balances(
    [row("Ann", 0, 2460), row("Bo", 0, 2400), row("Ann", 0, 2460)],
    0,
  ) fails :refused_week("Ann", _, :already_settled)
}

test "a bad contract is refused with its worker's name" {
  contracts = team() + [StaffContract { worker: "Ann", contract: contract(7, 8) }]
  expect settle(contracts, [], limits, week(0)) fails :invalid_contracts("Ann", :overlapping(_))
}

test "a whole staff, with gaps and changes of hours, agrees with the model" (staff: Staff) {
  accounts = settle(staff.contracts(), staff.timesheet(), staff.limits(), week(staff.through))
  expect staff.summaries() == accounts.map((worker, account) => Summary {
    worker,
    entries: account.entries,
    balance: account.balance(),
    may_ask: account.may_ask(),
    next_payout: account.next_payout(),
  })
}

test "in no week does anyone lose more than if the hotel had cut no week short" (staff: Staff) {
  contracts = staff.contracts()
  uncut_timesheet = staff.timesheet().filter(row => {
    row.asked_by != :employer or contracts.any(held => {
      held.worker == row.worker
        and held.contract.first_week <= row.week <= (held.contract.last_week else row.week)
        and row.worked >= held.contract.weekly_minutes
    })
  })

  uncut = settle(contracts, uncut_timesheet, staff.limits(), week(50))
  for worker, account in settle(contracts, staff.timesheet(), staff.limits(), week(50)) {
    for entry in account.entries {
      theirs = uncut[worker].entries.first_where(other => other.week == entry.week)
      expect entry.outcome.deducted <= (theirs?.outcome.deducted else 0)
    }
  }
}

test "one more row is refused just if it's a mistake, wherever it stands" (
  staff: Staff,
  is_second_worker: Bool,
  number: Early,
  asked_by: Party?,
  position: u8,
) {
  worker = if is_second_worker { "w1" } else { "w0" }
  extra = WorkedWeek { worker, week: week(number), worked: 2400, asked_by }
  held = staff.contracts().first_where(row => {
    row.worker == worker
      and row.contract.first_week <= extra.week <= (row.contract.last_week else extra.week)
  })

  var timesheet = staff.timesheet()
  repeats = timesheet.find_where(row => row.worker == worker and row.week == extra.week)
  at = Int(position) % (timesheet.size + 1)
  timesheet.insert(at, extra)

  // Of two rows for one week, it's the later that's the repeat.
  refusal: Refusal? = if number > staff.through {
    none
  } else if held is none {
    :no_contract
  } else if repeats is some(other) and other < at {
    :already_settled
  } else if asked_by is none and held?.contract.weekly_minutes != 2400 {
    :nobody_asked
  } else {
    repeats.map(_ => Refusal.already_settled)
  }

  expect problem_with(staff, timesheet)
    == refusal.map(reason => Problem.refused_week(worker, extra.week, reason))
}

type Early = Int where 0 <= it <= 12

fn problem_with(staff: Staff, timesheet: [WorkedWeek]) -> Problem? {
  _ = settle(staff.contracts(), timesheet, staff.limits(), week(staff.through)) catch problem {
    return problem
  }

  none
}
