import ./helpers { contract, week }

const limits = Limits { ceiling: 100, pay_after_weeks: 3, forgive_after_weeks: 2 }

fn staff() -> List<StaffContract> {
  [
    StaffContract { worker: "Bo", contract: contract(2, none, 1200) },
    StaffContract { worker: "Ann", contract: contract(0, none) },
    StaffContract { worker: "Bo", contract: contract(0, 1) },
    StaffContract { worker: "Cy", contract: contract(3, none) },
  ]
}

fn row(worker: Str, number: Size, worked: WeekMinutes) -> WorkedWeek {
  WorkedWeek { worker, week: week(number), worked, asked_by: :employer }
}

fn balances(timesheet: [WorkedWeek], through: Size) -> Text {
  accounts = settle(staff(), timesheet, limits, week(through))
  accounts.map((worker, account) => "{worker} {account.balance().net()}").join(", ")
}

test "each worker's rows are taken in the calendar's order, up to the chosen week" {
  timesheet = [row("Bo", 2, 1190), row("Ann", 1, 2380), row("Bo", 0, 2550)]
  expect balances(timesheet, through: 1) == "Bo 100, Ann -20"
  expect balances(timesheet, through: 2) == "Bo 90, Ann -20, Cy 0"
  expect balances(timesheet, through: 3) == "Bo 0, Ann 0, Cy 0"
}

test "a hotel may have no staff" { expect settle([], [], limits, week(0)).size == 0 }

test "a stranger's row and a repeated week are refused" {
  expect balances([row("ann", 0, 2400)], 0) fails :refused_week("ann", _, :no_contract)
  expect balances([row("Cy", 0, 2400)], 0) fails :refused_week("Cy", _, :no_contract)
  expect balances(
    [row("Ann", 0, 2460), row("Bo", 0, 2400), row("Ann", 0, 2460)],
    0,
  ) fails :refused_week("Ann", _, :already_settled)
}

test "a bad contract is refused with its worker's name" {
  contracts = staff() + [StaffContract { worker: "Ann", contract: contract(7, 8) }]
  expect settle(contracts, [], limits, week(0)) fails :invalid_contracts("Ann", :overlapping(_))
}
