#!/bin/sh
# Adds the library to another project, as README.md says to. There it runs the demo, and a program
# that makes README.md's other calls and names each type that they take, return or fail with.
set -eu

project=$(cd "$(dirname "$0")/.." && pwd)
stet new payroll tool empty
cd payroll
stet add "$project/src/hours_bank" hotel/hours_bank

sed 's|^import /src/|import hotel/|' "$project/example/demo.stet" > src/main.stet
stet run src/main.stet > printed

diff - printed <<'END'
360 minutes are banked
a manager may ask for 1440 more
360 will be paid in the week of 2026-11-23
END

cat > src/main.stet <<'END'
import hotel/hours_bank/account { Account, Entry, Payout, Refusal }
import hotel/hours_bank/contracts { Contract, Employment, InvalidContracts }
import hotel/hours_bank/hotel { Problem, StaffContract, WorkedWeek }
import hotel/hours_bank/payroll { Mistake, PayRow }
import hotel/hours_bank/terms { Balance, Difference, Limits, Minutes, Outcome, Party }
import hotel/hours_bank/week { Week, WeekMinutes }

fn main() {
  june = Week.read("2026-06-01") else panic("that's a Monday")
  weekly_minutes: WeekMinutes = 2400
  ceiling: Minutes = 60
  limits = Limits { ceiling, pay_after_weeks: 2, forgive_after_weeks: 2 }
  staff = [StaffContract { worker: "Ann", contract: Contract { first_week: june, weekly_minutes } }]
  rows = [WorkedWeek { worker: "Ann", week: june, worked: 2500, asked_by: Party.employer }]

  var ann: Account = copy hotel.settle(staff, rows, limits, june)["Ann"]
  Console.print("{ann.next_payout() == Payout { week: june.plus(2), minutes: 60 }}")
  ann.settle_through(june.plus(2))
  first: Entry = ann.entries[0]
  Console.print("{first.difference == Difference.surplus(100, :employer)}")
  Console.print("{first.outcome == Outcome { over_ceiling: 40 }} {ann.balance() == Balance {}}")

  ann.record(june, 2400, none) catch Refusal(refusal) { Console.print(refusal.message) }
  _ = Employment.new([]) catch InvalidContracts(reason) { Console.print("{reason}") }
  _ = hotel.settle([], rows, limits, june) catch Problem(problem) { Console.print("{problem}") }

  july = june.plus(5)
  accounts = hotel.settle(staff, rows, limits, july)
  record = [PayRow { worker: "Ann", through: june, overtime: 130 }]
  run = payroll.next_run(staff, accounts, record, july)
  Console.print("{run == [PayRow { worker: "Ann", through: july, paid_ahead: 30 }]}")
  Console.print("{payroll.paid_ahead(staff, accounts, record)["Ann"]}")
  _ = payroll.next_run(staff, accounts, run, july) catch Mistake(mistake) {
    Console.print("{mistake}")
  }
}
END
stet run src/main.stet > printed

diff - printed <<'END'
true
true
true true
that week is already entered
there's no contract
Ann, week of 2026-06-01: no contract covers that week
true
30
Ann: there's a row through 2026-07-06, so the next run has to be through a later week
END
