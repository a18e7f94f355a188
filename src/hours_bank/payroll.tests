import ./helpers { contract, week }
import ./hotel { WorkedWeek }
import ./terms { Limits }

// Ann earns 40 minutes in week 0 and 60 in week 2. Bo's 30 are deducted when he leaves in week 1,
// and Cy begins in week 9.
fn team() -> List<StaffContract> {
  [
    StaffContract { worker: "Cy", contract: contract(9, none) },
    StaffContract { worker: "Bo", contract: contract(0, 1) },
    StaffContract { worker: "Ann", contract: contract(0, none) },
  ]
}

fn accounts_through(number: Size) -> Map<Text, Account> {
  timesheet = [
    WorkedWeek { worker: "Ann", week: week(0), worked: 2500, asked_by: :employer },
    WorkedWeek { worker: "Bo", week: week(0), worked: 2370, asked_by: :worker },
  ]
  limits = Limits { ceiling: 60, pay_after_weeks: 2, forgive_after_weeks: 2 }
  hotel.settle(team(), timesheet, limits, week(number))
}

fn ahead(record: [PayRow], through: Size) -> Text {
  amounts = paid_ahead(team(), accounts_through(through), record)
  amounts.map((worker, minutes) => "{worker} {minutes}").join(", ")
}

fn row(worker: Str, number: Size) -> PayRow { PayRow { worker, through: week(number) } }

test "paid ahead is how far the rows so far exceed what's earned" {
  record = [
    PayRow { ..row("Ann", 3), overtime: 15 },
    PayRow { ..row("Ann", 1), overtime: 50, back_pay: 40, deduct: 7, paid_ahead: 999 },
    PayRow { ..row("Cy", 1), overtime: 5 },
  ]
  expect ahead(record, through: 0) == "Bo 0, Ann 0"
  expect ahead(record, through: 1) == "Bo 0, Ann 50"
  expect ahead(record, through: 2) == "Bo 0, Ann 0"
  expect ahead(record, through: 8) == "Cy 5, Bo 0, Ann 5"
}

test "a mistake in the record is refused, whatever its date" {
  through = each(0, 9)
  deduction = PayRow { ..row("Bo", 5), deduct: 30 }
  expect ahead([row("ann", 4)], through) fails :no_contract("ann")
  expect ahead([row("Cy", 4), deduction, row("Cy", 4)], through) fails :repeated("Cy", _)
  expect ahead([PayRow { ..row("Bo", 4), refund: 31 }, deduction], through) fails :over_refunded(
    "Bo"
  )
  _ = ahead([PayRow { ..row("Bo", 4), refund: 30 }, deduction], through)
}

test "totals that no row could hold are refused" {
  most = Minutes.largest()
  huge = each(PayRow { ..row("Bo", 0), back_pay: most }, PayRow { ..row("Bo", 0), deduct: most })
  expect ahead([huge], through: 0) == "Bo {huge.back_pay}, Ann 0"
  record = List.filled_by(each(2, 300), number => PayRow { ..huge, through: week(number) })
  expect ahead(record, through: 0) fails :too_large("Bo")
}
