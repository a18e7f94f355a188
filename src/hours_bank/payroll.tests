import ./helpers { contract, week }
import ./hotel { WorkedWeek }
import ./staff { Staff }
import ./terms { Limits }

// Ann earns 40 minutes in week 0 and 60 in week 2. Bo's 30 are deducted when he leaves in week 1,
// and Cy begins in week 9.
fn team() -> List<StaffContract> {
  [
    StaffContract { worker: "Cy", contract: contract(9, none) },
    StaffContract { worker: "Bo", contract: contract(0, 1) },
    StaffContract { worker: "Ann", contract: contract(0, none) },
  ]
}

fn accounts_through(number: Size) -> Map<Text, Account> {
  timesheet = [
    WorkedWeek { worker: "Ann", week: week(0), worked: 2500, asked_by: :employer },
    WorkedWeek { worker: "Bo", week: week(0), worked: 2370, asked_by: :worker },
  ]
  limits = Limits { ceiling: 60, pay_after_weeks: 2, forgive_after_weeks: 2 }
  hotel.settle(team(), timesheet, limits, week(number))
}

fn ahead(record: [PayRow], through: Size) -> Text {
  amounts = paid_ahead(team(), accounts_through(through), record)
  amounts.map((worker, minutes) => "{worker} {minutes}").join(", ")
}

fn row(worker: Str, number: Size) -> PayRow { PayRow { worker, through: week(number) } }

test "paid ahead is how far the rows so far exceed what's earned" {
  record = [
    PayRow { ..row("Ann", 3), overtime: 15 },
    PayRow { ..row("Ann", 1), overtime: 50, back_pay: 40, deduct: 7, paid_ahead: 999 },
    PayRow { ..row("Cy", 1), overtime: 5 },
  ]
  expect ahead(record, through: 0) == "Bo 0, Ann 0"
  expect ahead(record, through: 1) == "Bo 0, Ann 50"
  expect ahead(record, through: 2) == "Bo 0, Ann 0"
  expect ahead(record, through: 8) == "Cy 5, Bo 0, Ann 5"
}

test "a mistake in the record is refused, whatever its date" {
  through = each(0, 9)
  deduction = PayRow { ..row("Bo", 5), deduct: 30 }
  expect ahead([row("ann", 4)], through) fails :no_contract("ann")
  expect ahead([row("Cy", 4), deduction, row("Cy", 4)], through) fails :repeated("Cy", _)
  expect ahead([PayRow { ..row("Bo", 4), refund: 31 }, deduction], through) fails :over_refunded(
    "Bo"
  )
  _ = ahead([PayRow { ..row("Bo", 4), refund: 30 }, deduction], through)
}

test "totals that no row could hold are refused" {
  most = Minutes.largest()
  huge = each(PayRow { ..row("Bo", 0), back_pay: most }, PayRow { ..row("Bo", 0), deduct: most })
  expect ahead([huge], through: 0) == "Bo {huge.back_pay}, Ann 0"
  record = List.filled_by(each(2, 300), number => PayRow { ..huge, through: week(number) })
  expect ahead(record, through: 0) fails :too_large("Bo")
}

fn run(record: [PayRow], through: Size) -> List<PayRow> {
  next_run(team(), accounts_through(through), record, week(through))
}

test "the first run has no back pay, and no row for someone with nothing due" {
  expect run([], through: 2)
    == [PayRow { ..row("Bo", 2), deduct: 30 }, PayRow { ..row("Ann", 2), overtime: 100 }]
}

test "back pay goes by the record's latest date, whoever's row has it" {
  record = [PayRow { ..row("Bo", 1), deduct: 30 }, PayRow { ..row("Ann", 0), overtime: 15 }]
  expect run(record, through: 2) == [PayRow { ..row("Ann", 2), overtime: 60, back_pay: 25 }]
}

test "someone who hasn't begun is refunded, and keeps what was paid ahead" {
  record = run([], through: 2) + [PayRow { ..row("Cy", 1), overtime: 20, deduct: 5 }]
  expect run(record, through: 3) == [PayRow { ..row("Cy", 3), refund: 5, paid_ahead: 20 }]
}

test "paid ahead is compared with the worker's latest row, wherever that stands" {
  older = PayRow { ..row("Cy", 0), overtime: 20, paid_ahead: 20 }
  newer = PayRow { ..row("Cy", 1), paid_ahead: each(0, 20, 21) }
  record = run([], through: 2) + if each(true, false) { [older, newer] } else { [newer, older] }
  expect run(record, through: 3).map(row => row.paid_ahead)
    == [20].filter(_ => newer.paid_ahead != 20)
}

test "a run has to be later than every row" {
  expect run([row("Ann", 0), row("Cy", 3)], through: each(2, 3)) fails :already_run("Cy", _)
  expect run([row("cy", 3)], through: 2) fails :no_contract("cy")
}

// A run as README.md's table of its columns gives it, from the model's statements and the whole
// record.
fn model_run(staff: Staff, record: [PayRow]) -> List<PayRow> {
  var workers = List<Text>(), rows = List<PayRow>()
  for held in staff.contracts() { workers.push_unique(held.worker) }
  by_date = record.sorted_by(row => row.through)
  summaries = staff.summaries()
  for worker in workers {
    var unpaid = 0, unpaid_before = 0, untaken = 0, was_ahead = 0
    for entry in summaries.filter(one => one.worker == worker).flat_map(one => one.entries) {
      minutes = entry.outcome.over_ceiling + entry.outcome.paid_out
      unpaid += minutes
      if record.any(row => entry.week <= row.through) { unpaid_before += minutes }
      untaken += entry.outcome.deducted
    }

    for row in by_date.filter(row => row.worker == worker) {
      unpaid -= row.overtime + row.back_pay
      unpaid_before -= row.overtime + row.back_pay
      untaken += row.refund - row.deduct
      was_ahead = row.paid_ahead
    }

    var next = row(worker, staff.through)
    if unpaid_before > 0 { next.back_pay = unpaid_before }
    if unpaid > 0 { next.overtime = unpaid - next.back_pay } else { next.paid_ahead = -unpaid }
    if untaken > 0 { next.deduct = untaken } else { next.refund = -untaken }
    if unpaid > 0 or untaken != 0 or next.paid_ahead != was_ahead { rows.push(next) }
  }

  rows
}

type Drafts = List<Staff> where it.size <= 5

// Before each run, the files and limits are corrected to those of another drawn staff.
fn corrections(drafts: Drafts) -> List<Staff> {
  var staffs = drafts.sorted_by(staff => staff.careers.size)
  for at, edit staff in staffs { staff.through = at * 6 + staff.through % 6 }
  staffs
}

test "runs agree with the model, however the files are corrected" (drafts: Drafts) {
  var record = List<PayRow>()
  for staff in corrections(drafts) {
    accounts =
      hotel.settle(staff.contracts(), staff.timesheet(), staff.limits(), week(staff.through))
    rows = next_run(staff.contracts(), accounts, record, week(staff.through))
    expect rows == model_run(staff, record)
    record = staff.shuffled(record + rows)

    for worker, minutes in paid_ahead(staff.contracts(), accounts, record) {
      theirs = record.filter(row => row.worker == worker)
      outcomes = accounts[worker].entries.map(entry => entry.outcome)
      expect minutes == (theirs.max_by(row => row.through)?.paid_ahead else 0)
      expect theirs.sum(row => row.overtime + row.back_pay) - minutes
        == outcomes.sum(outcome => outcome.over_ceiling + outcome.paid_out)
      expect theirs.sum(row => row.deduct - row.refund) == outcomes.sum(outcome => outcome.deducted)
    }
  }
}
