// A record that begins before the timesheet does is refused.
import server/scenarios { CommandResult }
import ../files { record_header }
import ../hours_bank/helpers { week }
import ./harness { Books, csv_text, refused, rows_of }

with scenarios

const staff: List<Text> = ["Ann,2026-06-01,,40", "Bo,2026-06-01,2026-06-22,40"]

// The record has Ann's overtime and Bo's deduction, from rows that this timesheet may have lost.
fn paid_in_july(timesheet: [Text]) -> Books {
  var books = Books(staff, timesheet)
  books.record += "Ann,2026-07-20,14:00,0:00,0:00,0:00,0:00\nBo,2026-07-20,0:00,0:00,2:30,0:00,0:00\n"
  books
}

fn begins_too_early(earliest: Str) -> CommandResult {
  message = "record: the record begins on {earliest}, and the timesheet has no row that early. "
    + "Old rows must stay in the timesheet"
  refused(1, message)
}

test "a fresh timesheet is refused with the old record" {
  books = each(paid_in_july(["Ann,2027-06-07,54,employer"]), paid_in_july([]))
  options = each("", "--payroll", "--since 2027-06-07", "--payroll --since 2027-06-07")
  expect books.run("2027-07-19", "--paid record {options}") == begins_too_early("2026-07-20")
}

test "a fresh timesheet is accepted without the record, or with its old rows back" {
  var books = paid_in_july(["Ann,2027-06-07,54,employer"])
  expect rows_of(books.run("2027-07-19")) == ["Ann - - - 10:00 - -", "Bo - - - - - -"]
  books.timesheet += "Ann,2026-06-01,54,employer\nBo,2026-06-08,37:30,worker\n"
  books.pay("2027-07-19", ["Ann,2027-07-19,14:00,0:00,0:00,0:00,0:00"])
}

test "the record may begin in the timesheet's earliest week, but no sooner" {
  var books = paid_in_july(["Ann,2026-07-20,40,employer"])
  books.pay("2026-08-17", [
    "Ann,2026-08-17,0:00,0:00,0:00,0:00,14:00", "Bo,2026-08-17,0:00,0:00,0:00,2:30,0:00",
  ])

  expect paid_in_july(["Ann,2026-07-27,40,employer"]).run("2026-08-17", "--paid record --payroll")
    == begins_too_early("2026-07-20")

  var empty = Books(staff, [])
  empty.pay("2026-08-17", [])
}

type FewWeeks = Set<WeekNumber> where it.size <= 3
type WeekNumber = Int where 0 <= it <= 5

test "a record is refused just if it begins before the timesheet, and else can take its run" (
  worked: FewWeeks,
  recorded: FewWeeks,
  through: WeekNumber,
) {
  var books = Books(
    ["Ann,2026-06-01,,40", "Bo,2026-06-01,,40"],
    worked.map(number => "Bo,{week(number)},{40 + number * 4},employer"),
  )

  books.record = csv_text(record_header, recorded.map(number => "Ann,{week(number)},1:00,0,0,0,0"))
  balances = books.run("{week(through)}", "--paid record")
  due = books.run("{week(through)}", "--paid record --payroll")
  if recorded.keys().min() is some(first) and worked.all(number => number > first) {
    expect balances == begins_too_early("{week(first)}") and due == balances
  } else {
    expect balances.exit_code == 0
    expect due.exit_code == if recorded.all(number => number < through) { 0 } else { 1 }
    books.record += due.stdout
    expect books.run("2026-07-20", "--paid record --payroll").exit_code == 0
  }
}
