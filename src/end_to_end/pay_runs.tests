// What a series of pay runs pays, deducts and refunds, as the files are corrected between them.
import server/scenarios { CommandResult }
import ../files { record_header }
import ./harness { Books, csv_text, refused, rows_of }

with scenarios

pub fn ann_bo_and_cy(ann: Str = "Ann") -> Books {
  Books(
    ["{ann},2026-06-01,,40", "Bo,2026-06-01,2026-06-22,40", "Cy,2026-06-01,,40"],
    ["{ann},2026-06-01,54,employer", "Bo,2026-06-08,37:30,worker"],
  )
}

// Their run through 2026-06-22.
pub const first_run: List<Text> = [
  "Ann,2026-06-22,4:00,0:00,0:00,0:00,0:00", "Bo,2026-06-22,0:00,0:00,2:30,0:00,0:00",
]

test "each run pays what has fallen due since the last" {
  var books = ann_bo_and_cy()
  books.pay("2026-06-22", first_run)
  books.pay("2026-07-20", ["Ann,2026-07-20,10:00,0:00,0:00,0:00,0:00"])
  books.pay("2026-08-17", [])
}

test "a period can't be run again" {
  var books = ann_bo_and_cy()
  books.pay("2026-06-22", first_run)
  message = "record: Ann: there's a row through 2026-06-22, "
    + "so the next run has to be through a later week"
  expect books.run(each("2026-06-22", "2026-06-15"), "--paid record --payroll")
    == refused(1, message)
}

test "a late row brings back pay, and a corrected one a refund" {
  var books = ann_bo_and_cy()
  books.pay("2026-06-22", first_run)
  books.timesheet = books.timesheet.replace("37:30,worker", "37:30,employer")
  books.timesheet += "Ann,2026-06-15,43,employer\n"
  books.pay("2026-07-20", [
    "Ann,2026-07-20,10:00,3:00,0:00,0:00,0:00", "Bo,2026-07-20,0:00,0:00,0:00,2:30,0:00",
  ])
}

test "a lower ceiling brings back pay, under a name with a comma" {
  var books = ann_bo_and_cy("\"Lee, Ann\"")
  books.pay("2026-06-22", first_run.map(row => row.replace("Ann", "\"Lee, Ann\"")))
  books.ceiling = "6"
  books.pay("2026-07-20", ["\"Lee, Ann\",2026-07-20,6:00,4:00,0:00,0:00,0:00"])
  books.pay("2026-08-17", [])
}

test "a late renewal doesn't pay the bank a second time" {
  var books = Books(["Di,2026-06-01,2026-06-22,40"], ["Di,2026-06-15,48,employer"])
  books.pay("2026-06-22", ["Di,2026-06-22,8:00,0:00,0:00,0:00,0:00"])
  books.contracts += "Di,2026-06-29,,40\n"
  books.pay("2026-07-20", [])
}

test "hours paid ahead are reported once, and later overtime uses them up" {
  var books = ann_bo_and_cy()
  books.pay("2026-06-22", first_run)
  books.pay("2026-07-20", ["Ann,2026-07-20,10:00,0:00,0:00,0:00,0:00"])
  books.timesheet += "Ann,2026-06-15,34,employer\n"
  books.pay("2026-08-17", ["Ann,2026-08-17,0:00,0:00,0:00,0:00,6:00"])
  books.pay("2026-09-14", [])
  books.timesheet += "Ann,2026-09-21,58,employer\n"
  books.pay("2026-10-12", ["Ann,2026-10-12,2:00,0:00,0:00,0:00,0:00"])
}

test "hours paid ahead carry over a gap, and never offset a deduction" {
  var books = Books(["Ed,2026-06-01,2026-06-22,40"], ["Ed,2026-06-01,48,employer"])
  books.pay("2026-06-22", ["Ed,2026-06-22,8:00,0:00,0:00,0:00,0:00"])
  books.contracts += "Ed,2026-08-03,,40\n"
  books.timesheet += "Ed,2026-06-08,29,worker\nEd,2026-08-03,55,employer\n"
  books.pay("2026-07-20", ["Ed,2026-07-20,0:00,0:00,3:00,0:00,8:00"])
  books.pay("2026-08-17", ["Ed,2026-08-17,0:00,0:00,0:00,0:00,3:00"])
  books.pay("2026-09-14", ["Ed,2026-09-14,7:00,0:00,0:00,0:00,0:00"])
}

test "the balances show what was paid ahead by their week" {
  var books =
    Books(["Di,2026-06-01,2026-06-22,40", "Di,2026-06-29,,40"], ["Di,2026-06-15,48,employer"])
  books.record += csv_text(record_header, ["Di,2026-06-22,8:00,0:00,0:00,0:00,0:00"])
  expected = """
    worker  banked  short (employer)  short (worker)  may ask  next payout  in week of  paid ahead
    Di        8:00                 -               -     2:00         8:00  2026-07-13        8:00

    """

  expect books.run("2026-06-29", "--paid record") == CommandResult { stdout: expected }
  expect rows_of(books.run("2026-06-15", "--paid record")) == ["Di 8:00 - - 2:00 8:00 2026-07-13 -"]
}
