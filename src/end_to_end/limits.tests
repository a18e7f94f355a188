// Answers that would surprise a user, and that README.md gives as limits. If one of these changes,
// change README.md too.
import server/scenarios
import ../files { record_header, timesheet_header }
import ./harness { Books, csv_text, refused, rows_of }

with scenarios

test "more work, or a week corrected to the employer's, can lower overtime" {
  (weeks, overtime) = each(
    ("Ann,2026-06-15,30,worker", "20:00"),
    ("Ann,2026-06-15,30,worker\nAnn,2026-06-08,50,employer", "10:00"),
    ("Ann,2026-06-15,30,employer", "10:00"),
  )

  var books = Books(
    ["Ann,2026-06-01,2026-08-03,40"],
    [
      "Ann,2026-06-01,20,employer",
      weeks,
      "Ann,2026-06-29,50,employer",
      "Ann,2026-08-03,60,employer",
    ],
  )

  books.pay("2026-08-03", ["Ann,2026-08-03,{overtime},0:00,0:00,0:00,0:00"])
}

test "more can be forgiven than was cut" {
  var books = Books(
    ["Ann,2026-06-01,2026-09-21,40"],
    [
      "Ann,2026-06-01,30,employer",
      "Ann,2026-06-08,60,employer",
      "Ann,2026-06-15,20,worker",
      "Ann,2026-08-17,50,employer",
      "Ann,2026-09-14,50,employer",
      "Ann,2026-09-21,30,worker",
    ],
  )

  // The last three cells are what's forgiven, what's deducted and the balance.
  expect rows_of(books.run("2026-09-21", "--statement")) == [
    "Ann 2026-06-01 employer -10:00 - - - - - -10:00",
    "Ann 2026-06-08 employer +20:00 10:00 - - - - 10:00",
    "Ann 2026-06-15 worker -20:00 10:00 - - - - -10:00",
    "Ann 2026-08-10 - - - - - 10:00 - 0:00",
    "Ann 2026-08-17 employer +10:00 - - - - - 10:00",
    "Ann 2026-09-14 employer +10:00 - 10:00 10:00 - - 0:00",
    "Ann 2026-09-21 worker -10:00 - - - 10:00 - 0:00",
  ]
  books.pay("2026-09-21", ["Ann,2026-09-21,20:00,0:00,0:00,0:00,0:00"])
}

test "a mistyped year isn't noticed, in a row or in --through" {
  var books = Books(
    ["Bo,2026-06-01,2026-09-28,40"],
    ["Bo,2026-06-08,30,worker", "Zed,2062-06-05,54,employer"],
  )

  books.pay("2026-06-22", [])
  books.pay("2027-06-21", ["Bo,2027-06-21,0:00,0:00,10:00,0:00,0:00"])
}

test "a new ceiling changes a leaver's pay, and an empty run leaves no date for back pay" {
  var books =
    Books(["Bo,2026-06-01,2026-06-22,40"], ["Bo,2026-06-01,50,employer", "Bo,2026-06-08,30,worker"])

  books.pay("2026-06-22", [])
  books.ceiling = "6"
  books.pay("2027-06-21", ["Bo,2027-06-21,4:00,0:00,4:00,0:00,0:00"], "--since 2027-05-03")
}

fn ann() -> Books {
  Books(["Ann,2026-06-01,,40"], ["Ann,2026-06-01,54,employer"])
}

test "a row that's added by hand goes by the nearest header above it" {
  reordered = "worker,through,deduct,refund,overtime,back_pay,paid_ahead"
  by_hand = "Ann,2026-06-15,0:00,0:00,4:00,0:00,0:00"
  var in_place = Books { ..ann(), record: csv_text(reordered, [by_hand, record_header]) }
  in_place.pay("2026-06-22", [])

  var at_the_end = Books { ..ann(), record: csv_text(reordered, [record_header, by_hand]) }
  at_the_end.pay("2026-06-22", ["Ann,2026-06-22,0:00,4:00,0:00,4:00,0:00"])
}

test "a later header can't be wider than the first" {
  books = Books { ..ann(), record: csv_text(record_header, ["{record_header},note"]) }
  expect books.run("2026-06-22", "--paid record --payroll")
    == refused(1, "record: a row has a different number of cells than the header, on line 2")
}

test "a stray quote can hide a row whose date is in another form" {
  timesheet = csv_text("{timesheet_header},note", [
    `Ann,2026-06-08,43,employer,"`,
    `Ann,15/06/2026,42,employer,"`,
  ])

  expect rows_of(Books { ..ann(), timesheet }.run("2026-06-22"))
    == ["Ann 3:00 - - 7:00 3:00 2026-07-06"]
}

test "a stray quote in the header can hide the only row, if it's closed before the date" {
  timesheet = csv_text("{timesheet_header},\"note", [`Ann",2026-06-08,43,employer`])
  expect rows_of(Books { ..ann(), timesheet }.run("2026-06-22")) == ["Ann - - - 10:00 - -"]
}
