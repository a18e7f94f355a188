// What `--since` leaves out of each output, and what it mustn't.
import server/scenarios { CommandResult, run_command }
import ./harness { Books, rows_of }

with scenarios

// Bo leaves on 06-22 and Cy on 06-29. Di leaves on 06-08, but will be back in September.
fn summer() -> Books {
  Books(
    [
      "Ann,2026-06-01,,40",
      "Bo,2026-06-01,2026-06-22,40",
      "Cy,2026-06-01,2026-06-29,40",
      "Di,2026-06-01,2026-06-08,40",
      "Di,2026-09-07,,40",
    ],
    [
      "Ann,2026-06-01,54,employer",
      "Ann,2026-06-15,38,worker",
      "Ann,2026-07-06,43,employer",
      "Bo,2026-06-08,37:30,worker",
      "Cy,2026-06-15,44,employer",
      "Di,2026-06-01,42,employer",
    ],
  )
}

test "--since leaves out just those whose contracts all ended before it" {
  (since, others) = each(("2026-06-22", "Bo Cy Di"), ("2026-06-29", "Cy Di"), ("2026-07-06", "Di"))
  rows = rows_of(summer().run("2026-07-06", "--since {since}"))
  expect rows[0] == "Ann 3:00 - - 7:00 3:00 2026-08-03"
  expect rows[1..] == others.words().map(worker => "{worker} - - - - - -")
}

test "the statement begins at --since, with the balances that earlier weeks left" {
  expected = """
    worker  week of     asked by  hours  taken off  over ceiling  paid out  forgiven  deducted  balance
    Ann     2026-06-15  worker    -2:00       2:00             -         -         -         -     8:00
    Bo      2026-06-22  -             -          -             -         -         -      2:30     0:00
    Cy      2026-06-15  employer  +4:00          -             -         -         -         -     4:00

    """

  expect summer().run("2026-06-22", "--since 2026-06-15 --statement")
    == CommandResult { stdout: expected }
}

test "--since goes with pay runs, and with what's paid ahead" {
  var books = summer()
  books.pay(
    "2026-06-22",
    [
      "Ann,2026-06-22,4:00,0:00,0:00,0:00,0:00", "Bo,2026-06-22,0:00,0:00,2:30,0:00,0:00",
      "Di,2026-06-22,2:00,0:00,0:00,0:00,0:00",
    ],
    "--since 2026-06-15",
  )
  expect rows_of(books.run("2026-07-20", "--paid record --since 2026-07-06"))
    == ["Ann 3:00 - - 7:00 3:00 2026-08-03 -", "Di - - - - - - -"]
  books.pay(
    "2026-07-20",
    ["Ann,2026-07-20,8:00,0:00,0:00,0:00,0:00", "Cy,2026-07-20,4:00,0:00,0:00,0:00,0:00"],
    "--since 2026-06-29",
  )
  expect rows_of(books.run("2026-07-20", "--paid record --since 2026-07-06"))
    == ["Ann 3:00 - - 7:00 3:00 2026-08-03 -", "Di - - - - - - -"]
}

test "a run still settles with those who left before --since" {
  since = "--since 2026-07-06"
  var books = summer()
  books.pay(
    "2026-07-06",
    [
      "Ann,2026-07-06,12:00,0:00,0:00,0:00,0:00", "Bo,2026-07-06,0:00,0:00,2:30,0:00,0:00",
      "Cy,2026-07-06,4:00,0:00,0:00,0:00,0:00", "Di,2026-07-06,2:00,0:00,0:00,0:00,0:00",
    ],
    since,
  )

  books.timesheet = books.timesheet.replace("37:30,worker", "37:30,employer")
  books.pay("2026-07-13", ["Bo,2026-07-13,0:00,0:00,0:00,2:30,0:00"], since)
  books.timesheet = books.timesheet.replace(",44,", ",45,")
  books.pay("2026-07-20", ["Cy,2026-07-20,0:00,1:00,0:00,0:00,0:00"], since)
  books.timesheet = books.timesheet.replace(",45,", ",42,")
  books.pay("2026-07-27", ["Cy,2026-07-27,0:00,0:00,0:00,0:00,3:00"], since)
  books.pay("2026-08-03", ["Ann,2026-08-03,3:00,0:00,0:00,0:00,0:00"], since)

  // The balances leave Cy out, although he was paid ahead.
  expect rows_of(books.run("2026-08-03", "--paid record {since}"))
    == ["Ann - - - 10:00 - - -", "Di - - - - - - -"]
}

test "if --since leaves everyone out, the header is printed alone" {
  bo = each("Bo", "Bo with a name that would widen the table")
  books = Books(["{bo},2026-06-01,2026-06-22,40"], ["{bo},2026-06-08,37:30,worker"])
  expect books.run("2026-07-06", "--since 2026-06-29") == CommandResult {
    stdout: "worker  banked  short (employer)  short (worker)  may ask  next payout  in week of\n",
  }

  expect books.run("2026-07-06", "--since 2026-06-29 --statement") == CommandResult {
    stdout: "worker  week of  asked by  hours  taken off  over ceiling  paid out  forgiven  "
      + "deducted  balance\n",
  }
}

test "a mistake about someone whom --since leaves out is still refused" {
  (contract, row, recorded, options) = each(
    ("", "Bo,2026-06-08,37:30,worker\n", "", ""),
    ("", "Bo,2026-06-08,37:30,worker\n", "", "--statement"),
    ("bo,2026-09-07,,40\n", "", "", ""),
    ("Bo,2026-06-08,2026-06-15,40\n", "", "", ""),
    ("", "", "Bo,2026-06-22,0:00,0:00,0:00,0:01,0:00\n", "--paid record"),
    ("", "", "Bo,2026-07-06,0:00,0:00,2:30,0:00,0:00\n", "--paid record --payroll"),
  )

  var books = summer()
  books.contracts += contract
  books.timesheet += row
  books.record += recorded
  expect books.run("2026-07-06", "--since 2026-06-29 {options}")
    == CommandResult { exit_code: 1, stderr: books.run("2026-07-06", options).stderr }
}

test "--since has to be a Monday, and no later than --through" {
  (since, message) = each(
    ("2026-07-13", "--since can't be later than --through"),
    ("2026-06-30", "must be the date of a Monday"),
  )

  options = each("", "--statement", "--paid record", "--paid record --payroll")
  answer = summer().run("2026-07-06", "--since {since} {options}")
  expect answer.exit_code == 2 and answer.stdout == "" and answer.stderr.contains(message)
}

test "--help has --since" {
  summer().on_machine(() => {
    expect run_command("--help").stdout.contains("--since MONDAY")
  })
}
