// Runs the command on the example, and with the mistakes that each exit code stands for. The other
// tests of the whole command are in end_to_end/, by topic.
import server/scenarios { CommandResult, run_command, write_file }
import ./end_to_end/harness { Ascii, Books, csv_text, damaged, refused }
import ./files { timesheet_header }

with scenarios

const example_contracts: [u8] = embed "../example/contracts.csv"
const example_timesheet: [u8] = embed "../example/timesheet.csv"
const example_statement: [u8] = embed "../example/statement.txt"

// The example's files, with the limits that README.md gives it.
fn example() -> Books {
  Books {
    contracts: example_contracts.utf8_lossy(),
    timesheet: example_timesheet.utf8_lossy(),
    ceiling: "30",
    pay_after: 20,
  }
}

test "the example's balances" {
  expected = """
    worker  banked  short (employer)  short (worker)  may ask  next payout  in week of
    Ann       4:00                 -               -    26:00         4:00  2026-12-21
    Bo           -                 -               -        -            -  -
    Cy           -              4:00               -    34:00            -  -

    """

  expect example().run("2026-11-30") == CommandResult { stdout: expected }
}

test "the example's statement" {
  expect example().run("2026-11-30", "--statement")
    == CommandResult { stdout: example_statement.utf8_lossy() }
}

test "the README's two periods" {
  var books = example()
  books.pay("2026-09-28", [
    "Ann,2026-09-28,4:30,0:00,0:00,0:00,0:00", "Bo,2026-09-28,0:00,0:00,2:00,0:00,0:00",
  ])

  books.timesheet = books.timesheet.replace("30:30,worker", "30:30,employer")
  books.timesheet += "Ann,2026-08-10,43,employer\n"
  books.pay("2026-11-30", [
    "Ann,2026-11-30,13:00,3:00,0:00,0:00,0:00", "Bo,2026-11-30,0:00,0:00,0:00,2:00,0:00",
  ])
}

test "a mistake in a file is named, and nothing is reported" {
  (row, message) = each(
    (
      "Ann,2026-06-01,30,",
      "Ann, week of 2026-06-01: the hours differ from the contract's, so say who asked",
    ),
    (
      "Ann,2026-06-01,7.5,worker",
      "timesheet: worked: must be hours, such as 40 or 38:30, on line 2",
    ),
  )

  books = Books { ..example(), timesheet: csv_text(timesheet_header, [row]) }
  expect books.run("2026-11-30") == refused(1, message)
}

test "a mistake in the contracts or the weeks is named with its worker" {
  (contract, row, message) = each(
    ("Di,2026-06-08,2026-06-01,40", "", "Di: the contract from 2026-06-08 ends before it begins"),
    ("Bo,2026-09-21,,40", "", "Bo: the contract from 2026-09-21 overlaps another"),
    ("", "Bo,2026-09-28,40,", "Bo, week of 2026-09-28: no contract covers that week"),
    ("", "Cy,2026-11-30,20,", "Cy, week of 2026-11-30: that week is already entered"),
    ("", "cy,2026-11-23,20,", "cy, week of 2026-11-23: no contract covers that week"),
  )

  var books = example()
  books.contracts += contract
  books.timesheet += row
  expect books.run("2026-11-30") == refused(1, message)
}

test "the timesheet's mistakes come first, then an unreadable record, then one that's too early" {
  var books = Books(["Ann,2026-06-01,,40"], ["Ann,2026-06-01,54,employer"])
  books.record += "Zed,2026-05-25,1:00,0:00,0:00,0:00,0:00\n"
  too_early = "record: the record begins on 2026-05-25, and the timesheet has no row that early. "
    + "Old rows must stay in the timesheet"
  expect books.run("2026-06-22", "--paid record --payroll") == refused(1, too_early)

  books.record += "Ann,2026-06-08,1.5,0:00,0:00,0:00,0:00\n"
  expect books.run("2026-06-22", "--paid record --payroll")
    == refused(1, "record: overtime: must be hours, such as 40 or 38:30, on line 3")

  books.timesheet += "Ann,2026-06-01,54,employer\n"
  expect books.run("2026-06-22", "--paid record --payroll")
    == refused(1, "Ann, week of 2026-06-01: that week is already entered")
}

test "a damaged file gives a report or a refusal" (
  is_contracts: Bool,
  position: u16,
  new_byte: Ascii?,
) {
  var books = example()
  edit file = if is_contracts { books.contracts } else { books.timesheet }
  file = damaged(file, position, new_byte)
  answer = books.run("2026-11-30")
  expect answer.exit_code == if answer.stdout.is_empty() { 1 } else { 0 }
  expect answer.stderr.is_empty() == (answer.exit_code == 0)
}

test "a missing file or a bad option exits with 2" {
  books = example()
  books.on_machine(() => {
    expect run_command(books.arguments("2026-11-30").replace("contracts", "x"))
      == refused(2, "\"x\": no such file or folder")
  })

  tuesday = books.run("2026-12-01")
  expect tuesday.exit_code == 2 and tuesday.stderr.contains("must be the date of a Monday")
}

test "a file that isn't UTF-8 is named, and exits with 2" {
  books = example()
  (file, text) =
    each(("contracts", books.contracts), ("timesheet", books.timesheet), ("record", books.record))

  books.on_machine(() => {
    write_file(file, concat([text, "Jos", [0xe9], "\n"]))  // This is José in Latin-1.
    expect run_command(books.arguments("2026-11-30", "--paid record --payroll"))
      == refused(2, "\"{file}\": it isn't UTF-8 text")
  })
}

test "options that don't go together, or a missing record, exit with 2" {
  clash = "--statement can't be used with --paid or --payroll (see --help)"
  (options, message) = each(
    ("--payroll", "--payroll needs --paid (see --help)"),
    ("--paid record --statement", clash),
    ("--payroll --statement", clash),
    ("--paid record --payroll --statement", clash),
    ("--paid x --payroll", "\"x\": no such file or folder"),
    ("--paid x", "\"x\": no such file or folder"),
  )

  expect example().run("2026-06-22", options) == refused(2, message)
}

test "a reader that goes away ends the tool with 141" {
  books = example()
  books.on_machine(() => {
    process = scenarios.start_command(books.arguments("2026-11-30"))
    process.close_output()
    expect process.wait_for_exit(1m) == 141
  })
}
