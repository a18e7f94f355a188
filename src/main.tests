// These tests run the real main on a simulated machine.
import server/scenarios { CommandResult, run_command, write_file }
import ./hours_bank/helpers { week }
import ./hours_bank/staff { Staff, Summary }

const contracts: [u8] = embed "../example/contracts.csv"
const timesheet: [u8] = embed "../example/timesheet.csv"
const statement: [u8] = embed "../example/statement.txt"
const limits = "--ceiling 30 --pay-after 20 --forgive-after 8"

fn with_example(scene: fn()) {
  scenarios.run(main, autostart: false, () => {
    write_file("contracts", contracts)
    write_file("timesheet", timesheet)
    scene()
  })
}

fn run(options: Str = "--through 2026-11-30") -> CommandResult {
  run_command("contracts timesheet {limits} {options}")
}

test "the example's balances" with scenarios {
  expected = """
    worker  banked  short (employer)  short (worker)  may ask  next payout  in week of
    Ann       4:00                 -               -    26:00         4:00  2026-12-21
    Bo           -                 -               -        -            -  -
    Cy           -              4:00               -    34:00            -  -

    """

  with_example(() => { expect run() == CommandResult { stdout: expected } })
}

test "the example's statement" with scenarios {
  with_example(() => {
    expect run("--through 2026-11-30 --statement")
      == CommandResult { stdout: statement.utf8_lossy() }
  })
}

test "a mistake in a file is named, and nothing is reported" with scenarios {
  with_example(() => {
    write_file("timesheet", "worker,week,worked,asked_by\nAnn,2026-06-01,30,\n")
    expect run() == CommandResult {
      exit_code: 1,
      stderr: "hours-bank: Ann, week of 2026-06-01: "
        + "the hours differ from the contract's, so say who asked\n",
    }

    write_file("timesheet", "worker,week,worked,asked_by\nAnn,2026-06-01,7.5,worker\n")
    expect run() == CommandResult {
      exit_code: 1,
      stderr: "hours-bank: timesheet: worked: must be hours, such as 40 or 38:30, on line 2\n",
    }
  })
}

test "a mistake in the contracts or the weeks is named with its worker" with scenarios {
  (contract, row, message) = each(
    ("Di,2026-06-08,2026-06-01,40", "", "Di: the contract from 2026-06-08 ends before it begins"),
    ("Bo,2026-09-21,,40", "", "Bo: the contract from 2026-09-21 overlaps another"),
    ("", "Bo,2026-09-28,40,", "Bo, week of 2026-09-28: no contract covers that week"),
    ("", "Cy,2026-11-30,20,", "Cy, week of 2026-11-30: that week is already entered"),
    ("", "cy,2026-11-23,20,", "cy, week of 2026-11-23: no contract covers that week"),
  )

  with_example(() => {
    write_file("contracts", concat([contracts, contract]))
    write_file("timesheet", concat([timesheet, row]))
    expect run() == CommandResult { exit_code: 1, stderr: "hours-bank: {message}\n" }
  })
}

test "a missing file or a bad option exits with 2" with scenarios {
  with_example(() => {
    expect run_command("x timesheet {limits} --through 2026-11-30")
      == CommandResult { exit_code: 2, stderr: "hours-bank: \"x\": no such file or folder\n" }
    tuesday = run("--through 2026-12-01")
    expect tuesday.exit_code == 2 and tuesday.stderr.contains("must be the date of a Monday")
  })
}

type Ascii = u8 where it < 128

test "a damaged file gives a report or a refusal" (
  is_contracts: Bool,
  position: u16,
  new_byte: Ascii?,
) with scenarios {
  var damaged = copy if is_contracts { contracts } else { timesheet }
  at = Int(position) % damaged.size
  if new_byte is some(byte) { damaged[at] = byte } else { damaged.truncate(at) }
  with_example(() => {
    write_file(if is_contracts { "contracts" } else { "timesheet" }, damaged)
    answer = run()
    expect answer.exit_code == if answer.stdout.is_empty() { 1 } else { 0 }
    expect answer.stderr.is_empty() == (answer.exit_code == 0)
  })
}

test "a reader that goes away ends the tool with 141" with scenarios {
  with_example(() => {
    process = scenarios.start_command("contracts timesheet {limits} --through 2026-11-30")
    process.close_output()
    expect process.wait_for_exit(1m) == 141
  })
}

fn clock(minutes: Int) -> Text {
  if minutes < 0 {
    "-" + clock(-minutes)
  } else {
    "{minutes / 60}:{minutes % 60 / 10}{minutes % 10}"
  }
}

fn cells(amounts: [Int]) -> Text {
  amounts.map(minutes => if minutes == 0 { "-" } else { clock(minutes) }).join(" ")
}

fn write_files(staff: Staff) {
  contract_rows = staff.contracts().map(row => {
    last = row.contract.last_week.map(last => "{last}") else ""
    "{row.worker},{row.contract.first_week},{last},{clock(row.contract.weekly_minutes)}\n"
  })

  timesheet_rows = staff.timesheet().map(row => {
    "{row.worker},{row.week},{clock(row.worked)},{row.asked_by?.name else ""}\n"
  })

  write_file("contracts", "worker,first_week,last_week,weekly_hours\n" + contract_rows.join(""))
  write_file("timesheet", "worker,week,worked,asked_by\n" + timesheet_rows.join(""))
}

fn printed_rows(staff: Staff, options: Str = "") -> List<Text> {
  answer = run_command(
    "contracts timesheet --through {week(staff.through)} --ceiling {clock(staff.ceiling)} "
      + "--pay-after {staff.pay_after_weeks} --forgive-after {staff.forgive_after_weeks} {options}"
  )

  rows_of(answer)
}

// The rows under the heading, with one space between their cells.
fn rows_of(answer: CommandResult) -> List<Text> {
  expect answer.exit_code == 0 and answer.stderr == ""
  answer.stdout.lines()[1..].map(line => line.words().list().join(" "))
}

fn balance_row(summary: Summary) -> Text {
  balance = summary.balance
  open = cells([balance.banked, balance.employer_shortfall, balance.worker_shortfall])
  payout = summary.next_payout.map(due => "{clock(due.minutes)} {due.week}") else "- -"
  "{summary.worker} {open} {cells([summary.may_ask])} {payout}"
}

fn statement_rows(summary: Summary) -> List<Text> {
  summary.entries.map(entry => {
    change = match entry.difference {
      :even => "- -"
      :surplus(minutes, party) => "{party.name} +{clock(minutes)}"
      :shortfall(minutes, party) => "{party.name} -{clock(minutes)}"
    }

    outcome = entry.outcome
    settled = cells([
      outcome.taken_off,
      outcome.over_ceiling,
      outcome.paid_out,
      outcome.forgiven,
      outcome.deducted,
    ])
    net = entry.balance.banked - entry.balance.employer_shortfall - entry.balance.worker_shortfall
    "{summary.worker} {entry.week} {change} {settled} {clock(net)}"
  })
}

test "both tables show what the model gives for a drawn staff" (staff: Staff) with scenarios {
  summaries = staff.summaries()
  scenarios.run(main, autostart: false, () => {
    write_files(staff)
    expect printed_rows(staff) == summaries.map(balance_row)
    expect printed_rows(staff, "--statement") == summaries.flat_map(statement_rows)
  })
}

const run_header = "worker,through,overtime,back_pay,deduct,refund,paid_ahead\n"

const first_run =
  "Ann,2026-06-22,4:00,0:00,0:00,0:00,0:00\nBo,2026-06-22,0:00,0:00,2:30,0:00,0:00\n"

// The three files of a hotel that keeps a record of its pay runs.
type Books {
  contracts_header: Text = "worker,first_week,last_week,weekly_hours",
  contracts: Text,
  timesheet_header: Text = "worker,week,worked,asked_by",
  timesheet: Text,
  paid: Text = run_header,
  ceiling: Int = 10,
  year: Int = 2026,
}

fn ann_bo_and_cy(ann: Str = "Ann") -> Books {
  Books {
    contracts: "{ann},2026-06-01,,40\nBo,2026-06-01,2026-06-22,40\nCy,2026-06-01,,40\n",
    timesheet: "{ann},2026-06-01,54,employer\nBo,2026-06-08,37:30,worker\n",
  }
}

// `through` is a month and a day in the books' year.
fn Books.run(self, through: Str, options: Str) -> CommandResult {
  write_file("contracts", "{@contracts_header}\n{@contracts}")
  write_file("timesheet", "{@timesheet_header}\n{@timesheet}")
  write_file("paid", @paid)
  run_command(
    "contracts timesheet --through {@year}-{through} --ceiling {@ceiling} --pay-after 4 "
      + "--forgive-after 8 {options}"
  )
}

test "options that don't go together, or a missing record, exit with 2" with scenarios {
  clash = "--statement can't be used with --paid or --payroll (see --help)"
  (options, message) = each(
    ("--payroll", "--payroll needs --paid (see --help)"),
    ("--paid paid --statement", clash),
    ("--payroll --statement", clash),
    ("--paid paid --payroll --statement", clash),
    ("--paid x --payroll", "\"x\": no such file or folder"),
    ("--paid x", "\"x\": no such file or folder"),
  )

  with_example(() => {
    expect ann_bo_and_cy().run("06-22", options)
      == CommandResult { exit_code: 2, stderr: "hours-bank: {message}\n" }
  })
}

// Expects the run to have just these rows, and appends it to the record.
fn Books.pay(edit self, through: Str, rows: [Str], options: Str = "") {
  answer = @run(through, "--paid paid --payroll {options}")
  expect answer == CommandResult { stdout: run_header + rows.map(row => "{row}\n").join("") }
  @paid += answer.stdout
}

test "the README's two periods" with scenarios {
  with_example(() => {
    write_file("paid", run_header)
    first = run("--through 2026-09-28 --paid paid --payroll").stdout
    expect first
      == run_header
        + "Ann,2026-09-28,4:30,0:00,0:00,0:00,0:00\nBo,2026-09-28,0:00,0:00,2:00,0:00,0:00\n"

    corrected = timesheet.replace("30:30,worker", "30:30,employer")
    write_file("timesheet", concat([corrected, "Ann,2026-08-10,43,employer\n"]))
    write_file("paid", run_header + first)
    expect run("--through 2026-11-30 --paid paid --payroll").stdout
      == run_header
        + "Ann,2026-11-30,13:00,3:00,0:00,0:00,0:00\nBo,2026-11-30,0:00,0:00,0:00,2:00,0:00\n"
  })
}

// Bo leaves on 06-22 and Cy on 06-29. Di leaves on 06-08, but will be back in September.
fn summer() -> Books {
  Books {
    contracts: """
      Ann,2026-06-01,,40
      Bo,2026-06-01,2026-06-22,40
      Cy,2026-06-01,2026-06-29,40
      Di,2026-06-01,2026-06-08,40
      Di,2026-09-07,,40

      """,
    timesheet: """
      Ann,2026-06-01,54,employer
      Ann,2026-06-15,38,worker
      Ann,2026-07-06,43,employer
      Bo,2026-06-08,37:30,worker
      Cy,2026-06-15,44,employer
      Di,2026-06-01,42,employer

      """,
  }
}

const summer_run = first_run + "Di,2026-06-22,2:00,0:00,0:00,0:00,0:00\n"

test "--since leaves out just those whose contracts all ended before it" with scenarios {
  (since, others) = each(("06-22", "Bo Cy Di"), ("06-29", "Cy Di"), ("07-06", "Di"))
  with_example(() => {
    rows = rows_of(summer().run("07-06", "--since 2026-{since}"))
    expect rows[0] == "Ann 3:00 - - 7:00 3:00 2026-08-03"
    expect rows[1..] == others.words().map(worker => "{worker} - - - - - -")
  })
}

test "the statement begins at --since, with the balances that earlier weeks left" with scenarios {
  expected = """
    worker  week of     asked by  hours  taken off  over ceiling  paid out  forgiven  deducted  balance
    Ann     2026-06-15  worker    -2:00       2:00             -         -         -         -     8:00
    Bo      2026-06-22  -             -          -             -         -         -      2:30     0:00
    Cy      2026-06-15  employer  +4:00          -             -         -         -         -     4:00

    """

  with_example(() => {
    expect summer().run("06-22", "--since 2026-06-15 --statement")
      == CommandResult { stdout: expected }
  })
}

test "--since goes with pay runs, and with what's paid ahead" with scenarios {
  with_example(() => {
    var books = summer()
    books.pay("06-22", summer_run.lines(), "--since 2026-06-15")
    expect rows_of(books.run("07-20", "--paid paid --since 2026-07-06"))
      == ["Ann 3:00 - - 7:00 3:00 2026-08-03 -", "Di - - - - - - -"]
    books.pay(
      "07-20",
      ["Ann,2026-07-20,8:00,0:00,0:00,0:00,0:00", "Cy,2026-07-20,4:00,0:00,0:00,0:00,0:00"],
      "--since 2026-06-29",
    )
    expect rows_of(books.run("07-20", "--paid paid --since 2026-07-06"))
      == ["Ann 3:00 - - 7:00 3:00 2026-08-03 -", "Di - - - - - - -"]
  })
}

test "a run still settles with those who left before --since" with scenarios {
  since = "--since 2026-07-06"
  with_example(() => {
    var books = summer()
    books.pay(
      "07-06",
      [
        "Ann,2026-07-06,12:00,0:00,0:00,0:00,0:00", "Bo,2026-07-06,0:00,0:00,2:30,0:00,0:00",
        "Cy,2026-07-06,4:00,0:00,0:00,0:00,0:00", "Di,2026-07-06,2:00,0:00,0:00,0:00,0:00",
      ],
      since,
    )

    books.timesheet = books.timesheet.replace("37:30,worker", "37:30,employer")
    books.pay("07-13", ["Bo,2026-07-13,0:00,0:00,0:00,2:30,0:00"], since)
    books.timesheet = books.timesheet.replace(",44,", ",45,")
    books.pay("07-20", ["Cy,2026-07-20,0:00,1:00,0:00,0:00,0:00"], since)
    books.timesheet = books.timesheet.replace(",45,", ",42,")
    books.pay("07-27", ["Cy,2026-07-27,0:00,0:00,0:00,0:00,3:00"], since)
    books.pay("08-03", ["Ann,2026-08-03,3:00,0:00,0:00,0:00,0:00"], since)

    // The balances leave Cy out, although he was paid ahead.
    expect rows_of(books.run("08-03", "--paid paid {since}"))
      == ["Ann - - - 10:00 - - -", "Di - - - - - - -"]
  })
}

test "if --since leaves everyone out, the header is printed alone" with scenarios {
  bo = each("Bo", "Bo with a name that would widen the table")
  books = Books {
    contracts: "{bo},2026-06-01,2026-06-22,40\n",
    timesheet: "{bo},2026-06-08,37:30,worker\n",
  }

  with_example(() => {
    expect books.run("07-06", "--since 2026-06-29") == CommandResult {
      stdout: "worker  banked  short (employer)  short (worker)  may ask  next payout  in week of\n",
    }

    expect books.run("07-06", "--since 2026-06-29 --statement") == CommandResult {
      stdout: "worker  week of  asked by  hours  taken off  over ceiling  paid out  forgiven  "
        + "deducted  balance\n",
    }
  })
}

test "a mistake about someone whom --since leaves out is still refused" with scenarios {
  (contract, row, paid, options) = each(
    ("", "Bo,2026-06-08,37:30,worker\n", "", ""),
    ("", "Bo,2026-06-08,37:30,worker\n", "", "--statement"),
    ("bo,2026-09-07,,40\n", "", "", ""),
    ("Bo,2026-06-08,2026-06-15,40\n", "", "", ""),
    ("", "", "Bo,2026-06-22,0:00,0:00,0:00,0:01,0:00\n", "--paid paid"),
    ("", "", "Bo,2026-07-06,0:00,0:00,2:30,0:00,0:00\n", "--paid paid --payroll"),
  )

  var books = summer()
  books.contracts += contract
  books.timesheet += row
  books.paid += paid
  with_example(() => {
    expect books.run("07-06", "--since 2026-06-29 {options}")
      == CommandResult { exit_code: 1, stderr: books.run("07-06", options).stderr }
  })
}

test "--since has to be a Monday, and no later than --through" with scenarios {
  (since, message) = each(
    ("07-13", "--since can't be later than --through"),
    ("06-30", "must be the date of a Monday"),
  )

  options = each("", "--statement", "--paid paid", "--paid paid --payroll")
  with_example(() => {
    answer = summer().run("07-06", "--since 2026-{since} {options}")
    expect answer.exit_code == 2 and answer.stdout == "" and answer.stderr.contains(message)
  })
}

test "--help has --since" with scenarios {
  with_example(() => {
    expect run_command("--help").stdout.contains("--since MONDAY")
  })
}

test "--since only takes rows out of a drawn staff's tables, and none out of their run" (
  staff: Staff,
  position: u8,
) with scenarios {
  number = Int(position) % (staff.through + 1)
  since = "--since {week(number)}"
  summaries = staff.summaries_since(number)
  scenarios.run(main, autostart: false, () => {
    write_files(staff)
    write_file("paid", run_header)
    expect printed_rows(staff, since) == summaries.map(balance_row)
    expect printed_rows(staff, "{since} --statement") == summaries.flat_map(statement_rows)
    expect printed_rows(staff, "{since} --paid paid")
      == summaries.map(summary => "{balance_row(summary)} -")
    expect printed_rows(staff, "{since} --paid paid --payroll")
      == printed_rows(staff, "--paid paid --payroll")
  })
}
