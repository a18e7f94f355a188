// These tests run the real main on a simulated machine.
import server/scenarios { CommandResult, run_command, write_file }

const contracts: [u8] = embed "../example/contracts.csv"
const timesheet: [u8] = embed "../example/timesheet.csv"
const statement: [u8] = embed "../example/statement.txt"
const limits = "--ceiling 30 --pay-after 20 --forgive-after 8"

fn with_example(scene: fn()) {
  scenarios.run(main, autostart: false, () => {
    write_file("contracts", contracts)
    write_file("timesheet", timesheet)
    scene()
  })
}

fn run(options: Str = "--through 2026-11-30") -> CommandResult {
  run_command("contracts timesheet {limits} {options}")
}

test "the example's balances" with scenarios {
  expected = """
    worker  banked  short (employer)  short (worker)  may ask  next payout  in week of
    Ann       4:00                 -               -    26:00         4:00  2026-12-21
    Bo           -                 -               -        -            -  -
    Cy           -              4:00               -    34:00            -  -

    """

  with_example(() => { expect run() == CommandResult { stdout: expected } })
}

test "the example's statement" with scenarios {
  with_example(() => {
    expect run("--through 2026-11-30 --statement")
      == CommandResult { stdout: statement.utf8_lossy() }
  })
}

test "a mistake in a file is named, and nothing is reported" with scenarios {
  with_example(() => {
    write_file("timesheet", "worker,week,worked,asked_by\nAnn,2026-06-01,30,\n")
    expect run() == CommandResult {
      exit_code: 1,
      stderr: "hours-bank: Ann, week of 2026-06-01: "
        + "the hours differ from the contract's, so say who asked\n",
    }

    write_file("timesheet", "worker,week,worked,asked_by\nAnn,2026-06-01,7.5,worker\n")
    expect run() == CommandResult {
      exit_code: 1,
      stderr: "hours-bank: timesheet: worked: must be hours, such as 40 or 38:30, on line 2\n",
    }
  })
}

test "a mistake in the contracts or the weeks is named with its worker" with scenarios {
  (contract, row, message) = each(
    ("Di,2026-06-08,2026-06-01,40", "", "Di: the contract from 2026-06-08 ends before it begins"),
    ("Bo,2026-09-21,,40", "", "Bo: the contract from 2026-09-21 overlaps another"),
    ("", "Bo,2026-09-28,40,", "Bo, week of 2026-09-28: no contract covers that week"),
    ("", "Cy,2026-11-30,20,", "Cy, week of 2026-11-30: that week is already entered"),
    ("", "cy,2026-11-23,20,", "cy, week of 2026-11-23: no contract covers that week"),
  )

  with_example(() => {
    write_file("contracts", concat([contracts, contract]))
    write_file("timesheet", concat([timesheet, row]))
    expect run() == CommandResult { exit_code: 1, stderr: "hours-bank: {message}\n" }
  })
}

test "a missing file or a bad option exits with 2" with scenarios {
  with_example(() => {
    expect run_command("x timesheet {limits} --through 2026-11-30")
      == CommandResult { exit_code: 2, stderr: "hours-bank: \"x\": no such file or folder\n" }
    tuesday = run("--through 2026-12-01")
    expect tuesday.exit_code == 2 and tuesday.stderr.contains("must be the date of a Monday")
  })
}

type Ascii = u8 where it < 128

test "a damaged file gives a report or a refusal" (
  is_contracts: Bool,
  position: u16,
  new_byte: Ascii?,
) with scenarios {
  var damaged = copy if is_contracts { contracts } else { timesheet }
  at = Int(position) % damaged.size
  if new_byte is some(byte) { damaged[at] = byte } else { damaged.truncate(at) }
  with_example(() => {
    write_file(if is_contracts { "contracts" } else { "timesheet" }, damaged)
    answer = run()
    expect answer.exit_code == if answer.stdout.is_empty() { 1 } else { 0 }
    expect answer.stderr.is_empty() == (answer.exit_code == 0)
  })
}

test "a reader that goes away ends the tool with 141" with scenarios {
  with_example(() => {
    process = scenarios.start_command("contracts timesheet {limits} --through 2026-11-30")
    process.close_output()
    expect process.wait_for_exit(1m) == 141
  })
}

const run_header = "worker,through,overtime,back_pay,deduct,refund,paid_ahead\n"

// The three files of a hotel that keeps a record of its pay runs.
type Books {
  contracts_header: Text = "worker,first_week,last_week,weekly_hours",
  contracts: Text,
  timesheet_header: Text = "worker,week,worked,asked_by",
  timesheet: Text,
  paid: Text = run_header,
  ceiling: Int = 10,
  year: Int = 2026,
}

fn ann_bo_and_cy(ann: Str = "Ann") -> Books {
  Books {
    contracts: "{ann},2026-06-01,,40\nBo,2026-06-01,2026-06-22,40\nCy,2026-06-01,,40\n",
    timesheet: "{ann},2026-06-01,54,employer\nBo,2026-06-08,37:30,worker\n",
  }
}

// `through` is a month and a day in the books' year.
fn Books.run(self, through: Str, options: Str) -> CommandResult {
  write_file("contracts", "{@contracts_header}\n{@contracts}")
  write_file("timesheet", "{@timesheet_header}\n{@timesheet}")
  write_file("paid", @paid)
  run_command(
    "contracts timesheet --through {@year}-{through} --ceiling {@ceiling} --pay-after 4 "
      + "--forgive-after 8 {options}"
  )
}

test "options that don't go together, or a missing record, exit with 2" with scenarios {
  clash = "--statement can't be used with --paid or --payroll (see --help)"
  (options, message) = each(
    ("--payroll", "--payroll needs --paid (see --help)"),
    ("--paid paid --statement", clash),
    ("--payroll --statement", clash),
    ("--paid paid --payroll --statement", clash),
    ("--paid x --payroll", "\"x\": no such file or folder"),
    ("--paid x", "\"x\": no such file or folder"),
  )

  with_example(() => {
    expect ann_bo_and_cy().run("06-22", options)
      == CommandResult { exit_code: 2, stderr: "hours-bank: {message}\n" }
  })
}

test "the README's two periods" with scenarios {
  with_example(() => {
    write_file("paid", run_header)
    first = run("--through 2026-09-28 --paid paid --payroll").stdout
    expect first
      == run_header
        + "Ann,2026-09-28,4:30,0:00,0:00,0:00,0:00\nBo,2026-09-28,0:00,0:00,2:00,0:00,0:00\n"

    corrected = timesheet.replace("30:30,worker", "30:30,employer")
    write_file("timesheet", concat([corrected, "Ann,2026-08-10,43,employer\n"]))
    write_file("paid", run_header + first)
    expect run("--through 2026-11-30 --paid paid --payroll").stdout
      == run_header
        + "Ann,2026-11-30,13:00,3:00,0:00,0:00,0:00\nBo,2026-11-30,0:00,0:00,0:00,2:00,0:00\n"
  })
}
