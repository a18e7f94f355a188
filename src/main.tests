// These tests run the real main on a simulated machine.
import server/scenarios { CommandResult, run_command, write_file }

const contracts: [u8] = embed "../example/contracts.csv"
const timesheet: [u8] = embed "../example/timesheet.csv"
const statement: [u8] = embed "../example/statement.txt"
const limits = "--ceiling 30 --pay-after 20 --forgive-after 8"

fn with_example(scene: fn()) {
  scenarios.run(main, autostart: false, () => {
    write_file("contracts", contracts)
    write_file("timesheet", timesheet)
    scene()
  })
}

fn run(options: Str = "--through 2026-11-30") -> CommandResult {
  run_command("contracts timesheet {limits} {options}")
}

test "the example's balances" with scenarios {
  expected = """
    worker  banked  short (employer)  short (worker)  may ask  next payout  in week of
    Ann       4:00                 -               -    26:00         4:00  2026-12-21
    Bo           -                 -               -        -            -  -
    Cy           -              4:00               -    34:00            -  -

    """

  with_example(() => { expect run() == CommandResult { stdout: expected } })
}

test "the example's statement" with scenarios {
  with_example(() => {
    expect run("--through 2026-11-30 --statement")
      == CommandResult { stdout: statement.utf8_lossy() }
  })
}

test "a mistake in a file is named, and nothing is reported" with scenarios {
  with_example(() => {
    write_file("timesheet", "worker,week,worked,asked_by\nAnn,2026-06-01,30,\n")
    expect run() == CommandResult {
      exit_code: 1,
      stderr: "hours-bank: Ann, week of 2026-06-01: "
        + "the hours differ from the contract's, so say who asked\n",
    }

    write_file("timesheet", "worker,week,worked,asked_by\nAnn,2026-06-01,7.5,worker\n")
    expect run() == CommandResult {
      exit_code: 1,
      stderr: "hours-bank: timesheet: worked: must be hours, such as 40 or 38:30, on line 2\n",
    }
  })
}

test "a missing file or a bad option exits with 2" with scenarios {
  with_example(() => {
    expect run_command("x timesheet {limits} --through 2026-11-30")
      == CommandResult { exit_code: 2, stderr: "hours-bank: \"x\": no such file or folder\n" }
    tuesday = run("--through 2026-12-01")
    expect tuesday.exit_code == 2 and tuesday.stderr.contains("must be the date of a Monday")
  })
}

type Ascii = u8 where it < 128

test "a damaged file gives a report or a refusal" (
  is_contracts: Bool,
  position: u16,
  new_byte: Ascii?,
) with scenarios {
  var damaged = copy if is_contracts { contracts } else { timesheet }
  at = Int(position) % damaged.size
  if new_byte is some(byte) { damaged[at] = byte } else { damaged.truncate(at) }
  with_example(() => {
    write_file(if is_contracts { "contracts" } else { "timesheet" }, damaged)
    answer = run()
    expect answer.exit_code == if answer.stdout.is_empty() { 1 } else { 0 }
    expect answer.stderr.is_empty() == (answer.exit_code == 0)
  })
}

test "a reader that goes away ends the tool with 141" with scenarios {
  with_example(() => {
    process = scenarios.start_command("contracts timesheet {limits} --through 2026-11-30")
    process.close_output()
    expect process.wait_for_exit(1m) == 141
  })
}
