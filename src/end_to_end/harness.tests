// Runs the real main on a simulated machine, for the tests in this folder and in main.tests.
import server/scenarios { CommandResult, run_command }
import ../files { contracts_header, record_header, timesheet_header }
import ../main

// A hotel's three files, each with its header, and its limits.
pub data Books {
  contracts: Text,
  timesheet: Text,
  record: Text = csv_text(record_header, []),
  ceiling: Text = "10",
  pay_after: Size = 4,
  forgive_after: Size = 8,
}

// Puts the usual headers above these rows. Nothing has been paid yet.
pub fn Books.new(contracts: [Text], timesheet: [Text]) -> Books {
  Books {
    contracts: csv_text(contracts_header, contracts),
    timesheet: csv_text(timesheet_header, timesheet),
  }
}

pub fn csv_text(header: Str, rows: [Text]) -> Text {
  "{header}\n" + rows.map(row => "{row}\n").join("")
}

// Plays the scene on a new machine, whose files are called contracts, timesheet and record.
pub fn Books.on_machine(self, scene: fn()) {
  scenarios.run(
    main.main,
    autostart: false,
    files: [("contracts", @contracts), ("timesheet", @timesheet), ("record", @record)],
    scene,
  )
}

pub fn Books.arguments(self, through: Str, options: Str = "") -> Text {
  "contracts timesheet --through {through} --ceiling {@ceiling} --pay-after {@pay_after} "
    + "--forgive-after {@forgive_after} {options}"
}

pub fn Books.run(self, through: Str, options: Str = "") -> CommandResult {
  var answer = CommandResult {}
  @on_machine(() => { answer = run_command(@arguments(through, options)) })
  answer
}

// Expects the pay run to have just these rows, and appends it to the record.
pub fn Books.pay(edit self, through: Str, rows: [Text], options: Str = "") {
  answer = @run(through, "--paid record --payroll {options}")
  expect answer == CommandResult { stdout: csv_text(record_header, rows) }
  @record += answer.stdout
}

pub type Ascii = u8 where it < 128

// The file with one byte replaced, or cut off there if there's no new byte.
pub fn damaged(file: Str, position: Size, new_byte: Ascii?) -> Text {
  var bytes = copy file.bytes
  at = position % bytes.size
  if new_byte is some(byte) { bytes[at] = byte } else { bytes.truncate(at) }
  bytes.utf8_lossy()
}

// The rows under the heading, with one space between their cells.
pub fn rows_of(answer: CommandResult) -> List<Text> {
  expect answer.exit_code == 0 and answer.stderr == ""
  answer.stdout.lines()[1..].map(line => line.words().list().join(" "))
}

// How the command ends when it prints this message and no report.
pub fn refused(exit_code: Int, message: Str) -> CommandResult {
  CommandResult { exit_code, stderr: "hours-bank: {message}\n" }
}
