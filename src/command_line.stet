// Reads the command line, and decides once what's to be printed. The comments on `Options` are the
// text of `--help`.
import cli
import ./hours { Hours }
import ./hours_bank/week { Week }

// Reports each worker's banked hours, their next forced payout, and how many more hours a manager
// may ask for.
pub data Options {
  contracts: cli.File,     // CSV with worker, first_week, last_week and weekly_hours
  timesheet: cli.File,     // CSV with worker, week, worked and asked_by
  through: Week,           // the last week to settle
  ceiling: Hours,          // the most that a bank may hold
  pay_after: Size,         // how long a surplus may stay banked
  forgive_after: Size,     // how long the employer's shortfall stays open
  since: Week?,            // omit earlier weeks and those who left in them, except from a pay run
  statement: Bool,         // list what happened in each week instead
  record_file: cli.File?,  // CSV of earlier pay runs, to show what's paid ahead
  payroll: Bool,           // print the next pay run instead
}

pub Options is cli.Cli {
  contracts as "CONTRACTS",
  timesheet as "TIMESHEET",
  through as "--through MONDAY",
  ceiling as "--ceiling HOURS",
  pay_after as "--pay-after WEEKS",
  forgive_after as "--forgive-after WEEKS",
  since as "--since MONDAY",
  record_file as "--paid FILE"
}

// What the command prints. Other modules go by this, and not by the three options that choose it.
pub type Output =
  | balances
  | statement
  | balances_with_paid_ahead(record_file: cli.File)
  | pay_run(record_file: cli.File)

fn choose_output(options: Options) -> Output {
  match (options.statement, options.record_file, options.payroll) {
    (false, none, false) => :balances
    (true, none, false) => :statement
    (false, some(file), false) => :balances_with_paid_ahead(file)
    (false, some(file), true) => :pay_run(file)
    (false, none, true) => fail cli.invalid("hours-bank", "--payroll needs --paid")
    (true, _, _) =>
      fail cli.invalid("hours-bank", "--statement can't be used with --paid or --payroll")
  }
}

pub fn read() -> (Options, Output) {
  options = cli.read<Options>("hours-bank")
  output = choose_output(options)
  if options.since is some(since) and since > options.through {
    fail cli.invalid("hours-bank", "--since can't be later than --through")
  }

  (options, output)
}
