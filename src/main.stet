// The command that drives the library in hours_bank/. It saves nothing: each run works out the
// accounts afresh from its files.
import cli
import io
import system
import ./hours { Hours }
import ./hours_bank/account { Account }
import ./hours_bank/hotel
import ./hours_bank/payroll { PayRow }
import ./hours_bank/terms { Limits }
import ./hours_bank/week { Week }
import ./input
import ./lost_rows
import ./names
import ./record
import ./report

// Reports each worker's banked hours, their next forced payout, and how many more hours a manager
// may ask for.
data Options {
  contracts: cli.File,  // CSV with worker, first_week, last_week and weekly_hours
  timesheet: cli.File,  // CSV with worker, week, worked and asked_by
  through: Week,        // the last week to settle
  ceiling: Hours,       // the most that a bank may hold
  pay_after: Size,      // how long a surplus may stay banked
  forgive_after: Size,  // how long the employer's shortfall stays open
  since: Week?,         // omit earlier weeks and those who left in them, except from a pay run
  statement: Bool,      // list what happened in each week instead
  paid: cli.File?,      // CSV of earlier pay runs, to show what's paid ahead
  payroll: Bool,        // print the next pay run instead
}

Options is cli.Cli {
  contracts as "CONTRACTS",
  timesheet as "TIMESHEET",
  through as "--through MONDAY",
  ceiling as "--ceiling HOURS",
  pay_after as "--pay-after WEEKS",
  forgive_after as "--forgive-after WEEKS",
  since as "--since MONDAY",
  paid as "--paid FILE"
}

type BadInput { message: Text }

fn make_report(options: Options) -> Text {
  proved require if options.payroll { options.paid is not none and not options.statement }

  // No report has two workers whose names look alike.
  claim before report.balances(accounts, _) {
    every one, _ in accounts {
      every other, _ in accounts { one == other or names.key(one) != names.key(other) }
    }
  }

  claim before report.statement(accounts, _) {
    every one, _ in accounts {
      every other, _ in accounts { one == other or names.key(one) != names.key(other) }
    }
  }

  claim before record.format(run) {
    every one in run {
      every other in run {
        one.worker == other.worker or names.key(one.worker) != names.key(other.worker)
      }
    }
  }

  // `--since` changes no account, and only leaves out those who had left for good before it.
  claim before report.balances(accounts, _) { are_current(accounts, options.since) }
  claim before report.statement(accounts, since) {
    since == options.since and are_current(accounts, since)
  }

  // It never costs anyone a payment: a run is worked out from every account, and printed whole.
  claim before payroll.next_run(_, accounts, _, _) { are_current(accounts, none) }
  claim before record.format(run) {
    any payroll.next_run returned due { run == due }
  }

  // No run, and nothing that's paid ahead, comes from a record that begins before the timesheet.
  claim before payroll.next_run(_, _, paid, _) { is_within_timesheet(paid) }
  claim before payroll.paid_ahead(_, _, paid) { is_within_timesheet(paid) }

  contracts = read_file(options.contracts, input.parse_contracts)
  timesheet = read_file(options.timesheet, input.parse_timesheet)
  limits = Limits {
    ceiling: options.ceiling.minutes,
    pay_after_weeks: options.pay_after,
    forgive_after_weeks: options.forgive_after,
  }

  var accounts = hotel.settle(contracts, timesheet, limits, options.through) catch problem {
    fail BadInput { message: "{problem}" }
  }

  prove every worker, _ in accounts {
    any row in contracts { row.worker == worker }
  }

  // A run only has a row for a leaver if something is still to be settled, so it drops nobody.
  if options.since is some(since) and not options.payroll {
    prove every worker, account in accounts {
      account.employment.ends_before(since) == hotel.has_left_before(worker, since, contracts)
    } by {
      hotel.account_ends_with_contracts(account, worker, since, contracts)
    }

    accounts.retain((_, account) => not account.employment.ends_before(since))
  }

  if options.statement { return report.statement(accounts, options.since) }
  file = options.paid else return report.balances(accounts, none)
  paid = read_file(file, record.parse)
  {
    lost_rows.check(paid, timesheet)
    if options.payroll {
      record.format(payroll.next_run(contracts, accounts, paid, options.through))
    } else {
      report.balances(accounts, payroll.paid_ahead(contracts, accounts, paid))
    }
  } catch mistake {
    fail BadInput { message: "{file}: {mistake}" }
  }
}

// These are the settled accounts, unchanged, of just those with a contract in that week or a later
// one. With no week, they're all of them.
spec fn are_current(accounts: Map<Text, Account>, since: Week?) -> Bool {
  any hotel.settle(contracts, _, _, _) returned settled {
    every worker, account in accounts {
      settled.get(worker) is some(theirs) and identical(account, theirs)
    }
      and every worker, _ in settled {
        accounts.has(worker)
          != (since is some(week) and hotel.has_left_before(worker, week, contracts))
      }
  }
}

// The accounts were settled from a timesheet that goes back as far as each of these rows.
spec fn is_within_timesheet(paid: [PayRow]) -> Bool {
  any hotel.settle(_, timesheet, _, _) returned _ {
    every row in paid {
      any worked in timesheet { worked.week <= row.through }
    }
  }
}

fn read_file<Row: Owned, E: Shown>(
  file: cli.File,
  parse: fn(Str) -> List<Row> fails E,
) -> List<Row> {
  text = io.read_text(file.path())
  parse(text) catch e { fail BadInput { message: "{file}: {e}" } }
}

fn read_options() -> Options {
  options = cli.read<Options>("hours-bank")
  if options.statement and (options.payroll or options.paid is not none) {
    fail cli.invalid("hours-bank", "--statement can't be used with --paid or --payroll")
  }

  if options.payroll and options.paid is none {
    fail cli.invalid("hours-bank", "--payroll needs --paid")
  }

  if options.since is some(since) and since > options.through {
    fail cli.invalid("hours-bank", "--since can't be later than --through")
  }

  options
}

fn main() -> u8 {
  options = read_options() catch e { return cli.report(e) }
  output = make_report(options) catch e {
    return match e {
      BadInput(bad) => io.report(1, "hours-bank: {system.unquoted_line(bad.message)}")
      io.Error(reason) => io.report(2, "hours-bank: {reason}")
    }
  }

  io.with_stdout(add => add(output)) catch e {
    return io.report(3, "hours-bank: the output is incomplete: {e}")
  }

  0
}
