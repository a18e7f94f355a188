// The command that drives the library in hours_bank/. It saves nothing: each run works out the
// accounts afresh from its files.
import cli
import io
import system
import ./command_line { Options, Output }
import ./hours_bank/account { Account }
import ./hours_bank/hotel { StaffContract, WorkedWeek }
import ./hours_bank/payroll { PayRow }
import ./hours_bank/terms { Limits }
import ./hours_bank/week { Week }
import ./input
import ./lost_rows
import ./names
import ./record
import ./report

type BadInput { message: Text }

fn mistake_in<E: Shown>(file: cli.File, mistake: E) -> BadInput {
  BadInput { message: "{file}: {mistake}" }
}

fn read_file<Row: Owned, E: Shown>(
  file: cli.File,
  parse: fn(Str) -> List<Row> fails E,
) -> List<Row> {
  text = io.read_text(file.path())
  parse(text) catch e { fail mistake_in(file, e) }
}

fn read_record(file: cli.File, timesheet: [WorkedWeek]) -> List<PayRow> {
  recorded = read_file(file, record.parse)
  lost_rows.check(recorded, timesheet) catch e { fail mistake_in(file, e) }
  recorded
}

// The contracts and the timesheet, and every account that they give.
type Settled {
  contracts: List<StaffContract>,
  timesheet: List<WorkedWeek>,
  accounts: Map<Text, Account>,
}
  claim names.none_look_alike(@contracts.map(row => row.worker))
  claim names.none_look_alike(@accounts.keys())

fn read_and_settle(options: Options) -> Settled {
  contracts = read_file(options.contracts, input.parse_contracts)
  timesheet = read_file(options.timesheet, input.parse_timesheet)
  limits = Limits {
    ceiling: options.ceiling.minutes,
    pay_after_weeks: options.pay_after,
    forgive_after_weeks: options.forgive_after,
  }

  accounts = hotel.settle(contracts, timesheet, limits, options.through) catch problem {
    fail BadInput { message: "{problem}" }
  }

  // It's the contracts' names that were checked, and each account has one of those.
  proof no_look_alikes_among_hired(accounts.keys(), contracts)

  // The rules on `--since` go by the contracts, while `without_leavers` asks the accounts.
  prove every worker, account in accounts {
    every week: Week {
      account.employment.ends_before(week) == hotel.has_left_before(worker, week, contracts)
    }
  } by {
    hotel.account_ends_with_contracts(account, worker, week, contracts)
  }

  Settled { contracts, timesheet, accounts }
}

fn without_leavers(take accounts: Map<Text, Account>, since: Week?) -> Map<Text, Account> {
  claim if names.none_look_alike((old accounts).keys()) { names.none_look_alike(result.keys()) }
  claim every worker, account in result {
    (old accounts).get(worker) is some(theirs) and identical(account, theirs)
  }

  claim every worker, account in old accounts {
    result.has(worker) != (since is some(week) and account.employment.ends_before(week))
  }

  first_week = since else return accounts
  accounts.retain((_, account) => not account.employment.ends_before(first_week))
  accounts
}

fn make_report(options: Options, output: Output) -> Text {
  settled = read_and_settle(options)
  match output {
    :balances => report.balances(without_leavers(settled.accounts, options.since), none)
    :statement => report.statement(without_leavers(settled.accounts, options.since), options.since)
    :balances_with_paid_ahead(file) => balances_with_paid_ahead(settled, file, options.since)
    :pay_run(file) => pay_run(settled, file, options.through)
  }
}

fn balances_with_paid_ahead(take settled: Settled, record_file: cli.File, since: Week?) -> Text {
  accounts = without_leavers(settled.accounts, since)
  recorded = read_record(record_file, settled.timesheet)
  paid_ahead = payroll.paid_ahead(settled.contracts, accounts, recorded) catch mistake {
    fail mistake_in(record_file, mistake)
  }

  report.balances(accounts, paid_ahead)
}

// `--since` plays no part. A run only has a row for a leaver if something is still to be settled.
fn pay_run(settled: Settled, record_file: cli.File, through: Week) -> Text {
  recorded = read_record(record_file, settled.timesheet)
  run = payroll.next_run(settled.contracts, settled.accounts, recorded, through) catch mistake {
    fail mistake_in(record_file, mistake)
  }

  // Each row has a name from the contracts too.
  proof no_look_alikes_among_hired(run.map(row => row.worker), settled.contracts)
  record.format(run)
}

fn main() -> u8 {
  (options, output) = command_line.read() catch e { return cli.report(e) }
  text = make_report(options, output) catch e {
    return match e {
      BadInput(bad) => io.report(1, "hours-bank: {system.unquoted_line(bad.message)}")
      io.Error(reason) => io.report(2, "hours-bank: {reason}")
    }
  }

  io.with_stdout(add => add(text)) catch e {
    return io.report(3, "hours-bank: the output is incomplete: {e}")
  }

  0
}

// These rules hold for the whole command, wherever it makes the calls that they name.

// No report has two workers whose names look alike.
claim before report.balances(accounts, _) { names.none_look_alike(accounts.keys()) }
claim before report.statement(accounts, _) { names.none_look_alike(accounts.keys()) }
claim before record.format(run) { names.none_look_alike(run.map(row => row.worker)) }

// `--since` changes no account, and only leaves out those who had left for good before it.
claim before report.balances(accounts, _) {
  any command_line.read returned (options, _) { are_current(accounts, options.since) }
}

claim before report.statement(accounts, since) {
  any command_line.read returned (options, _) {
    since == options.since and are_current(accounts, since)
  }
}

// It never costs anyone a payment: a run is worked out from every account, and printed whole.
claim before payroll.next_run(_, accounts, _, _) { are_current(accounts, none) }

claim before record.format(run) {
  any payroll.next_run returned due { run == due }
}

// No run, and nothing that's paid ahead, comes from a record that begins before the timesheet.
claim before payroll.next_run(_, _, recorded, _) { is_within_timesheet(recorded) }
claim before payroll.paid_ahead(_, _, recorded) { is_within_timesheet(recorded) }

// These are the settled accounts, unchanged, of just those with a contract in that week or a later
// one. With no week, they're all of them.
spec fn are_current(accounts: Map<Text, Account>, since: Week?) -> Bool {
  any hotel.settle(contracts, _, _, _) returned settled {
    every worker, account in accounts {
      settled.get(worker) is some(theirs) and identical(account, theirs)
    }
      and every worker, _ in settled {
        accounts.has(worker)
          != (since is some(week) and hotel.has_left_before(worker, week, contracts))
      }
  }
}

// The accounts were settled from a timesheet that goes back as far as each of these rows.
spec fn is_within_timesheet(recorded: [PayRow]) -> Bool {
  any hotel.settle(_, timesheet, _, _) returned _ {
    every row in recorded {
      any worked in timesheet { worked.week <= row.through }
    }
  }
}

// If no two names in the contracts look alike, nor do any that are taken from them.
proof fn no_look_alikes_among_hired(workers: [Text], contracts: [StaffContract]) {
  require names.none_look_alike(contracts.map(row => row.worker))
  require every worker in workers {
    any row in contracts { row.worker == worker }
  }

  claim names.none_look_alike(workers)

  // This shows the prover where each contract's name stands in the list of them.
  prove every row in contracts { contracts.map(held => held.worker).has(row.worker) }
}
