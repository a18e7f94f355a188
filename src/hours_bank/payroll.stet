// Compares what each worker's statement shows with the record of earlier pay runs. It goes by
// totals, and not by periods, so a correction to a week that was paid is put right by the next run.

pub module

import ./account { Account, Entry }
import ./hotel { StaffContract }
import ./terms { Minutes }
import ./week { Week }

// One worker's row in a pay run, and so in the record.
pub data PayRow {
  worker: Text,
  through: Week,  // the run's last week
  overtime: Minutes = 0,
  back_pay: Minutes = 0,  // overtime from weeks that earlier runs covered
  deduct: Minutes = 0,
  refund: Minutes = 0,      // gives back earlier deductions
  paid_ahead: Minutes = 0,  // how far all that's been paid exceeds all that's earned
}

// What's wrong with a record.
pub type Mistake =
  | no_contract(worker: Text)
  | repeated(worker: Text, through: Week)
  | over_refunded(worker: Text)
  | too_large(worker: Text)
  | already_run(worker: Text, through: Week)

pub Mistake is Shown {
  fn text(self) -> Text {
    match self {
      :no_contract(worker) => "{worker}: no contract has exactly that name"
      :repeated(worker, through) => "{worker}: there are two rows through {through}"
      :over_refunded(worker) => "{worker}: more is refunded than was deducted"
      :too_large(worker) => "{worker}: the hours add up to more than can be counted"
      :already_run(worker, through) =>
        "{worker}: there's a row through {through}, so the next run has to be through a later week"
    }
  }
}

// Returns the run through this week, in the order in which the contracts name the workers. The
// accounts are what `hotel.settle` gives for the same contracts and week.
pub fn next_run(
  contracts: [StaffContract],
  accounts: Map<Text, Account>,
  record: [PayRow],
  through: Week,
) -> List<PayRow> fails Mistake {
  require every _, account in accounts { account.coming_week.number == through.number + 1 }

  // A missing account would look like an empty statement, and refund every deduction.
  require every held in contracts {
    held.contract.first_week > through or accounts.has(held.worker)
  }

  // Mistakes are refused, and nothing else is.
  claim succeeds == (is_sound(record, contracts) and every row in record { row.through < through })
  claim if succeeds {
    every row in result { row.through == through and is_hired(row.worker, contracts) }
  }

  claim if succeeds {
    every held in contracts {
      is_due(
        rows_of(result, held.worker),
        statement_of(accounts, held.worker),
        rows_of(record, held.worker),
        record,
      )
    }
  }

  claim if succeeds {
    every held in contracts { fits_in_a_row(statement_of(accounts, held.worker)) }
  }

  histories = split_by_worker(contracts, record)
  if record.first_where(row => row.through >= through) is some(row) {
    fail :already_run(row.worker, row.through)
  }

  last_run = latest_date(record)
  var run = List<PayRow>()
  for worker, history in histories {
    // The last three claims above, for the workers who are done. Nobody else has a row yet.
    invariant every row in run {
      row.through == through and histories.has(row.worker) and not _rest.has(row.worker)
    }

    invariant every done, _ in histories {
      _rest.has(done)
        or is_due(rows_of(run, done), statement_of(accounts, done), rows_of(record, done), record)
    }

    invariant every done, _ in histories {
      _rest.has(done) or fits_in_a_row(statement_of(accounts, done))
    }

    // Someone who hasn't begun has no account, but may have been paid before that was corrected.
    entries: [Entry] = if accounts.get(worker) is some(account) { account.entries } else { [] }
    row = next_row(worker, entries, history, last_run, through)

    // The row is the worker's only one in the run, and comes from all of theirs in the record.
    prove rows_of(run, worker).size == 0 and history == rows_of(record, worker)
    if row.is_news(history) { run.push(row) }
  }

  run
}

// The week through which the last run went, if the record has any rows.
fn latest_date(record: [PayRow]) -> Week? {
  // That one date picks out the same entries as all the rows do, which is how `is_due` words it.
  claim every entries: [Entry] {
    entries.filter(entry => any row in record { entry.week <= row.through })
      == entries.filter(entry => result is some(last) and entry.week <= last)
  } by {
    filter_same(
      entries,
      entry => any row in record { entry.week <= row.through },
      entry => result is some(last) and entry.week <= last,
    )
  }

  record.map(row => row.through).max()
}

fn next_row(
  worker: Str,
  entries: [Entry],
  history: [PayRow],
  last_run: Week?,
  through: Week,
) -> PayRow {
  spec unpaid = earned_in(entries) - paid_in(history)
  spec untaken = deducted_in(entries) - taken_in(history)
  claim result.worker == worker and result.through == through
  claim result.back_pay == max(
    earned_in(entries.filter(entry => last_run is some(last) and entry.week <= last))
      - paid_in(history),
    0,
  )
  claim result.overtime + result.back_pay == max(unpaid, 0) and result.paid_ahead == max(-unpaid, 0)
  claim result.deduct == max(untaken, 0) and result.refund == max(-untaken, 0)
  claim fits_in_a_row(entries)

  covered = entries.filter(entry => last_run is some(last) and entry.week <= last)
  back_pay = excess(total_earned(covered), total_paid(history))
  PayRow {
    worker,
    through,
    overtime: excess(total_earned(entries), total_paid(history)) - back_pay,
    back_pay,
    deduct: excess(total_deducted(entries), total_taken(history)),
    refund: excess(total_taken(history), total_deducted(entries)),
    paid_ahead: excess(total_paid(history), total_earned(entries)),
  }
}

fn PayRow.is_news(self, history: [PayRow]) -> Bool {
  claim if has_one_row_a_date(history) {
    result
      == (@overtime + @back_pay + @deduct + @refund > 0
        or not last_shows_ahead(history, @paid_ahead))
  }

  @overtime + @back_pay + @deduct + @refund > 0
    or @paid_ahead != (history.max_by(row => row.through)?.paid_ahead else 0)
}

// Returns how far each account's worker was paid ahead, by the rows for the weeks that it has
// settled. The rows may be in any order, and later ones are checked too.
pub fn paid_ahead(
  contracts: [StaffContract],
  accounts: Map<Text, Account>,
  record: [PayRow],
) -> Map<Text, Minutes> fails Mistake {
  claim succeeds == is_sound(record, contracts)
  claim if succeeds {
    every worker, account in accounts {
      result.get(worker) is some(minutes) and minutes == ahead_in(account, rows_of(record, worker))
    }
  }

  histories = split_by_worker(contracts, record)
  var ahead = Map<Text, Minutes>()
  for worker, account in accounts {
    invariant every done, theirs in accounts {
      _rest.has(done)
        or ahead.get(done) is some(minutes) and minutes == ahead_in(theirs, rows_of(record, done))
    }

    history = histories.get(worker) else panic("the accounts come from these contracts")
    so_far = history.filter(row => row.through < account.coming_week)
    ahead[worker] = excess(total_paid(so_far), total_earned(account.entries))
  }

  ahead
}

// Has everyone in the contracts, in the order in which those name them.
fn split_by_worker(contracts: [StaffContract], record: [PayRow]) -> Map<Text, List<PayRow>>
    fails Mistake {
  claim succeeds == is_sound(record, contracts)
  claim if succeeds {
    every held in contracts { result.has(held.worker) }
  }

  claim if succeeds {
    every worker, history in result {
      is_hired(worker, contracts) and history == rows_of(record, worker)
    }
  }

  claim if succeeds {
    every _, history in result { has_one_row_a_date(history) }
  }

  var histories = Map<Text, List<PayRow>>()
  for row in contracts { histories[row.worker] = [] }

  var seen = Set<(Text, Week)>()
  for at, row in record {
    invariant every worker, history in histories {
      is_hired(worker, contracts) and history == rows_of(record[..at], worker)
    }

    invariant every done in record[..at] {
      histories.has(done.worker) and seen.has((done.worker, done.through))
    }

    invariant every key in seen {
      any done in record[..at] { done.worker == key.0 and done.through == key.1 }
    }

    invariant has_no_repeat(record[..at])

    edit history = histories.get(row.worker) else fail :no_contract(row.worker)
    if not seen.add((row.worker, row.through)) { fail :repeated(row.worker, row.through) }
    history.push(row)
  }

  for worker, history in histories {
    if total_taken(history) < 0 { fail :over_refunded(worker) }
    if max(total_paid(history), total_taken(history)) > Minutes.largest() {
      fail :too_large(worker)
    }
  }

  histories
}

// No record is long enough to overflow an i128.
fn total_paid(history: [PayRow]) -> i128 {
  claim result == paid_in(history)

  history.sum(row => i128(row.overtime + row.back_pay))
}

fn total_taken(history: [PayRow]) -> i128 {
  claim result == taken_in(history)

  history.sum(row => i128(row.deduct - row.refund))
}

fn total_earned(entries: [Entry]) -> Minutes {
  claim result == earned_in(entries)

  entries.sum(entry => entry.outcome.overtime())
}

fn total_deducted(entries: [Entry]) -> Minutes { entries.sum(entry => entry.outcome.deducted) }

fn excess(amount: i128, over: i128) -> Minutes { Minutes(max(amount - over, 0)) }

// Every name is a contract's, nobody has two rows for one date, and each worker's totals are
// amounts that a row could hold.
internal spec fn is_sound(record: [PayRow], contracts: [StaffContract]) -> Bool {
  has_no_repeat(record)
    and every row in record { is_hired(row.worker, contracts) }
    and every held in contracts {
      0 <= taken_in(rows_of(record, held.worker)) <= Minutes.largest()
        and paid_in(rows_of(record, held.worker)) <= Minutes.largest()
    }
}

internal spec fn is_hired(worker: Str, contracts: [StaffContract]) -> Bool {
  any held in contracts { held.worker == worker }
}

internal spec fn has_no_repeat(rows: [PayRow]) -> Bool {
  every j in 0..rows.size {
    every i in 0..j {
      rows[i].worker != rows[j].worker or rows[i].through != rows[j].through
    }
  }
}

// So one of a worker's rows is their latest.
spec fn has_one_row_a_date(history: [PayRow]) -> Bool {
  every one in history {
    every other in history { one.through != other.through or one == other }
  }
}

// The run has one row for the worker, with just what's due, or none if there's nothing to tell.
internal spec fn is_due(
  theirs: [PayRow],
  entries: [Entry],
  history: [PayRow],
  record: [PayRow],
) -> Bool {
  unpaid = earned_in(entries) - paid_in(history)
  untaken = deducted_in(entries) - taken_in(history)
  covered = entries.filter(entry => any row in record { entry.week <= row.through })
  if unpaid <= 0 and untaken == 0 and last_shows_ahead(history, -unpaid) {
    theirs.size == 0
  } else {
    theirs.size == 1
      and theirs[0].back_pay == max(earned_in(covered) - paid_in(history), 0)
      and theirs[0].overtime + theirs[0].back_pay == max(unpaid, 0)
      and theirs[0].paid_ahead == max(-unpaid, 0)
      and theirs[0].deduct == max(untaken, 0)
      and theirs[0].refund == max(-untaken, 0)
  }
}

internal spec fn fits_in_a_row(entries: [Entry]) -> Bool {
  0 <= earned_in(entries) <= Minutes.largest() and 0 <= deducted_in(entries) <= Minutes.largest()
}

spec fn ahead_in(account: Account, history: [PayRow]) -> Int {
  max(
    paid_in(history.filter(row => row.through < account.coming_week)) - earned_in(account.entries),
    0,
  )
}

// The latest row has these minutes as paid ahead. With no rows, none are.
internal spec fn last_shows_ahead(history: [PayRow], minutes: Int) -> Bool {
  if history.size == 0 { return minutes == 0 }
  any latest in history {
    latest.paid_ahead == minutes and every row in history { row.through <= latest.through }
  }
}

internal spec fn rows_of(rows: [PayRow], worker: Str) -> [PayRow] {
  rows.filter(row => row.worker == worker)
}

internal spec fn paid_in(rows: [PayRow]) -> Int { rows.sum(row => row.overtime + row.back_pay) }
internal spec fn taken_in(rows: [PayRow]) -> Int { rows.sum(row => row.deduct - row.refund) }

internal spec fn statement_of(accounts: Map<Text, Account>, worker: Str) -> [Entry] {
  if accounts.get(worker) is some(account) { account.entries } else { [] }
}

internal spec fn earned_in(entries: [Entry]) -> Int {
  entries.sum(entry => entry.outcome.over_ceiling + entry.outcome.paid_out)
}

internal spec fn deducted_in(entries: [Entry]) -> Int {
  entries.sum(entry => entry.outcome.deducted)
}
