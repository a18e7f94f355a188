// Compares what each worker's statement shows with the record of earlier pay runs. It goes by
// totals, and not by periods, so a correction to a week that was paid is put right by the next run.

pub module

import ./account { Account, Entry }
import ./hotel { StaffContract }
import ./terms { Minutes }
import ./week { Week }

// One worker's row in a pay run, and so in the record.
pub data PayRow {
  worker: Text,
  through: Week,  // the run's last week
  overtime: Minutes = 0,
  back_pay: Minutes = 0,  // overtime from weeks that earlier runs covered
  deduct: Minutes = 0,
  refund: Minutes = 0,      // gives back earlier deductions
  paid_ahead: Minutes = 0,  // how far all that's been paid exceeds all that's earned
}

// What's wrong with a record.
pub type Mistake =
  | no_contract(worker: Text)
  | repeated(worker: Text, through: Week)
  | over_refunded(worker: Text)
  | too_large(worker: Text)
  | already_run(worker: Text, through: Week)

pub Mistake is Shown {
  fn text(self) -> Text {
    match self {
      :no_contract(worker) => "{worker}: no contract has exactly that name"
      :repeated(worker, through) => "{worker}: there are two rows through {through}"
      :over_refunded(worker) => "{worker}: more is refunded than was deducted"
      :too_large(worker) => "{worker}: the hours add up to more than can be counted"
      :already_run(worker, through) =>
        "{worker}: there's a row through {through}, so the next run has to be through a later week"
    }
  }
}

// Returns the run through this week, in the order in which the contracts name the workers. The
// accounts are what `hotel.settle` gives for the same contracts and week.
pub fn next_run(
  contracts: [StaffContract],
  accounts: Map<Text, Account>,
  record: [PayRow],
  through: Week,
) -> List<PayRow> fails Mistake {
  require every _, account in accounts { account.coming_week.number == through.number + 1 }

  histories = split_by_worker(contracts, record)
  if record.first_where(row => row.through >= through) is some(row) {
    fail :already_run(row.worker, row.through)
  }

  last_run = record.map(row => row.through).max()
  var run = List<PayRow>()
  for worker, history in histories {
    // Someone who hasn't begun has no account, but may have been paid before that was corrected.
    entries: [Entry] = if accounts.get(worker) is some(account) { account.entries } else { [] }
    row = next_row(worker, entries, history, last_run, through)
    if row.is_news(history) { run.push(row) }
  }

  run
}

fn next_row(
  worker: Str,
  entries: [Entry],
  history: [PayRow],
  last_run: Week?,
  through: Week,
) -> PayRow {
  covered = entries.filter(entry => last_run is some(last) and entry.week <= last)
  back_pay = excess(earned(covered), paid(history))
  PayRow {
    worker,
    through,
    overtime: excess(earned(entries), paid(history)) - back_pay,
    back_pay,
    deduct: excess(deducted(entries), taken(history)),
    refund: excess(taken(history), deducted(entries)),
    paid_ahead: excess(paid(history), earned(entries)),
  }
}

fn PayRow.is_news(self, history: [PayRow]) -> Bool {
  @overtime + @back_pay + @deduct + @refund > 0
    or @paid_ahead != (history.max_by(row => row.through)?.paid_ahead else 0)
}

// Returns how far each account's worker was paid ahead, by the rows for the weeks that it has
// settled. The rows may be in any order, and later ones are checked too.
pub fn paid_ahead(
  contracts: [StaffContract],
  accounts: Map<Text, Account>,
  record: [PayRow],
) -> Map<Text, Minutes> fails Mistake {
  histories = split_by_worker(contracts, record)
  var ahead = Map<Text, Minutes>()
  for worker, account in accounts {
    history = histories.get(worker) else panic("the accounts come from these contracts")
    so_far = history.filter(row => row.through < account.coming_week)
    ahead[worker] = excess(paid(so_far), earned(account.entries))
  }

  ahead
}

// Has everyone in the contracts, in the order in which those name them.
fn split_by_worker(contracts: [StaffContract], record: [PayRow]) -> Map<Text, List<PayRow>>
    fails Mistake {
  var histories = Map<Text, List<PayRow>>()
  for row in contracts { histories[row.worker] = [] }

  var seen = Set<(Text, Week)>()
  for row in record {
    edit history = histories.get(row.worker) else fail :no_contract(row.worker)
    if not seen.add((row.worker, row.through)) { fail :repeated(row.worker, row.through) }
    history.push(row)
  }

  for worker, history in histories {
    if taken(history) < 0 { fail :over_refunded(worker) }
    if max(paid(history), taken(history)) > Minutes.largest() { fail :too_large(worker) }
  }

  histories
}

// No record is long enough to overflow an i128.
fn paid(history: [PayRow]) -> i128 { history.sum(row => i128(row.overtime + row.back_pay)) }
fn taken(history: [PayRow]) -> i128 { history.sum(row => i128(row.deduct - row.refund)) }

fn earned(entries: [Entry]) -> Minutes { entries.sum(entry => entry.outcome.overtime()) }
fn deducted(entries: [Entry]) -> Minutes { entries.sum(entry => entry.outcome.deducted) }

fn excess(amount: i128, over: i128) -> Minutes { Minutes(max(amount - over, 0)) }
