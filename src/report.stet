// Lays out the tables that the command prints.
import unicode
import ./hours
import ./hours_bank/account { Account, Entry }
import ./hours_bank/terms { Minutes }
import ./hours_bank/week { Week }

pub fn balances(accounts: Map<Text, Account>, paid_ahead: Map<Text, Minutes>?) -> Text {
  var rows: List<List<Text>> = [
    [
      "worker", "banked", "short (employer)", "short (worker)", "may ask", "next payout",
      "in week of",
    ],
  ]
  if paid_ahead is not none { rows[0].push("paid ahead") }
  for worker, account in accounts {
    balance = account.balance()
    payout = account.next_payout()
    var row: List<Text> = [
      worker,
      amount(balance.banked),
      amount(balance.employer_shortfall),
      amount(balance.worker_shortfall),
      amount(account.may_ask()),
      amount(payout?.minutes else 0),
      if payout is some(due) { "{due.week}" } else { "-" },
    ]
    if paid_ahead is some(minutes) { row.push(amount(minutes[worker])) }
    rows.push(row)
  }

  unicode.format_table(rows, [:left, :right, :right, :right, :right, :right, :left, :right])
}

pub fn statement(accounts: Map<Text, Account>, since: Week?) -> Text {
  // The table has a row for each entry from that week on, and for nothing else.
  claim before unicode.format_table(printed, _) {
    every worker, account in accounts {
      every entry in account.entries {
        (since is some(first) and entry.week < first) or printed.has(statement_row(worker, entry))
      }
    }
  }

  claim before statement_row(worker, entry) {
    accounts.get(worker) is some(account)
      and account.entries.has(entry)
      and if since is some(first) { entry.week >= first }
  }

  var rows: List<List<Text>> = [
    [
      "worker", "week of", "asked by", "hours", "taken off", "over ceiling", "paid out", "forgiven",
      "deducted", "balance",
    ],
  ]
  for worker, account in accounts {
    for entry in account.entries {
      if since is some(first) and entry.week < first { continue }
      rows.push(statement_row(worker, entry))
    }
  }

  unicode.format_table(
    rows,
    List.filled(3, unicode.Align.left) + List.filled(7, unicode.Align.right),
  )
}

fn statement_row(worker: Str, entry: Entry) -> List<Text> {
  (asked_by, change) = match entry.difference {
    :even => ("-", "-")
    :surplus(minutes, party) => (party.name, "+{hours.format(minutes)}")
    :shortfall(minutes, party) => (party.name, "-{hours.format(minutes)}")
  }

  [
    worker,
    "{entry.week}",
    asked_by,
    change,
    amount(entry.outcome.taken_off),
    amount(entry.outcome.over_ceiling),
    amount(entry.outcome.paid_out),
    amount(entry.outcome.forgiven),
    amount(entry.outcome.deducted),
    hours.format(entry.balance.net()),
  ]
}

// A dash for zero lets the amounts stand out.
fn amount(minutes: Int) -> Text {
  if minutes == 0 { "-" } else { hours.format(minutes) }
}
