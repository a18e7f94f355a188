// Lays out the tables that the command prints.
import unicode
import ./hours
import ./hours_bank/account { Account }

pub fn balances(accounts: Map<Text, Account>) -> Text {
  var rows: List<List<Text>> = [
    [
      "worker", "banked", "short (employer)", "short (worker)", "may ask", "next payout",
      "in week of",
    ],
  ]
  for worker, account in accounts {
    balance = account.balance()
    payout = account.next_payout()
    rows.push([
      worker,
      amount(balance.banked),
      amount(balance.employer_shortfall),
      amount(balance.worker_shortfall),
      amount(account.may_ask()),
      amount(payout?.minutes else 0),
      if payout is some(due) { "{due.week}" } else { "-" },
    ])
  }

  unicode.format_table(rows, [:left, :right, :right, :right, :right, :right, :left])
}

// A dash for zero lets the amounts stand out.
fn amount(minutes: Int) -> Text {
  if minutes == 0 { "-" } else { hours.format(minutes) }
}
