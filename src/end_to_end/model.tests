// Compares what the command prints for a drawn staff with the slow model's answers.
import server/scenarios
import ../hours_bank/helpers { week }
import ../hours_bank/staff { Staff, Summary }
import ./harness { Books, rows_of }

with scenarios

fn clock(minutes: Int) -> Text {
  if minutes < 0 {
    "-" + clock(-minutes)
  } else {
    "{minutes / 60}:{minutes % 60 / 10}{minutes % 10}"
  }
}

fn cells(amounts: [Int]) -> Text {
  amounts.map(minutes => if minutes == 0 { "-" } else { clock(minutes) }).join(" ")
}

fn books_of(staff: Staff) -> Books {
  contracts = staff.contracts().map(row => {
    last = row.contract.last_week.map(last => "{last}") else ""
    "{row.worker},{row.contract.first_week},{last},{clock(row.contract.weekly_minutes)}"
  })

  timesheet = staff.timesheet().map(row => {
    "{row.worker},{row.week},{clock(row.worked)},{row.asked_by?.name else ""}"
  })

  Books {
    ..Books(contracts, timesheet),
    ceiling: clock(staff.ceiling),
    pay_after: staff.pay_after_weeks,
    forgive_after: staff.forgive_after_weeks,
  }
}

fn balance_row(summary: Summary) -> Text {
  balance = summary.balance
  open = cells([balance.banked, balance.employer_shortfall, balance.worker_shortfall])
  payout = summary.next_payout.map(due => "{clock(due.minutes)} {due.week}") else "- -"
  "{summary.worker} {open} {cells([summary.may_ask])} {payout}"
}

fn statement_rows(summary: Summary) -> List<Text> {
  summary.entries.map(entry => {
    change = match entry.difference {
      :even => "- -"
      :surplus(minutes, party) => "{party.name} +{clock(minutes)}"
      :shortfall(minutes, party) => "{party.name} -{clock(minutes)}"
    }

    outcome = entry.outcome
    settled = cells([
      outcome.taken_off,
      outcome.over_ceiling,
      outcome.paid_out,
      outcome.forgiven,
      outcome.deducted,
    ])
    net = entry.balance.banked - entry.balance.employer_shortfall - entry.balance.worker_shortfall
    "{summary.worker} {entry.week} {change} {settled} {clock(net)}"
  })
}

test "both tables show what the model gives for a drawn staff" (staff: Staff) {
  (books, through) = (books_of(staff), "{week(staff.through)}")
  summaries = staff.summaries()
  expect rows_of(books.run(through)) == summaries.map(balance_row)
  expect rows_of(books.run(through, "--statement")) == summaries.flat_map(statement_rows)
}

test "--since only takes rows out of a drawn staff's tables, and none out of their run" (
  staff: Staff,
  position: u8,
) {
  (books, through) = (books_of(staff), "{week(staff.through)}")
  number = Int(position) % (staff.through + 1)
  since = "--since {week(number)}"
  summaries = staff.summaries_since(number)
  expect rows_of(books.run(through, since)) == summaries.map(balance_row)
  expect rows_of(books.run(through, "{since} --statement")) == summaries.flat_map(statement_rows)
  expect rows_of(books.run(through, "{since} --paid record"))
    == summaries.map(summary => "{balance_row(summary)} -")
  expect rows_of(books.run(through, "{since} --paid record --payroll"))
    == rows_of(books.run(through, "--paid record --payroll"))
}
