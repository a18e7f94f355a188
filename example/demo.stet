// Keeps one worker's account with the library, a week at a time.
import /src/hours_bank/account { Account }
import /src/hours_bank/contracts { Contract, Employment }
import /src/hours_bank/terms { Limits }
import /src/hours_bank/week { Week }

fn main() {
  july = Week.read("2026-07-06") else panic("that's a Monday")
  employment = Employment.new([Contract { first_week: july, weekly_minutes: 40 * 60 }])
  limits = Limits { ceiling: 30 * 60, pay_after_weeks: 20, forgive_after_weeks: 8 }

  var ann = Account.new(employment, limits)
  ann.record(july, worked: 54 * 60, asked_by: :employer)
  ann.record(july.plus(17), worked: 32 * 60, asked_by: :worker)

  Console.print("{ann.balance().banked} minutes are banked")
  Console.print("a manager may ask for {ann.may_ask()} more")
  if ann.next_payout() is some(payout) {
    Console.print("{payout.minutes} will be paid in the week of {payout.week}")
  }
}
