// What it means for an account's weeks to be a run of the bank, so that the laws about banks hold
// for accounts too. Only claims use this code.
import ./account { Entry }
import ./bank { Bank }
import ./contracts { Employment }
import ./terms { Difference, Limits, Outcome }

// A new bank after these weeks, of which it's told to leave in just those that end a run of
// contracts. It's none unless each week has the outcome and the balance that the bank gave.
internal spec fn bank_after(weeks: [Entry], employment: Employment, limits: Limits) -> Bank? {
  entry = weeks.last() else return Bank.new(limits)
  before = try bank_after(weeks[..weeks.size - 1], employment, limits)
  (bank, outcome) =
    try settled(before, entry.difference, employment.breaks_after(entry.week.number))
  if entry.outcome == outcome and entry.balance == bank.balance() { bank } else { none }
}

// To a proof, this is none if the call doesn't return.
internal fn settled(take bank: Bank, difference: Difference, is_leaving: Bool) -> (Bank, Outcome)? {
  outcome = bank.settle_week(difference, is_leaving)
  (bank, outcome)
}
