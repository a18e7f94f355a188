// Rules about what an account reports. Nothing calls this code, which is here to be proved.
import ./account { Account }
import ./week { Week, WeekMinutes }

// If the worker keeps to their contracts, nothing is paid before the week that the report gives,
// and then just what it gives, whether that's for its age or because they leave.
internal fn reported_payout_comes_true(take account: Account, through: Week) -> ProofOnly<Bool> {
  claim result

  payout = account.next_payout() else return proof_only(account.balance().banked == 0)
  if through > payout.week { return proof_only(true) }
  spec before = account.overtime()
  account.settle_through(through)
  proof_only(account.overtime() - before == if through == payout.week { payout.minutes } else { 0 })
}

// A manager can ask for just the minutes that the report gives. They fit in the week, and none of
// them goes over the ceiling, but every further one does.
internal fn may_ask_is_exact(take account: Account, worked: WeekMinutes) -> ProofOnly<Bool> {
  claim succeeds and result

  may_ask = account.may_ask()
  contracted =
    account.employment.minutes_in(account.coming_week) else return proof_only(may_ask == 0)
  spec before = account.entries.sum(entry => entry.outcome.over_ceiling)
  account.record(account.coming_week, worked, :employer)
  proof_only(
    0 <= may_ask <= 168 * 60 - contracted
      and account.entries.sum(entry => entry.outcome.over_ceiling) - before
        == max(worked - contracted - may_ask, 0)
  )
}
