// Rules about what an account reports. Nothing calls this code, which is here to be proved.
import ./account { Account, Entry }
import ./bank { Bank }
import ./contracts { Employment }
import ./lots
import ./replay { bank_after, settled }
import ./terms { Difference, Limits }
import ./week { Week, WeekMinutes }

// If the worker keeps to their contracts, nothing is paid before the week that the report gives,
// and then just what it gives, whether that's for its age or because they leave.
//
// The bank's `forecast_comes_true` says less about this report, since it knows no dates, and its
// worker never leaves.
internal fn reported_payout_comes_true(take account: Account, through: Week) -> ProofOnly<Bool> {
  claim result

  payout = account.next_payout() else return proof_only(account.balance().banked == 0)
  if through > payout.week { return proof_only(true) }
  spec before = account.overtime()
  account.settle_through(through)
  proof_only(account.overtime() - before == if through == payout.week { payout.minutes } else { 0 })
}

// A manager can ask for just the minutes that the report gives. They fit in the week, and none of
// them goes over the ceiling, but every further one does.
internal fn may_ask_is_exact(take account: Account, worked: WeekMinutes) -> ProofOnly<Bool> {
  claim succeeds and result

  may_ask = account.may_ask()
  contracted =
    account.employment.minutes_in(account.coming_week) else return proof_only(may_ask == 0)
  spec before = account.entries.sum(entry => entry.outcome.over_ceiling)
  account.record(account.coming_week, worked, :employer)
  proof_only(
    0 <= may_ask <= 168 * 60 - contracted
      and account.entries.sum(entry => entry.outcome.over_ceiling) - before
        == max(worked - contracted - may_ask, 0)
  )
}

// Two colleagues have the same contracts and work the same weeks, except that the employer never
// cuts the second one's short. In no week does the first one's account deduct more.
//
// The bank's `cuts_never_cost_pay` is told when the workers leave, and is about what a bank
// returns. This starts from their contracts, and ends with what their statements show.
pub proof fn cuts_never_cost_pay_in_an_account(cut: Account, never_cut: Account) {
  require identical(cut.employment, never_cut.employment)
    and cut.coming_week == never_cut.coming_week
  require cut.bank.actual.limits == never_cut.bank.actual.limits
  require every number: Int {
    is_without_cut(never_cut.difference_in(number), cut.difference_in(number))
  }

  claim every at, entry in cut.weeks {
    entry.outcome.deducted <= never_cut.weeks[at].outcome.deducted
  }

  runs_keep_step(cut.weeks, never_cut.weeks, cut.employment, cut.bank.actual.limits)
}

spec fn is_without_cut(never_cut: Difference, cut: Difference) -> Bool {
  if cut is :shortfall(_, :employer) { never_cut is :even } else { never_cut == cut }
}

// All of the second bank's counts are the first one's uncut count.
spec fn are_in_step(cut: Bank, never_cut: Bank) -> Bool {
  identical(cut.uncut, never_cut.uncut)
    and never_cut.actual.limits == never_cut.uncut.limits
    and never_cut.uncut.employer_shortfall.total == 0
    and never_cut.actual.worker_shortfall == never_cut.uncut.worker_shortfall
    and never_cut.actual.banked.is_like(never_cut.uncut.banked)
    and never_cut.actual.employer_shortfall.total == 0
    and never_cut.recount.cover.is_like(never_cut.actual.banked)
}

proof fn runs_keep_step(cut: [Entry], never_cut: [Entry], employment: Employment, limits: Limits) {
  require cut.size == never_cut.size
  require every at, entry in cut {
    entry.week == never_cut[at].week and is_without_cut(never_cut[at].difference, entry.difference)
  }

  require bank_after(cut, employment, limits) is not none
    and bank_after(never_cut, employment, limits) is not none
  claim bank_after(cut, employment, limits) is some(one)
    and bank_after(never_cut, employment, limits) is some(other)
    and are_in_step(one, other)
  claim every at, entry in cut { entry.outcome.deducted <= never_cut[at].outcome.deducted }

  if cut.size > 0 {
    last = cut.size - 1
    runs_keep_step(cut[..last], never_cut[..last], employment, limits)
    if bank_after(cut[..last], employment, limits) is some(one)
        and bank_after(never_cut[..last], employment, limits) is some(other) {
      week_keeps_step(
        one,
        other,
        cut[last].difference,
        never_cut[last].difference,
        employment.breaks_after(cut[last].week.number),
      )
    }
  }
}

proof fn week_keeps_step(
  cut: Bank,
  never_cut: Bank,
  worked: Difference,
  uncut: Difference,
  is_leaving: Bool,
) {
  require are_in_step(cut, never_cut) and is_without_cut(uncut, worked)
  claim if settled(cut, worked, is_leaving) is some(one)
      and settled(never_cut, uncut, is_leaving) is some(other) {
    are_in_step(one.0, other.0) and one.1.deducted <= other.1.deducted
  }

  if settled(cut, worked, is_leaving) is some(one)
      and settled(never_cut, uncut, is_leaving) is some(other) {
    prove identical(one.0.uncut, other.0.uncut)
    later = other.0
    repaid = min(uncut.extra(), never_cut.actual.worker_shortfall)
    added =
      min(uncut.extra() - repaid, never_cut.actual.limits.ceiling - never_cut.actual.banked.total)
    prove later.actual.employer_shortfall.total == 0
    prove later.uncut.employer_shortfall.total == 0
    prove later.actual.worker_shortfall == later.uncut.worker_shortfall
    kept = if is_leaving { 0 } else { never_cut.actual.banked.kept(uncut.short(), added) }
    prove never_cut.recount.cover.left_after(1) == never_cut.actual.banked.left_after(1)
    prove later.uncut.banked.total == kept
    prove later.recount.cover.total == kept
    lots.stay_alike(
      never_cut.actual.banked, later.actual.banked, never_cut.uncut.banked, later.uncut.banked,
      added,
    )
    lots.stay_alike(
      never_cut.recount.cover, later.recount.cover, never_cut.actual.banked, later.actual.banked,
      added,
    )
    prove one.1.deducted <= other.1.deducted
  }
}
