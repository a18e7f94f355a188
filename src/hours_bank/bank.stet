// One worker's bank of hours. It knows no dates: each call of `settle_week` is the next week.
import ./ledger { Ledger }
import ./lots { Expiry }
import ./recount { Recount }
import ./terms { Balance, Difference, Limits, Minutes, Outcome }

// An employer's short week can cost pay indirectly. It empties the bank, the worker then takes the
// time off that they had saved for, and that would be deducted when they leave. So the worker never
// owes more than in either of two other counts, which both leave out the employer's short weeks:
// - `uncut` is the ledger as it would have been, where a fuller bank sends other hours over the
//   ceiling.
// - `recount` has just the extra hours that really stayed under the ceiling, and starts each week
//   from what the worker really owes.
// Either can be the lower, so neither replaces the other.
pub type Bank {
  pub readonly actual: Ledger,
  pub readonly uncut: Ledger,
  pub readonly recount: Recount,
}
  claim @actual.worker_shortfall <= @uncut.worker_shortfall
  claim @actual.worker_shortfall == 0 or @recount.cover.total == 0
  claim @recount.cover.lifetime == @actual.limits.pay_after_weeks

  // All that's open comes from weeks that have ended, so its time has begun to run.
  claim @actual.banked.due_within(@actual.limits.pay_after_weeks) == @actual.banked.total
  claim @actual.employer_shortfall.due_within(@actual.limits.forgive_after_weeks)
    == @actual.employer_shortfall.total

pub fn Bank.new(limits: Limits) -> Bank {
  Bank {
    actual: Ledger.new(limits),
    uncut: Ledger.new(limits),
    recount: Recount.new(limits.pay_after_weeks),
  }
}

pub fn Bank.balance(self) -> Balance { @actual.balance() }

// How many extra minutes the coming week can have before any go straight to overtime.
pub fn Bank.room(self) -> Int {
  claim result >= 0

  @actual.limits.ceiling - @balance().net()
}

// The next banked minutes to be paid for their age, unless they're taken off first.
pub fn Bank.next_payout(self) -> Expiry? { @actual.banked.next_expiry() }

// If the worker is leaving, all that's open is paid, forgiven or deducted.
pub fn Bank.settle_week(edit self, difference: Difference, is_leaving: Bool = false) -> Outcome {
  claim result.over_ceiling == max(difference.extra() - (old self).room(), 0)
  claim if is_leaving { @balance() == Balance {} } else { result.deducted == 0 }
  claim @actual.limits == old @actual.limits

  // Extra minutes make up any shortfall, the worker's own first, and short ones use the bank.
  spec before = (old self).balance()
  claim result.taken_off
    == min(difference.extra(), before.worker_shortfall + before.employer_shortfall)
      + min(difference.short(), before.banked)
  claim if difference is not :shortfall(_, :worker) {
    @actual.worker_shortfall + result.deducted
      == max(before.worker_shortfall - difference.extra(), 0)
  }

  // Only time off that the worker asked for can add to what they owe or are charged.
  claim @actual.worker_shortfall + result.deducted - old @actual.worker_shortfall
    <= if difference is :shortfall(minutes, :worker) { minutes } else { 0 }

  owed_in_recount = @recount.settle_week(difference, @actual.worker_shortfall, @room(), is_leaving)
  deducted_if_uncut = @uncut.settle_week(difference.uncut(), is_leaving).deducted
  owed_if_uncut = @uncut.worker_shortfall + deducted_if_uncut
  @actual.settle_week(difference, is_leaving, max_owed: min(owed_if_uncut, owed_in_recount))
}
