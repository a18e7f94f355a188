// Sets surpluses against shortfalls, one week at a time.
import ./lots { Lots }
import ./terms { Balance, Difference, Limits, Minutes, Outcome, Party }

internal type Ledger {
  pub readonly limits: Limits,
  pub readonly banked: Lots,
  pub readonly employer_shortfall: Lots,
  pub readonly worker_shortfall: Minutes = 0,
}
  claim @banked.total <= @limits.ceiling
  claim @banked.lifetime == @limits.pay_after_weeks
  claim @employer_shortfall.lifetime == @limits.forgive_after_weeks

  // Nobody is short while they have hours in the bank.
  claim @banked.total == 0 or @employer_shortfall.total + @worker_shortfall == 0

internal fn Ledger.new(limits: Limits) -> Ledger {
  Ledger {
    limits,
    banked: Lots.new(limits.pay_after_weeks),
    employer_shortfall: Lots.new(limits.forgive_after_weeks),
  }
}

internal fn Ledger.balance(self) -> Balance {
  Balance {
    banked: @banked.total,
    employer_shortfall: @employer_shortfall.total,
    worker_shortfall: @worker_shortfall,
  }
}

// The week's hours count before its deadlines do, so minutes can be used in their last week.
// Whatever would take the worker's own shortfall above `max_owed` becomes the employer's.
internal fn Ledger.settle_week(
  edit self,
  difference: Difference,
  is_leaving: Bool,
  max_owed: Minutes? = none,
) -> Outcome {
  claim old @banked.total + difference.extra()
    == @banked.total + result.taken_off + result.over_ceiling + result.paid_out
  claim old @employer_shortfall.total + old @worker_shortfall + difference.short()
    == @employer_shortfall.total
      + @worker_shortfall
      + result.taken_off
      + result.forgiven
      + result.deducted

  // Extra minutes are banked if no shortfall takes them and they fit under the ceiling.
  spec spare = max(difference.extra() - old @worker_shortfall - old @employer_shortfall.total, 0)
  spec deposit = min(spare, old @limits.ceiling - old @banked.total)
  claim @banked.follows(old @banked, deposit)
  claim @banked.total
    == if is_leaving { 0 } else { (old @banked).kept(difference.short(), deposit) }

  var outcome = match difference {
    :even => Outcome {}
    :surplus(minutes, _) => @add_surplus(minutes)
    :shortfall(minutes, asked_by) => @add_shortfall(minutes, asked_by, max_owed)
  }

  outcome.paid_out = @banked.end_week()
  outcome.forgiven = @employer_shortfall.end_week()
  if is_leaving {
    outcome.paid_out += @banked.draw(@banked.total)
    outcome.forgiven += @employer_shortfall.draw(@employer_shortfall.total)
    outcome.deducted = replace(edit @worker_shortfall, 0)
  }

  outcome
}

// The worker's own shortfall is made up first, since it's the only one that could cost them pay.
fn Ledger.add_surplus(edit self, minutes: Minutes) -> Outcome {
  repaid = min(minutes, @worker_shortfall)
  @worker_shortfall -= repaid
  taken_off = repaid + @employer_shortfall.draw(minutes - repaid)
  deposit = min(minutes - taken_off, @limits.ceiling - @banked.total)
  @banked.add(deposit)
  Outcome { taken_off, over_ceiling: minutes - taken_off - deposit }
}

fn Ledger.add_shortfall(
  edit self,
  minutes: Minutes,
  asked_by: Party,
  max_owed: Minutes?,
) -> Outcome {
  taken_off = @banked.draw(minutes)
  uncovered = minutes - taken_off
  owed: Minutes = match asked_by {
    :employer => 0
    :worker => if max_owed is some(most) {
      min(uncovered, most - @worker_shortfall)
    } else {
      uncovered
    }
  }

  @worker_shortfall += owed
  @employer_shortfall.add(uncovered - owed)
  Outcome { taken_off }
}
