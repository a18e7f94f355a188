// Rules about many weeks at once. Nothing calls this code, which is here to be proved.
import ./bank { Bank }
import ./terms { Difference, Limits }

internal data Step { difference: Difference, is_leaving: Bool }

// Two colleagues work the same weeks, except that the employer never cuts the second one's short.
// In no week is more deducted from the first.
internal fn cuts_never_cost_pay(limits: Limits, history: [Step]) -> Bool {
  claim result

  var cut = Bank.new(limits), spared = Bank.new(limits)
  for step in history {
    invariant identical(cut.uncut, spared.uncut) and identical(spared.actual, spared.uncut)

    is_cut = step.difference is :shortfall(_, :employer)
    with_cuts = cut.settle_week(step.difference, step.is_leaving)
    without_cuts = spared.settle_week(if is_cut { :even } else { step.difference }, step.is_leaving)
    if with_cuts.deducted > without_cuts.deducted { return false }
  }

  true
}
