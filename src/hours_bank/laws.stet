// Rules about many weeks of a bank at once. Nothing calls this code, which is here to be proved.
import ./bank { Bank }
import ./ledger { Ledger }
import ./lots
import ./terms { Difference, Limits, Minutes, Outcome }

internal data Step { difference: Difference, is_leaving: Bool }

// Two colleagues work the same weeks, except that the employer never cuts the second one's short.
// In no week is more deducted from the first.
//
// `cuts_never_cost_pay_in_an_account` says this of accounts, but doesn't replace it. A bank takes
// histories that no contracts can give, such as leaving in two weeks running.
internal fn cuts_never_cost_pay(limits: Limits, history: [Step]) -> Bool {
  claim result

  var cut = Bank.new(limits), never_cut = Bank.new(limits)
  for step in history {
    invariant identical(cut.uncut, never_cut.uncut) and identical(never_cut.actual, never_cut.uncut)
    invariant never_cut.actual.employer_shortfall.total == 0
    invariant identical(never_cut.recount.cover, never_cut.actual.banked)

    is_cut = step.difference is :shortfall(_, :employer)
    with_cuts = cut.settle_week(step.difference, step.is_leaving)
    without_cuts =
      never_cut.settle_week(if is_cut { :even } else { step.difference }, step.is_leaving)
    prove identical(cut.uncut, never_cut.uncut)
    prove identical(never_cut.actual, never_cut.uncut) by { cases step.difference }
    prove with_cuts.deducted <= without_cuts.deducted
    if with_cuts.deducted > without_cuts.deducted { return false }
  }

  true
}

// A colleague is never cut short, and works the same extra minutes, less those that the worker was
// paid as over the ceiling. However high the colleague's ceiling, the worker never owes more, and
// is never charged more.
internal fn used_hours_still_cover_time_off(
  limits: Limits,
  other_ceiling: Minutes,
  history: [Step],
) -> Bool {
  claim result

  var bank = Bank.new(limits), colleague = Ledger.new(Limits { ..limits, ceiling: other_ceiling })
  for step in history {
    invariant bank.actual.worker_shortfall <= colleague.worker_shortfall
    invariant bank.recount.cover.total >= colleague.banked.total
    invariant every weeks: Int {
      bank.recount.cover.left_after(weeks) >= colleague.banked.left_after(weeks)
    }

    outcome = bank.settle_week(step.difference, step.is_leaving)
    theirs = under_ceiling(step.difference, outcome)
    if outcome.deducted > colleague.settle_week(theirs, step.is_leaving).deducted { return false }
    if bank.balance().worker_shortfall > colleague.worker_shortfall { return false }
  }

  true
}

// No more time off is spared than the two counts call for. Each is a colleague who is never cut
// short: one has the same ceiling, and the other has none, and leaves out what went over it. Time
// off that the bank doesn't cover is owed in full, up to what either of them would owe. The second
// is then forgiven the rest at once, and so ends each week owing just what the worker does.
internal fn no_more_is_spared_than_is_due(limits: Limits, history: [Step]) -> Bool {
  claim result

  var bank = Bank.new(limits), uncut = Ledger.new(limits)
  var recount = Ledger.new(Limits { ..limits, ceiling: Size.largest(), forgive_after_weeks: 0 })
  for step in history {
    invariant identical(bank.uncut, uncut)
    invariant recount.limits.ceiling == Size.largest() and recount.employer_shortfall.total == 0
    invariant bank.actual.worker_shortfall == recount.worker_shortfall
    invariant bank.recount.cover.is_like(recount.banked)

    spec cover = bank.recount.cover
    spec banked = recount.banked
    spec room = bank.room()
    spec added = max(min(step.difference.extra(), room) - bank.actual.worker_shortfall, 0)
    before = bank.balance()
    recount_before = recount.balance()
    outcome = bank.settle_week(step.difference, step.is_leaving)
    owed = bank.balance().worker_shortfall + outcome.deducted
    is_cut = step.difference is :shortfall(_, :employer)
    if_uncut = uncut.settle_week(if is_cut { :even } else { step.difference }, step.is_leaving)
    recounted =
      recount.settle_week(under_ceiling(step.difference, outcome), step.is_leaving, max_owed: owed)
    prove identical(bank.uncut, uncut)
    prove cover.total + added <= Size.largest()
    prove under_ceiling(step.difference, outcome).extra() == min(step.difference.extra(), room)
    prove recounted.over_ceiling == 0
    prove bank.actual.worker_shortfall == recount.worker_shortfall
    spec own = if is_cut { 0 } else { step.difference.short() }
    spec kept = if step.is_leaving { 0 } else { cover.kept(own, added) }
    prove recount.banked.total == kept
    prove bank.recount.cover.follows(cover, added)

    // Both gained and lost the same minutes, so their deadlines still agree.
    proof lots.stay_alike(cover, bank.recount.cover, banked, recount.banked, added)

    prove recount.worker_shortfall + recounted.deducted == owed
    if recount.worker_shortfall + recounted.deducted != owed { return false }

    :shortfall(time_off, :worker) = step.difference else continue
    in_full = before.worker_shortfall + max(time_off - before.banked, 0)
    in_recount = recount_before.worker_shortfall + max(time_off - recount_before.banked, 0)
    most = min(uncut.worker_shortfall + if_uncut.deducted, in_recount)
    prove owed == min(in_full, most)

    if owed != min(in_full, most) { return false }
  }

  true
}

// The week without the employer's cut, or the minutes that went over the ceiling.
fn under_ceiling(difference: Difference, outcome: Outcome) -> Difference {
  match difference {
    :surplus(minutes, asked_by) => :surplus(minutes - outcome.over_ceiling, asked_by)
    :shortfall(minutes, :worker) => :shortfall(minutes, :worker)
    :shortfall(_, :employer) | :even => :even
  }
}

// The worker leaves in the last of these weeks. Whatever came before them, and whichever were cut
// short, final pay loses at most what the report showed as owed and the worker's own time off
// since, less every extra minute since that's too recent to have been paid out and didn't go over
// the ceiling. So time off that was spared earlier is never charged.
internal fn final_pay_credits_recent_hours(take bank: Bank, weeks: [Difference]) -> Bool {
  claim result

  var time_off: Int = bank.balance().worker_shortfall, recent_extra = 0
  for at, difference in weeks {
    invariant at == weeks.size
      or bank.actual.worker_shortfall - bank.recount.cover.left_after(weeks.size - 1 - at)
        <= time_off - recent_extra

    weeks_left = weeks.size - 1 - at
    prove bank.actual.worker_shortfall - bank.recount.cover.left_after(weeks_left)
      <= time_off - recent_extra
    spec cover = bank.recount.cover
    spec added = max(min(difference.extra(), bank.room()) - bank.actual.worker_shortfall, 0)
    outcome = bank.settle_week(difference, is_leaving: weeks_left == 0)

    // The cover that will last until the worker leaves gains this week's, if that's recent enough.
    prove if weeks_left > 0 {
      bank.recount.cover.left_after(weeks_left - 1)
        == if weeks_left <= cover.lifetime {
          min(bank.recount.cover.total, cover.left_after(weeks_left) + added)
        } else {
          0
        }
    }

    if difference is :shortfall(minutes, :worker) { time_off += minutes }
    if weeks_left <= bank.actual.limits.pay_after_weeks {
      recent_extra += difference.extra() - outcome.over_ceiling
    }

    prove if weeks_left > 0 {
      bank.actual.worker_shortfall - bank.recount.cover.left_after(weeks_left - 1)
        <= time_off - recent_extra
    }

    prove outcome.deducted <= max(time_off - recent_extra, 0)
    if outcome.deducted > max(time_off - recent_extra, 0) { return false }
  }

  true
}

// If the worker keeps to their contract, nothing is paid before the forecast says, and then just
// what it says.
//
// `reported_payout_comes_true` says this of an account, but doesn't replace it. That's only about
// the banks that accounts reach, and a forecast that leaving may have brought forward.
internal fn forecast_comes_true(take bank: Bank) -> Bool {
  claim result

  forecast = bank.next_payout() else return bank.balance().banked == 0
  for week in 0..forecast.weeks_left {
    invariant bank.actual.banked.due_within(forecast.weeks_left - week) == 0
    invariant bank.actual.banked.due_within(forecast.weeks_left - week + 1) == forecast.minutes

    spec before = bank.actual.banked
    outcome = bank.settle_week(:even)
    prove outcome.overtime() == 0
    prove bank.actual.banked.due_within(forecast.weeks_left - week - 1)
      == before.due_within(forecast.weeks_left - week)
    prove bank.actual.banked.due_within(forecast.weeks_left - week)
      == before.due_within(forecast.weeks_left - week + 1)
    if outcome.overtime() > 0 { return false }
  }

  bank.settle_week(:even).overtime() == forecast.minutes
}

// Working extra meanwhile changes neither the week of that payout nor its size.
internal fn extra_hours_leave_the_forecast_true(take bank: Bank, weeks: [Difference]) -> Bool {
  require weeks.all(difference => difference is not :shortfall(_, _))
  claim result

  forecast = bank.next_payout() else return true
  for at, difference in weeks.first_items(forecast.weeks_left + 1) {
    invariant at > forecast.weeks_left
      or (bank.actual.banked.due_within(forecast.weeks_left - at) == 0
        and bank.actual.banked.due_within(forecast.weeks_left - at + 1) == forecast.minutes
        and forecast.weeks_left - at < bank.actual.limits.pay_after_weeks)

    spec before = bank.actual.banked
    paid_out = bank.settle_week(difference).paid_out
    prove paid_out == before.due_within(1)
    prove if at < forecast.weeks_left {
      bank.actual.banked.due_within(forecast.weeks_left - at - 1) == 0
        and bank.actual.banked.due_within(forecast.weeks_left - at) == forecast.minutes
    }

    prove paid_out == if at == forecast.weeks_left { forecast.minutes } else { 0 }
    if paid_out != (if at == forecast.weeks_left { forecast.minutes } else { 0 }) { return false }
  }

  true
}

// Whatever happens meanwhile, all that's banked now has been taken off or paid by the deadline.
internal fn surplus_leaves_in_time(take bank: Bank, weeks: [Difference]) -> Bool {
  require weeks.size == bank.actual.limits.pay_after_weeks
  claim result

  var waiting: Int = bank.balance().banked
  for at, difference in weeks {
    invariant waiting <= bank.actual.banked.due_within(weeks.size - at)

    outcome = bank.settle_week(difference)
    waiting -= outcome.taken_off + outcome.paid_out
  }

  waiting <= 0
}

// Likewise, the employer's shortfall has been made up or forgiven by its deadline. Extra minutes
// that the worker's own shortfall took don't count.
internal fn shortfall_ends_in_time(take bank: Bank, weeks: [Difference]) -> Bool {
  require weeks.size == bank.actual.limits.forgive_after_weeks
  claim result

  var waiting: Int = bank.balance().employer_shortfall
  for at, difference in weeks {
    invariant waiting <= bank.actual.employer_shortfall.due_within(weeks.size - at)

    made_up = max(difference.extra() - bank.balance().worker_shortfall, 0)
    waiting -= made_up + bank.settle_week(difference).forgiven
  }

  waiting <= 0
}

// Until the first of these weeks reaches its deadline, none of their minutes is paid out. All that
// can be paid is what was banked before them, less the time off since, which uses the oldest first.
internal fn nothing_is_paid_early(take bank: Bank, weeks: [Difference]) -> Bool {
  require weeks.size <= bank.actual.limits.pay_after_weeks
  claim result

  var older: Int = bank.balance().banked
  for at, difference in weeks {
    invariant older == bank.actual.banked.due_within(bank.actual.limits.pay_after_weeks - at)

    older = max(older - difference.short(), 0) - bank.settle_week(difference).paid_out
    prove older == bank.actual.banked.due_within(bank.actual.limits.pay_after_weeks - at - 1)
    if older < 0 { return false }
  }

  true
}

// Likewise, all that can be forgiven in them is the employer's shortfall from before them, less the
// extra minutes since that the worker's own shortfall didn't take.
internal fn nothing_is_forgiven_early(take bank: Bank, weeks: [Difference]) -> Bool {
  require weeks.size <= bank.actual.limits.forgive_after_weeks
  claim result

  var older: Int = bank.balance().employer_shortfall
  for at, difference in weeks {
    invariant older
      == bank.actual.employer_shortfall.due_within(bank.actual.limits.forgive_after_weeks - at)

    made_up = max(difference.extra() - bank.balance().worker_shortfall, 0)
    older = max(older - made_up, 0) - bank.settle_week(difference).forgiven
    prove older
      == bank.actual.employer_shortfall.due_within(bank.actual.limits.forgive_after_weeks - at - 1)
    if older < 0 { return false }
  }

  true
}
