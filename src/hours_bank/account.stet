// One worker's bank on the calendar, with a record of what happened in it.

pub module

import ./bank { Bank }
import ./contracts { Employment }
import ./replay
import ./terms { Balance, Difference, Limits, Minutes, Outcome, Party }
import ./week { Week, WeekMinutes, minutes_in_a_week }

// A week in which something happened, and the balance at its end.
pub data Entry { week: Week, difference: Difference, outcome: Outcome, balance: Balance }

// Banked minutes that have to be paid when the week ends.
pub data Payout { week: Week, minutes: Minutes }

// Every week before `coming_week` is settled. `weeks` has an entry for each, even a quiet one.
pub type Account {
  pub readonly employment: Employment,
  internal readonly bank: Bank,
  pub readonly coming_week: Week,
  pub readonly entries: List<Entry> = [],
  internal readonly weeks: ProofOnly<List<Entry>> = proof_only([]),
}
  // The bank has been through each week since the first contract began, once and in order, and the
  // entries are what it decided.
  claim @coming_week.number == @employment.in_order[0].first_week.number + @weeks.size
  claim every at, entry in @weeks {
    entry.week.number == @employment.in_order[0].first_week.number + at
  }
  claim identical(replay.bank_after(@weeks, @employment, @bank.actual.limits), some(@bank))
  claim @entries
    == @weeks.filter(entry => entry.difference is not :even or entry.outcome != (Outcome {}))

  // Pay is deducted only when a contract ends and no other follows, and then nothing stays open.
  claim every entry in @weeks {
    if @employment.breaks_after(entry.week.number) {
      entry.balance == Balance {}
    } else {
      entry.outcome.deducted == 0
    }
  }

  // Every extra minute is still banked, taken off or paid, and only one of these.
  claim @entries.sum(entry => entry.difference.extra())
    == @bank.actual.banked.total
      + @entries.sum(entry => entry.outcome.taken_off)
      + @entries.sum(entry => entry.outcome.over_ceiling)
      + @entries.sum(entry => entry.outcome.paid_out)

  // Every short minute is still open, set against extra hours, forgiven or deducted.
  claim @entries.sum(entry => entry.difference.short())
    == @bank.actual.employer_shortfall.total
      + @bank.actual.worker_shortfall
      + @entries.sum(entry => entry.outcome.taken_off)
      + @entries.sum(entry => entry.outcome.forgiven)
      + @entries.sum(entry => entry.outcome.deducted)

  claim every method {
    identical(@employment, old @employment) and @bank.actual.limits == old @bank.actual.limits
  }

pub table Refusal | message: Str {
  already_settled | "that week is already entered"
  no_contract     | "no contract covers that week"
  nobody_asked    | "the hours differ from the contract's, so say who asked"
}

pub fn Account.new(take employment: Employment, limits: Limits) -> Account {
  claim result.bank.actual.limits == limits and result.entries.is_empty()
  claim identical(result.employment, employment) and result.weeks.size == 0

  Account { coming_week: employment.first_week(), employment, bank: Bank.new(limits) }
}

// Settles this week, and any that were skipped before it. A refusal changes nothing.
pub fn Account.record(edit self, week: Week, worked: WeekMinutes, asked_by: Party?) fails Refusal {
  claim succeeds
    == (week >= old @coming_week
      and (old @employment).minutes_in(week) is some(agreed)
      and (worked == agreed or asked_by is not none))
  claim if fails { identical(self, old self) }

  // The entries gain just the minutes by which the week differs from the contract.
  claim if succeeds and (old @employment).minutes_in(week) is some(agreed) {
    @extra() == (old self).extra() + max(worked - agreed, 0)
      and @short() == (old self).short() + max(agreed - worked, 0)
  }

  // The difference goes to that week and to whoever asked, and no other week gets one.
  claim if succeeds {
    @coming_week.number == week.number + 1 and @shows(week, worked, asked_by) and every other: Int {
      other == week.number or @difference_in(other) == (old self).difference_in(other)
    }
  }

  contracted = @employment.minutes_in(week) else fail :no_contract
  if week < @coming_week { fail :already_settled }
  difference = compare(worked, contracted, asked_by)
  @settle_before(week)
  @settle_coming_week(difference)
}

// Settles the weeks up to and including this one, as if they were worked to contract.
pub fn Account.settle_through(edit self, week: Week) {
  claim @coming_week.number == max(old @coming_week.number, week.number + 1)
  claim every number: Int { @difference_in(number) == (old self).difference_in(number) }
  claim @keeps_forecast(old self)

  @settle_before(week.plus(1))
}

pub fn Account.balance(self) -> Balance {
  claim result == (@weeks.last()?.balance else Balance {})

  @bank.balance()
}

// What will be paid next, for its age or because the worker leaves, if they work to contract.
pub fn Account.next_payout(self) -> Payout? {
  claim (result is none) == (@balance().banked == 0)
  claim if result is some(payout) { @is_heading_for(payout) }

  oldest = try @bank.next_payout()
  due = @coming_week.plus(oldest.weeks_left)
  if @employment.next_leaving(@coming_week) is some(leaving) and leaving <= due {
    return Payout { week: leaving, minutes: @balance().banked }
  }

  Payout { week: due, minutes: oldest.minutes }
}

// The most extra minutes that a manager can ask for in the coming week without sending any
// straight to overtime. It's 0 if the worker has no contract then. Room that doesn't fit in that
// week isn't offered, since it's gone once a shortfall is forgiven.
pub fn Account.may_ask(self) -> Int {
  contracted = @employment.minutes_in(@coming_week) else return 0
  min(@bank.room(), minutes_in_a_week - contracted)
}

// A week that isn't settled has no difference.
internal spec fn Account.difference_in(self, number: Int) -> Difference {
  @weeks.get(number - @employment.in_order[0].first_week.number)?.difference else :even
}

// A contract covers the week, and the account has just what was worked beyond it or short of it.
internal spec fn Account.shows(self, week: Week, worked: Int, asked_by: Party?) -> Bool {
  any contract in @employment.in_order {
    contract.covers(week.number) and match @difference_in(week.number) {
      :even => worked == contract.weekly_minutes
      :surplus(minutes, party) =>
        minutes > 0 and worked == contract.weekly_minutes + minutes and asked_by == party
      :shortfall(minutes, party) =>
        minutes > 0 and worked == contract.weekly_minutes - minutes and asked_by == party
    }
  }
}

// Nothing falls due before the payout's week, for its age or by leaving, and just its minutes do
// then.
spec fn Account.is_heading_for(self, payout: Payout) -> Bool {
  banked = @bank.actual.banked
  weeks_left = payout.week.number - @coming_week.number
  weeks_left >= 0
    and payout.minutes > 0
    and banked.due_within(weeks_left) == 0
    and every number in @coming_week.number..payout.week.number {
      not @employment.breaks_after(number)
    }
    and payout.minutes
      == if @employment.breaks_after(payout.week.number) {
        banked.total
      } else {
        banked.due_within(weeks_left + 1)
      }
}

// Since `before`, nothing was paid until the week of its next payout, and then just that.
spec fn Account.keeps_forecast(self, before: Account) -> Bool {
  every payout: Payout {
    if before.is_heading_for(payout) and @coming_week.number <= payout.week.number + 1 {
      if @coming_week <= payout.week {
        @is_heading_for(payout) and @overtime() == before.overtime()
      } else {
        @overtime() == before.overtime() + payout.minutes
      }
    }
  }
}

internal spec fn Account.overtime(self) -> Int {
  @entries.sum(entry => entry.outcome.over_ceiling + entry.outcome.paid_out)
}

spec fn Account.extra(self) -> Int { @entries.sum(entry => entry.difference.extra()) }
spec fn Account.short(self) -> Int { @entries.sum(entry => entry.difference.short()) }

fn compare(worked: WeekMinutes, contracted: WeekMinutes, asked_by: Party?) -> Difference {
  claim if succeeds and result is :surplus(_, party) | :shortfall(_, party) { asked_by == party }

  if worked == contracted { return :even }
  party = asked_by else fail Refusal.nobody_asked
  if worked > contracted {
    :surplus(worked - contracted, party)
  } else {
    :shortfall(contracted - worked, party)
  }
}

fn Account.settle_before(edit self, week: Week) {
  claim @coming_week.number == max(old @coming_week.number, week.number)
  claim @extra() == (old self).extra() and @short() == (old self).short()
  claim every number: Int { @difference_in(number) == (old self).difference_in(number) }
  claim @keeps_forecast(old self)
  claim if week <= old @coming_week { identical(self, old self) }

  while @coming_week < week {
    invariant @extra() == (old self).extra() and @short() == (old self).short()
    invariant @keeps_forecast(old self)
    invariant @coming_week >= old @coming_week

    @settle_coming_week(:even)
  }
}

fn Account.settle_coming_week(edit self, difference: Difference) {
  claim @extra() == (old self).extra() + difference.extra()
  claim @short() == (old self).short() + difference.short()
  claim every number: Int {
    @difference_in(number)
      == if number == old @coming_week.number {
        difference
      } else {
        (old self).difference_in(number)
      }
  }

  claim if difference is :even { @keeps_forecast(old self) }

  week = @coming_week
  outcome = @bank.settle_week(difference, @employment.leaves_in(week))
  entry = Entry { week, difference, outcome, balance: @bank.balance() }
  if difference is not :even or outcome != (Outcome {}) { @entries.push(entry) }
  @weeks = proof_only(@weeks + [entry])
  @coming_week = week.plus(1)

  spec banked = old @bank.actual.banked
  prove @overtime() == (old self).overtime() + outcome.over_ceiling + outcome.paid_out
  prove if difference is :even {
    outcome.over_ceiling == 0
      and outcome.paid_out
        == if @employment.breaks_after(week.number) { banked.total } else { banked.due_within(1) }
  }

  prove every weeks: Int {
    if difference is :even and weeks >= 0 and not @employment.breaks_after(week.number) {
      @bank.actual.banked.due_within(weeks) == banked.due_within(weeks + 1) - outcome.paid_out
    }
  }
}
