// One worker's bank on the calendar, with a record of what happened in it.
import ./bank { Bank }
import ./contracts { Employment }
import ./terms { Balance, Difference, Limits, Minutes, Outcome, Party }
import ./week { Week, WeekMinutes, minutes_in_a_week }

// A week in which something happened, and the balance at its end.
pub data Entry { week: Week, difference: Difference, outcome: Outcome, balance: Balance }

// Banked minutes that have to be paid when the week ends.
pub data Payout { week: Week, minutes: Minutes }

// Every week before `coming_week` is settled.
pub type Account {
  pub readonly employment: Employment,
  pub readonly bank: Bank,
  pub readonly coming_week: Week,
  pub readonly entries: List<Entry> = [],
}
  // Every extra minute is still banked, taken off or paid, and only one of these.
  claim @entries.sum(entry => entry.difference.extra())
    == @bank.actual.banked.total
      + @entries.sum(entry => entry.outcome.taken_off)
      + @entries.sum(entry => entry.outcome.over_ceiling)
      + @entries.sum(entry => entry.outcome.paid_out)

  // Every short minute is still open, set against extra hours, forgiven or deducted.
  claim @entries.sum(entry => entry.difference.short())
    == @bank.actual.employer_shortfall.total
      + @bank.actual.worker_shortfall
      + @entries.sum(entry => entry.outcome.taken_off)
      + @entries.sum(entry => entry.outcome.forgiven)
      + @entries.sum(entry => entry.outcome.deducted)

pub table Refusal | message: Str {
  already_settled | "that week is already entered"
  no_contract     | "no contract covers that week"
  nobody_asked    | "the hours differ from the contract's, so say who asked"
}

pub fn Account.new(take employment: Employment, limits: Limits) -> Account {
  claim result.bank.actual.limits == limits and result.entries.is_empty()

  Account { coming_week: employment.first_week(), employment, bank: Bank.new(limits) }
}

// Settles this week, and any that were skipped before it. A refusal changes nothing.
pub fn Account.record(edit self, week: Week, worked: WeekMinutes, asked_by: Party?) fails Refusal {
  claim succeeds
    == (week >= old @coming_week
      and (old @employment).minutes_in(week) is some(agreed)
      and (worked == agreed or asked_by is not none))
  claim if fails { identical(self, old self) }

  // The entries gain just the minutes by which the week differs from the contract.
  claim if succeeds and (old @employment).minutes_in(week) is some(agreed) {
    @extra() == (old self).extra() + max(worked - agreed, 0)
      and @short() == (old self).short() + max(agreed - worked, 0)
  }

  contracted = @employment.minutes_in(week) else fail :no_contract
  if week < @coming_week { fail :already_settled }
  difference = compare(worked, contracted, asked_by)
  @settle_before(week)
  @settle_coming_week(difference)
}

// Settles the weeks up to and including this one, as if they were worked to contract.
pub fn Account.settle_through(edit self, week: Week) { @settle_before(week.plus(1)) }

pub fn Account.balance(self) -> Balance { @bank.balance() }

// What will be paid next, for its age or because the worker leaves, if they work to contract.
pub fn Account.next_payout(self) -> Payout? {
  claim (result is none) == (@balance().banked == 0)

  oldest = try @bank.next_payout()
  due = @coming_week.plus(oldest.weeks_left)
  if @employment.next_leaving(@coming_week) is some(leaving) and leaving <= due {
    return Payout { week: leaving, minutes: @balance().banked }
  }

  Payout { week: due, minutes: oldest.minutes }
}

// The most extra minutes that a manager can ask for in the coming week without sending any
// straight to overtime. It's 0 if the worker has no contract then. Room that doesn't fit in that
// week isn't offered, since it's gone once a shortfall is forgiven.
pub fn Account.may_ask(self) -> Int {
  contracted = @employment.minutes_in(@coming_week) else return 0
  min(@bank.room(), minutes_in_a_week - contracted)
}

spec fn Account.extra(self) -> Int { @entries.sum(entry => entry.difference.extra()) }
spec fn Account.short(self) -> Int { @entries.sum(entry => entry.difference.short()) }

fn compare(worked: WeekMinutes, contracted: WeekMinutes, asked_by: Party?) -> Difference {
  claim if succeeds and result is :surplus(_, party) | :shortfall(_, party) { asked_by == party }

  if worked == contracted { return :even }
  party = asked_by else fail Refusal.nobody_asked
  if worked > contracted {
    :surplus(worked - contracted, party)
  } else {
    :shortfall(contracted - worked, party)
  }
}

fn Account.settle_before(edit self, week: Week) {
  claim @coming_week.number == max(old @coming_week.number, week.number)
  claim @extra() == (old self).extra() and @short() == (old self).short()

  while @coming_week < week { @settle_coming_week(:even) }
}

fn Account.settle_coming_week(edit self, difference: Difference) {
  week = @coming_week
  outcome = @bank.settle_week(difference, @employment.leaves_in(week))
  if difference is not :even or outcome != (Outcome {}) {
    @entries.push(Entry { week, difference, outcome, balance: @bank.balance() })
  }

  @coming_week = week.plus(1)
}
