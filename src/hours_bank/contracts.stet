// When one worker is employed, and for how long each week.

pub module

import ./week { Week, WeekMinutes }

// Both weeks are included. With no last week, the contract is open-ended.
pub data Contract { first_week: Week, last_week: Week? = none, weekly_minutes: WeekMinutes }

fn Contract.ends_before(self, week: Week) -> Bool { @last_week is some(last) and last < week }

// Claims name a week by its number, since any number has a next one.
internal spec fn Contract.covers(self, number: Int) -> Bool {
  @first_week.number <= number and if @last_week is some(last) { number <= last.number }
}

// Each contract covers the week in which it begins, and no other contract does.
internal spec fn are_consistent(contracts: [Contract]) -> Bool {
  every i, one in contracts {
    every j, other in contracts { other.covers(one.first_week.number) == (i == j) }
  }
}

// Each week is the first of the contract at fault.
pub type InvalidContracts = empty | backward(Week) | overlapping(Week)

pub InvalidContracts is Shown {
  fn text(self) -> Text {
    match self {
      :empty => "there's no contract"
      :backward(week) => "the contract from {week} ends before it begins"
      :overlapping(week) => "the contract from {week} overlaps another"
    }
  }
}

pub type Employment { internal readonly in_order: List<Contract> } where in_order.size > 0
  claim every contract in @in_order { contract.covers(contract.first_week.number) }
  claim every j in 0..@in_order.size {
    every i in 0..j { @in_order[i].ends_before(@in_order[j].first_week) }
  }

internal spec fn Employment.covers(self, number: Int) -> Bool {
  any contract in @in_order { contract.covers(number) }
}

// The worker has a contract in this week, and none in the next.
internal spec fn Employment.breaks_after(self, number: Int) -> Bool {
  @covers(number) and not @covers(number + 1)
}

// The contracts may come in any order.
pub fn Employment.new(contracts: [Contract]) -> Employment fails InvalidContracts {
  claim succeeds == (contracts.size > 0 and are_consistent(contracts))
  claim if succeeds { is_permutation(result.in_order, contracts) }

  if contracts.is_empty() { fail :empty }
  in_order = contracts.sorted_by(contract => contract.first_week)
  for at, contract in in_order {
    invariant every done in in_order[..at] { done.covers(done.first_week.number) }
    invariant every j in 0..at {
      every i in 0..j { in_order[i].ends_before(in_order[j].first_week) }
    }

    start = contract.first_week
    if contract.ends_before(start) { fail :backward(start) }
    if at > 0 and not in_order[at - 1].ends_before(start) { fail :overlapping(start) }
  }

  Employment { in_order }
}

pub fn Employment.first_week(self) -> Week {
  claim @covers(result.number)
  claim every contract in @in_order { result <= contract.first_week }

  @in_order[0].first_week
}

// The worker has no contract in this week or a later one.
pub fn Employment.ends_before(self, week: Week) -> Bool {
  @in_order.all(contract => contract.ends_before(week))
}

// Returns none if no contract covers the week.
pub fn Employment.minutes_in(self, week: Week) -> WeekMinutes? {
  claim (result is not none) == @covers(week.number)
  claim every contract in @in_order {
    if contract.covers(week.number) { result == contract.weekly_minutes }
  }

  begun = @in_order.partition_point(contract => contract.first_week <= week)
  latest = try @in_order[..begun].last()
  if latest.ends_before(week) { none } else { latest.weekly_minutes }
}

// A worker leaves when a contract ends and no other follows at once.
pub fn Employment.leaves_in(self, week: Week) -> Bool {
  claim result == @breaks_after(week.number)

  @minutes_in(week) is not none and @minutes_in(week.plus(1)) is none
}

// The first week, from this one on, at whose end the worker leaves.
pub fn Employment.next_leaving(self, week: Week) -> Week? {
  claim if result is some(leaving) { leaving >= week and @breaks_after(leaving.number) }
  claim every number: Int {
    if number >= week.number and @breaks_after(number) {
      result is some(leaving) and leaving.number <= number
    }
  }

  for contract in @in_order {
    if contract.last_week is some(last) and last >= week and @leaves_in(last) { return last }
  }

  none
}
