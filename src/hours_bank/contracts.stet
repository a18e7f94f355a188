// When one worker is employed, and for how long each week.
import ./week { Week, WeekMinutes }

// Both weeks are included. With no last week, the contract is open-ended.
pub data Contract { first_week: Week, last_week: Week? = none, weekly_minutes: WeekMinutes }

fn Contract.ends_before(self, week: Week) -> Bool { @last_week is some(last) and last < week }

// Each week is the first of the contract at fault.
pub type InvalidContracts = empty | backward(Week) | overlapping(Week)

pub InvalidContracts is Shown {
  fn text(self) -> Text {
    match self {
      :empty => "there's no contract"
      :backward(week) => "the contract from {week} ends before it begins"
      :overlapping(week) => "the contract from {week} overlaps another"
    }
  }
}

pub type Employment { in_order: List<Contract> } where in_order.size > 0

// The contracts may come in any order.
pub fn Employment.new(contracts: [Contract]) -> Employment fails InvalidContracts {
  if contracts.is_empty() { fail :empty }
  in_order = contracts.sorted_by(contract => contract.first_week)
  for at, contract in in_order {
    start = contract.first_week
    if contract.ends_before(start) { fail :backward(start) }
    if at > 0 and not in_order[at - 1].ends_before(start) { fail :overlapping(start) }
  }

  Employment { in_order }
}

pub fn Employment.first_week(self) -> Week { @in_order[0].first_week }

// Returns none if no contract covers the week.
pub fn Employment.minutes_in(self, week: Week) -> WeekMinutes? {
  begun = @in_order.partition_point(contract => contract.first_week <= week)
  latest = try @in_order[..begun].last()
  if latest.ends_before(week) { none } else { latest.weekly_minutes }
}

// A worker leaves when a contract ends and no other follows at once.
pub fn Employment.leaves_in(self, week: Week) -> Bool {
  @minutes_in(week) is not none and @minutes_in(week.plus(1)) is none
}

// The first week, from this one on, at whose end the worker leaves.
pub fn Employment.next_leaving(self, week: Week) -> Week? {
  for contract in @in_order {
    if contract.last_week is some(last) and last >= week and @leaves_in(last) { return last }
  }

  none
}
