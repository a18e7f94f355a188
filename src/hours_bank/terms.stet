// The plain values that go into a bank and come out of it.

pub module

pub type Minutes = Size

// A deadline counts from the end of the week in which the minutes arose. With `pay_after_weeks` at
// 1, they can be taken off in the next week, and the rest are paid when that ends.
pub data Limits { ceiling: Minutes, pay_after_weeks: Size, forgive_after_weeks: Size }

pub type Party = employer | worker

// How a week's work compares with the contract.
pub type Difference =
  | even
  | surplus(minutes: Minutes, asked_by: Party)
  | shortfall(minutes: Minutes, asked_by: Party)

pub fn Difference.extra(self) -> Minutes {
  if self is :surplus(minutes, _) { minutes } else { 0 }
}

pub fn Difference.short(self) -> Minutes {
  if self is :shortfall(minutes, _) { minutes } else { 0 }
}

// The week as it would have been if the employer hadn't cut it short.
internal fn Difference.uncut(self) -> Difference {
  if self is :shortfall(_, :employer) { :even } else { self }
}

// What the bank decided in one week.
pub data Outcome {
  taken_off: Minutes = 0,     // extra minutes set against a shortfall, whichever came first
  over_ceiling: Minutes = 0,  // overtime that never entered the bank
  paid_out: Minutes = 0,      // overtime that was forced out of the bank
  forgiven: Minutes = 0,      // the employer's shortfalls that no longer have to be made up
  deducted: Minutes = 0,      // taken from the final pay
}

pub fn Outcome.overtime(self) -> Minutes { @over_ceiling + @paid_out }

// What's still open between two weeks.
pub data Balance {
  banked: Minutes = 0,
  employer_shortfall: Minutes = 0,
  worker_shortfall: Minutes = 0,
}

pub fn Balance.net(self) -> Int { @banked - @employer_shortfall - @worker_shortfall }
