// Compares the bank with a slow model that follows each minute by itself.
import ./bank { Bank }
import ./terms { Balance, Difference, Limits, Outcome, Party }

// The lists have an item for each minute, which is the week that it arose in.
type Count {
  limits: Limits,
  week: Int = 0,
  banked: List<Int> = [],
  cut: List<Int> = [],
  owed: Size = 0,
}

fn Count.work_extra_minute(edit self, edit outcome: Outcome) {
  if @owed > 0 {
    @owed -= 1
    outcome.taken_off += 1
  } else if @cut.size > 0 {
    @cut.remove(0)
    outcome.taken_off += 1
  } else if @banked.size < @limits.ceiling {
    @banked.push(@week)
  } else {
    outcome.over_ceiling += 1
  }
}

fn Count.miss_minute(edit self, may_charge: Bool, edit outcome: Outcome) {
  if @banked.size > 0 {
    @banked.remove(0)
    outcome.taken_off += 1
  } else if may_charge {
    @owed += 1
  } else {
    @cut.push(@week)
  }
}

fn Count.end_week(edit self, is_leaving: Bool, edit outcome: Outcome) {
  banked = @banked.filter(week => not is_leaving and @week - week < @limits.pay_after_weeks)
  cut = @cut.filter(week => not is_leaving and @week - week < @limits.forgive_after_weeks)
  outcome.paid_out = @banked.size - banked.size
  outcome.forgiven = @cut.size - cut.size
  if is_leaving { outcome.deducted = replace(edit @owed, 0) }
  @banked = banked
  @cut = cut
  @week += 1
}

// `change` is the minutes worked, less those in the contract.
pub data Step { change: Int, asked_by: Party, is_leaving: Bool = false }

pub fn Step.difference(self) -> Difference {
  match @change.sign() {
    1 => :surplus(@change, @asked_by)
    0 => :even
    else => :shortfall(-@change, @asked_by)
  }
}

pub type Model { actual: Count, uncut: Count, recount: Count }

pub fn Model.new(limits: Limits) -> Model {
  Model {
    actual: Count { limits },
    uncut: Count { limits },
    recount: Count { limits: Limits { ..limits, ceiling: Size.largest() } },
  }
}

pub fn Model.settle_week(edit self, step: Step) -> Outcome {
  extra = max(step.change, 0)
  var outcome = Outcome {}, ignored = Outcome {}
  for _ in 0..extra {
    @uncut.work_extra_minute(edit ignored)
    @actual.work_extra_minute(edit outcome)
  }

  for _ in outcome.over_ceiling..extra { @recount.work_extra_minute(edit ignored) }

  missed = max(-step.change, 0)
  is_own = step.asked_by is :worker
  if is_own {
    for _ in 0..missed {
      @uncut.miss_minute(true, edit ignored)
      @recount.miss_minute(true, edit ignored)
    }
  }

  for _ in 0..missed {
    @actual.miss_minute(is_own and @actual.owed < min(@uncut.owed, @recount.owed), edit outcome)
  }

  // Time off that was spared is no longer owed in the recount, whose cover stays as it is.
  @recount.owed = @actual.owed

  @uncut.end_week(step.is_leaving, edit ignored)
  @recount.end_week(step.is_leaving, edit ignored)
  @actual.end_week(step.is_leaving, edit outcome)
  outcome
}

pub fn Model.balance(self) -> Balance {
  Balance {
    banked: @actual.banked.size,
    employer_shortfall: @actual.cut.size,
    worker_shortfall: @actual.owed,
  }
}

pub type Few = Int where 0 <= it <= 6
pub type Change = Int where -5 <= it <= 5

fn compare(limits: Limits, steps: [Step]) {
  var bank = Bank.new(limits), model = Model.new(limits)
  for step in steps {
    expect bank.settle_week(step.difference(), step.is_leaving) == model.settle_week(step)
    expect bank.balance() == model.balance()
  }
}

// The worker leaves at the end of each stay, and comes back for the next.
test "the bank agrees with the model" (
  ceiling: Few,
  pay_after_weeks: Few,
  forgive_after_weeks: Few,
  stays: List<List<(Change, Party)>>,
  last_stay: List<(Change, Party)>,
) {
  var steps = List<Step>()
  for stay in stays {
    for at, (change, asked_by) in stay {
      steps.push(Step { change, asked_by, is_leaving: at == stay.size - 1 })
    }
  }

  for (change, asked_by) in last_stay { steps.push(Step { change, asked_by }) }
  compare(Limits { ceiling, pay_after_weeks, forgive_after_weeks }, steps)
}

const kinds = [
  Step { change: 0, asked_by: :worker },
  Step { change: 1, asked_by: :worker },
  Step { change: 3, asked_by: :employer },
  Step { change: -2, asked_by: :worker },
  Step { change: -2, asked_by: :employer },
]

// Each number below `kinds.size.pow(weeks)` gives another history.
fn small_history(number: Int, weeks: Size, leaves_in: [Int]) -> List<Step> {
  List.filled_by(weeks, at => {
    Step { ..kinds[number / kinds.size.pow(at) % kinds.size], is_leaving: leaves_in.has(at) }
  })
}

test "the bank agrees with the model on every small history of six weeks" {
  limits = Limits {
    ceiling: each(0, 3),
    pay_after_weeks: each(0..4),
    forgive_after_weeks: each(0..3),
  }

  for number in 0..kinds.size.pow(6) { compare(limits, small_history(number, 6, leaves_in: [5])) }
}

// It takes some weeks before just the uncut count spares time off, which leaves few to see it in.
test "the bank agrees with the model on five small weeks after time off was spared" {
  limits = Limits { ceiling: 3, pay_after_weeks: 2, forgive_after_weeks: each(0, 2) }
  spared = [
    Step { change: 3, asked_by: :employer },
    Step { change: -3, asked_by: :employer },
    Step { change: 3, asked_by: :employer },
    Step { change: 3, asked_by: :employer },
    Step { change: 0, asked_by: :worker },
    Step { change: each(-2, -3, -4), asked_by: :worker },
  ]
  for number in 0..kinds.size.pow(5) {
    compare(limits, spared + small_history(number, 5, leaves_in: [4]))
  }
}

test "the bank agrees with the model on five small weeks, with any leavings among them" {
  limits = Limits { ceiling: each(0, 3), pay_after_weeks: each(1, 4), forgive_after_weeks: 2 }
  leaves_in = [0, 1, 2, 3].filter(_ => each(true, false)) + [4]
  for number in 0..kinds.size.pow(5) { compare(limits, small_history(number, 5, leaves_in)) }
}
