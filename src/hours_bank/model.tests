// Compares the bank with a slow model that follows each minute by itself.
import ./bank { Bank }
import ./terms { Balance, Difference, Limits, Outcome, Party }

// The lists have an item for each minute, which is the week that it arose in.
type Model {
  limits: Limits,
  week: Int = 0,
  banked: List<Int> = [],
  cut: List<Int> = [],
  owed: Size = 0,
}

fn Model.work_extra_minute(edit self, edit outcome: Outcome) {
  if @owed > 0 {
    @owed -= 1
    outcome.taken_off += 1
  } else if @cut.size > 0 {
    @cut.remove(0)
    outcome.taken_off += 1
  } else if @banked.size < @limits.ceiling {
    @banked.push(@week)
  } else {
    outcome.over_ceiling += 1
  }
}

fn Model.miss_minute(edit self, may_charge: Bool, edit outcome: Outcome) {
  if @banked.size > 0 {
    @banked.remove(0)
    outcome.taken_off += 1
  } else if may_charge {
    @owed += 1
  } else {
    @cut.push(@week)
  }
}

fn Model.end_week(edit self, is_leaving: Bool, edit outcome: Outcome) {
  banked = @banked.filter(week => not is_leaving and @week - week < @limits.pay_after_weeks)
  cut = @cut.filter(week => not is_leaving and @week - week < @limits.forgive_after_weeks)
  outcome.paid_out = @banked.size - banked.size
  outcome.forgiven = @cut.size - cut.size
  if is_leaving { outcome.deducted = replace(edit @owed, 0) }
  @banked = banked
  @cut = cut
  @week += 1
}

type Few = Int where 0 <= it <= 6
type Change = Int where -5 <= it <= 5
data Week { change: Change, asked_by: Party }

fn compare(limits: Limits, weeks: [Week], leaves_in: Int) {
  var bank = Bank.new(limits), model = Model { limits }, uncut = Model { limits }
  var recount = Model { limits: Limits { ..limits, ceiling: Size.largest() } }
  for at, week in weeks {
    var expected = Outcome {}, ignored = Outcome {}
    for _ in 0..max(week.change, 0) {
      uncut.work_extra_minute(edit ignored)
      model.work_extra_minute(edit expected)
    }

    for _ in expected.over_ceiling..max(week.change, 0) { recount.work_extra_minute(edit ignored) }

    missed = max(-week.change, 0)
    is_own = week.asked_by is :worker
    if is_own {
      for _ in 0..missed {
        uncut.miss_minute(true, edit ignored)
        recount.miss_minute(true, edit ignored)
      }
    }

    for _ in 0..missed {
      model.miss_minute(is_own and model.owed < min(uncut.owed, recount.owed), edit expected)
    }

    uncut.end_week(at == leaves_in, edit ignored)
    recount.end_week(at == leaves_in, edit ignored)
    model.end_week(at == leaves_in, edit expected)

    difference: Difference = match week.change.sign() {
      1 => :surplus(week.change, week.asked_by)
      0 => :even
      else => :shortfall(missed, week.asked_by)
    }

    expect bank.settle_week(difference, at == leaves_in) == expected
    expect bank.balance() == Balance {
      banked: model.banked.size,
      employer_shortfall: model.cut.size,
      worker_shortfall: model.owed,
    }
  }
}

test "the bank agrees with the model" (
  ceiling: Few,
  pay_after_weeks: Few,
  forgive_after_weeks: Few,
  weeks: List<Week>,
  leaves_in: u8,
) {
  compare(Limits { ceiling, pay_after_weeks, forgive_after_weeks }, weeks, leaves_in)
}

test "the bank agrees with the model on every small history of six weeks" {
  kinds = [
    Week { change: 0, asked_by: :worker },
    Week { change: 1, asked_by: :worker },
    Week { change: 3, asked_by: :employer },
    Week { change: -2, asked_by: :worker },
    Week { change: -2, asked_by: :employer },
  ]

  limits = Limits {
    ceiling: each(0, 3),
    pay_after_weeks: each(0..4),
    forgive_after_weeks: each(0..3),
  }

  for number in 0..kinds.size.pow(6) {
    weeks = List.filled_by(6, at => kinds[number / kinds.size.pow(at) % kinds.size])
    compare(limits, weeks, leaves_in: 5)
  }
}
