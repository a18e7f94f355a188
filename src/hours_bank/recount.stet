// Sets a worker's extra minutes against their own time off alone, with no ceiling. It pays and
// deducts nothing, and only limits what the worker can owe.
import ./lots { Lots }
import ./terms { Difference, Minutes }

// `cover` is the extra minutes that no time off has used, until they would have been paid out. The
// recount keeps no debt of its own, so time off that was spared can't use up later extra minutes.
internal type Recount { pub readonly cover: Lots }

internal fn Recount.new(pay_after_weeks: Size) -> Recount {
  Recount { cover: Lots.new(pay_after_weeks) }
}

// Starts from what's really `owed`, and returns what's owed once the week's hours have counted.
// Leaving then ends the count. Extra minutes beyond the real bank's `room` went over its ceiling,
// so they're left out.
internal fn Recount.settle_week(
  edit self,
  difference: Difference,
  owed: Minutes,
  room: Int,
  is_leaving: Bool,
) -> Minutes {
  require room >= 0

  spec added = max(min(difference.extra(), room) - owed, 0)
  spec time_off = if difference is :shortfall(minutes, :worker) { minutes } else { 0 }
  claim old @cover.total + added <= Size.largest()
  claim @cover.follows(old @cover, added)
  claim @cover.total == if is_leaving { 0 } else { (old @cover).kept(time_off, added) }

  still_owed: Minutes = match difference {
    :surplus(minutes, _) => {
      extra = min(minutes, room)
      repaid = min(extra, owed)
      @cover.add(extra - repaid)
      owed - repaid
    }
    :shortfall(minutes, :worker) => owed + minutes - @cover.draw(minutes)
    :shortfall(_, :employer) | :even => owed
  }

  _ = @cover.end_week()
  if is_leaving { _ = @cover.draw(@cover.total) }
  still_owed
}
