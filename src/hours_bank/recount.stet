// Sets a worker's extra minutes against their own time off alone, with no ceiling. It pays and
// deducts nothing, and only limits what the worker can owe.
import ./lots { Lots }
import ./terms { Difference, Minutes }

// `cover` is the extra minutes that no time off has used, until they would have been paid out.
internal type Recount { pub readonly cover: Lots, pub readonly owed: Minutes = 0 }
  claim @cover.total == 0 or @owed == 0

internal fn Recount.new(pay_after_weeks: Size) -> Recount {
  Recount { cover: Lots.new(pay_after_weeks) }
}

// Returns what's owed once the week's hours have counted. Leaving then ends the count. Extra
// minutes beyond the real bank's `room` went over its ceiling, so they're left out.
internal fn Recount.settle_week(
  edit self,
  difference: Difference,
  room: Int,
  is_leaving: Bool,
) -> Minutes {
  require room >= 0

  spec added = max(min(difference.extra(), room) - old @owed, 0)
  spec time_off = if difference is :shortfall(minutes, :worker) { minutes } else { 0 }
  claim old @cover.total + added <= Size.largest()
  claim @cover.follows(old @cover, added)
  claim @cover.total == if is_leaving { 0 } else { (old @cover).kept(time_off, added) }

  match difference {
    :surplus(minutes, _) => {
      extra = min(minutes, room)
      repaid = min(extra, @owed)
      @owed -= repaid
      @cover.add(extra - repaid)
    }
    :shortfall(minutes, :worker) => @owed += minutes - @cover.draw(minutes)
    :shortfall(_, :employer) | :even => {}
  }

  _ = @cover.end_week()
  if not is_leaving { return @owed }
  _ = @cover.draw(@cover.total)
  replace(edit @owed, 0)
}
