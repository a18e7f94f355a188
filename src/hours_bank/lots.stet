// Minutes that expire a fixed number of weeks after they arose. Banked hours are kept this way
// until they're paid, and so are the employer's shortfalls until they're forgiven.

// One week's minutes, and the week at whose end they expire.
data Lot { minutes: Size, due: Int }

// `week` counts the weeks that have ended.
internal type Lots {
  pub readonly lifetime: Size,
  pub readonly total: Size = 0,
  week: Size = 0,
  oldest_first: Deque<Lot> = Deque(),
}
  claim @total == listed(@oldest_first).sum(lot => lot.minutes)

  // Nothing is overdue, and nothing waits longer than its lifetime.
  claim every lot in listed(@oldest_first) {
    lot.minutes > 0 and @week <= lot.due <= @week + @lifetime
  }
  claim every i in 0..@oldest_first.size {
    every j in 0..i { listed(@oldest_first)[j].due < listed(@oldest_first)[i].due }
  }

// With no weeks left, the minutes expire at the end of the current week.
pub data Expiry { minutes: Size, weeks_left: Size }

// The minutes that will have expired once this many more weeks have ended.
internal spec fn Lots.due_within(self, weeks: Int) -> Int {
  claim 0 <= result <= @total
  claim if weeks <= 0 { result == 0 }
  claim if weeks > @lifetime { result == @total }

  due_before(listed(@oldest_first), @week + weeks)
}

// The minutes that will still be there then.
internal spec fn Lots.left_after(self, weeks: Int) -> Int { @total - @due_within(weeks) }

// These are the lots `before`, a week later and with `added` new minutes. Whatever left meanwhile
// was the oldest, and the rest have kept their deadlines.
internal spec fn Lots.follows(self, before: Lots, added: Int) -> Bool {
  @lifetime == before.lifetime and @left_after(@lifetime) == 0 and every weeks in 0..@lifetime {
    @left_after(weeks) == min(@total, before.left_after(weeks + 1) + added)
  }
}

// What's left when the week ends, if up to `wanted` minutes are drawn in it, and then `added`
// added.
internal spec fn Lots.kept(self, wanted: Int, added: Int) -> Int {
  if @lifetime == 0 { 0 } else { min(max(@total - wanted, 0), @left_after(1)) + added }
}

// Both have as many minutes for each deadline.
internal spec fn Lots.is_like(self, other: Lots) -> Bool {
  @lifetime == other.lifetime
    and @total == other.total
    and every weeks: Int { @due_within(weeks) == other.due_within(weeks) }
}

internal proof fn stay_alike(
  one: Lots,
  one_later: Lots,
  other: Lots,
  other_later: Lots,
  added: Int,
) {
  require one.is_like(other) and one_later.total == other_later.total
  require one_later.follows(one, added) and other_later.follows(other, added)
  claim one_later.is_like(other_later)
}

spec fn listed(lots: Deque<Lot>) -> [Lot] { range_list(0, lots.size).map(i => lots[i]) }

spec fn due_before(lots: [Lot], week: Int) -> Int {
  lots.sum(lot => if lot.due < week { lot.minutes } else { 0 })
}

internal fn Lots.new(lifetime: Size) -> Lots {
  claim result.total == 0 and result.lifetime == lifetime

  Lots { lifetime }
}

// Adds minutes to the current week's lot.
internal fn Lots.add(edit self, minutes: Size) {
  claim @total == old @total + minutes and @lifetime == old @lifetime
  claim every weeks: Int {
    if weeks <= @lifetime { @due_within(weeks) == (old self).due_within(weeks) }
  }

  if minutes == 0 { return }
  due = @week + @lifetime
  @total += minutes
  if edit @oldest_first.last() is some(newest) and newest.due == due {
    newest.minutes += minutes
  } else {
    @oldest_first.push_back(Lot { minutes, due })
    prove listed(@oldest_first) == listed(old @oldest_first) + [Lot { minutes, due }]
  }
}

// Removes up to `wanted` minutes, oldest first, and returns how many it found.
internal fn Lots.draw(edit self, wanted: Size) -> Size {
  claim result == min(wanted, old @total) and @total == old @total - result
  claim @lifetime == old @lifetime
  claim every weeks: Int {
    @due_within(weeks) == max((old self).due_within(weeks) - result, 0)
  }

  var drawn: Size = 0
  while drawn < wanted and @total > 0 { drawn += @draw_from_oldest(wanted - drawn) }

  drawn
}

fn Lots.draw_from_oldest(edit self, wanted: Size) -> Size {
  require wanted > 0 and @total > 0
  claim 0 < result <= wanted and @total == old @total - result and @lifetime == old @lifetime
  claim every weeks: Int {
    @due_within(weeks) == max((old self).due_within(weeks) - result, 0)
  }

  drawn = min(wanted, @oldest_first[0].minutes)
  if drawn == @oldest_first[0].minutes {
    _ = remove_first(edit @oldest_first)
  } else {
    @oldest_first[0].minutes -= drawn
  }

  @total -= drawn
  drawn
}

// Moves on to the next week, and returns the minutes that expired.
internal fn Lots.end_week(edit self) -> Size {
  claim result == (old self).due_within(1)
  claim @total == old @total - result and @lifetime == old @lifetime
  claim every weeks: Int {
    if weeks >= 0 {
      @due_within(weeks) == (old self).due_within(weeks + 1) - result
    }
  }

  is_due = @oldest_first.first() is some(oldest) and oldest.due == @week
  expired = if is_due { remove_first(edit @oldest_first).minutes } else { 0 }
  @total -= expired
  @week += 1
  expired
}

internal fn Lots.next_expiry(self) -> Expiry? {
  claim (result is none) == (@total == 0)
  claim if result is some(expiry) {
    @due_within(expiry.weeks_left) == 0
      and @due_within(expiry.weeks_left + 1) == expiry.minutes
      and expiry.minutes > 0
  }

  oldest = try @oldest_first.first()
  Expiry { minutes: oldest.minutes, weeks_left: oldest.due - @week }
}

fn remove_first(edit lots: Deque<Lot>) -> Lot {
  claim result == listed(old lots)[0] and listed(lots) == listed(old lots)[1..]

  lots.pop_front() else panic("the caller has seen the oldest lot")
}
