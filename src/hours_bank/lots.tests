test "minutes expire at the end of their last week" {
  var lots = Lots.new(2)
  lots.add(30)
  lots.add(15)
  expect lots.next_expiry() == Expiry { minutes: 45, weeks_left: 2 }
  expect lots.end_week() == 0
  expect lots.end_week() == 0
  expect lots.end_week() == 45
  expect lots.total == 0 and lots.next_expiry() is none
}

test "with no lifetime, minutes expire in the week that they arose" {
  var lots = Lots.new(0)
  lots.add(30)
  expect lots.end_week() == 30
}

test "the oldest minutes are drawn first, and the rest keep their deadline" {
  var lots = Lots.new(5)
  for minutes in [10, 20, 30] {
    lots.add(minutes)
    expect lots.end_week() == 0
  }

  expect lots.draw(15) == 15
  expect lots.next_expiry() == Expiry { minutes: 15, weeks_left: 3 }
  expect lots.draw(15) == 15
  expect lots.next_expiry() == Expiry { minutes: 30, weeks_left: 4 }
  expect lots.draw(99) == 30
  expect lots.next_expiry() is none
}
