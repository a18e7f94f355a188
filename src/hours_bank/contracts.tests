import ./helpers { contract, week }

test "a worker leaves at a gap between contracts, and not at a change of hours" {
  employment = Employment.new([contract(5, none, 30), contract(1, 2, 10), contract(3, 3, 20)])
  expect List.filled_by(7, at => employment.minutes_in(week(at)))
    == [none, 10, 10, 20, none, 30, 30]
  number = each(0..7)
  expect employment.leaves_in(week(number)) == (number == 3)
  expect employment.next_leaving(week(number)) == if number <= 3 { some(week(3)) } else { none }
}

test "contracts that make no sense are refused" {
  expect Employment.new([]) fails :empty
  expect Employment.new([contract(2, 1)]) fails :backward(_)
  expect Employment.new([contract(2, 4), contract(0, 2)]) fails :overlapping(_)
  expect Employment.new([contract(0, none), contract(9, 9)]) fails :overlapping(_)
  expect Employment.new([contract(1, 1), contract(1, 1)]) fails :overlapping(_)
}
