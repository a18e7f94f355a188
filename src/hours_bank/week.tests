import ./helpers { monday }

test "just the Mondays are weeks, and each prints as it was read" (date: Date) {
  expect Week.read("{date}").map(week => "{week}")
    == if date.weekday() == 1 { some("{date}") } else { none }
}

expect "{monday("0000-01-03")}" == "0000-01-03"
expect "{monday("1969-12-29").plus(1)}" == "1970-01-05"
expect "{monday("2028-02-28").plus(1)}" == "2028-03-06"
expect "{monday("9999-12-27").plus(1)}" == "10000-01-03"
expect Week.read("2026-06-02") is none
expect Week.read("June") is none
