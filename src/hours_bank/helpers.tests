import ./contracts { Contract }
import ./week { Week, WeekMinutes }

pub fn monday(date: Str) -> Week { Week.read(date) else panic("the test names a Monday") }

// Week 0 begins on June 1, 2026.
pub fn week(number: Size) -> Week { monday("2026-06-01").plus(number) }

pub fn contract(first: Size, last: Size?, weekly_minutes: WeekMinutes = 2400) -> Contract {
  Contract { first_week: week(first), last_week: last.map(number => week(number)), weekly_minutes }
}
