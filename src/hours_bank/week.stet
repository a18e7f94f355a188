pub module

import time { Date }

const first_monday_of_1970 = 4  // as a day number
const weeks_in_400_years = 20_871
pub const minutes_in_a_week = 7 * 24 * 60

pub type WeekMinutes = Int where 0 <= it <= minutes_in_a_week

// A week runs from Monday to Sunday, and is written as the date of its Monday.
pub type Week { pub readonly number: Int }

pub Week is Ordered

// Returns none unless the date is a Monday.
pub fn Week.starting(date: Date) -> Week? {
  if date.weekday() != 1 { return none }
  Week { number: (date.day_number() - first_monday_of_1970) / 7 }
}

pub fn Week.plus(self, weeks: Size) -> Week { Week { number: @number + weeks } }

pub Week is Shown {
  // A payout may be due after the year 9999, where Dates end, but the calendar repeats every 400
  // years.
  fn text(self) -> Text {
    monday = Date.from_day_number(@number.floor_mod(weeks_in_400_years) * 7 + first_monday_of_1970)
    year = monday.year + 400 * @number.floor_div(weeks_in_400_years)
    "{year.zero_pad(4)}-{monday.month.zero_pad(2)}-{monday.day.zero_pad(2)}"
  }
}

pub Week is FromText {
  misfit = "must be the date of a Monday, such as 2026-06-01"

  fn read(text: Str) -> Week? { Week.starting(try Date.parse(text)) }
}
