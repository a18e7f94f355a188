import ./week { Week }

pub fn monday(date: Str) -> Week { Week.read(date) else panic("the test names a Monday") }

// Week 0 begins on June 1, 2026.
pub fn week(number: Size) -> Week { monday("2026-06-01").plus(number) }
