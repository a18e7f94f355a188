// Amounts of time as people write them, such as 40 or 38:30.
import ./hours_bank/terms { Minutes }

pub data Hours { minutes: Minutes }

pub fn format(minutes: Int) -> Text {
  sign = if minutes < 0 { "-" } else { "" }
  "{sign}{minutes.abs() / 60}:{(minutes.abs() % 60).zero_pad(2)}"
}

pub Hours is Shown {
  fn text(self) -> Text { format(@minutes) }
}

pub Hours is FromText {
  misfit = "must be hours, such as 40 or 38:30"

  // Decimals are refused, since 7.30 means 7:30 to some people and 7:18 to others.
  fn read(text: Str) -> Hours? {
    (hours, after_colon) = text.cut(':')
    minutes = if after_colon is some(digits) { try read_minutes(digits) } else { 0 }
    total = i128(try hours.parse_digits(10)) * 60 + minutes
    Hours { minutes: try Minutes.of(total) }
  }
}

fn read_minutes(digits: Str) -> Int? {
  minutes = try digits.parse_digits(10)
  if digits.size == 2 and minutes < 60 { Int(minutes) } else { none }
}
