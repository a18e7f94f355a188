// The command's three CSV files, as the tests write and read them.
import ./input
import ./record

// The headers are typed out, and not taken from the code, so that a change to one fails a test.
pub const contracts_header = "worker,first_week,last_week,weekly_hours"
pub const timesheet_header = "worker,week,worked,asked_by"
pub const record_header = "worker,through,overtime,back_pay,deduct,refund,paid_ahead"

pub table File | header: Str {
  contracts    | contracts_header
  timesheet    | timesheet_header
  record       | record_header
}

pub fn File.count_rows(self, text: Str) -> Size {
  match self {
    :contracts => input.parse_contracts(text).size
    :timesheet => input.parse_timesheet(text).size
    :record => record.parse(text).size
  }
}

// The message with which this text is refused, or none if it's accepted.
pub fn File.refusal(self, text: Str) -> Text? {
  _ = @count_rows(text) catch e { return "{e}" }
  none
}
