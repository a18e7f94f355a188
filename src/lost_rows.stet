// Notices a timesheet that has lost its old rows. A pay run goes by totals, so what was paid for
// those weeks would be set against later hours.
import ./hours_bank/hotel { WorkedWeek }
import ./hours_bank/payroll { PayRow }
import ./hours_bank/week { Week }

pub data BeginsTooEarly { earliest: Week }

pub BeginsTooEarly is Shown {
  fn text(self) -> Text {
    "the record begins on {@earliest}, and the timesheet has no row that early. "
      + "Old rows must stay in the timesheet"
  }
}

// Refuses a record that begins before the timesheet does.
pub fn check(recorded: [PayRow], timesheet: [WorkedWeek]) {
  claim succeeds == every row in recorded {
    any worked in timesheet { worked.week <= row.through }
  }

  earliest = recorded.min_by(row => row.through)?.through else return
  if timesheet.all(worked => worked.week > earliest) { fail BeginsTooEarly { earliest } }
}
