// Reads the command's two CSV files.
import csv
import unicode
import ./hours { Hours }
import ./hours_bank/contracts { Contract }
import ./hours_bank/hotel { StaffContract, WorkedWeek }
import ./hours_bank/terms { Party }
import ./hours_bank/week { Week, minutes_in_a_week }

data Name { trimmed: Text }

Name is Shown {
  fn text(self) -> Text { @trimmed }
}

Name is FromText {
  misfit = "can't be blank"

  // `trim_cells` leaves a no-break space, which would make a second worker who looks the same.
  fn read(text: Str) -> Name? {
    trimmed = unicode.trim(text)
    if trimmed.is_empty() { none } else { Name { trimmed } }
  }
}

type WeekHours = Hours
  where it.minutes <= minutes_in_a_week, "can't be more than a week's 168 hours"

data ContractRow { worker: Name, first_week: Week, last_week: Week?, weekly_hours: WeekHours }
data TimesheetRow { worker: Name, week: Week, worked: WeekHours, asked_by: Party? }

ContractRow is csv.Csv
TimesheetRow is csv.Csv

pub fn parse_contracts(text: Str) -> List<StaffContract> {
  csv.decode<ContractRow>(text, ',', csv.RecordOptions { trim_cells: true }).map(row => {
    contract = Contract {
      first_week: row.first_week,
      last_week: row.last_week,
      weekly_minutes: row.weekly_hours.minutes,
    }

    StaffContract { worker: row.worker.trimmed, contract }
  })
}

pub fn parse_timesheet(text: Str) -> List<WorkedWeek> {
  csv.decode<TimesheetRow>(text, ',', csv.RecordOptions { trim_cells: true }).map(row => {
    WorkedWeek {
      worker: row.worker.trimmed,
      week: row.week,
      worked: row.worked.minutes,
      asked_by: row.asked_by,
    }
  })
}
