// Reads the contracts and the timesheet. record.stet reads the third file, the record of pay runs.
import csv
import ./hours { Hours }
import ./hours_bank/contracts { Contract }
import ./hours_bank/hotel { StaffContract, WorkedWeek }
import ./hours_bank/terms { Party }
import ./hours_bank/week { Week, minutes_in_a_week }
import ./names { Name }
import ./stray_quotes

type WeekHours = Hours
  where it.minutes <= minutes_in_a_week, "can't be more than a week's 168 hours"

data ContractRow { worker: Name, first_week: Week, last_week: Week?, weekly_hours: WeekHours }
data TimesheetRow { worker: Name, week: Week, worked: WeekHours, asked_by: Party? }

ContractRow is csv.Csv
TimesheetRow is csv.Csv

const trimming = csv.RecordOptions { trim_cells: true }

fn decode<Row: csv.Csv + Owned>(text: Str) -> List<Row> {
  // `csv.decode` refuses whatever isn't CSV too, unless it finds an earlier mistake to name.
  stray_quotes.check_file(text) catch csv.ParseError(_) {}
  csv.decode<Row>(text, ',', trimming)
}

// A name, and the line of the contracts on which it first appears.
pub data Spelling { name: Text, line: Size }
pub data LookAlikes { first: Spelling, second: Spelling }

pub LookAlikes is Shown {
  fn text(self) -> Text {
    "\"{@first.name}\" on line {@first.line} and \"{@second.name}\" on line {@second.line} "
      + "look alike. Spell them the same, or tell two people apart by an initial or a number"
  }
}

pub fn parse_contracts(text: Str) -> List<StaffContract> {
  claim if succeeds { names.none_look_alike(result.map(row => row.worker)) }

  rows = decode<ContractRow>(text)
  workers = rows.map(row => row.worker.trimmed)
  if names.find_look_alikes(workers) is some((first, second)) {
    fail LookAlikes { first: locate(workers[first], text), second: locate(workers[second], text) }
  }

  rows.map(row => {
    contract = Contract {
      first_week: row.first_week,
      last_week: row.last_week,
      weekly_minutes: row.weekly_hours.minutes,
    }

    StaffContract { worker: row.worker.trimmed, contract }
  })
}

// `csv.decode` gives no lines, so this reads the contracts again.
fn locate(name: Str, text: Str) -> Spelling {
  var reader = csv.named_reader(text, ',')
  while reader.next() {
    // Only a blank row, which `csv.decode` skipped, can fail here.
    row = reader.decode<ContractRow>(trimming) catch _ { continue }
    if row.worker.trimmed == name { return Spelling { name, line: reader.line } }
  }

  panic("the name was read from these contracts")
}

pub fn parse_timesheet(text: Str) -> List<WorkedWeek> {
  decode<TimesheetRow>(text).map(row => {
    WorkedWeek {
      worker: row.worker.trimmed,
      week: row.week,
      worked: row.worked.minutes,
      asked_by: row.asked_by,
    }
  })
}
