// Writes a pay run, and reads the record to which runs are appended. `csv.decode` can't read that,
// since each run brings a header of its own, and the record may have begun with other columns.
import csv
import ./hours { Hours }
import ./hours_bank/payroll { PayRow }
import ./hours_bank/week { Week }
import ./names { Name }
import ./record_header { columns, header_line, is_header }
import ./record_rows { Row }

pub fn format(run: [PayRow]) -> Text {
  var out = csv.Writer.for_programs(',', line_ending: :lf)
  out.write_row(columns)
  for row in run {
    amounts = [row.overtime, row.back_pay, row.deduct, row.refund, row.paid_ahead]
    out.write_row([row.worker, "{row.through}"] + amounts.map(minutes => hours.format(minutes)))
  }

  out.take_text()
}

pub type Unreadable = no_header(line: Size) | bad_cell(line: Size, column: Text, misfit: Text)

pub Unreadable is Shown {
  fn text(self) -> Text {
    match self {
      :no_header(line) => "expected the header {header_line}, on line {line}"
      :bad_cell(line, column, misfit) => "{column}: {misfit}, on line {line}"
    }
  }
}

// Each header holds for the rows below it.
pub fn parse(text: Str) -> List<PayRow> {
  var reader = record_rows.Reader.new(text)
  first = reader.next(width: none) else fail Unreadable.no_header(1)
  if not is_header(first.cells) { fail Unreadable.no_header(first.line) }

  var header = first.cells, rows = List<PayRow>()
  while reader.next(header.size) is some(row) {
    // A wider header may be a broken row with a run appended, and skipping that would pay it again.
    if is_header(row.cells) and row.cells.size <= first.cells.size {
      header = row.cells
    } else if decode(row, header) is some(pay_row) {
      rows.push(pay_row)
    }
  }

  rows
}

// Returns none for a row of empty cells, which a spreadsheet may leave.
fn decode(row: Row, header: [Text]) -> PayRow? {
  if row.cells.size != header.size {
    fail csv.ParseError { line: row.line, kind: :wrong_cell_count }
  }

  if row.cells.all(cell => cell.is_empty()) { return none }
  PayRow {
    worker: read_cell<Name>(row, header, "worker").trimmed,
    through: read_cell<Week>(row, header, "through"),
    overtime: read_cell<Hours>(row, header, "overtime").minutes,
    back_pay: read_cell<Hours>(row, header, "back_pay").minutes,
    deduct: read_cell<Hours>(row, header, "deduct").minutes,
    refund: read_cell<Hours>(row, header, "refund").minutes,
    paid_ahead: read_cell<Hours>(row, header, "paid_ahead").minutes,
  }
}

fn read_cell<T: FromText>(row: Row, header: [Text], column: Text) -> T {
  at = header.find(column) else panic("a header has every column")
  T.read(row.cells[at]) else fail Unreadable.bad_cell(row.line, column, T.misfit)
}
