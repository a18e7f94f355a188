// CSV reads all that's between two stray quotes, such as ditto marks, as one cell. Every row of the
// three files has a date, so a cell that has swallowed a row has both a line break and a date.
import csv

pub data HiddenRow { line: Size }

pub HiddenRow is Shown {
  fn text(self) -> Text {
    "a cell has both a line break and a date, so a stray quote may be hiding a row, "
      + "on line {@line}"
  }
}

// Checks every row, including the header.
pub fn check_file(text: Str) {
  if not text.has('"') { return }
  var reader = csv.reader(text, ',')
  while reader.next() { check_row(reader.row, reader.line) }
}

pub fn check_row(cells: [Text], line: Size) {
  if cells.any(cell => may_hide_a_row(cell)) { fail HiddenRow { line } }
}

const line_breaks = ascii_set("\r\n")

// The date needn't be in the calendar, since a hidden row's may be mistyped.
fn may_hide_a_row(cell: [u8]) -> Bool {
  cell.find_in(line_breaks) is not none
    and cell.map(byte => if byte.is_digit() { '0' } else { byte }).contains("0000-00-00")
}
