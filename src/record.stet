// Writes a pay run, and reads the record to which runs are appended. `csv.decode` can't read that,
// since each run brings a header of its own, and the record may have begun with other columns.
import csv
import ./hours { Hours }
import ./hours_bank/payroll { PayRow }
import ./hours_bank/week { Week }
import ./names { Name }
import ./stray_quotes

const columns: List<Text> = [
  "worker", "through", "overtime", "back_pay", "deduct", "refund", "paid_ahead",
]

const header_line = columns.join(",")

pub fn format(run: [PayRow]) -> Text {
  var out = csv.Writer.for_programs(',', line_ending: :lf)
  out.write_row(columns)
  for row in run {
    amounts = [row.overtime, row.back_pay, row.deduct, row.refund, row.paid_ahead]
    out.write_row([row.worker, "{row.through}"] + amounts.map(minutes => hours.format(minutes)))
  }

  out.take_text()
}

pub type Unreadable = no_header(line: Size) | bad_cell(line: Size, column: Text, misfit: Text)

pub Unreadable is Shown {
  fn text(self) -> Text {
    match self {
      :no_header(line) => "expected the header {header_line}, on line {line}"
      :bad_cell(line, column, misfit) => "{column}: {misfit}, on line {line}"
    }
  }
}

// Each header holds for the rows below it.
pub fn parse(text: Str) -> List<PayRow> {
  var header = List<Text>(), rows = List<PayRow>(), first_width = 0
  for_each_row(text, (typed, line) => {
    stray_quotes.check_row(typed, line)
    cells = typed.map(cell => Text(cell.trim()))
    joined = before_appended_headers(cells, header)
    own = joined else cells
    if header.is_empty() { first_width = own.size }

    // A wider header may be a broken row with a run appended, and skipping that would pay it again.
    if is_header(own) and own.size <= first_width {
      header = own
    } else if header.is_empty() {
      fail Unreadable.no_header(line)
    } else if own.size != header.size {
      fail csv.ParseError { line, kind: :wrong_cell_count }
    } else if own.any(cell => not cell.is_empty()) {
      rows.push(Row { header, cells: own, line }.decode())
    }

    if joined is not none { header = columns }
  })

  if header.is_empty() { fail Unreadable.no_header(1) }
  rows
}

// Passes each row's cells, and the line on which it begins.
fn for_each_row<E>(text: Str, handle: fn([Text], Size) fails E) {
  var lines_above = 0
  for part in split_where_appended_to_quote(text) {
    var reader = csv.reader(part, ',')
    loop {
      has_row = reader.next() catch e { fail csv.ParseError { ..e, line: lines_above + e.line } }
      if not has_row { break }
      handle(reader.row, lines_above + reader.line)
    }

    lines_above += part.count("\n")
  }
}

// If the record ended in a quoted cell with no line break, the next run's header comes straight
// after the closing quote. That isn't CSV, but the text on each side of it is.
fn split_where_appended_to_quote(text: Str) -> List<Str> {
  var parts = List<Str>(), start = 0, is_in_quotes = false
  for at, byte in text.bytes {
    if byte != '"' { continue }
    is_in_quotes = not is_in_quotes
    if not is_in_quotes and text[at + 1..].starts_with(header_line) {
      parts.push(text[start..at + 1])
      start = at + 1
    }
  }

  parts.push(text[start..])
  parts
}

fn is_header(cells: [Text]) -> Bool {
  columns.all(column => cells.count(cell => cell == column) == 1)
}

// If the record ended in an unquoted cell with no line break, the next run's header goes on from
// that cell, and if that run has no rows, so may the next one's. This returns such a line's cells
// as they were before any of that.
fn before_appended_headers(cells: [Text], header: [Text]) -> List<Text>? {
  // The shortest reading goes first, since several headers can be as wide as a row.
  for joint in find_joints(cells).reversed() {
    own = cells[..joint] + [Text(cells[joint].trim_suffix(columns[0]).trim())]
    if own.size == header.size or is_header(own) { return own }
  }

  none
}

// A line may end in several runs' headers. Returns the cell in which each begins, the last first.
fn find_joints(cells: [Text]) -> List<Size> {
  var joints = List<Size>(), end = cells.size - 1, last: Str = cells[end]
  commas = columns.size - 1
  while Size.of(end - commas) is some(joint) {
    if last != columns[commas] or cells[joint + 1..end] != columns[1..commas] { break }
    before = cells[joint].strip_suffix(columns[0]) else break
    joints.push(joint)
    last = before.trim()
    end = joint
  }

  joints
}

type Row { header: [Text], cells: [Text], line: Size }

fn Row.decode(self) -> PayRow {
  PayRow {
    worker: @read<Name>("worker").trimmed,
    through: @read<Week>("through"),
    overtime: @read<Hours>("overtime").minutes,
    back_pay: @read<Hours>("back_pay").minutes,
    deduct: @read<Hours>("deduct").minutes,
    refund: @read<Hours>("refund").minutes,
    paid_ahead: @read<Hours>("paid_ahead").minutes,
  }
}

fn Row.read<T: FromText>(self, column: Text) -> T {
  at = @header.find(column) else panic("a header has every column")
  T.read(@cells[at]) else fail Unreadable.bad_cell(@line, column, T.misfit)
}
