// Splits the record into rows, as if each run had begun on a line of its own.
//
// If the record's last line has no line break when a run is appended, the run's header goes on from
// that line's last cell. We call that place a joint. It's taken apart here, so that a caller just
// sees the line's own row, and then a header.
//
// A joint is found in the row's cells, which still works once a spreadsheet has quoted or padded
// them. But one that follows a closing quote isn't CSV and gives no cells, so the text is cut there
// before it's read.
import csv
import ./record_header { columns, header_line, is_header }
import ./stray_quotes

// The cells are trimmed, and `line` is the one on which the row begins.
pub data Row { cells: List<Text>, line: Size }

pub type Reader {
  part: Str = "",  // the text that `csv_reader` has
  csv_reader: csv.Reader,
  lines_above: Size = 0,  // before `part`
  rest: Str,              // after `part`
  joined_header: Row? = none,
}

pub fn Reader.new(text: Str) -> Reader { Reader { csv_reader: csv.reader("", ','), rest: text } }

// `width` is that of the header above this row, if it has one.
pub fn Reader.next(edit self, width: Size?) -> Row? {
  if @joined_header.take() is some(header) { return header }
  row = try @next_as_csv()
  cells = before_joint(row.cells, width) else return row
  @joined_header = Row { cells: columns, line: row.line }
  Row { cells, line: row.line }
}

fn Reader.next_as_csv(edit self) -> Row? {
  loop {
    has_row = @csv_reader.next() catch e {
      fail csv.ParseError { ..e, line: @lines_above + e.line }
    }

    if has_row { break }
    if @rest.is_empty() { return none }
    @begin_next_part()
  }

  line = @lines_above + @csv_reader.line
  stray_quotes.check_row(@csv_reader.row, line)
  Row { cells: @csv_reader.row.map(cell => Text(cell.trim())), line }
}

fn Reader.begin_next_part(edit self) {
  @lines_above += @part.count("\n")
  end = find_joint_after_quote(@rest) else @rest.size
  @part = @rest[..end]
  @rest = @rest[end..]
  @csv_reader = csv.reader(@part, ',')
}

fn find_joint_after_quote(text: Str) -> Size? {
  var is_in_quotes = false
  for at, byte in text.bytes {
    if byte != '"' { continue }
    is_in_quotes = not is_in_quotes
    if not is_in_quotes and text[at + 1..].starts_with(header_line) { return at + 1 }
  }

  none
}

// Returns a line's cells as they were before any run was appended to it, or none if none was. They
// have to make a whole row or a header, or else a row that was cut short would pass for one.
fn before_joint(cells: [Text], width: Size?) -> List<Text>? {
  // The shortest reading goes first, since several headers can be as wide as a row.
  for joint in reverse find_joints(cells) {
    before = cells[..joint] + [Text(cells[joint].trim_suffix(columns[0]).trim())]
    if before.size == width or is_header(before) { return before }
  }

  none
}

// A run with no rows may lack its line break too, so a line can end in several headers. Returns the
// cell in which each begins, the last first.
fn find_joints(cells: [Text]) -> List<Size> {
  var joints = List<Size>(), end = cells.size - 1, last: Str = cells[end]
  commas = columns.size - 1
  while Size.of(end - commas) is some(joint) {
    if last != columns[commas] or cells[joint + 1..end] != columns[1..commas] { break }
    before = cells[joint].strip_suffix(columns[0]) else break
    joints.push(joint)
    last = before.trim()
    end = joint
  }

  joints
}
