import ./files { File }
import ./hours_bank/helpers { week }
import ./hours_bank/week as calendar { Week }

test may_hide_a_row {
  "2026-06-15\n"        => true
  "\r\n2026-06-15"      => true
  "a\rb2026-06-15c"     => true
  "\nAnn,2026-06-31,42" => true
  "2026-06-15"          => false
  "\n"                  => false
  "2026-06-\n15"        => false
  "\n2026-6-15, 026-06-15, 2026/06/15, 2026-06-1" => false
}

fn sound_row(file: File, date: Week) -> Text {
  match file {
    :contracts => "Ann,{date},,40"
    :timesheet => "Ann,{date},41,worker"
    :record => "Ann,{date},1,0,0,0,0"
  }
}

table Note     | typed: Str                     | is_stray: Bool {
  empty        | ""                             | false
  dated        | `"since 2026-06-01, by phone"` | false
  two_lines    | "\"two\nlines\""               | false
  quoted_quote | `""""`                         | false
  ditto        | `"`                            | true
  opening      | `"gala`                        | true
  closing      | `dinner"`                      | true
}

fn with_note(line: Str, column: u8, note: Str) -> Text {
  var cells = line.split(',').map(cell => Text(cell))
  cells.insert(Int(column) % (cells.size + 1), note)
  cells.join(",")
}

type NotedRows = List<(u16, Note)> where it.size <= 4

test "a file with a stray quote is refused, and any other has all its rows" (
  column: u8,
  heading: Note,
  rows: NotedRows,
) {
  file = each(File.all)
  lines = [with_note(file.header, column, heading.typed)]
    + rows.map(((number, note)) => { with_note(sound_row(file, week(number)), column, note.typed) })

  text = lines.join(each("\n", "\r\n"))
  if heading.is_stray or rows.any(((_, note)) => note.is_stray) {
    expect file.count_rows(text) fails _
  } else {
    expect file.count_rows(text) == rows.size
  }
}

test "a cell that may hide a row is refused in any column, with its row's first line" {
  file = each(File.all)
  row = sound_row(file, week(0))
  noted = "\"two\nlines\",{row}"
  suspect = each(
    noted.replace("Ann", "\"Ann\n2026-06-01\""),
    noted.replace("2026-06-01", "\"2026-06-01\n\""),
    "{noted},\"one cell too many\n2026-06-01\"",
  )

  expect file.refusal("note,{file.header}\n{noted}\n\n{suspect}\n\"never closed")
    == "a cell has both a line break and a date, so a stray quote may be hiding a row, on line 5"
}
