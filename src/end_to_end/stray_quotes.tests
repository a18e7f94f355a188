// Quotes in a column of notes, in each of the three files.
import server/scenarios { CommandResult }
import ../files { contracts_header, record_header, timesheet_header }
import ./harness { Books, csv_text, refused, rows_of }

with scenarios

fn hidden_row(file: Str, line: Int) -> CommandResult {
  message = "{file}: a cell has both a line break and a date, "
    + "so a stray quote may be hiding a row, on line {line}"
  refused(1, message)
}

fn ann_with(timesheet: Str) -> Books { Books { ..Books(["Ann,2026-06-01,,40"], []), timesheet } }

// Ann works 9:00 extra in three weeks, with a note on each.
fn with_notes(notes: [Str; 3], is_note_last: Bool = true) -> Books {
  weeks = ["2026-06-01,44,employer", "2026-06-08,43,employer", "2026-06-15,42,employer"]
  header = if is_note_last { "{timesheet_header},note" } else { "worker,note,week,worked,asked_by" }
  rows = List.filled_by(3, at => {
    if is_note_last { "Ann,{weeks[at]},{notes[at]}" } else { "Ann,{notes[at]},{weeks[at]}" }
  })

  ann_with(csv_text(header, rows))
}

test "stray quotes in the timesheet are refused, whatever --through is" {
  (second, third) = each((`"`, `"`), (`"gala`, `dinner"`))
  books = with_notes(["wedding", second, third], is_note_last: each(true, false))
  expect books.run(each("2026-06-22", "2026-06-01")) == hidden_row("timesheet", 3)
}

test "ditto marks in the contracts are refused" {
  books = Books {
    contracts: csv_text("{contracts_header},note", [
      `Ann,2026-06-01,2026-06-08,40,"`,
      `Ann,2026-06-15,,40,"`,
    ]),
    timesheet: csv_text(timesheet_header, ["Ann,2026-06-01,30,worker"]),
  }

  expect books.run("2026-07-20") == hidden_row("contracts", 2)
}

test "ditto marks in the record are refused" {
  var books = Books(
    ["Ann,2026-06-01,,40", "Bo,2026-06-01,,40"],
    ["Ann,2026-06-01,54,employer", "Bo,2026-06-01,53,employer"],
  )

  books.record = csv_text("{record_header},note", [
    `Ann,2026-06-22,4:00,0:00,0:00,0:00,0:00,"`,
    `Bo,2026-06-22,3:00,0:00,0:00,0:00,0:00,"`,
  ])

  options = each("--paid record", "--paid record --payroll")
  expect books.run("2026-07-20", options) == hidden_row("record", 2)
}

test "a note may have several lines, a quote or a date" {
  books = with_notes(["\"wedding,\nlate finish\"", `""""`, `"moved from 2026-06-08, by phone"`])
  expect rows_of(books.run("2026-06-22")) == ["Ann 9:00 - - 1:00 4:00 2026-06-29"]
}
