// Which records of pay runs are refused, and that any other can have its run appended.
import server/scenarios
import ../files { record_header }
import ./harness { Ascii, Books, csv_text, damaged, refused }
import ./pay_runs { ann_bo_and_cy, first_run }

with scenarios

fn after_first_run() -> Text {
  csv_text(record_header, []) + csv_text(record_header, first_run)
}

test "a mistake in the record is named, whatever its date" {
  sound = after_first_run()
  (record, message) = each(
    (sound + csv_text(record_header, first_run), "Ann: there are two rows through 2026-06-22"),
    (sound.replace("Ann", "ann"), "ann: no contract has exactly that name"),
    ("{sound}Bo,2026-06-29,0:00,0:00,0:00,2:31,0:00\n", "Bo: more is refunded than was deducted"),
    (sound.replace("4:00", "-4:00"), "overtime: must be hours, such as 40 or 38:30, on line 3"),
    ("", "expected the header {record_header}, on line 1"),
  )

  books = Books { ..ann_bo_and_cy(), record }
  options = each("--paid record", "--paid record --payroll")
  expect books.run(each("2026-07-20", "2026-06-15"), options) == refused(1, "record: {message}")
}

test "a damaged record gives a run that can be appended, or a refusal" (
  position: u8,
  new_byte: Ascii?,
) {
  var books = Books { ..ann_bo_and_cy(), record: damaged(after_first_run(), position, new_byte) }
  answer = books.run("2026-07-20", "--paid record --payroll")
  if answer.stdout.is_empty() {
    expect answer.exit_code == 1 and answer.stderr.starts_with("hours-bank: record: ")
  } else {
    books.record += answer.stdout
    books.pay("2026-08-17", [])
  }
}

// Ann earns 4:00 over the ceiling at once, and her other 10:00 are paid out on 2026-06-29.
fn ann_alone(record: Str) -> Books {
  Books { ..Books(["Ann,2026-06-01,,40"], ["Ann,2026-06-01,54,employer"]), record }
}

const noted_record = "{record_header},note\nAnn,2026-06-22,4:00,0:00,0:00,0:00,0:00,"

test "a record may end in a quoted note, with no line break" {
  var books = ann_alone(noted_record + `"by hand, June"`)
  books.pay("2026-07-20", ["Ann,2026-07-20,10:00,0:00,0:00,0:00,0:00"])
  books.pay("2026-08-17", [])
}

test "a record may be a quoted header, with no line break" {
  var books = ann_alone(`"worker","through","overtime","back_pay","deduct","refund","paid_ahead"`)
  books.pay("2026-06-22", ["Ann,2026-06-22,4:00,0:00,0:00,0:00,0:00"])
  books.pay("2026-07-20", ["Ann,2026-07-20,10:00,0:00,0:00,0:00,0:00"])
}

test "other text after a closing quote is refused" {
  books = ann_alone(noted_record + `"by hand" June` + each("", "{record_header}\n"))
  message = "record: there's text after a cell's closing quote, on line 2 "
    + "(a quote inside a quoted cell has to be doubled)"
  expect books.run("2026-07-20", "--paid record --payroll") == refused(1, message)
}

fn pay_without_last_break(edit books: Books, through: Str, rows: [Text]) {
  books.pay(through, rows)
  books.record.truncate(books.record.size - 1)
}

test "each run may be appended without its last line break" {
  var books = ann_alone(record_header)
  if each(false, true) { pay_without_last_break(edit books, "2026-05-11", []) }
  pay_without_last_break(edit books, "2026-05-18", [])
  pay_without_last_break(edit books, "2026-06-22", ["Ann,2026-06-22,4:00,0:00,0:00,0:00,0:00"])
  pay_without_last_break(edit books, "2026-07-20", ["Ann,2026-07-20,10:00,0:00,0:00,0:00,0:00"])
  pay_without_last_break(edit books, "2026-08-17", [])
  pay_without_last_break(edit books, "2026-09-14", [])
  books.pay("2026-10-12", [])
}
