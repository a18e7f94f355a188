import random
import ./files { File, contracts_header, record_header }
import ./hours_bank/helpers { week }
import ./hours_bank/terms { Minutes }
import ./input

const header = record_header
const anns_line = "Ann,2026-06-01,1:00,0:02,0:03,0:04,0:05"

fn anns_row() -> PayRow {
  PayRow {
    worker: "Ann",
    through: week(0),
    overtime: 60,
    back_pay: 2,
    deduct: 3,
    refund: 4,
    paid_ahead: 5,
  }
}

expect format([]) == "{header}\n"
expect format([anns_row()]) == "{header}\n{anns_line}\n"
expect parse(header) == []

test "a record may be as a spreadsheet saved it" {
  lines: List<Text> = [
    "\u{feff}note, worker ,through,overtime,back_pay,deduct,refund,paid_ahead",
    "",
    "by hand, Ann\u{a0}, 2026-06-01, 1 ,0:02,0:03,0:04,0:05",
    ",,,,,,,",
    ",\"worker\",through,overtime,back_pay,deduct,refund,paid_ahead",
    ",{anns_line}",
  ]
  expect parse(lines.join(each("\n", "\r\n"))) == [anns_row(), anns_row()]
}

test "a run can be appended, whatever the record's columns and however it ends" {
  (first_header, line) = each(
    (header, anns_line),
    ("{header},note", "{anns_line},"),
    ("note,{header}", "a worker,{anns_line} "),
    (
      "through,paid_ahead,refund,deduct,back_pay,overtime,worker",
      "2026-06-01,0:05,0:04,0:03,0:02,1,Ann",
    ),
  )

  ending = each("\n", "\r\n", "")
  run = format([anns_row()])
  expect parse("{first_header}{ending}{run}") == [anns_row()]
  expect parse("{first_header}\n{line}{ending}{run}") == [anns_row(), anns_row()]
}

test "a name that could be taken for something else reads back" {
  worker = each("worker", header, "a\n{header}\nb", "Lee, \"Ann\"", "=1+1", "'007", "\u{feff}Ann")
  run: List<PayRow> = [PayRow { ..anns_row(), worker }]
  expect parse(format([]) + format(run) + format(run)) == run + run
}

// A run only has names that were read from the contracts.
fn as_hired(name: Str) -> Text? {
  cell = "\"{name.replace("\"", "\"\"")}\""
  hired = input.parse_contracts("{contracts_header}\n{cell},2026-06-01,,40") catch _ { return none }
  hired[0].worker
}

expect as_hired(" Lee,\n\"Ann\"") == "Lee,\n\"Ann\""
expect as_hired("2026-06-01\na") is none

test "any runs read back as they were written" (runs: List<List<(Text, u16, [Minutes; 5])>>) {
  var text = format([]), record = List<PayRow>()
  for drawn in runs {
    run = drawn.filter_map(((name, number, amounts)) => {
      [overtime, back_pay, deduct, refund, paid_ahead] = amounts
      worker = try as_hired(name)
      PayRow { worker, through: week(number), overtime, back_pay, deduct, refund, paid_ahead }
    })

    text += format(run)
    record += run
  }

  expect parse(text) == record
}

type Style = bare | padded | quoted

fn Style.write(self, cell: Str) -> Text {
  if self is :quoted or cell.bytes.any(byte => byte is ',' | '"' | '\n') {
    "\"{cell.replace("\"", "\"\"")}\""
  } else if self is :padded {
    " {cell} "
  } else {
    cell
  }
}

// All but the first two could be taken for a part of a run's header, or for where one is joined on.
const odd_words: List<Text> = [
  "Ann",
  "Lee,\n\"Ann\"",
  "worker",
  "paid_ahead",
  "paid_aheadworker",
  header,
  "\"{header}",
  "a\n{header}",
]

type Word = Int where 0 <= it < odd_words.size
type Extra = Int where 0 <= it <= 6

// A row's worker and its notes. With no worker, the row is blank.
type TypedRows = List<(Word?, Word?)> where it.size <= 2

// A record as someone might type or save it, with columns of notes around the usual ones.
data Typed { before: Extra, after: Extra, shuffle: u8?, style: Style, rows: TypedRows }

fn row_of(worker: Word) -> PayRow { PayRow { ..anns_row(), worker: odd_words[worker] } }

fn Typed.line(self, usual: [Text], note: Text) -> Text {
  var cells = List.filled(@before, note) + usual + List.filled(@after, note)
  if @shuffle is some(seed) {
    var rng = random.new(seed)
    rng.shuffle(edit cells)
  }

  cells.map(cell => @style.write(cell)).join(",")
}

fn Typed.lines(self) -> List<Text> {
  [@line(columns, "note")] + @rows.map(((worker, note)) => {
    name = worker else return @line(columns.map(_ => ""), "")
    usual = [odd_words[name]] + anns_line.split_text(",")[1..].map(cell => Text(cell))
    @line(usual, note.map(word => odd_words[word]) else "")
  })
}

fn Typed.pay_rows(self) -> List<PayRow> { @rows.filter_map(((worker, _)) => row_of(try worker)) }

// How the record ends when a run is appended to it.
table Ending | text: Str {
  nothing    | ""
  lf         | "\n"
  crlf       | "\r\n"
}

type Run = List<Word> where it.size <= 2
type Appends = List<(Ending, Run)> where it.size <= 6

fn check_appends(typed: Typed, appends: [(Ending, Run)]) {
  var text = typed.lines().join(each("\n", "\r\n")), record = typed.pay_rows()
  for (ending, workers) in appends {
    text += ending.text
    expect parse(text) == record

    run = workers.map(worker => row_of(worker))
    record += run
    expect parse(text + format(run)) == record
    text += format(run).trim_suffix("\n")
  }
}

test "any record reads back after each run, however it ended" (typed: Typed, appends: Appends) {
  check_appends(typed, appends)
}

// A line with headers joined to it can have as many cells as a wider record's rows.
test "any number of runs may share a line, however wide the record is" {
  typed = Typed {
    before: each(0, 1, 6),
    after: each(0, 1, 6),
    shuffle: none,
    style: each(Style.all),
    rows: if each(false, true) { [(0, none)] } else { [] },
  }

  first: (Ending, Run) = (each(Ending.nothing, :lf), [])
  check_appends(typed, [first, (:nothing, []), (:nothing, []), (:nothing, []), (:nothing, [0])])
}

test "a run that shares a line still reads back once a spreadsheet has saved the record" {
  style = each(Style.all)
  saved = "{anns_line}{header}".split_text(",").map(cell => style.write(cell)).join(",")
  expect parse("{header}\n{saved}\n{anns_line}\n") == [anns_row(), anns_row()]
}

test "a record has to begin with a header" {
  text = each("", "\n", anns_line, "{anns_line}\n{header}", "worker,through", "{header},refund")
  expect File.record.refusal(text) == "expected the header {header}, on line 1"
}

test "a row that can't be read is refused with its line" {
  ragged = "a row has a different number of cells than the header, on line 4"
  (line, message) = each(
    (" ,2026-06-01,0,0,0,0,0", "worker: can't be blank, on line 4"),
    (
      "Ann,2026-06-02,0,0,0,0,0",
      "through: must be the date of a Monday, such as 2026-06-01, on line 4",
    ),
    ("Ann,2026-06-01,-4:00,0,0,0,0", "overtime: must be hours, such as 40 or 38:30, on line 4"),
    ("Ann,2026-06-01,0,0,0,0,", "paid_ahead: must be hours, such as 40 or 38:30, on line 4"),
    (
      "worker,through,0,0,0,0,0",
      "through: must be the date of a Monday, such as 2026-06-01, on line 4",
    ),
    ("Ann,2026-06-01,0,0,0,0", ragged),
    ("Lee, {anns_line}", ragged),
    ("Ann,2026-06-01,4:0{header}", ragged),
    ("Ann,2026-06-01,4:00,{header}", ragged),
    ("Ann,2026-06-01,4:0{header}{header}", ragged),
    ("Ann,2026-06-01,4:00,{header}{header}", ragged),
    ("Ann,2026-06-01,\"4:00\"{header}", ragged),
    ("\"\"{header}", ragged),
    (
      "A\"{anns_line}",
      "an unquoted cell contains a quote, on line 4 "
        + "(put the whole cell in quotes, and double any quote inside it)",
    ),
  )

  expect File.record.refusal("{header}\n{anns_line}\n{header}\n{line}\n") == message
}

test "a mistake's line counts a run that was appended to a quote as part of that line" {
  (line, message) = each(
    (" ,2026-06-01,0,0,0,0,0", "worker: can't be blank, on line 5"),
    (
      "Ann,2026-06-01,0,0,0,0,\"0\"worker",
      "there's text after a cell's closing quote, on line 5 "
        + "(a quote inside a quoted cell has to be doubled)",
    ),
  )

  noted = "{header},note\n{anns_line},\"two\nlines\""
  appended = "{header}\nAnn,2026-06-08,0,0,0,0,\"0\"{header}\n"
  expect File.record.refusal("{noted}{appended}{line}\n") == message
}
