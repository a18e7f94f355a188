import ./files { File, contracts_header, timesheet_header }
import ./hours_bank/helpers { contract, week }

test "a contract may be open-ended" {
  text = """
    {contracts_header}
    Ann,2026-06-01,,40
    "Diaz, Bo", 2026-06-08, 2026-06-15, 19:30
    """

  expect parse_contracts(text) == [
    StaffContract { worker: "Ann", contract: contract(0, none, 2400) },
    StaffContract { worker: "Diaz, Bo", contract: contract(1, 2, 1170) },
  ]
}

fn timesheet_with(row: Str) -> Text { "{timesheet_header}\n{row}" }
fn parse_row(row: Str) -> WorkedWeek { parse_timesheet(timesheet_with(row))[0] }

expect parse_row("Ann,2026-06-01,168,worker")
  == WorkedWeek { worker: "Ann", week: week(0), worked: 10_080, asked_by: :worker }

expect parse_row("Ann,2026-06-01,0,").asked_by is none

test "any kind of space around a name is dropped, and isn't a name by itself" {
  space = each(" ", "\t", "\n", "\u{a0}", "\u{202f}", "\u{3000}")
  expect parse_row("\"{space}Ann{space}Lee{space}\",2026-06-01,40,").worker == "Ann{space}Lee"
  expect File.timesheet.refusal(timesheet_with("\"{space}\",2026-06-01,40,"))
    == "worker: can't be blank, on line 2"
}

test "a bad cell is refused with its line and column" {
  (row, message) = each(
    (" ,2026-06-01,40,", "worker: can't be blank"),
    ("Ann,2026-06-02,40,", "week: must be the date of a Monday, such as 2026-06-01"),
    ("Ann,2026-06-01,168:01,", "worked: can't be more than a week's 168 hours"),
    ("Ann,2026-06-01,,", "worked: must be hours, such as 40 or 38:30"),
    ("Ann,2026-06-01,40,boss", "asked_by: must be one of the allowed values (employer, worker)"),
  )

  expect File.timesheet.refusal(timesheet_with(row)) == "{message}, on line 2"
}

// The spellings in each list look alike, and none looks like one in another list.
const people: List<List<Text>> = [
  [
    "Ann Lee",
    "ANN  LEE",
    "ann\u{a0}lee",
    "Ann\t\u{3000}Lee",
    "Ann \u{200b} Lee",
    "Ann Lee \u{2060}",
  ],
  ["AnnLee", "Ann\u{200b}Lee", "Ann\u{ad}lee", "\u{feff}AnnLee", "\u{3164} AnnLee\u{fe0f}"],
  ["Jos\u{e9}", "Jose\u{301}", "JOS\u{c9}", "Jose\u{34f}\u{301}"],
  ["Jose", "JOSE", "Jo\u{200d}se"],
  ["L\u{1ec7}", "Le\u{323}\u{302}", "LE\u{302}\u{323}", "Le\u{302}\u{34f}\u{323}"],
  ["Strau\u{df}", "STRAUSS", "STRAU\u{1e9e}"],
  ["\u{39f}\u{3c2}", "\u{39f}\u{3a3}", "\u{3bf}\u{3c3}"],
  ["Isik", "ISIK"],
  ["Is\u{131}k"],
  ["\u{ff2a}ose"],
  ["\u{200b}", "\u{200c} \u{200d}"],
]

fn look_alikes(first: Str, first_line: Int, second: Str, second_line: Int) -> Text {
  "\"{first}\" on line {first_line} and \"{second}\" on line {second_line} look alike. "
    + "Spell them the same, or tell two people apart by an initial or a number"
}

// Each of the `hired` is a person's number and a spelling of their name.
fn check_names(hired: [(Int, Text)]) {
  text = "{contracts_header}\n" + hired.map(((_, name)) => "{name},2026-06-01,,40\n").join("")
  for second, (person, name) in hired {
    first = hired[..second].find_where(row => row.0 == person and row.1 != name) else continue
    expect File.contracts.refusal(text) == look_alikes(hired[first].1, first + 2, name, second + 2)
    return
  }

  expect parse_contracts(text).map(row => row.worker) == hired.map(row => row.1)
}

test "two spellings are refused just if they look alike" {
  (one, other) = (each(0..people.size), each(0..people.size))
  for first in people[one] {
    for second in people[other] { check_names([(one, first), (other, second)]) }
  }
}

test "the first spelling to look like an earlier one is refused" (picks: List<(u8, u8)>) {
  check_names(picks.map(((who, how)) => {
    person = Int(who) % people.size
    (person, people[person][Int(how) % people[person].size])
  }))
}

test "the lines of look-alikes count blank rows, and line breaks in cells" {
  lines: List<Text> = [
    "\u{feff}note, worker ,first_week,last_week,weekly_hours",
    "",
    "\"two",
    "lines\",Bo,2026-06-01,,40",
    ",,,,",
    ", Cy\u{a0},2026-06-01,2026-06-01,40",
    ",Cy,2026-06-08,2026-06-08,40",
    ",,,,",
    ",cy,2026-06-15,,40",
    ",bo,2026-06-15,,40",
  ]
  expect File.contracts.refusal(lines.join(each("\n", "\r\n"))) == look_alikes("Cy", 6, "cy", 9)
}

test "a bad cell is named before a later quote that isn't closed" {
  expect File.timesheet.refusal(timesheet_with(" ,2026-06-01,40,\n\""))
    == "worker: can't be blank, on line 2"
}
