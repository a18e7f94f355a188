import ./hours_bank/helpers { contract, week }

test "a contract may be open-ended" {
  text = """
    worker,first_week,last_week,weekly_hours
    Ann,2026-06-01,,40
    "Diaz, Bo", 2026-06-08, 2026-06-15, 19:30
    """

  expect parse_contracts(text) == [
    StaffContract { worker: "Ann", contract: contract(0, none, 2400) },
    StaffContract { worker: "Diaz, Bo", contract: contract(1, 2, 1170) },
  ]
}

fn parse_row(row: Str) -> WorkedWeek { parse_timesheet("worker,week,worked,asked_by\n{row}")[0] }

fn refusal_of(row: Str) -> Text {
  _ = parse_row(row) catch e { return "{e}" }
  "accepted"
}

expect parse_row("Ann,2026-06-01,168,worker")
  == WorkedWeek { worker: "Ann", week: week(0), worked: 10_080, asked_by: :worker }

expect parse_row("Ann,2026-06-01,0,").asked_by is none

test "any kind of space around a name is dropped, and isn't a name by itself" {
  space = each(" ", "\t", "\n", "\u{a0}", "\u{202f}", "\u{3000}")
  expect parse_row("\"{space}Ann{space}Lee{space}\",2026-06-01,40,").worker == "Ann{space}Lee"
  expect refusal_of("\"{space}\",2026-06-01,40,") == "worker: can't be blank, on line 2"
}

test "a bad cell is refused with its line and column" {
  expect refusal_of(" ,2026-06-01,40,") == "worker: can't be blank, on line 2"
  expect refusal_of("Ann,2026-06-02,40,")
    == "week: must be the date of a Monday, such as 2026-06-01, on line 2"
  expect refusal_of("Ann,2026-06-01,168:01,")
    == "worked: can't be more than a week's 168 hours, on line 2"
  expect refusal_of("Ann,2026-06-01,,") == "worked: must be hours, such as 40 or 38:30, on line 2"
  expect refusal_of("Ann,2026-06-01,40,boss")
    == "asked_by: must be one of the allowed values (employer, worker), on line 2"
}
