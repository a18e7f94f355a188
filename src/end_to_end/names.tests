// Which spellings of a name are one worker, which are two, and which are refused.
import server/scenarios { CommandResult }
import ./harness { Books, refused, rows_of }

with scenarios

test "a space around a name doesn't end the contract that it renews" {
  space = each(" ", "\u{a0}", "\u{3000}")
  var books =
    Books(["Cy,2026-06-01,2026-09-28,40", "Cy{space},2026-10-05,,20"], ["Cy,2026-09-21,30,worker"])

  books.ceiling = "30"
  books.pay_after = 20
  expected = """
    worker  banked  short (employer)  short (worker)  may ask  next payout  in week of
    Cy           -                 -           10:00    40:00            -  -

    """

  expect books.run("2026-11-30") == CommandResult { stdout: expected }
}

// Two contracts with these names, of which the second follows the first.
fn renewal(first: Str, second: Str) -> Books {
  books = Books(
    ["{first},2026-06-01,2026-06-29,40", "{second},2026-07-06,,40"],
    ["{first},2026-06-08,30,worker"],
  )

  Books { ..books, pay_after: 20 }
}

test "a renewal under a look-alike name is refused, even before it begins" {
  (first, second) = each(
    ("Cy", "cy"),
    ("Jos\u{e9}", "Jose\u{301}"),
    ("Ann Lee", "Ann  Lee"),
    ("Ann Lee", "Ann\u{a0}Lee"),
    ("Ann", "Ann\u{200b}"),
    ("ANN  LEE", "Ann Lee"),
  )

  message = "contracts: \"{first}\" on line 2 and \"{second}\" on line 3 look alike. "
    + "Spell them the same, or tell two people apart by an initial or a number"
  expect renewal(first, second).run(each("2026-07-06", "2026-06-08")) == refused(1, message)
}

test "an accent, or a space inside a word, makes another worker" {
  (first, second) = each(("Jose", "Jos\u{e9}"), ("Ann Lee", "AnnLee"))
  books = renewal(first, second)
  expect rows_of(books.run("2026-07-06", "--statement")) == [
    "{first} 2026-06-08 worker -10:00 - - - - - -10:00",
    "{first} 2026-06-29 - - - - - - 10:00 0:00",
  ]
  expect rows_of(books.run("2026-07-06")) == ["{first} - - - - - -", "{second} - - - 10:00 - -"]
}

test "a no-break space after a name is no look-alike, but the same worker" {
  books = renewal("Ann", "Ann\u{a0}")
  expect rows_of(books.run("2026-07-06")) == ["Ann - - 10:00 20:00 - -"]
  expect rows_of(books.run("2026-07-06", "--statement"))
    == ["Ann 2026-06-08 worker -10:00 - - - - - -10:00"]
}
