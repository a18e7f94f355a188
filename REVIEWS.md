# Reviews

## 2027-01-09, at a86bd7f

I found two small bugs, both in appending a run to the record, and no wrong figure. The examples have 40-hour contracts from 2026-06-01 and `--ceiling 10 --pay-after 4 --forgive-after 8`. Dates are in 2026 unless they say otherwise, and the employer asked for each week unless it says "own".

### What I tried

- A separate model of the rules, against the built command, on 1,000 drawn hotels with four pay periods each. They had gaps, renewals, late corrections, changed limits, odd names, shuffled rows and `--since`. The balances, statements and runs agreed, once I left out the appends of bug 2.
- Files that were cut short, doubled, linked or saved as a spreadsheet would, and a run piped into the next or sent straight to its record. Also the largest limits and dates, and a full disk.
- 2,000 workers with a million contracts and a million timesheet rows, which took under 2 s in each mode.
- The library only through the command and test/library.sh.

### Bugs

In both, Ann has an open-ended contract and works 54 on 06-01. NOTES.md's rule 12 says that any run can be appended and read back, and a later line that this includes "a record whose last line has no line break". Nobody is paid wrongly, but payroll stops until the record is mended by hand.

**1. A record that ends in a quoted cell, with no line break, can't be read once a run is appended.**

- Input: this record, with no line break after the last quote, as a spreadsheet or an editor may save it. Then README.md's `pay 2026-07-20` and `pay 2026-08-17`, with the files and limits above.

      worker,through,overtime,back_pay,deduct,refund,paid_ahead,note
      Ann,2026-06-22,4:00,0:00,0:00,0:00,0:00,"by hand, June"

- Right answer: the first run pays Ann 10:00, and the second prints the header alone. That's what happens if the line ends in a line break, or the note is `by hand` with no quotes.
- What it did: the first run is right. The second exits with 1: `there's text after a cell's closing quote, on line 2 (a quote inside a quoted cell has to be doubled)`. A record that's only a header, with every cell quoted and no line break, fails the same way.

**2. Nor can a record whose last line lacks its line break for two appends in a row, if the first of those runs has no rows.** This is rarer. It takes a script or an editor that always drops the last line break.

- Input: a record that's the header with no line break. Run through 05-18, 06-22 and 07-20, and append each with `printf %s "$run" >> paid.csv`.
- Right answer: no rows, then 4:00 for Ann, and then 10:00. The record was accepted just before each append.
- What it did: the first two are right. The third exits with 1: `expected the header worker,through,…, on line 1`.

### For the owner to decide

README.md or NOTES.md names each of these, so they aren't counted as bugs. I saw each one, with exit code 0 and no warning.

1. **The same hours can be both paid and taken off,** which SPEC.md rules out. Di, until 06-22, works 48 on 06-15, and the run through 06-22 pays her 8:00. A renewal from 06-29 to 07-06 is entered late, and she works 32 (own) on 06-29. She leaves 8:00 paid ahead, which is never recovered unless she returns. With `--since 2026-07-13`, the balances no longer show it.
2. **One short week can still cost wages.** Ann works 50 on 06-01, 06-22, 07-06 and 07-20, 30 on 06-08 and 07-13, and 20 (own) on 07-27, her last week. She's paid 10:00 of overtime and has 10:00 deducted. Had 06-08 not been cut, she'd be paid 20:00 and have nothing deducted. An earlier ticket accepted this limit.
3. **A renewal with another kind of apostrophe counts as leaving.** `O'Neil`, until 06-08, works 30 (own) on 06-01, and is renewed from 06-15 as `O’Neil`, as autocorrect would type it. The run deducts 10:00. With `--since 2026-06-15`, the balances show only the new spelling, so the pair can't be spotted there. A Cyrillic `А` for a Latin `A` isn't refused either.
4. **A new ceiling can charge someone who left long ago.** Bo, until 06-22, works 50 on 06-01 and 30 (own) on 06-08, and leaves with nothing due. A year later the ceiling is lowered to 6. The run pays him 4:00 and deducts 4:00, and with `--since 2027-05-03` the statement has no row to explain it.
5. **Rows that go missing change pay.** Ann works 54 on 06-01, and is paid 14:00. Next year's timesheet is begun afresh, with just her 54 on 2027-06-07. The run through 2027-07-19 has no row for her, since last year's pay is set against the new hours. And if the record loses its last row, the next run pays that row again.
6. **A row with a mistyped later year is dropped,** such as Ann's 54 on 2062-06-05. Rows after `--through` aren't checked against the contracts, so even an unknown name passes.
7. **A run prints a name such as `=1+1` as it is,** which a spreadsheet would take for a formula.

One more is a refusal, and so is safe. NOTES.md says that columns may be added and that each header holds for the rows below it. But a later header with more columns than the first exits with 1, as a row with "a different number of cells".
