# Reviews

## 2027-01-09, at a86bd7f

I found two small bugs, both in appending a run to the record, and no wrong figure. The examples have 40-hour contracts from 2026-06-01 and `--ceiling 10 --pay-after 4 --forgive-after 8`. Dates are in 2026 unless they say otherwise, and the employer asked for each week unless it says "own".

### What I tried

- A separate model of the rules, against the built command, on 1,000 drawn hotels with four pay periods each. They had gaps, renewals, late corrections, changed limits, odd names, shuffled rows and `--since`. The balances, statements and runs agreed, once I left out the appends of bug 2.
- Files that were cut short, doubled, linked or saved as a spreadsheet would, and a run piped into the next or sent straight to its record. Also the largest limits and dates, and a full disk.
- 2,000 workers with a million contracts and a million timesheet rows, which took under 2 s in each mode.
- The library only through the command and test/library.sh.

### Bugs

In both, Ann has an open-ended contract and works 54 on 06-01. NOTES.md's rule 12 says that any run can be appended and read back, and a later line that this includes "a record whose last line has no line break". Nobody is paid wrongly, but payroll stops until the record is mended by hand.

**1. A record that ends in a quoted cell, with no line break, can't be read once a run is appended.**

- Input: this record, with no line break after the last quote, as a spreadsheet or an editor may save it. Then README.md's `pay 2026-07-20` and `pay 2026-08-17`, with the files and limits above.

      worker,through,overtime,back_pay,deduct,refund,paid_ahead,note
      Ann,2026-06-22,4:00,0:00,0:00,0:00,0:00,"by hand, June"

- Right answer: the first run pays Ann 10:00, and the second prints the header alone. That's what happens if the line ends in a line break, or the note is `by hand` with no quotes.
- What it did: the first run is right. The second exits with 1: `there's text after a cell's closing quote, on line 2 (a quote inside a quoted cell has to be doubled)`. A record that's only a header, with every cell quoted and no line break, fails the same way.

**2. Nor can a record whose last line lacks its line break for two appends in a row, if the first of those runs has no rows.** This is rarer. It takes a script or an editor that always drops the last line break.

- Input: a record that's the header with no line break. Run through 05-18, 06-22 and 07-20, and append each with `printf %s "$run" >> paid.csv`.
- Right answer: no rows, then 4:00 for Ann, and then 10:00. The record was accepted just before each append.
- What it did: the first two are right. The third exits with 1: `expected the header worker,through,…, on line 1`.

### For the owner to decide

README.md or NOTES.md names each of these, so they aren't counted as bugs. I saw each one, with exit code 0 and no warning.

1. **The same hours can be both paid and taken off,** which SPEC.md rules out. Di, until 06-22, works 48 on 06-15, and the run through 06-22 pays her 8:00. A renewal from 06-29 to 07-06 is entered late, and she works 32 (own) on 06-29. She leaves 8:00 paid ahead, which is never recovered unless she returns. With `--since 2026-07-13`, the balances no longer show it.
2. **One short week can still cost wages.** Ann works 50 on 06-01, 06-22, 07-06 and 07-20, 30 on 06-08 and 07-13, and 20 (own) on 07-27, her last week. She's paid 10:00 of overtime and has 10:00 deducted. Had 06-08 not been cut, she'd be paid 20:00 and have nothing deducted. An earlier ticket accepted this limit.
3. **A renewal with another kind of apostrophe counts as leaving.** `O'Neil`, until 06-08, works 30 (own) on 06-01, and is renewed from 06-15 as `O’Neil`, as autocorrect would type it. The run deducts 10:00. With `--since 2026-06-15`, the balances show only the new spelling, so the pair can't be spotted there. A Cyrillic `А` for a Latin `A` isn't refused either.
4. **A new ceiling can charge someone who left long ago.** Bo, until 06-22, works 50 on 06-01 and 30 (own) on 06-08, and leaves with nothing due. A year later the ceiling is lowered to 6. The run pays him 4:00 and deducts 4:00, and with `--since 2027-05-03` the statement has no row to explain it.
5. **Rows that go missing change pay.** Ann works 54 on 06-01, and is paid 14:00. Next year's timesheet is begun afresh, with just her 54 on 2027-06-07. The run through 2027-07-19 has no row for her, since last year's pay is set against the new hours. And if the record loses its last row, the next run pays that row again.
6. **A row with a mistyped later year is dropped,** such as Ann's 54 on 2062-06-05. Rows after `--through` aren't checked against the contracts, so even an unknown name passes.
7. **A run prints a name such as `=1+1` as it is,** which a spreadsheet would take for a formula.

One more is a refusal, and so is safe. NOTES.md says that columns may be added and that each header holds for the rows below it. But a later header with more columns than the first exits with 1, as a row with "a different number of cells".

## 2027-01-09, at e7141a2

A second review of the same code, which looks where the one above didn't. I found no new bug. The two above are still open. The examples have the same contracts, limits and conventions as above.

### What I tried

- Changing one week and comparing pay, on about 8 million drawn histories through the built command. The changes were more extra hours, less time off, a smaller cut and another asker. Overtime less deductions always came to extra less short, plus what was forgiven. Items 1 and 2 below came from this.
- The library from another project, on 3,000 workers with renewals and gaps. Recording a week at a time, with refused calls in between, agreed with `hotel.settle`. Forecasts came true and weekly pay runs added up, with limits from 0 to the largest and dates from the year 0 to past 9999.
- 4,000 pairs of names in several scripts, against Python's Unicode tables. Just the look-alikes were refused. Names with line breaks, escapes or direction marks print safely in the balances, and read back from a run.
- 500 records of six runs each, saved between runs as a spreadsheet might, with moved or added columns, shuffled rows, quotes, CR LF or a byte-order mark. Each gave the same runs as a plain record. I left out the endings of the two bugs above.
- Empty or swapped files, missing, misspelt or doubled columns, semicolons and UTF-16. All were refused.
- 100,000 leavers over 30 years, a record of a million rows, and a `--through` in 9026 for 200 workers. None took more than about 2 s.

### For the owner to decide

The program follows README.md and NOTES.md in each of these, so they aren't counted as bugs. Neither page warns of the first two, which come from rules that meet.

1. **Working more can pay less, and so can a week that's corrected to the employer's.** Ann works 20 on 06-01, 30 (own) on 06-15, 50 on 06-29 and 60 on 08-03, her last week. She's paid 20:00 of overtime.
   - If she also works 50 on 06-08, she's paid just 10:00. Her time off is then spared, and so becomes a later shortfall of the employer's, which uses up hours of 08-03. Nothing is forgiven, where 20:00 were.
   - If instead 06-15 is entered as the employer's, she's also paid just 10:00. SPEC.md says that the employer's shortfall "never reduces pay", but what's proved covers only deductions.
2. **One short week can be forgiven many times over.** Ann works 30 on 06-01, the only week that's cut. Then she works 60 on 06-08, 20 (own) on 06-15, 50 on 08-17 and 09-14, and 30 (own) on 09-21, her last week. For a cut of 10:00, she has 20:00 forgiven, and is paid 20:00. With no cut she'd work more and be paid 10:00. The hours of 09-14 are paid as over the ceiling, and yet cover 09-21 in the uncut count. It doesn't wear off: if she stays and works those five weeks four times, 16 weeks apart, she has 50:00 forgiven and is paid 80:00, against 40:00 with no cut.
3. **A run through a mistyped later year deducts from someone who still works there.** Bo, until 09-28, works 30 (own) on 06-08. A run through 2027-06-21, meant for 2026-06-22, deducts 10:00 with no warning. Once it's appended, every run up to that date exits with 1 until its rows are removed by hand.
4. **A row that's added by hand at the end of a reordered record is misread.** The record's header is `worker,through,deduct,refund,overtime,back_pay,paid_ahead`, and a run has been appended. Ann worked 54 on 06-01. Her 4:00 of overtime is added last, in the top header's order, as `Ann,2026-06-15,0:00,0:00,4:00,0:00,0:00`. It's read by the run's header, so the run through 06-22 pays the 4:00 again and refunds 4:00 that were never deducted.
5. **A renewal that begins a week late counts as leaving.** Ann, until 06-08 and again from 06-22, works 30 (own) on 06-01, and has 10:00 deducted. So does `Işık`, renewed on time as `IŞIK`.
6. **README.md's `pay` isn't safe to repeat.** A second `pay 2026-06-22` is refused, but empties run.csv first, so payroll's rows are left only in the record. Two at once can both print and append the same run, and only the next run is refused.
7. **Ditto marks can hide a timesheet row.** If two rows running end in a bare `"` in a column of notes, CSV reads the second as part of the first's note. That week counts as worked to contract, with exit code 0.

One more is only wording. If a caller of the library records 06-15 and then 06-01, the refusal says "that week is already entered", though it never was.
