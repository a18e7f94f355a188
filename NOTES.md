# Notes

## Rules that must always hold
1. Every extra minute that I work is still banked, taken off or paid, and only one of these. README.md gives the limit for hours that were paid ahead.
2. A shortfall that my employer caused never reduces my pay: no more is deducted than if none of my weeks had been cut. README.md gives the limit for overtime.
3. My bank never holds more than its ceiling. Hours above it are overtime in the week that I work them.
4. Banked hours are paid, and my employer's shortfalls are forgiven, when their time is up.
5. Every minute that I'm short is still open, set against extra hours, forgiven or deducted, and only one of these.
6. The report can be relied on. Its next payout happens unless I work a short week, whoever asks for it, and a manager can ask for just the hours that it gives without going over the ceiling.
7. I'm never charged for time off that my extra hours would have covered, had the hotel's short weeks not used them. README.md gives one limit to this.
8. Time off that I was spared never uses up my later extra hours in the recount, so I'm not charged for it afterwards.
9. The command never reports two workers whose names look alike.
10. However my hours are corrected, after each pay run I've been paid exactly my overtime so far, plus what's paid ahead. No run pays more than is unpaid.
11. After each pay run, what's been taken from my pay is exactly what my statement deducts.
12. Any record that's accepted can have its run appended, and be read back for the next. That holds even if its last line has no line break, whatever that line ends in and however often it happens.
13. `--since` never changes a figure of mine that's printed.
14. `--since` never leaves me out if I have a contract in that week or a later one.
15. I'm never given a pay run from a record that begins before the timesheet does.
16. A stray quote never hides a row of mine. README.md gives the limit to this.

## Other rules
- A surplus is treated the same whoever asked for it.
- A contract covers whole weeks. For a part week, give that week a contract of its own.
- If the worker leaves by the time the next payout is due, that payout is the whole bank, in their last week, and further extra hours add to it.
- "May ask" never takes the coming week past 168 hours, but knows nothing of legal limits.
- Spaces of any kind around a name are dropped. When names are compared, case is ignored by Unicode's full default folding, so `Strauß` and `STRAUSS` look alike, and the Turkish `Işık` and `IŞIK` don't. Invisible characters are left out before spaces are compared, so `Ann` looks like `Ann` followed by a space and U+200B.
- Of several mistakes, the first in this order is reported: a row of the contracts that can't be read, look-alike names, any other mistake in the contracts or the timesheet, a row of the record that can't be read, a record that begins before the timesheet, and any other mistake in the record.
- A look-alike name's line is the one on which its row begins.
- In a cell that may hide a row, a date is any digits in the form 2026-06-15, even 2026-06-31, since the row may be mistyped. A lone CR counts as a line break, and the header's cells are checked too.
- A run prints names as they are, even one that a spreadsheet would take for a formula, since it has to be read back.
- A run with no rows leaves no date in the record, so it doesn't move the line between `back_pay` and `overtime`, and can be run again.
- Refunds are only compared with deductions over the whole record, so a refund may be dated before its deduction.
- The balances don't show what was paid ahead to someone who hasn't begun, or whom `--since` leaves out. A run still counts it, and a leaver's shows again once they have a new contract.
