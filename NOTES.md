# Notes

## Rules that must always hold
1. Every extra minute that I work is still banked, taken off or paid, and only one of these. README.md gives the limit for hours that were paid ahead.
2. A shortfall that my employer caused never reduces my pay: no more is deducted than if none of my weeks had been cut.
3. My bank never holds more than its ceiling. Hours above it are overtime in the week that I work them.
4. Banked hours are paid, and my employer's shortfalls are forgiven, when their time is up.
5. Every minute that I'm short is still open, set against extra hours, forgiven or deducted, and only one of these.
6. The report can be relied on. Its next payout happens unless I work a short week, whoever asks for it, and a manager can ask for just the hours that it gives without going over the ceiling.
7. I'm never charged for time off that my extra hours would have covered, had the hotel's short weeks not used them. README.md gives one limit to this.
8. Time off that I was spared never uses up my later extra hours in the recount, so I'm not charged for it afterwards.
9. The command never reports two workers whose names look alike.
10. However my hours are corrected, after each pay run I've been paid exactly my overtime so far, plus what's paid ahead. No run pays more than is unpaid.
11. After each pay run, what's been taken from my pay is exactly what my statement deducts.
12. Any record that's accepted can have its run appended, and be read back for the next.
13. `--since` never changes a figure of mine that's printed.
14. `--since` never leaves me out if I have a contract in that week or a later one.
15. I'm never given a pay run from a record that begins before the timesheet does.
16. A stray quote never hides a row of mine. README.md gives the limit to this.

## Other rules
- An employer's short week uses banked hours, and later extra hours make up what's left. Those count as taken off, so they aren't also paid as overtime.
- A worker's own shortfall is owed until it's made up, with no limit or deadline.
- Overtime and deductions are hours and minutes, for payroll to price.
- A week has one asker. A mixed week has to be entered as the employer's, or the worker could be charged for the employer's part.
- A deadline of N weeks falls at the end of the Nth week after the minutes arose, once that week's hours have counted. With 0, it's the end of their own week.
- A surplus is treated the same whoever asked for it.
- A surplus makes up the worker's own shortfall before the employer's, and the employer's oldest first. Those minutes count as taken off.
- A contract covers whole weeks. For a part week, give that week a contract of its own.
- The bank carries over to a contract that begins the next week. Any gap counts as leaving, and the worker returns to an empty bank.
- If the worker leaves by the time the next payout is due, that payout is the whole bank, in their last week, and further extra hours add to it.
- "May ask" is 0 for someone with no contract in the coming week. It never takes that week past 168 hours, but knows nothing of legal limits.
- Rows may be in any order. Those after `--through` are left out, as is anyone who won't have begun by the week after it.
- Spaces of any kind around a name are dropped, and what's left can't be empty.
- Case is ignored by Unicode's full default folding, so `Strauß` and `STRAUSS` look alike, and the Turkish `Işık` and `IŞIK` don't.
- Invisible characters are left out before spaces are compared, so `Ann` looks like `Ann` followed by a space and U+200B.
- Look-alike names are reported once every row of the contracts can be read, and before any other mistake. A name's line is the one on which its row begins.
- One mistake stops the whole report: look-alike names, overlapping contracts, a week entered twice or with no contract, a difference with no asker, more than 168 hours in a week, or decimal hours.
- In a cell that may hide a row, a date is any digits in the form 2026-06-15, even 2026-06-31, since the row may be mistyped. A lone CR counts as a line break, and the header's cells are checked too.
- The record's columns go by name, as in the other files, and others may be added. Each header holds for the rows below it, so a run can be appended to a record whose columns are in another order.
- A run can be appended to a record whose last line has no line break, whatever that line ends in and however often it happens.
- A run prints names as they are, even one that a spreadsheet would take for a formula, since it has to be read back.
- A record that begins before the timesheet is refused once its rows can be read, and before any other mistake in it.
- A run with no rows leaves no date in the record, so it doesn't move the line between `back_pay` and `overtime`, and can be run again.
- Taken is only refused if it's negative over the whole record, so a refund may be dated before its deduction.
- A worker whose paid or taken is above 2^56 minutes is a mistake in the record, since a run couldn't print it.
- `--paid` alone adds no worker to the balances, so what was paid ahead to someone who hasn't begun shows only in a run.
- A run goes by the whole statement, including the rows that `--since` leaves out.
- `--since` leaves a leaver out of the balances even if they were paid ahead. The amount shows again once they have a new contract.
