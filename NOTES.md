# Notes

## Open questions
- **Should names that look alike be refused?** Here `Cy` and `cy` are two workers, and so are two spellings of `José` that differ only in how the accent is stored. If a renewal has the other spelling, the first contract ends as a leaving, and what the worker owes is deducted. It's refused only if a timesheet row then has no contract. The alternative is to refuse such contracts, which would also stop two real people whose names differ only in case.

## Rules that must always hold
1. Every extra minute that I work is still banked, taken off or paid, and only one of these.
2. A shortfall that my employer caused never reduces my pay: no more is deducted than if none of my weeks had been cut.
3. My bank never holds more than its ceiling. Hours above it are overtime in the week that I work them.
4. Banked hours are paid, and my employer's shortfalls are forgiven, when their time is up.
5. Every minute that I'm short is still open, set against extra hours, forgiven or deducted, and only one of these.
6. The report can be relied on. Its next payout happens unless I work a short week, whoever asks for it, and a manager can ask for just the hours that it gives without going over the ceiling.
7. I'm never charged for time off that my extra hours would have covered, had the hotel's short weeks not used them. README.md gives one limit to this.
8. Time off that I was spared never uses up my later extra hours in the recount, so I'm not charged for it afterwards.

## Other rules
- An employer's short week uses banked hours, and later extra hours make up what's left. Those count as taken off, so they aren't also paid as overtime.
- A worker's own shortfall is owed until it's made up, with no limit or deadline.
- Overtime and deductions are hours and minutes, for payroll to price.
- A week has one asker. A mixed week has to be entered as the employer's, or the worker could be charged for the employer's part.
- A deadline of N weeks falls at the end of the Nth week after the minutes arose, once that week's hours have counted. With 0, it's the end of their own week.
- A surplus is treated the same whoever asked for it.
- A surplus makes up the worker's own shortfall before the employer's, and the employer's oldest first. Those minutes count as taken off.
- A contract covers whole weeks. For a part week, give that week a contract of its own.
- The bank carries over to a contract that begins the next week. Any gap counts as leaving, and the worker returns to an empty bank.
- If the worker leaves by the time the next payout is due, that payout is the whole bank, in their last week, and further extra hours add to it.
- "May ask" is 0 for someone with no contract in the coming week. It never takes that week past 168 hours, but knows nothing of legal limits.
- Rows may be in any order. Those after `--through` are left out, as is anyone who won't have begun by the week after it.
- Names must match exactly, apart from spaces of any kind around them.
- One mistake stops the whole report: overlapping contracts, a week entered twice or with no contract, a difference with no asker, more than 168 hours in a week, or decimal hours.
