# Notes

## Open questions
- **Should time off that only the uncut count spared stay owed in the recount?** Here it does, since the recount goes by its own shortfall. So later extra hours make that up first, even a year on, and cover less new time off, though the report shows nothing owed. It's read as part of the limit that README.md gives.

## Rules that must always hold
1. Every extra minute that I work is still banked, taken off or paid, and only one of these.
2. A shortfall that my employer caused never reduces my pay: no more is deducted than if none of my weeks had been cut.
3. My bank never holds more than its ceiling. Hours above it are overtime in the week that I work them.
4. Banked hours are paid, and my employer's shortfalls are forgiven, when their time is up.
5. Every minute that I'm short is still open, set against extra hours, forgiven or deducted, and only one of these.
6. The report can be relied on. Its next payout happens unless I take time off, and a manager can ask for just the hours that it gives without going over the ceiling.
7. I'm never charged for time off that my extra hours would have covered, had the hotel's short weeks not used them.

## Other rules
- An employer's short week uses banked hours, and later extra hours make up what's left. Those count as taken off, so they aren't also paid as overtime.
- A worker's own shortfall is owed until it's made up, with no limit or deadline.
- Overtime and deductions are hours and minutes, for payroll to price.
- A week has one asker. A mixed week has to be entered as the employer's, or the worker could be charged for the employer's part.
- A deadline of N weeks falls at the end of the Nth week after the minutes arose, once that week's hours have counted. With 0, it's the end of their own week.
- A surplus is treated the same whoever asked for it.
- A surplus makes up the worker's own shortfall before the employer's, and the employer's oldest first. Those minutes count as taken off.
- A contract covers whole weeks. For a part week, give that week a contract of its own.
- The bank carries over to a contract that begins the next week. Any gap counts as leaving, and the worker returns to an empty bank.
- If the worker leaves by the time the next payout is due, that payout is the whole bank, in their last week.
- "May ask" is 0 for someone with no contract in the coming week. It never takes that week past 168 hours, but knows nothing of legal limits.
- Rows may be in any order. Those after `--through` are left out, as is anyone who won't have begun by the week after it.
- Names must match exactly, apart from spaces around them.
- One mistake stops the whole report: overlapping contracts, a week entered twice or with no contract, a difference with no asker, more than 168 hours in a week, or decimal hours.
