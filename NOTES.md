# Notes

## Open questions
- **May a week that the employer cuts short use up banked hours?** Here it does, and later extra hours make up what's left, since that's how winter is folded into summer. Those hours count as taken off, so they aren't also paid as overtime. "Never reduces pay" is read as "never causes a deduction from wages, even indirectly".
- **What becomes of a shortfall that the worker asked for?** Here it's owed until it's made up, with no limit or deadline, and what's still owed is deducted when the worker leaves.
- **Should pay be money?** The spec gives no rates, so overtime and deductions are hours and minutes, for payroll to price.
- **Can both sides share one short week?** Here each week has one asker. A mixed week has to be entered as the employer's, or the worker could be charged for the employer's part.

## Rules that must always hold
1. Every extra minute that I work is still banked, taken off or paid, and only one of these.
2. A shortfall that my employer caused never reduces my pay: no more is deducted than if I'd been given those weeks in full.
3. My bank never holds more than its ceiling. Hours above it are overtime in the week that I work them.
4. Banked hours are paid, and my employer's shortfalls are forgiven, when their time is up.
5. Every minute that I'm short is still open, set against extra hours, forgiven or deducted, and only one of these.
6. The report can be relied on. Its next payout happens unless I take time off, and a manager can ask for just the hours that it gives without going over the ceiling.

## Other rules
- A deadline of N weeks falls at the end of the Nth week after the minutes arose, once that week's hours have counted. With 0, it's the end of their own week.
- A surplus is treated the same whoever asked for it.
- A surplus makes up the worker's own shortfall before the employer's, and the employer's oldest first. Those minutes count as taken off.
- If time off would have been covered but for the employer's short weeks, that part becomes the employer's shortfall, dated from the time off.
- A contract covers whole weeks. For a part week, give that week a contract of its own.
- The bank carries over to a contract that begins the next week. Any gap counts as leaving, and the worker returns to an empty bank.
- If the worker leaves by the time the next payout is due, that payout is the whole bank, in their last week.
- "May ask" is 0 for someone with no contract in the coming week. It never takes that week past 168 hours, but knows nothing of legal limits.
- Rows may be in any order. Those after `--through` are left out, as is anyone who won't have begun by the week after it.
- Names must match exactly, apart from spaces around them.
- One mistake stops the whole report: overlapping contracts, a week entered twice or with no contract, a difference with no asker, more than 168 hours in a week, or decimal hours.
