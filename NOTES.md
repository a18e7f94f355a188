# Notes

## Open questions
- **May a week that the employer cuts short use up banked hours?** Here it does, and later extra hours make up what's left, since that's how winter is folded into summer. Those hours count as taken off, so they aren't also paid as overtime. "Never reduces pay" is read as "never causes a deduction from wages, even indirectly".
- **What becomes of a shortfall that the worker asked for?** Here it's owed until it's made up, with no limit or deadline, and what's still owed is deducted when the worker leaves.
- **Should pay be money?** The spec gives no rates, so overtime and deductions are hours and minutes, for payroll to price.
- **Can both sides share one short week?** Here each week has one asker. A mixed week has to be entered as the employer's, or the worker could be charged for the employer's part.

## Rules that must always hold
1. Every extra minute that I work is still banked, taken off or paid, and only one of these.
2. A shortfall that my employer caused never reduces my pay: no more is deducted than if I'd been given those weeks in full.
3. My bank never holds more than its ceiling. Hours above it are overtime in the week that I work them.
4. Banked hours are paid, and my employer's shortfalls are forgiven, when their time is up.
5. Every minute that I'm short is still open, set against extra hours, forgiven or deducted, and only one of these.
6. The report can be relied on. Its next payout happens unless I take time off, and a manager can ask for just the hours that it gives without going over the ceiling.

## Other rules
