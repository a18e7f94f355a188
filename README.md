# Seasonal Hours Bank

A library that folds long summer weeks and short winter ones into each hotel worker's banked hours, and a small command that drives it.

- A **surplus** first makes up any shortfall, and is then banked. What's above the ceiling goes straight to overtime.
- A **shortfall** is taken off the bank, oldest hours first. The rest stays open, as the employer's or the worker's.
- Banked hours are **paid out** as overtime after a set number of weeks, and the employer's shortfalls are **forgiven** after another.
- When someone **leaves**, their bank is paid out, the employer's shortfall is forgiven, and only their own is deducted.

## Short weeks and final pay

Extra hours that were set against an employer's shortfall, whichever came first, still cover the worker's own time off until they would have been paid out. A worker never owes more than in either of two counts, and time off that's spared becomes the employer's shortfall, dated from the time off.

- **The uncut count** is the bank as it would be if no week had been cut.
- **The recount** leaves out the employer's short weeks and the hours that really went over the ceiling, and has no ceiling itself. In it, extra hours first make up the worker's own shortfall. The rest cover time off, oldest first, each minute once, up to its usual payout deadline. It pays nothing, and leaving ends it.

**A limit:** one short week can still change which later hours go over the ceiling, and so, rarely, a deduction. Hours over the ceiling are paid at once and cover nothing in the recount, while older ones that were banked in their place reach their deadline sooner. So a worker with several short weeks may lose more than if just one of those hadn't been cut, though never more than if none had been.

## The command

    stet build
    tmp/main example/contracts.csv example/timesheet.csv --through 2026-11-30 \
      --ceiling 30 --pay-after 20 --forgive-after 8

prints

    worker  banked  short (employer)  short (worker)  may ask  next payout  in week of
    Ann       4:00                 -               -    26:00         4:00  2026-12-21
    Bo           -                 -               -        -            -  -
    Cy           -              4:00               -    34:00            -  -

"May ask" is how many more hours a manager can ask for in the coming week before any go over the ceiling. Add `--statement` to see each surplus and shortfall, who asked for it, and what payroll has to pay or deduct, as in [example/statement.txt](example/statement.txt).

| File | Its CSV columns |
|-|-|
| [Contracts](example/contracts.csv) | `worker`, `first_week`, `last_week` (empty if open-ended), `weekly_hours` |
| [Timesheet](example/timesheet.csv) | `worker`, `week`, `worked`, `asked_by` (`employer` or `worker`; may be empty if the hours match the contract) |

Write a week as the date of its Monday, and hours as `40` or `38:30`. Count paid leave and sickness as worked. A week with no row counts as worked to contract.

The command exits with 1 for a mistake in a file, 2 for a bad option or an unreadable file, and 3 if its output was lost.

## The library

It's in src/hours_bank/, counts in minutes, and uses no files or clock. [example/demo.stet](example/demo.stet) is a short program to start from.

| Call | What it does |
|-|-|
| `hotel.settle(contracts, timesheet, limits, through)` | Returns every worker's `Account` |
| `Account.new(employment, limits)` | Opens one worker's account |
| `account.record(week, worked, asked_by)` | Settles a week. Weeks go in the calendar's order |
| `account.settle_through(week)` | Lets time pass, so that deadlines fall due |
| `account.balance()`, `next_payout()`, `may_ask()` | Give the report |
| `account.entries` | Holds the statement |

## What's proved

These hold for any limits and any run of weeks, in every call that returns.

- In an account, every extra minute is banked, taken off or paid, and only one of these. Every short minute is open, set against extra hours, forgiven or deducted.
- Recording a week adds exactly its difference from the contracted hours, and a refused week changes nothing.
- A bank never deducts more than it would have if the employer had cut no week short. It deducts only on leaving, and only for time off that the worker asked for.
- A worker never owes, and is never charged, more than a colleague with any ceiling who is never cut short, and works the same weeks less the hours that the worker was paid as over the ceiling.
- On first leaving, a worker is charged at most their own time off, less all the extra minutes that stayed under the ceiling and were too recent to have been paid out.
- A bank never holds more than its ceiling. Just the minutes beyond the room that it reports go straight to overtime.
- Banked minutes are taken off or paid by their deadline, and the employer's shortfalls are made up or forgiven by theirs.
- If the worker stays and works to contract, a bank's next payout comes after as many weeks, and for as many minutes, as it forecast.

## What's only tested

- That the bank pays and forgives nothing early, that it spares no more time off than the two counts call for, and the order in which shortfalls are made up. It's compared with a model that follows each minute.
- The calendar: dates, finding a week's contracted hours, telling when a worker leaves, and how leaving changes the report.
- Reading the files, giving each row to its worker's account, listing who asked, and printing the tables.

That totals fit their number types is checked at run time.
