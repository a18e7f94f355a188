# Seasonal Hours Bank

Hotel staff often work long weeks in summer and take the time back in winter. This program keeps each worker's bank of those hours, for the controller who has to answer for them. From the contracts and a timesheet, it works out what each worker has banked or owes, and what payroll has to pay or deduct. It's a small command, and a library that other programs can use.

Start with [a first report](#a-first-report) and [pay runs](#pay-runs), and read [the limits](#limits) before you pay anyone by it. The last two sections say [what's proved](#whats-proved) and [what's only tested](#whats-only-tested).

## A first report

Build the command, and run it on the example's files:

    stet build
    tmp/main example/contracts.csv example/timesheet.csv --through 2026-11-30 \
      --ceiling 30 --pay-after 20 --forgive-after 8

It prints each worker's balance:

    worker  banked  short (employer)  short (worker)  may ask  next payout  in week of
    Ann       4:00                 -               -    26:00         4:00  2026-12-21
    Bo           -                 -               -        -            -  -
    Cy           -              4:00               -    34:00            -  -

Ann has 4 hours banked, which will be paid as overtime in the week of 2026-12-21 unless she takes them off. Bo has left. Cy is 4 hours short, because the hotel cut his weeks. "May ask" is how many more hours a manager can ask for in the coming week before any go over the ceiling.

Add `--statement` to see each long and short week, who asked for it, and what came of it, as in [example/statement.txt](example/statement.txt).

### The options

The command always needs these four. The last three are the bank's terms, which the hotel chooses.

| Option | What it means |
|-|-|
| `--through MONDAY` | This is the last week to count, and the report is as things stand at its end. Later rows of the timesheet are left out, and so is anyone who won't have begun by the week after. |
| `--ceiling HOURS` | This is the most that a worker's bank may hold. Extra hours above it are overtime at once. |
| `--pay-after WEEKS` | Banked hours that haven't been taken off are paid as overtime after this many weeks. |
| `--forgive-after WEEKS` | Hours that the employer cut, and that haven't been made up, are forgiven after this many weeks. |

A deadline of N weeks falls at the end of the Nth week after the hours arose, once that week's own hours have counted. With 0, it's the end of the week in which they arose.

### The files

Both files are CSV with a header. Their rows and columns may be in any order, and you may add columns of notes.

| File | Its columns |
|-|-|
| [Contracts](example/contracts.csv) | `worker`, `first_week`, `last_week` (empty if open-ended), `weekly_hours` |
| [Timesheet](example/timesheet.csv) | `worker`, `week`, `worked`, `asked_by` (`employer` or `worker`; may be empty if the hours match the contract) |

Write a week as the date of its Monday, and hours as `40` or `38:30`. Count paid leave and sickness as worked. A week with no row counts as worked to contract. A week has just one asker, so enter a mixed week as the employer's, or the worker could be charged for the employer's part.

The command saves nothing, and works everything out afresh each time. So keep old contracts and rows in the files. To take back a mistaken row, set it to the contract's hours in place of deleting it.

## Pay runs

A pay run tells payroll what to pay or deduct for a period. It's in hours and minutes, for payroll to price. The command needs to know what was paid before, so you keep a third file, the *record*, and append each run to it, whole.

`--paid FILE` gives the record, and adding `--payroll` prints the next run in place of the balances. This starts a record in which nothing has been paid, and defines a shell function that makes a run and records it:

    echo worker,through,overtime,back_pay,deduct,refund,paid_ahead > paid.csv
    cp example/timesheet.csv timesheet.csv
    pay() {
      tmp/main example/contracts.csv timesheet.csv --through "$1" --paid paid.csv --payroll \
        --ceiling 30 --pay-after 20 --forgive-after 8 > run.tmp &&
        cat run.tmp >> paid.csv && mv run.tmp run.csv
    }

If the command fails, so does `pay`, and run.csv and the record stay as they were. After `pay 2026-09-28`, run.csv has the first period:

    worker,through,overtime,back_pay,deduct,refund,paid_ahead
    Ann,2026-09-28,4:30,0:00,0:00,0:00,0:00
    Bo,2026-09-28,0:00,0:00,2:00,0:00,0:00

Then `Ann,2026-08-10,43,employer` is entered late, and Bo's week of 2026-09-14 is corrected to the employer's. `pay 2026-11-30` gives the second period, and puts the first right:

    worker,through,overtime,back_pay,deduct,refund,paid_ahead
    Ann,2026-11-30,13:00,3:00,0:00,0:00,0:00
    Bo,2026-11-30,0:00,0:00,0:00,2:00,0:00

### What a run's columns mean

*Earned* is all that a worker's whole statement, without `--since`, shows as over the ceiling or paid out, and *paid* is all their `overtime` and `back_pay` in the record. *Taken* is all their `deduct`, less their `refund`.

| Column | What it has |
|-|-|
| `through` | The run's `--through` |
| `overtime` | What's earned and still unpaid, apart from `back_pay` |
| `back_pay` | What was earned through the record's latest date, whoever's row has it, and is still unpaid |
| `deduct` | How far the statement's deductions exceed what's taken |
| `refund` | How far what's taken exceeds the statement's deductions |
| `paid_ahead` | How far paid exceeds earned. It's an advance that later overtime uses up, even in a later season, and is never taken from wages |

A run covers everyone in the contracts, even those who have left or haven't begun. A worker gets a row if there's something to pay, deduct or refund, or if their `paid_ahead` has changed. Overtime and deductions never offset each other.

With `--paid` alone, the balances gain a last column, "paid ahead", which counts the rows dated on or before `--through`.

### If you've paid by hand

Start the record with the header and one row for each worker who has been paid overtime or had pay deducted. Give their totals over just the weeks that the contracts and timesheet cover, dated with the last week that you paid for:

    worker,through,overtime,back_pay,deduct,refund,paid_ahead
    Ann,2026-09-28,4:30,0:00,0:00,0:00,0:00

The first run then puts right whatever was paid too little or too much. With a header alone, it would pay everything again.

The record's columns go by name, as in the other files, so they may be in another order and have notes beside them. Each header holds for the rows below it.

## Leaving out past seasons

Old contracts and rows have to stay in the files. To leave them out of the tables, set `--since MONDAY` once a season, beside the other options. It goes with the balances, `--statement`, `--paid` and `--payroll` alike. In the first example, `--since 2026-10-05` leaves out Bo.

- A worker whose contracts all ended before that week is left out. Anyone with a contract in that week or a later one stays, even if it begins after `--through`.
- The statement also leaves out everyone's rows for earlier weeks.
- Hours still count from each worker's first week. The rows that remain have the same figures and order, and nobody is added. The tables are only as wide as those rows, and with none, the header is printed alone.
- The files are still checked in full, so a mistake is refused even if it's about someone who is left out.

A pay run is the same with `--since` as without. Someone who left long ago only has a row if they still have something to be paid, deducted or refunded, or their `paid_ahead` has changed, as after a late correction. Payroll and the record need that row.

## How hours are counted

A week that's longer than the contract has a *surplus*, and a shorter one has a *shortfall*.

- A surplus first makes up any shortfall, the worker's own before the employer's, and is then banked. What's above the ceiling goes straight to overtime.
- A shortfall is taken off the bank, oldest hours first, whoever asked for it. The rest stays open, as the employer's or the worker's.
- Extra hours that are set against a shortfall, in either of those ways, count as *taken off*, so they aren't also paid as overtime.
- Banked hours are paid out, and the employer's shortfalls are forgiven, when their deadlines come. A worker's own shortfall has no deadline or ceiling, and is owed until it's made up.
- The bank carries over to a contract that begins the next week. Any gap counts as leaving, and the worker returns to an empty bank.
- When someone leaves, their bank is paid out, the employer's shortfall is forgiven, and only their own is deducted.

### Short weeks and final pay

Say that a worker banks hours for a holiday, and the hotel then cuts a week short, which uses them up. It would be unfair to deduct the holiday from their final pay. So extra hours that were set against an employer's shortfall, whichever came first, still cover the worker's own time off until they would have been paid out.

To that end the bank keeps two more counts, and a worker never owes more than in either. Time off beyond that is *spared*: it isn't charged, and becomes the employer's shortfall, dated from the time off.

- **The uncut count** is the bank as it would be if no week had been cut.
- **The recount** leaves out the employer's short weeks and the hours that really went over the ceiling, and has no ceiling itself. In it, extra hours first make up the worker's own shortfall. The rest cover time off, oldest first, each minute once, up to its usual payout deadline. Time off that's spared is no longer owed in it, so it ends each week with just what the worker really owes. Sparing uses none of its cover, and adds none. It pays nothing, and leaving ends it.

## What's refused

One mistake stops the whole report, and the command says what's wrong in its place. It exits with 1 for a mistake in a file, 2 for a bad option or a file that's unreadable or isn't UTF-8, 3 if its output was lost, and 141 if its reader went away, as `head` does.

**The options** are refused if a date isn't a Monday, if `--since` is later than `--through`, if `--payroll` comes without `--paid`, or if either of those two comes with `--statement`.

**The contracts and the timesheet** are refused for contracts that overlap or end before they begin, a week that's entered twice or has no contract, a long or short week that doesn't say who asked, more than 168 hours in a week, or decimal hours such as 7.5.

**The record** is refused if it has no header, a row that can't be read, a name that isn't exactly a contract's, two rows with the same worker and date, or a worker who was refunded more than was deducted. With `--payroll`, it's also refused for a row dated at or after `--through`, so a period that was paid can't be run again.

### A timesheet that has lost its old rows

If old rows left the timesheet, what was paid for them would be set against later hours. So with `--paid`, the command refuses a record that has a row dated before the timesheet's earliest week, or any row at all if the timesheet has none. It gives the record's earliest date. Every timesheet row counts, whoever's it is, even one that matches the contract, and `--through` and `--since` make no difference.

### Names that look alike

A renewal under another spelling would count as leaving, and what the worker owes would be deducted. So the command refuses contracts with two names that look alike, whatever their dates and `--through`. Two names look alike if they aren't the same once the spaces around them are dropped, and yet differ only in one or more of these:

- upper and lower case, by Unicode's default rules
- whether an accented letter is stored as one character or several
- the kind or number of spaces between two words
- invisible characters, which Unicode calls default ignorable

The command gives both spellings and the line on which each first appears. Of several pairs, it gives the one whose second spelling comes first. It never merges names or changes how they print, and a timesheet row must match its contract's name exactly.

### Stray quotes

CSV reads all that's between two stray quotes, such as ditto marks in a column of notes, as one cell, which would hide a row. So in all three files, the command refuses any cell that holds both a line break and a date in the form 2026-06-15, whatever its column and `--through`. It names the file and the line on which that row begins. Other notes may have several lines.

## Limits

The command gives no warning of these, unless it says so here. The examples have a 40-hour contract, and `--ceiling 10 --pay-after 4 --forgive-after 8`. Their dates are in 2026, and the employer asked for each week unless it says otherwise.

### Where the rules meet

- **More work can lower overtime, and so can correcting a week to the employer's,** since less is then forgiven. Ann works 20 hours on 06-01, 30 at her own request on 06-15, 50 on 06-29, and 60 on 08-03, her last week. She's paid 20:00 of overtime. If she also works 50 on 06-08, or if 06-15 is the employer's, she's paid 10:00. The promise that the employer's shortfall never reduces pay is about deductions alone.
- **More can be forgiven than was cut,** since time off that's spared becomes a new shortfall of the employer's. Ann's only cut is to 30 hours on 06-01. She then works 60 on 06-08, 20 at her own request on 06-15, 50 on 08-17 and 09-14, and 30 at her own request on 09-21, her last week. For a cut of 10:00, she has 20:00 forgiven, and nothing deducted.
- **One short week can still change a deduction,** though rarely, since it changes which later hours go over the ceiling. Hours over the ceiling are paid at once and cover nothing in the recount, while older ones that were banked in their place reach their deadline sooner. So a worker with several short weeks may lose more than if just one of those hadn't been cut, though never more than if none had been.
- **Hours that were paid ahead can still be taken off,** since being paid ahead doesn't change the bank. Only later overtime recovers them, so look at "paid ahead" before you grant time off.
- **A new ceiling or deadline changes past weeks too,** since each run goes by today's files and options from the very first week. It can bring a payment or a deduction for someone who left long ago.

### Mistakes that aren't noticed

- **A mistyped year isn't noticed, in a row or in `--through`.** A timesheet row that's dated 2062 by mistake is left out like any other after `--through`, even if its worker has no contract. A run through 2027-06-21, meant for 2026-06-22, settles up with everyone whose contract ends by then, and deducts what they owe. Once it's appended, runs up to that date are refused until you remove its rows.
- **A lost row goes unnoticed,** unless the record then begins before the timesheet. A week that's lost from the timesheet counts as worked to contract, and a row that's lost from the record is paid or deducted again.
- **A misspelt renewal makes a new worker,** unless the two names look alike, so the first one leaves and what they owe is deducted. Accents and the kind of apostrophe count, so `Jose` and `José` are two workers. A renewal that begins a week late by mistake counts as leaving too.
- **Two slips get past the check for stray quotes.** A hidden row is only noticed by its date, so one that's dated in another form, such as 15/06/2026, isn't. Nor is a stray quote in the header that's closed in the only row under it, before that row's date. Either way, the hidden row isn't counted.
- **A row that you add to the record by hand goes by the nearest header above it.** Each run brings the usual header, so a row at the end has to be in that order, even if the record began in another. Otherwise its amounts may be read into the wrong columns.
- **Two `pay`s at once can both print and record the same run.** Only the next run is then refused.

### Sound files that are refused

- **A later header in the record can't be wider than the first.** It's refused as a row with a different number of cells, so a column of notes has to be in the first header.
- **A real note with a date has to stay on one line,** or it's taken for a hidden row.
- **Two people whose names look alike** have to be told apart by an initial or a number.

## The library

The library is in src/hours_bank/. It counts in minutes, and uses no files or clock. It takes names as exact keys, so they may be staff numbers or codes, and it doesn't refuse look-alikes. To use it in another project, run this there, with a scope of your own in place of `hotel`:

    stet add PATH/src/hours_bank hotel/hours_bank

[example/demo.stet](example/demo.stet) is a short program to start from. In your project, its `import /src/hours_bank/account` becomes `import hotel/hours_bank/account`, and so on.

| Call | What it does |
|-|-|
| `hotel.settle(contracts, timesheet, limits, through)` | Returns every worker's `Account` |
| `Account.new(employment, limits)` | Opens one worker's account |
| `account.record(week, worked, asked_by)` | Settles a week. Weeks go in the calendar's order |
| `account.settle_through(week)` | Lets time pass, so that deadlines fall due |
| `account.balance()`, `next_payout()`, `may_ask()` | Give the report |
| `account.entries` | Holds the statement |
| `payroll.next_run(contracts, accounts, record, through)` | Returns the next run's `PayRow`s, from what `hotel.settle` gave for the same contracts and week |
| `payroll.paid_ahead(contracts, accounts, record)` | Returns how far each account's worker was paid ahead |

## What's proved

`stet prove` proves these for any ceiling, any deadlines and any run of weeks, in every call that returns. The proofs start from contracts, timesheet rows and limits that have been read, and end with the figures in the accounts and in a pay run. Reading and printing are only tested, apart from what's said here of names, lost rows and past seasons.

**Names**

- A name that's read from any of the files is never empty or just spaces. It can still be just invisible characters.
- No table or pay run has two workers whose names look alike.
- Two names are reported as look-alikes only if they look alike. Of several pairs, it's the one whose second spelling comes first.

In the last two, names look alike if the command's own comparison says so. That it ignores just the four kinds of difference above is only tested.

**The staff**

- `hotel.settle` refuses contracts that end before they begin or overlap, a week entered twice or with no contract, and a long or short week that doesn't say who asked. It accepts everything else. Timesheet rows after the `through` week are left out, and get none of these checks.
- It returns an account, settled to the end of that week, for just those who have begun by the week after. Each has its own worker's contracts, and just the long and short weeks that their rows give, with the right dates and who asked.

**A pay run**

These hold for any record that's accepted, however the files have changed since it was written. They take the record's word for what was paid, and today's files for what was earned, so a row that's lost from either goes unnoticed, unless the record then begins before the timesheet.

- The command never works out a run, or what's paid ahead, from a record that begins before the timesheet does. That check refuses no other record.
- Once a run is appended, each worker has been paid exactly their overtime so far, plus what their latest row shows as paid ahead. No run pays more than is unpaid.
- What's been taken from their pay is then exactly what their statement deducts.
- Each amount is as the table under "What a run's columns mean" gives it. A worker has one row if there's something to pay, deduct or refund, or their `paid_ahead` has changed, and otherwise none.
- `payroll.paid_ahead` gives just how far each worker was paid ahead, by the record's rows up to the `through` week.
- The library refuses a record for a name with no contract, two rows with the same worker and date, more refunded than deducted, or a total above 2^56 minutes. A run also refuses a row dated at or after its own week. It refuses nothing else.
- A record with its run's rows appended is accepted by the library in any later run for the same staff. Writing them as CSV, reading that back, and that it still begins no sooner than the timesheet are only tested.

**Past seasons**

- `--since` changes no account. The tables are made from all the accounts, less just those of workers whose contracts all ended before that week.
- For the workers who stay, the statement has a row for each entry from that week on, and none is made for an earlier one.
- A pay run is worked out from every account, and none of its rows is dropped.

It's only tested that the balances have a row for each worker who stays, and that each table's rows appear once, in order and with the right figures.

**An account**

From here on, "paid" means shown as overtime in the statement. Hours that a pay run paid ahead don't count, and can still be taken off.

- Its statement and its balance come from putting every week through a bank in turn, even a week with no row, so the rules under "A bank" hold for it too. The worker leaves whenever a contract ends and no other follows at once.
- Every extra minute is banked, taken off or paid, and only one of these. Every short minute is open, set against extra hours, forgiven or deducted.
- Recording a week adds exactly its difference from the contracted hours, and a refused week changes nothing.
- Pay is deducted only in a week in which the worker leaves, and then nothing stays open. In no week is more deducted than if the employer had cut none short. That's about deductions alone: the employer's short weeks do use up extra hours that would have been paid as overtime.
- If the worker works to contract, nothing is paid before the reported payout, and then just its minutes, whether that's for their age or for leaving.
- "May ask" is exact. Those hours fit in the coming week, none of them goes over the ceiling, and every further one does. It's 0 if the worker has no contract that week.

**A bank**

- Extra minutes make up as much shortfall as they can, the worker's own first. A short week uses as much of the bank as it can.
- It never holds more than its ceiling. Just the minutes that make up no shortfall and don't fit under the ceiling go straight to overtime.
- Banked minutes are taken off, oldest first, or paid by their deadline. The employer's shortfalls are made up, oldest first, or forgiven by theirs. Unless the worker leaves, nothing is paid out or forgiven sooner.
- While the worker stays, extra hours change neither the week nor the size of the next payout.
- Only time off that the worker asked for is ever owed or deducted. What the bank doesn't cover is owed in full, up to the lower of the two counts under "Short weeks and final pay", and just the rest is spared. The recount then goes on from what's really owed.
- Take a colleague who works the same weeks, but without the employer's cuts or the hours that the worker was paid as over the ceiling. Whatever that colleague's ceiling, the worker never owes more, and is never charged more.
- Take any week's report. When the worker next leaves, they're charged at most what it showed them owing, plus their own time off since, less all the extra minutes since that stayed under the ceiling and were too recent to have been paid out. So time off that was spared is never charged afterwards.

The rules about many weeks are in src/hours_bank/laws.stet and account_laws.stet, those about what a run leaves are in payroll_laws.stet, those about the whole command are at the end of src/main.stet, and the rest are beside the code.

## What's only tested

`stet test --scripts` runs the tests. Those of the whole command are in src/main.tests and src/end_to_end/, and the scripts in test/ try the built program.

- Dates are turned into weeks and back by code that's only tested. The proofs know a week by its number.
- So are reading the options and the files, choosing the output, printing the tables, and the exit codes. Both of the command's tables are compared with a model that follows each minute, on drawn staffs of several workers with gaps, changes of hours and shuffled rows, with and without `--since`.
- Tests check that stray quotes in a column of notes hide no row, wherever that column is in any of the three files, apart from the two slips under "Limits".
- They check that a printed run reads back from its record, with odd names, other columns, quoted cells, or no last line break before any number of runs.
- They check the order of the workers, and which worker, week, line and reason a refusal names.
- A script runs the first report and the `pay` recipe as they're written here.

That totals fit their number types is checked at run time.
