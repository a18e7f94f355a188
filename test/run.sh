#!/bin/sh
# Runs the built program, $PROGRAM, on ten years of a hotel with 1,000 workers.
set -eu

# Each year has 26 weeks that are 5 hours long, and then 26 that are 2 hours short. The timesheet
# has the newest week first, and ends with the last summer.
python3 - <<'END'
from datetime import date, timedelta

start = date(2026, 4, 6)
with open("contracts.csv", "w") as contracts, open("timesheet.csv", "w") as timesheet:
    print("worker,first_week,last_week,weekly_hours", file=contracts)
    print("worker,week,worked,asked_by", file=timesheet)
    for worker in range(1000):
        print(f"w{worker},{start},,40", file=contracts)
        for week in reversed(range(10 * 52 + 26)):
            worked = 45 if week % 52 < 26 else 38
            print(f"w{worker},{start + timedelta(weeks=week)},{worked},employer", file=timesheet)
END

run() {
  "$PROGRAM" contracts.csv timesheet.csv --ceiling 80 --pay-after 26 --forgive-after 0 "$@"
}

# The summer's first 16 weeks filled the bank, and the first of them is due next.
run --through 2036-09-15 > balances
test "$(tr -s ' ' < balances | grep -c ' 80:00 - - - 5:00 2036-09-22$')" = 1000

# In each of the 11 summers, the other 10 weeks went straight to overtime.
run --through 2036-09-15 --statement > statement
test "$(tr -s ' ' < statement | grep -c ' employer +5:00 - 5:00 - - - 80:00$')" = 110000

# From the last summer on, the statement has just its 26 weeks, with the same figures.
run --through 2036-09-15 --statement --since 2036-03-24 > season
test "$(wc -l < season)" -eq 26001
awk 'NR == 1 || $2 >= "2036-03-24"' statement | tr -s ' ' > expected
tr -s ' ' < season | cmp - expected

# Weekly runs have paid each worker 45:10 in all, until four weeks ago. Each has earned 550 hours
# over the ceiling, of which 20 came since, and 48 were paid out in each of the 10 winters.
python3 - <<'END'
from datetime import date, timedelta

with open("paid.csv", "w") as paid:
    for week in range(10 * 52 + 22):
        print("worker,through,overtime,back_pay,deduct,refund,paid_ahead", file=paid)
        through = date(2026, 4, 6) + timedelta(weeks=week)
        for worker in range(1000):
            print(f"w{worker},{through},0:05,0:00,0:00,0:00,0:00", file=paid)
END

run --through 2036-09-15 --paid paid.csv --payroll > due
test "$(grep -c ',2036-09-15,20:00,964:50,0:00,0:00,0:00$' due)" = 1000

# Once that's appended, all that's left for the next run is the next payout.
cat due >> paid.csv
run --through 2036-09-22 --paid paid.csv --payroll > due
test "$(grep -c ',2036-09-22,5:00,0:00,0:00,0:00,0:00$' due)" = 1000

# It's the same after 100,000 runs with no rows, all joined to a last cell that's quoted.
python3 - <<'END'
header = "worker,through,overtime,back_pay,deduct,refund,paid_ahead"
with open("paid.csv") as paid, open("joined.csv", "w") as joined:
    rest, last = paid.read().rstrip().rsplit(",", 1)
    joined.write(f'{rest},"{last}"' + header * 100_000)
END

run --through 2036-09-22 --paid joined.csv --payroll | cmp - due

# Under a ceiling of 90, each would still have 10 more hours in the bank. And each winter would have
# used 4 more.
"$PROGRAM" contracts.csv timesheet.csv --ceiling 90 --pay-after 26 --forgive-after 0 \
  --through 2036-09-15 --paid paid.csv > balances
test "$(tr -s ' ' < balances | grep -c ' 90:00 - - - 5:00 2036-09-22 50:00$')" = 1000

# A look-alike is refused, however far it is from the first spelling.
(cat contracts.csv; echo 'W0,2040-01-02,,40') > renewed.csv
status=0
"$PROGRAM" renewed.csv timesheet.csv --ceiling 80 --pay-after 26 --forgive-after 0 \
  --through 2026-04-06 > balances 2> errors || status=$?
test "$status" = 1
test ! -s balances
grep -q '^hours-bank: renewed.csv: "w0" on line 2 and "W0" on line 1002 look alike' errors

# A table that can't be written isn't passed off as complete.
if [ -w /dev/full ]; then
  status=0
  run --through 2026-04-06 > /dev/full 2> errors || status=$?
  test "$status" = 3
  grep -q '^hours-bank: the output is incomplete' errors
fi
