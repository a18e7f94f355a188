#!/bin/sh
# Runs README.md's recipe for payroll, as it's written there.
set -eu

project=$(cd "$(dirname "$0")/.." && pwd)
mkdir example tmp
cp "$project/example/contracts.csv" "$project/example/timesheet.csv" example/
ln -s "$PROGRAM" tmp/main
sed -n '/^    echo worker,through/,/^    }$/p' "$project/README.md" > recipe
. ./recipe

header=worker,through,overtime,back_pay,deduct,refund,paid_ahead
cat > first_run <<END
$header
Ann,2026-09-28,4:30,0:00,0:00,0:00,0:00
Bo,2026-09-28,0:00,0:00,2:00,0:00,0:00
END
(echo "$header"; cat first_run) > first_record

pay 2026-09-28
cmp run.csv first_run
cmp paid.csv first_record

# Expects `pay` to fail with this code, and to leave both files as they were.
refused() {
  status=0
  pay "$2" 2> errors || status=$?
  test "$status" = "$1"
  cmp run.csv first_run
  cmp paid.csv first_record
}

refused 1 2026-09-28
